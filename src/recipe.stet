// What magazines are made from.

// Every thickness is in micrometers. No section or magazine is a meter thick.
pub const max_thickness = 1_000_000
pub type Thickness = Int where 1 <= it <= max_thickness

// A feeder holds a pile of one folded section.
pub data Feeder { name: Text, thickness: Thickness }
