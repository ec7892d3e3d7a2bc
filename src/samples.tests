// A small magazine for the tests to make.
import ./book { Entry, Place }
import ./recipe { Edition, Feeder, Recipe, Tolerance }

// An entry in the first bundle, for an edition whose sections are 400, 200, 0 and 200 thick.
pub fn north_entry(name: Str, slot: Size = 0) -> Entry {
  feeders = [
    Feeder { name: "news", thickness: 400 },
    Feeder { name: "north", thickness: 200 },
    Feeder { name: "south", thickness: 300 },
    Feeder { name: "cover", thickness: 200 },
  ]
  north = Recipe {
    name: "north",
    tolerance: Tolerance { low: 750, high: 850 },
    feeders: ["news", "north", "cover"],
  }

  Entry { name, place: Place { bundle: 0, slot }, edition: Frozen.of(Edition(north, feeders)) }
}
