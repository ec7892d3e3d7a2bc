// One copy on its way past the feeders, the gauge and the stitcher. As in a bindery, it's a book
// while its sections are being gathered, and a magazine once it has been stitched.
import ./recipe { Edition }

// Which of the job's bundles an entry belongs to, and where it is on that bundle's list.
pub data Place { bundle: Size, slot: Size }

// Entries take their first turns bundle by bundle, and down each one's list.
pub fn Place.is_before(self, other: Place) -> Bool {
  @bundle < other.bundle or (@bundle == other.bundle and @slot < other.slot)
}

// An order for one copy.
pub data Entry { name: Text, place: Place, edition: Frozen<Edition> }

pub spec fn Entry.is_for_same_reader(self, other: Entry) -> Bool {
  @name == other.name and @place == other.place
}

// A feeder's sensor detects a `miss`. Only the gauge can find the other two.
pub type Fault = miss | silent_miss | double

// A book is gathered and gauged by the edition that's ordered for its entry, unless the entry was
// switched after the book had been spoiled. Then only its remake gets `entry.edition`.
pub type Book {
  pub readonly entry: Entry,
  pub readonly gauged_by: Frozen<Edition>,
  pub readonly layers: List<Int> = [],  // the thickness that each feeder so far has added

  // The latest fault. The simulation knows it, but the machine mustn't act on any but a `miss`.
  spoiled_by: Fault? = none,
}
  // Only a book that's going to be ejected can be left in an edition that its entry no longer has.
  claim @gauged_by == @entry.edition or @is_spoiled()
  claim @next_feeder() <= @gauged_by.sections.size == @entry.edition.sections.size
  claim @gauged_by.agrees_with(@entry.edition)
  claim every feeder, layer in @layers {
    section = @gauged_by.sections[feeder]
    layer == 0 or layer == section or layer == 2 * section
  }
  // Every fault leaves its mark, and nothing else does.
  claim (@layers != @gauged_by.sections[..@next_feeder()]) == @is_spoiled()
  // Whatever the sensors don't detect, the gauge will.
  claim match @spoiled_by {
    none | some(:miss) => true
    some(:double) => final_thickness(@layers, @gauged_by) > @gauged_by.tolerance.high
    some(:silent_miss) => final_thickness(@layers, @gauged_by) < @gauged_by.tolerance.low
  }
  // A spoiled book is never on its way to being a good copy of the edition that's now ordered.
  claim if @is_spoiled() {
    will_differ(@layers, @gauged_by, @has_detected_miss(), @entry.edition)
  }

// If its remaining feeders all work, a book won't end up with just the wanted edition's sections.
spec fn will_differ(layers: [Int], edition: Edition, is_skipped: Bool, wanted: Edition) -> Bool {
  any feeder, section in wanted.sections {
    to_come = if is_skipped { 0 } else { edition.sections.get(feeder) else 0 }
    section != (layers.get(feeder) else to_come)
  }
}

// How thick a book will be if its remaining feeders all work.
spec fn final_thickness(layers: [Int], edition: Edition) -> Int {
  layers.sum() + edition.sections[min(layers.size, edition.sections.size)..].sum()
}

pub fn Book.new(take entry: Entry) -> Book { Book { gauged_by: entry.edition, entry } }

pub fn Book.thickness(self) -> Int { @layers.sum() }

// The position of the feeder that the book comes to next.
pub fn Book.next_feeder(self) -> Size { @layers.size }

pub fn Book.is_gathered(self) -> Bool { @next_feeder() == @gauged_by.sections.size }

pub fn Book.is_spoiled(self) -> Bool { @spoiled_by is not none }

// Later feeders skip the book, so a miss is always its latest fault.
pub fn Book.has_detected_miss(self) -> Bool { @spoiled_by == :miss }

// How many of a feeder's sections are in the book.
pub fn Book.sections_from(self, feeder: Int) -> Int {
  // They account for all the thickness that the feeder added.
  claim if @layers.get(feeder) is some(added) { added == result * @gauged_by.sections[feeder] }

  layer = @layers.get(feeder) else return 0
  if layer == 0 { 0 } else if layer == @gauged_by.sections[feeder] { 1 } else { 2 }
}

// It has one of each of its edition's sections, and no others.
pub spec fn Book.is_perfect(self) -> Bool { @layers == @gauged_by.sections }

// It's the same book, one feeder further on. That feeder added nothing if a miss had been detected.
pub spec fn Book.has_moved_on_from(self, earlier: Book) -> Bool {
  @entry == earlier.entry
    and @gauged_by == earlier.gauged_by
    and @next_feeder() == earlier.next_feeder() + 1
    and earlier.layers.is_prefix_of(@layers)
    and (not earlier.has_detected_miss() or (@has_detected_miss() and @layers.last() == 0))
}

// Nothing has been added to the book or taken from it, and it's neither spoiled nor mended.
pub spec fn Book.has_same_pages(self, earlier: Book) -> Bool {
  @layers == earlier.layers
    and @has_detected_miss() == earlier.has_detected_miss()
    and @is_spoiled() == earlier.is_spoiled()
    and every feeder: Int { @sections_from(feeder) == earlier.sections_from(feeder) }
}

// The book has yet to pass this feeder, which has no reason so far to skip it.
fn Book.awaits(self, feeder: Int) -> Bool {
  feeder >= @next_feeder() and @gauged_by.draws_on(feeder) and not @has_detected_miss()
}

// How many more sections a feeder has to drop for the book and any remake, if no fault happens.
pub fn Book.sections_needed(self, feeder: Int) -> Int {
  Int(@awaits(feeder)) + Int(@is_spoiled() and @entry.edition.draws_on(feeder))
}

// A fault doesn't happen if the next feeder has nothing to add, or if it could cancel out an
// earlier fault at the gauge.
fn Book.would_suffer(self, fault: Fault?) -> Bool {
  fault is not none and @awaits(@next_feeder()) and not could_cancel_out(@spoiled_by, fault)
}

// How many sections the next feeder would drop, with this fault pending there.
pub fn Book.next_drop(self, fault: Fault?) -> Int {
  if not @would_suffer(fault) { return Int(@awaits(@next_feeder())) }
  if fault == :double { 2 } else { 0 }
}

// Takes the book past its next feeder, and returns whether `fault` happened there.
pub fn Book.pass_feeder(edit self, fault: Fault?) -> Bool {
  proved require not @is_gathered()

  // Otherwise a miss could take away the one section that a switched entry doesn't want.
  proved require fault is none
    or @entry.edition.draws_on(@next_feeder())
    or not @gauged_by.draws_on(@next_feeder())

  // After a detected miss, later feeders add nothing.
  claim if (old self).has_detected_miss() { @layers == old @layers + [0] }
  claim @has_detected_miss() == ((old self).has_detected_miss() or (result and fault == :miss))

  // The feeder drops just what was foreseen.
  claim @sections_from((old self).next_feeder()) == (old self).next_drop(fault)

  has_happened = @would_suffer(fault)
  @layers.push(@next_drop(fault) * @gauged_by.sections[@next_feeder()])
  if has_happened { @spoiled_by = fault }
  has_happened
}

fn could_cancel_out(first: Fault?, second: Fault?) -> Bool {
  (first == :double and second == :silent_miss) or (first == :silent_miss and second == :double)
}

// A good book has to be a start on the new edition. A spoiled one is ejected whatever happens, so
// it mustn't turn out to be a good copy of that edition.
pub fn Book.can_switch(self, edition: Edition) -> Bool {
  proved require edition.sections.size == @gauged_by.sections.size
  claim @is_spoiled() or result == @layers.is_prefix_of(edition.sections)
  claim if @is_spoiled() {
    result == will_differ(@layers, @gauged_by, @has_detected_miss(), edition)
  }

  if not @is_spoiled() { return @layers == edition.sections[..@next_feeder()] }
  any feeder, section in edition.sections { section != @final_layer(feeder) }
}

// What a feeder has added, or will add if no more faults happen.
fn Book.final_layer(self, feeder: Size) -> Int {
  if @awaits(feeder) { @gauged_by.sections[feeder] } else { @layers.get(feeder) else 0 }
}

// A spoiled book stays as it is, so that the gauge still catches it. Its remake gets the edition.
pub fn Book.switch(edit self, edition: Frozen<Edition>) {
  proved require @gauged_by.agrees_with(edition)
  proved require @can_switch(edition)
  claim @entry == Entry { ..old @entry, edition } and @has_same_pages(old self)

  if not @is_spoiled() { @gauged_by = edition }
  @entry.edition = edition
}

// Only `Book.finish` makes one.
pub type Magazine { pub readonly entry: Entry, layers: ProofOnly<List<Int>> }
  // A copy outside its own edition's thickness range is never stitched.
  claim @entry.edition.tolerance.low <= @layers.sum() <= @entry.edition.tolerance.high
  // No reader gets a section that's missing, doubled or from another edition.
  claim @layers == @entry.edition.sections

pub type Defect = incomplete | thin | thick
pub type Outcome = stitched(Magazine) | ejected(Defect)

// The defect is true of the book. A detected miss comes before the gauge's reading.
pub spec fn Book.has_defect(self, defect: Defect) -> Bool {
  match defect {
    :incomplete => @has_detected_miss()
    :thin => not @has_detected_miss() and @layers.sum() < @gauged_by.tolerance.low
    :thick => not @has_detected_miss() and @layers.sum() > @gauged_by.tolerance.high
  }
}

// Stitches the book or ejects it, going only by the feeders' sensors and the gauge.
pub fn Book.finish(self) -> Outcome {
  proved require @is_gathered()
  claim if result is :stitched(magazine) { magazine.entry == @entry and magazine.layers == @layers }
  claim if result is :ejected(defect) { @has_defect(defect) }

  // A good copy is never thrown away. That covers every perfect book, since by the type's claims
  // one isn't spoiled, and so is gauged by its entry's edition.
  claim if @layers == @entry.edition.sections { result is :stitched(_) }

  // An earlier double can bring an incomplete book's thickness into range.
  if @has_detected_miss() { return :ejected(:incomplete) }

  tolerance = @gauged_by.tolerance
  if @thickness() < tolerance.low { return :ejected(:thin) }
  if @thickness() > tolerance.high { return :ejected(:thick) }
  :stitched(Magazine { entry: @entry, layers: proof_only(@layers) })
}
