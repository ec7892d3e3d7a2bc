// A delivery bundle, which has a slot on the stacker for each entry on its list.
import ./book { Entry, Magazine }
import ./recipe { Edition }

pub type Bundle {
  pub readonly name: Text,
  pub readonly entries: List<Entry>,
  pub readonly slots: List<Magazine?>,
  empty_slots: Int,
}
  claim @slots.size == @entries.size
  claim @empty_slots == @slots.count(slot => slot is none)
  // A magazine is only ever stacked for the entry that it was made for.
  claim every at, slot in @slots {
    if slot is some(magazine) { magazine.entry == @entries[at] }
  }

// The bundle has the same name and readers as it had earlier, and every magazine that was stacked
// then.
pub spec fn Bundle.keeps(self, earlier: Bundle) -> Bool {
  @name == earlier.name
    and @entries.size == earlier.entries.size
    and (every at, entry in earlier.entries { @entries[at].is_for_same_reader(entry) })
    and every at, slot in earlier.slots { slot is none or @slots[at] == slot }
}

pub fn Bundle.new(name: Str, take entries: List<Entry>) -> Bundle {
  claim result.entries == entries and every slot in result.slots { slot is none }

  size = entries.size
  Bundle { name, entries, slots: List.filled(size, none), empty_slots: size }
}

pub fn Bundle.is_closed(self) -> Bool {
  // A bundle is closed when it has exactly one magazine for every entry on its list, and only then.
  claim result
    == every at, entry in @entries { @slots[at] is some(magazine) and magazine.entry == entry }

  @empty_slots == 0
}

pub fn Bundle.stack(edit self, take magazine: Magazine) {
  proved require @entries.get(magazine.entry.place.slot) == magazine.entry
  proved require @slots[magazine.entry.place.slot] is none

  slot = magazine.entry.place.slot
  @slots[slot] = magazine
  @empty_slots -= 1
}

pub fn Bundle.switch(edit self, slot: Size, edition: Frozen<Edition>) {
  proved require slot < @slots.size and @slots[slot] is none

  @entries[slot].edition = edition
}

pub fn Bundle.awaited_names(self) -> List<Text> {
  var names = List<Text>()
  for at, entry in @entries {
    if @slots[at] is none { names.push(entry.name) }
  }

  names
}

// What the line reports of a bundle that has closed.
pub type Delivery {
  pub readonly name: Text,
  pub readonly magazines: List<Magazine>,
  entries: ProofOnly<List<Entry>>,
}
  // It has exactly one magazine for every entry on its list.
  claim @magazines.size == @entries.size
  claim every at, magazine in @magazines { magazine.entry == @entries[at] }

// It has the bundle's name and list, and the magazines that are stacked in it.
pub spec fn Delivery.is_of(self, bundle: Bundle) -> Bool {
  @name == bundle.name
    and @entries == bundle.entries
    and every at, magazine in @magazines { bundle.slots[at] == magazine }
}

pub fn Bundle.delivery(self) -> Delivery? {
  claim (result is not none) == @is_closed()
  claim if result is some(delivery) { delivery.is_of(self) }

  if not @is_closed() { return none }
  magazines = @slots.map(slot => slot else panic("a closed bundle has no empty slot"))
  Delivery { name: @name, magazines, entries: proof_only(@entries) }
}
