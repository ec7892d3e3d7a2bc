// A delivery bundle, which has a slot on the stacker for each entry on its list.
import ./book { Entry, Magazine }

pub type Bundle {
  pub readonly name: Text,
  pub readonly entries: List<Entry>,
  pub readonly slots: List<Magazine?>,
  empty_slots: Int,
}
  claim @slots.size == @entries.size
  claim @empty_slots == @slots.count(slot => slot is none)
  // A magazine is only ever stacked for the entry that it was made for.
  claim every at, slot in @slots {
    if slot is some(magazine) { magazine.entry == @entries[at] }
  }

pub fn Bundle.new(name: Str, take entries: List<Entry>) -> Bundle {
  claim result.entries == entries and every slot in result.slots { slot is none }

  size = entries.size
  Bundle { name, entries, slots: List.filled(size, none), empty_slots: size }
}

pub fn Bundle.is_closed(self) -> Bool {
  // A bundle is closed when it has exactly one magazine for every entry on its list, and only then.
  claim result
    == every at, entry in @entries { @slots[at] is some(magazine) and magazine.entry == entry }

  @empty_slots == 0
}

pub fn Bundle.stack(edit self, take magazine: Magazine) {
  require @entries.get(magazine.entry.place.slot) == magazine.entry
  require @slots[magazine.entry.place.slot] is none

  slot = magazine.entry.place.slot
  @slots[slot] = magazine
  @empty_slots -= 1
}

pub fn Bundle.stacked_names(self) -> List<Text> { @slots.filter_map(slot => slot?.entry.name) }

pub fn Bundle.awaited_names(self) -> List<Text> {
  var names = List<Text>()
  for at, entry in @entries {
    if @slots[at] is none { names.push(entry.name) }
  }

  names
}
