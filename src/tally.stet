// Running totals of each feeder's sections, so that counting them never has to go through the job.
import ./book { Book, Entry, Outcome }
import ./recipe { Edition }

pub data Tally {
  ordered: Int = 0,  // one for each entry whose edition draws on the feeder
  stitched: Int = 0,
  wasted: Int = 0,
}

pub fn add_orders(edit tallies: [Tally], entries: [Entry]) {
  claim every feeder, earlier in old tallies {
    tallies[feeder].ordered
        == earlier.ordered + entries.count(entry => entry.edition.draws_on(feeder))
      and tallies[feeder] == Tally { ..earlier, ordered: tallies[feeder].ordered }
  }

  for feeder, edit tally in tallies {
    tally.ordered += entries.count(entry => entry.edition.draws_on(feeder))
  }
}

pub fn switch_edition(edit tallies: [Tally], from: Edition, to: Edition) {
  claim every feeder, earlier in old tallies {
    tallies[feeder].ordered
        == earlier.ordered + Int(to.draws_on(feeder)) - Int(from.draws_on(feeder))
      and tallies[feeder] == Tally { ..earlier, ordered: tallies[feeder].ordered }
  }

  for feeder, edit tally in tallies {
    tally.ordered += Int(to.draws_on(feeder)) - Int(from.draws_on(feeder))
  }
}

// Counts the sections of a book that has left the chain, as stitched or as wasted.
pub fn add_finished(edit tallies: [Tally], book: Book, outcome: Outcome) {
  claim every feeder, earlier in old tallies {
    sections = book.sections_from(feeder)
    wasted = if outcome is :ejected(_) { sections } else { 0 }
    tallies[feeder].ordered == earlier.ordered
      and tallies[feeder].stitched == earlier.stitched + sections - wasted
      and tallies[feeder].wasted == earlier.wasted + wasted
  }

  for feeder, edit tally in tallies {
    edit total = if outcome is :stitched(_) { tally.stitched } else { tally.wasted }
    total += book.sections_from(feeder)
  }
}
