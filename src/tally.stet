// Running totals of each feeder's sections, so that counting them never has to go through the job.
import ./book { Book, Entry }
import ./recipe { Edition }

pub data Tally {
  ordered: Int = 0,  // one for each entry whose edition draws on the feeder
  stitched: Int = 0,
  wasted: Int = 0,
}

pub fn add_orders(edit tallies: [Tally], entries: [Entry]) {
  claim every feeder, earlier in old tallies {
    tallies[feeder].ordered
        == earlier.ordered + entries.count(entry => entry.edition.draws_on(feeder))
      and tallies[feeder] == Tally { ..earlier, ordered: tallies[feeder].ordered }
  }

  for feeder, edit tally in tallies {
    tally.ordered += entries.count(entry => entry.edition.draws_on(feeder))
  }
}

pub fn switch_edition(edit tallies: [Tally], from: Edition, to: Edition) {
  claim every feeder, earlier in old tallies {
    tallies[feeder].ordered
        == earlier.ordered + Int(to.draws_on(feeder)) - Int(from.draws_on(feeder))
      and tallies[feeder] == Tally { ..earlier, ordered: tallies[feeder].ordered }
  }

  for feeder, edit tally in tallies {
    tally.ordered += Int(to.draws_on(feeder)) - Int(from.draws_on(feeder))
  }
}

pub fn add_stitched(edit tallies: [Tally], book: Book) {
  claim every feeder, earlier in old tallies {
    tallies[feeder].stitched == earlier.stitched + book.sections_from(feeder)
      and tallies[feeder] == Tally { ..earlier, stitched: tallies[feeder].stitched }
  }

  for feeder, edit tally in tallies { tally.stitched += book.sections_from(feeder) }
}

pub fn add_wasted(edit tallies: [Tally], book: Book) {
  claim every feeder, earlier in old tallies {
    tallies[feeder].wasted == earlier.wasted + book.sections_from(feeder)
      and tallies[feeder] == Tally { ..earlier, wasted: tallies[feeder].wasted }
  }

  for feeder, edit tally in tallies { tally.wasted += book.sections_from(feeder) }
}
