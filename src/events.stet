// What a step reports, and what each of its events is proved to mean.
part of line

pub type Event =
  | started(entry: Text, bundle: Text)
  | missed(entry: Text, bundle: Text, feeder: Text)
  | ejected(entry: Text, bundle: Text, thickness: Int, defect: Defect)
  | restarted(entry: Text, bundle: Text)
  | stitched(entry: Text, bundle: Text, thickness: Int)
  | closed(Delivery)
  | low(feeder: Text, left: Size)

// A book that has passed the last feeder is reported once, as stitched or ejected. No other is.
spec fn Line.is_gauging_reported(self, events: [Event]) -> Bool {
  events.count(event => is_verdict(event)) == Int(@book_at_gauge() is not none)
    and every event in events {
      if is_verdict(event) {
        @book_at_gauge() is some(book) and is_true_verdict(event, book, @bundles)
      }
    }
}

spec fn is_verdict(event: Event) -> Bool { event is :stitched(_, _, _) | :ejected(_, _, _, _) }

spec fn is_true_verdict(event: Event, book: Book, bundles: [Bundle]) -> Bool {
  tolerance = book.gauged_by.tolerance
  match event {
    :stitched(entry, bundle, thickness) => {
      are_names_of(book.entry, entry, bundle, bundles)
        and thickness == book.layers.sum()
        and tolerance.low <= thickness <= tolerance.high
        and book.is_perfect()
    }
    :ejected(entry, bundle, thickness, defect) => {
      are_names_of(book.entry, entry, bundle, bundles)
        and thickness == book.layers.sum()
        and book.has_defect(defect)
        and not book.is_perfect()
        and book.layers != book.entry.edition.sections
    }
    else => false
  }
}

// A bundle is reported as closed exactly once, in the step that completes it, with its magazines.
spec fn Line.are_closures_reported(self, events: [Event], earlier: [Bundle]) -> Bool {
  (every number, bundle in @bundles {
    events.count(event => event is :closed(delivery) and delivery.name == bundle.name)
      == Int(bundle.is_closed() and earlier.get(number)?.is_closed() == false)
  })
    and every event in events {
      if event is :closed(delivery) {
        any bundle in @bundles { delivery.is_of(bundle) }
      }
    }
}

// An entry that starts is reported once, as restarted if it's a remake and otherwise as started.
spec fn is_start_reported(
  events: [Event],
  starter: Entry?,
  is_remake: Bool,
  bundles: [Bundle],
) -> Bool {
  events.count(event => is_start(event)) == Int(starter is not none) and every event in events {
    if event is :started(entry, bundle) | :restarted(entry, bundle) {
      starter is some(next)
        and are_names_of(next, entry, bundle, bundles)
        and is_remake == (event is :restarted(_, _))
    }
  }
}

spec fn is_start(event: Event) -> Bool { event is :started(_, _) | :restarted(_, _) }

// A miss is reported just when a sensor detects it.
spec fn Line.are_misses_reported(self, events: [Event], earlier: [Book]) -> Bool {
  (every at, book in @chain {
    if has_just_missed(book, earlier.get(at)) {
      any event in events { reports_miss(event, book, @feeders, @bundles) }
    }
  })
    and every event in events {
      if event is :missed(_, _, _) {
        any at, book in @chain {
          has_just_missed(book, earlier.get(at)) and reports_miss(event, book, @feeders, @bundles)
        }
      }
    }
}

spec fn has_just_missed(book: Book, earlier: Book?) -> Bool {
  book.has_detected_miss() and earlier?.has_detected_miss() != true
}

// The event names the book and the feeder that it has just passed, which added nothing.
spec fn reports_miss(event: Event, book: Book, feeders: [Feeder], bundles: [Bundle]) -> Bool {
  event is :missed(entry, bundle, feeder)
    and are_names_of(book.entry, entry, bundle, bundles)
    and feeders.get(book.next_feeder() - 1)?.name == feeder
    and book.layers.last() == 0
}

spec fn are_names_of(entry: Entry, name: Str, bundle: Str, bundles: [Bundle]) -> Bool {
  name == entry.name and bundles.get(entry.place.bundle)?.name == bundle
}
