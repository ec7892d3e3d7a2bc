// Why the line turns a command down.

// The kinds of thing that a job is made of, and how many of each one job may hold.
pub table Kind | quota: Int {
  feeder       | 64
  edition      | 1_000
  bundle       | 100_000
  entry        | 100_000
  fault        | 100_000
  section      | 1_000_000  // in each hopper
}

pub type Refusal =
  | duplicate(kind: Kind, name: Text)
  | unknown(kind: Kind, name: Text)
  | too_many(Kind)
  | range_excludes(nominal: Int)
  | range_too_wide(feeder: Text)
  | busy
  | not_in_edition(feeder: Text)
  | too_late(entry: Text)

// Fails if a name is given twice.
pub fn check_distinct(kind: Kind, names: [Text]) {
  claim succeeds == names.all_distinct(name => name)

  var seen = Set<Text>()
  for name in names {
    if not seen.add(name) { fail Refusal.duplicate(kind, name) }
  }
}

pub fn check_quota(kind: Kind, count: Int) {
  if count > kind.quota { fail Refusal.too_many(kind) }
}
