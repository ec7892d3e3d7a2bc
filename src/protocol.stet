// The text of commands and replies.
import ./book { Book, Fault }
import ./bundle { Bundle }
import ./line { Event, Order, SectionCounts }
import ./recipe { Feeder, Recipe, Thickness, Tolerance, max_thickness }
import ./refusal { Kind, Refusal }

const max_name_size = 32
const max_steps = 1_000_000

// Some editors put this at the start of a file, and a connection may be sent several files.
const byte_order_mark = "\u{FEFF}"

table Verb    | word: Str     | arguments: Str {
  feeders     | "feeders"     | "FEEDER:THICKNESS..."
  edition     | "edition"     | "EDITION MIN MAX FEEDER..."
  bundle      | "bundle"      | "BUNDLE ENTRY:EDITION..."
  switch      | "switch"      | "ENTRY EDITION"
  miss        | "miss"        | "ENTRY FEEDER"
  silent_miss | "silent-miss" | "ENTRY FEEDER"
  double      | "double"      | "ENTRY FEEDER"
  load        | "load"        | "FEEDER COUNT"
  warn        | "warn"        | "FEEDER LEVEL"
  step        | "step"        | "[COUNT]"
  run         | "run"         | ""
  chain       | "chain"       | ""
  status      | "status"      | "BUNDLE"
  hopper      | "hopper"      | "FEEDER"
}

fn Verb.misused(self) -> Malformed { :usage("{@word} {@arguments}".trim_end()) }

pub type Command =
  | feeders(List<Feeder>)
  | edition(Recipe)
  | bundle(name: Text, orders: List<Order>)
  | switch(entry: Text, edition: Text)
  | fault(fault: Fault, entry: Text, feeder: Text)
  | load(feeder: Text, count: Size)
  | warn(feeder: Text, level: Size)
  | step(count: Int)
  | run
  | chain
  | status(bundle: Text)
  | hopper(feeder: Text)

pub type Malformed =
  | too_long
  | unknown_command
  | usage(Text)
  | bad_name
  | bad_number(min: Int, max: Int)

pub fn parse_command(request: Str) -> Command fails Malformed {
  // Only the code that reads a line can find it too long, so one that gets here is never skipped.
  claim if fails malformed { malformed is not :too_long }

  // Feeders that are accepted always begin a job.
  claim if succeeds { result != :feeders([]) }

  words = request.trim_prefix(byte_order_mark).words().list()
  verb =
    Verb.all.first_where(known => words.first() == known.word) else fail Malformed.unknown_command
  arguments = words[1..]
  match (verb, arguments) {
    (:feeders, [_, ..]) => :feeders(arguments.map(word => parse_feeder(word)))
    (:edition, [name, low, high, _, ..]) => :edition(Recipe {
      name: parse_name(name),
      tolerance: Tolerance { low: parse_thickness(low), high: parse_thickness(high) },
      feeders: arguments[3..].map(word => parse_name(word)),
    })
    (:bundle, [name, _, ..]) => {
      :bundle(parse_name(name), arguments[1..].map(word => parse_order(word)))
    }
    (:switch, [entry, edition]) => :switch(parse_name(entry), parse_name(edition))
    (:miss, [entry, feeder]) => :fault(:miss, parse_name(entry), parse_name(feeder))
    (:silent_miss, [entry, feeder]) => :fault(:silent_miss, parse_name(entry), parse_name(feeder))
    (:double, [entry, feeder]) => :fault(:double, parse_name(entry), parse_name(feeder))
    (:load, [feeder, count]) => :load(parse_name(feeder), parse_sections(count))
    (:warn, [feeder, level]) => :warn(parse_name(feeder), parse_sections(level))
    (:step, []) => :step(1)
    (:step, [count]) => :step(parse_number(count, 1, max_steps))
    (:run, []) => :run
    (:chain, []) => :chain
    (:status, [bundle]) => :status(parse_name(bundle))
    (:hopper, [feeder]) => :hopper(parse_name(feeder))
    else => fail verb.misused()
  }
}

fn parse_feeder(word: Str) -> Feeder {
  (name, some(thickness)) = word.cut(':') else fail Verb.feeders.misused()
  Feeder { name: parse_name(name), thickness: parse_thickness(thickness) }
}

fn parse_order(word: Str) -> Order {
  (name, some(edition)) = word.cut(':') else fail Verb.bundle.misused()
  Order { name: parse_name(name), edition: parse_name(edition) }
}

// Names are repeated in replies, so they can't hold anything that would break up a line.
fn parse_name(word: Str) -> Text {
  is_plain = word.bytes.all(byte => byte.is_letter() or byte.is_digit() or byte is '-' | '_' | '.')
  if not is_plain or not 1 <= word.size <= max_name_size { fail Malformed.bad_name }
  word
}

fn parse_thickness(word: Str) -> Thickness { parse_number(word, 1, max_thickness) }

fn parse_sections(word: Str) -> Size { parse_number(word, 0, Kind.section.quota) }

fn parse_number(word: Str, low: Int, high: Int) -> Int {
  if word.parse_digits(10) is some(number) and low <= number <= high { return number }
  fail Malformed.bad_number(low, high)
}

pub const ok_reply = "ok\n"
pub const server_full_reply = "error server-full\n"

pub fn event_line(step: Int, event: Event) -> Text {
  description = match event {
    :started(entry, bundle) => "started {entry} {bundle}"
    :missed(entry, bundle, feeder) => "missed {entry} {bundle} {feeder}"
    :ejected(entry, bundle, thickness, why) => "ejected {entry} {bundle} {thickness} {why.name}"
    :restarted(entry, bundle) => "restarted {entry} {bundle}"
    :stitched(entry, bundle, thickness) => "stitched {entry} {bundle} {thickness}"
    :closed(delivery) => {
      "closed {delivery.name} {delivery.magazines.map(magazine => magazine.entry.name).join(" ")}"
    }
    :low(feeder, left) => "low {feeder} {left}"
  }

  "{step} {description}\n"
}

pub fn stopped_reply(short_feeders: [Text]) -> Text { "ok stopped {short_feeders.join(" ")}\n" }

// Lists each book with the feeder that it has just passed, and its thickness so far.
pub fn chain_reply(chain: [Book], feeders: [Feeder]) -> Text {
  books = chain.map(book => {
    " {book.entry.name}:{feeders[book.next_feeder() - 1].name}:{book.thickness()}"
  })

  "ok{books.join("")}\n"
}

pub fn status_reply(bundle: Bundle) -> Text {
  if bundle.is_closed() { "ok closed\n" } else { "ok open {bundle.awaited_names().join(" ")}\n" }
}

pub fn hopper_reply(counts: SectionCounts) -> Text {
  SectionCounts { left, chain, stitched, wasted, needed } = counts
  held = if left is some(count) { "{count}" } else { "unlimited" }
  "ok left:{held} chain:{chain} stitched:{stitched} wasted:{wasted} needed:{needed}\n"
}

pub fn malformed_reply(malformed: Malformed) -> Text {
  match malformed {
    :too_long => "error line-too-long\n"
    :unknown_command => "error unknown-command\n"
    :usage(usage) => "error usage {usage}\n"
    :bad_name => "error bad-name use 1 to {max_name_size} of A-Z a-z 0-9 - _ .\n"
    :bad_number(low, high) => "error bad-number use {low} to {high}\n"
  }
}

pub fn refusal_reply(refusal: Refusal) -> Text {
  match refusal {
    :duplicate(kind, name) => "error duplicate {kind.name} {name}\n"
    :too_many(kind) => "error quota {kind.name} {kind.quota}\n"
    :unknown(kind, name) => "error unknown {kind.name} {name}\n"
    :range_excludes(nominal) => "error range-excludes {nominal}\n"
    :range_too_wide(feeder) => "error range-too-wide {feeder}\n"
    :busy => "error busy\n"
    :not_in_edition(feeder) => "error not-in-edition {feeder}\n"
    :too_late(entry) => "error too-late {entry}\n"
  }
}
