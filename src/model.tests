// A plain model of the line, which has a hook under each feeder and never looks at a thickness
// range: it ejects any copy that has had a fault. It writes a script for the real line to follow.
import ./book { Fault }

// A command, the reply to it, and whether every bundle has closed by then.
pub data Exchange { command: Text, reply: Text, is_done: Bool = true }

pub type Section = Int where 1 <= it <= 10_000
pub type Row = List<Section> where 1 <= it.size <= 6

type Few = Int where 0 <= it < 3

// A choice among the job's feeders or editions, counting around them as often as it takes.
pub type Pick = Int where 0 <= it < 64

// How far one end of a range is from a perfect copy, out of the most that's allowed.
pub type Margin = exact | half | widest

// An edition, which may leave out any of the feeders but one.
pub data Design { feeder: Pick, others: List<Pick>, below: Margin, above: Margin }

type EditionPicks = List<Pick> where 1 <= it.size <= 3
type StepCount = Int where 1 <= it <= 20
type Handful = Int where 0 <= it <= 6

pub type Action =
  | edition(Design)
  | bundle(editions: EditionPicks)
  | switch(from_end: Few, edition: Pick)
  | fault(fault: Fault, from_end: Few, feeder: Pick)
  | load(feeder: Pick, count: Handful)
  | warn(feeder: Pick, level: Handful)
  | step
  | steps(StepCount)
  | run

data Reader { bundle: Int, edition: Int, is_started: Bool = false, is_served: Bool = false }
data Planned { reader: Int, feeder: Int, fault: Fault }

// A section is known by its feeder's number.
data Attempt {
  reader: Int,
  thickness: Int = 0,
  sections: List<Int> = [],
  faults: List<Fault> = [],
  spoiled_in: Int? = none,  // the reader's edition at the time of the first fault
}

type Model {
  row: List<Section>,  // each feeder's thickness
  hooks: List<Attempt?>,
  left: Map<Int, Int> = Map(),  // for each feeder that has been loaded
  levels: Map<Int, Int> = Map(),
  recipes: List<List<Int>> = [],  // each edition's feeders
  readers: List<Reader> = [],
  planned: List<Planned> = [],
  stitched: List<Int> = [],
  wasted: List<Int> = [],
  steps: Int = 0,
  log: Text = "",
}

// Loads a row of feeders and a first edition, takes the actions, and runs the job to its end,
// adding one section at each stop. After each action it looks at the chain, bundles and hoppers.
pub fn script(row: [Section], first: Design, actions: [Action]) -> List<Exchange> {
  var model = Model { row, hooks: List.filled(row.size, none) }
  feeders = List.filled_by(row.size, at => "f{at}:{row[at]}")
  var exchanges: List<Exchange> = [
    accepted("feeders {feeders.join(" ")}"),
    model.add_edition(first),
  ]
  for action in actions { exchanges.append(model.act_and_look(action)) }
  exchanges.append(model.act_and_look(:run))
  while model.overdrawn_by_step().first() is some(feeder) {
    exchanges.append(model.act_and_look(:load(feeder, 1)))
    exchanges.append(model.act_and_look(:run))
  }

  exchanges
}

fn Model.act_and_look(edit self, action: Action) -> List<Exchange> {
  exchanges = [@act(action)] + @look()
  exchanges.map(exchange => Exchange { ..exchange, is_done: @is_done() })
}

fn accepted(command: Str) -> Exchange { Exchange { command, reply: "ok\n" } }

fn Model.act(edit self, action: Action) -> Exchange {
  match action {
    :edition(design) => @add_edition(design)
    :bundle(editions) => @add_bundle(editions)
    :switch(from_end, edition) => @switch(@readers.size - 1 - from_end, edition % @recipes.size)
    :fault(fault, from_end, feeder) => {
      @add_fault(Planned {
        reader: @readers.size - 1 - from_end,
        feeder: feeder % @row.size,
        fault,
      })
    }
    :load(pick, count) => {
      @left.get_or_insert(pick % @row.size, 0) += count
      accepted("load f{pick % @row.size} {count}")
    }
    :warn(pick, level) => {
      @levels[pick % @row.size] = level
      accepted("warn f{pick % @row.size} {level}")
    }
    :step => @take_steps("step", 1)
    :steps(count) => @take_steps("step {count}", count)
    :run => @take_steps("run", @finished().steps - @steps)
  }
}

fn Model.take_steps(edit self, command: Str, count: Int) -> Exchange {
  for _ in 0..count {
    short = @overdrawn_by_step().map(feeder => "f{feeder}")
    if not short.is_empty() { return @report(command, "ok stopped {short.join(" ")}") }
    @step()
  }

  @report(command, "ok")
}

// Returns the feeders whose hoppers a trial step takes below zero.
fn Model.overdrawn_by_step(self) -> List<Int> {
  var trial = copy self
  trial.step()
  trial.left.keys().filter(feeder => trial.left[feeder] < 0).sorted()
}

// A trial run to the end of the job, which takes no notice of empty hoppers.
fn Model.finished(self) -> Model {
  var trial = copy self
  while not trial.is_done() { trial.step() }
  trial
}

fn Model.report(edit self, command: Str, last_line: Str) -> Exchange {
  Exchange { command, reply: replace(edit @log, "") + "{last_line}\n" }
}

fn Model.add_edition(edit self, design: Design) -> Exchange {
  feeders = Set.of(([design.feeder] + design.others).map(pick => pick % @row.size)).keys()
  sections = feeders.map(feeder => Int(@row[feeder]))
  widest = (sections.min() else panic("a design has a feeder")) - 1
  low = sections.sum() - design.below.out_of(widest)
  high = sections.sum() + design.above.out_of(widest)
  @recipes.push(feeders)
  accepted("edition e{@recipes.size - 1} {low} {high} {feeders.map(at => "f{at}").join(" ")}")
}

fn Margin.out_of(self, widest: Int) -> Int {
  match self {
    :exact => 0
    :half => widest / 2
    :widest => widest
  }
}

fn Model.add_bundle(edit self, editions: [Pick]) -> Exchange {
  bundle = @readers.size
  var command = "bundle b{bundle}"
  for pick in editions {
    edition = pick % @recipes.size
    command.add(" r{@readers.size}:e{edition}")
    @readers.push(Reader { bundle, edition })
  }

  accepted(command)
}

fn Model.switch(edit self, reader: Int, edition: Int) -> Exchange {
  command = "switch r{reader} e{edition}"
  if @objection_to_switch(reader, @recipes[edition]) is some(reason) {
    return Exchange { command, reply: "error {reason}\n" }
  }

  @readers[reader].edition = edition
  accepted(command)
}

fn Model.objection_to_switch(self, reader: Int, recipe: [Int]) -> Text? {
  if reader < 0 { return "unknown entry r{reader}" }
  if @is_too_late_for(reader, recipe) { return "too-late r{reader}" }
  stranded = @planned.filter(plan => plan.reader == reader and not recipe.has(plan.feeder))
  "not-in-edition f{try stranded.map(plan => plan.feeder).min()}"
}

fn Model.is_too_late_for(self, number: Int, recipe: [Int]) -> Bool {
  reader = @readers[number]
  if @readers.all(other => other.bundle != reader.bundle or other.is_served) { return true }
  if reader.is_served { return @recipes[reader.edition].sorted() != recipe.sorted() }
  for passed, hook in @hooks {
    if hook is some(attempt) and attempt.reader == number {
      if attempt.spoiled_in is some(edition) {
        to_come =
          @recipes[edition].filter(feeder => feeder > passed and not attempt.faults.has(:miss))
        return attempt.sections + to_come.sorted() == recipe.sorted()
      }

      return attempt.sections != recipe.filter(feeder => feeder <= passed).sorted()
    }
  }

  false
}

// Accepts a fault if it's in the edition that's now ordered, and happens in a trial run to the end.
fn Model.add_fault(edit self, plan: Planned) -> Exchange {
  command = "{plan.fault.name.replace("_", "-")} r{plan.reader} f{plan.feeder}"
  var trial = copy self
  trial.planned.push(plan)
  is_in_edition =
    @readers.get(plan.reader) is some(reader) and @recipes[reader.edition].has(plan.feeder)
  if is_in_edition and trial.finished().planned.is_empty() {
    @planned.push(plan)
    return accepted(command)
  }

  reason = match @readers.get(plan.reader) {
    none => "unknown entry r{plan.reader}"
    some(_) if is_in_edition => "too-late r{plan.reader}"
    some(_) => "not-in-edition f{plan.feeder}"
  }

  Exchange { command, reply: "error {reason}\n" }
}

fn Model.look(self) -> List<Exchange> {
  var chain = "ok"
  for feeder, hook in reverse @hooks {
    if hook is some(attempt) {
      chain.add(" r{attempt.reader}:f{feeder}:{attempt.thickness}")
    }
  }

  var awaited = Map<Int, Text>()
  for number, reader in @readers {
    edit names = awaited.get_or_insert(reader.bundle, "")
    if not reader.is_served { names.add(" r{number}") }
  }

  statuses = awaited.map((bundle, names) => Exchange {
    command: "status b{bundle}",
    reply: if names.is_empty() { "ok closed\n" } else { "ok open{names}\n" },
  })

  [Exchange { command: "chain", reply: "{chain}\n" }] + statuses + @look_at_hoppers()
}

fn Model.look_at_hoppers(self) -> List<Exchange> {
  at_end = Model { ..self, planned: [] }.finished()
  on_chain = @hooks.filter_map(hook => hook).flat_map(attempt => attempt.sections)
  List.filled_by(@row.size, feeder => {
    left = if @left.get(feeder) is some(count) { "{count}" } else { "unlimited" }
    chain = count_of(feeder, on_chain)
    stitched = count_of(feeder, @stitched)
    wasted = count_of(feeder, @wasted)
    total = count_of(feeder, at_end.stitched) + count_of(feeder, at_end.wasted)
    needed = total - chain - stitched - wasted
    Exchange {
      command: "hopper f{feeder}",
      reply: "ok left:{left} chain:{chain} stitched:{stitched} wasted:{wasted} needed:{needed}\n",
    }
  })
}

fn count_of(feeder: Int, sections: [Int]) -> Int { sections.count(section => section == feeder) }

fn Model.is_done(self) -> Bool { @readers.all(reader => reader.is_served) }

fn Model.label(self, reader: Int) -> Text { "r{reader} b{@readers[reader].bundle}" }

fn Model.note(edit self, event: Str) { @log.add("{@steps} {event}\n") }

fn Model.step(edit self) {
  @steps += 1
  leaving = @hooks.remove(@row.size - 1)
  @hooks.insert(0, none)
  if leaving is some(attempt) { @inspect(attempt) }
  if @hooks[0] is none and @readers.find_where(reader => not reader.is_started) is some(next) {
    @readers[next].is_started = true
    @hooks[0] = Attempt { reader: next }
    @note("started {@label(next)}")
  }

  above_level = @left.keys().filter(feeder => not @is_low(feeder)).sorted()
  for feeder in reverse 0..@row.size {
    if @hooks[feeder] is some(attempt) { @hooks[feeder] = @feed(attempt, feeder) }
  }

  for feeder in above_level {
    if @is_low(feeder) { @note("low f{feeder} {@left[feeder]}") }
  }
}

fn Model.is_low(self, feeder: Int) -> Bool {
  @levels.get(feeder) is some(level) and @left[feeder] <= level
}

fn Model.inspect(edit self, attempt: Attempt) {
  Attempt { reader, thickness, sections, faults, spoiled_in: _ } = attempt
  if faults.last() is some(fault) {
    reason = match fault {
      :miss => "incomplete"
      :silent_miss => "thin"
      :double => "thick"
    }

    expect sections != @recipes[@readers[reader].edition].sorted()
    @note("ejected {@label(reader)} {thickness} {reason}")
    @note("restarted {@label(reader)}")
    @wasted.extend(sections)
    @hooks[0] = Attempt { reader }
    return
  }

  expect sections == @recipes[@readers[reader].edition].sorted()
  @note("stitched {@label(reader)} {thickness}")
  @stitched.extend(sections)
  @readers[reader].is_served = true
  bundle = @readers[reader].bundle
  members = List.filled_by(@readers.size, i => i).filter(i => @readers[i].bundle == bundle)
  if members.all(i => @readers[i].is_served) {
    @note("closed b{bundle} {members.map(i => "r{i}").join(" ")}")
  }
}

fn Model.feed(edit self, take attempt: Attempt, feeder: Int) -> Attempt {
  reader = attempt.reader
  edition = attempt.spoiled_in else @readers[reader].edition
  if attempt.faults.has(:miss) or not @recipes[edition].has(feeder) { return attempt }

  var sections = 1
  if @planned.find_where(plan => plan.reader == reader and plan.feeder == feeder) is some(at) {
    fault = @planned[at].fault
    together = attempt.faults + [fault]
    if not (together.has(:double) and together.has(:silent_miss)) {
      @planned.remove(at)
      attempt.faults = together
      attempt.spoiled_in = edition
      sections = if fault == :double { 2 } else { 0 }
      if fault == :miss { @note("missed {@label(reader)} f{feeder}") }
    }
  }

  if @left.has(feeder) { @left[feeder] -= sections }
  attempt.sections.grow_by(sections, feeder)
  attempt.thickness += sections * @row[feeder]
  attempt
}
