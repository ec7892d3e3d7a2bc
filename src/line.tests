// Compares the line with a plain model, which has a hook under each feeder and knows nothing of
// thickness ranges: it ejects any copy that has had a fault.
import ./protocol
import ./recipe { Tolerance }

const thicknesses: List<Int> = [400, 200, 200]
const recipes: List<List<Int>> = [[0, 1, 2], [0, 2], [1]]  // each edition's feeders

type Few = Int where 0 <= it < 3

type Action =
  | bundle(editions: [Few; 3], last: Few)
  | fault(fault: Fault, from_end: Few, feeder: Few)
  | step

data Reader { bundle: Int, edition: Few, is_started: Bool = false, is_served: Bool = false }
data Planned { reader: Int, feeder: Int, fault: Fault }
data Attempt { reader: Int, thickness: Int = 0, faults: List<Fault> = [] }

type Model {
  readers: List<Reader> = [],
  planned: List<Planned> = [],
  hooks: List<Attempt?> = [none, none, none],
  log: List<Text> = [],
}

fn Model.label(self, reader: Int) -> Text { "r{reader} b{@readers[reader].bundle}" }

fn Model.step(edit self) {
  leaving = @hooks.remove(2)
  @hooks.insert(0, none)
  if leaving is some(attempt) { @inspect(attempt) }
  if @hooks[0] is none and @readers.find_where(reader => not reader.is_started) is some(next) {
    @readers[next].is_started = true
    @hooks[0] = Attempt { reader: next }
    @log.push("started {@label(next)}")
  }

  for feeder in reverse 0..3 {
    if @hooks[feeder] is some(attempt) { @hooks[feeder] = @feed(attempt, feeder) }
  }
}

fn Model.inspect(edit self, attempt: Attempt) {
  Attempt { reader, thickness, faults } = attempt
  if faults.last() is some(fault) {
    reason = match fault {
      :miss => "incomplete"
      :silent_miss => "thin"
      :double => "thick"
    }

    @log.push("ejected {@label(reader)} {thickness} {reason}")
    @log.push("restarted {@label(reader)}")
    @hooks[0] = Attempt { reader }
    return
  }

  @log.push("stitched {@label(reader)} {thickness}")
  @readers[reader].is_served = true
  bundle = @readers[reader].bundle
  members = List.filled_by(@readers.size, i => i).filter(i => @readers[i].bundle == bundle)
  if members.all(i => @readers[i].is_served) {
    @log.push("closed b{bundle} {members.map(i => "r{i}").join(" ")}")
  }
}

fn Model.feed(edit self, take attempt: Attempt, feeder: Int) -> Attempt {
  reader = attempt.reader
  if attempt.faults.has(:miss) or not recipes[@readers[reader].edition].has(feeder) {
    return attempt
  }

  var sections = 1
  if @planned.find_where(plan => plan.reader == reader and plan.feeder == feeder) is some(at) {
    fault = @planned[at].fault
    together = attempt.faults + [fault]
    if not (together.has(:double) and together.has(:silent_miss)) {
      @planned.remove(at)
      attempt.faults = together
      sections = if fault == :double { 2 } else { 0 }
      if fault == :miss { @log.push("missed {@label(reader)} f{feeder}") }
    }
  }

  attempt.thickness += sections * thicknesses[feeder]
  attempt
}

fn Model.is_done(self) -> Bool { @readers.all(reader => reader.is_served) }

// Accepts a fault if, in a trial run to the end, it happens.
fn Model.plan(edit self, plan: Planned) -> Bool {
  var trial = copy self
  trial.planned.push(plan)
  while not trial.is_done() { trial.step() }
  if trial.planned.is_empty() { @planned.push(plan) }
  trial.planned.is_empty()
}

fn loaded_line() -> Line {
  var line = Line(List.filled_by(3, i => Feeder { name: "f{i}", thickness: thicknesses[i] }))
  for number, feeders in recipes {
    nominal = feeders.sum(feeder => thicknesses[feeder])
    line.add_edition(Recipe {
      name: "e{number}",
      tolerance: Tolerance { low: nominal - 199, high: nominal + 199 },
      feeders: feeders.map(feeder => "f{feeder}"),
    })
  }

  line
}

fn act_on_both(edit line: Line, edit model: Model, action: Action) {
  match action {
    :bundle(editions, last) => {
      bundle = model.readers.size
      var orders = List<Order>()
      for edition in editions[..last + 1] {
        orders.push(Order { name: "r{model.readers.size}", edition: "e{edition}" })
        model.readers.push(Reader { bundle, edition })
      }

      line.add_bundle("b{bundle}", orders)
    }
    :fault(fault, from_end, feeder) => {
      reader = model.readers.size - 1 - from_end
      var is_accepted = true
      line.add_fault(fault, "r{reader}", "f{feeder}") catch _ { is_accepted = false }
      expect is_accepted == model.plan(Planned { reader, feeder, fault })
    }
    :step => {
      model.log.clear()
      model.step()
      reported = line.step().map(event => protocol.event_line(0, event))
      expect reported == model.log.map(text => "0 {text}\n")
    }
  }

  expect line.is_idle() == model.is_done()
}

test "the line reports what the model does" (actions: List<Action>) {
  var line = loaded_line(), model = Model {}
  for action in actions { act_on_both(edit line, edit model, action) }
  while not model.is_done() { act_on_both(edit line, edit model, :step) }
  expect line.faults.count == 0
}

test "any three faults on one copy all happen, and it's still delivered" {
  for code in 0..9 * 9 * 9 {
    var line = loaded_line(), model = Model {}
    act_on_both(edit line, edit model, :bundle([0, 0, 0], 0))
    for choice in [code % 9, code / 9 % 9, code / 81] {
      act_on_both(edit line, edit model, :fault(Fault.all[choice % 3], 0, choice / 3))
    }

    expect line.faults.count == 3
    while not model.is_done() { act_on_both(edit line, edit model, :step) }
    expect line.faults.count == 0 and line.bundle("b0").is_closed()
  }
}
