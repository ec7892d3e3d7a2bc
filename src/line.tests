// Compares the line with the plain model in model.tests.
import random
import ./model { Action, Design, Exchange, Margin, Pick, Row, Section }
import ./protocol { Command }

const three_feeders: List<Section> = [400, 200, 200]

// Returns the whole reply that the server would send.
fn Line.answer(edit self, command: Command) -> Text {
  @carry_out(command) catch refusal { protocol.refusal_reply(refusal) }
}

fn Line.carry_out(edit self, command: Command) -> Text {
  var events = ""
  match command {
    :feeders(feeders) => self = Line(feeders)
    :edition(recipe) => @add_edition(recipe)
    :bundle(name, orders) => @add_bundle(name, orders)
    :switch(entry, edition) => @switch(entry, edition)
    :fault(fault, entry, feeder) => @add_fault(fault, entry, feeder)
    :load(feeder, count) => @load(feeder, count)
    :warn(feeder, level) => @warn_at(feeder, level)
    :step(count) => for _ in 0..count {
      if @stopped_reply() is some(stop) { return events + stop }
      if @is_idle() { @skip_steps(1) } else { events.add(@step_lines()) }
    }
    :run => while not @is_idle() {
      if @stopped_reply() is some(stop) { return events + stop }
      events.add(@step_lines())
    }
    :chain => return protocol.chain_reply(@chain, @feeders)
    :status(name) => return protocol.status_reply(@bundle(name))
    :hopper(feeder) => return protocol.hopper_reply(@section_counts(feeder))
  }

  events + "ok\n"
}

fn Line.stopped_reply(self) -> Text? {
  if @short_feeders().is_empty() { none } else { protocol.stopped_reply(@short_feeders()) }
}

fn Line.step_lines(edit self) -> Text {
  events = @step()
  events.map(event => protocol.event_line(@steps, event)).join("")
}

// Answers a command, adds a section at each stop and carries on, and leaves out the warnings.
fn Line.answer_with_refills(edit self, command: Command) -> Text {
  first_step = @steps
  var reply = @answer(command)
  while reply.cut_text("ok stopped ") is (events, some(names)) {
    for name in names.words() { @load(name, 1) }
    rest: Command = if command is :step(count) { :step(first_step + count - @steps) } else { :run }
    reply = events + @answer(rest)
  }

  reply.lines().filter(line => not line.contains(" low ")).join("\n") + "\n"
}

// Gives a new line the script's commands, checks each reply, and returns the line.
fn follow(script: [Exchange]) -> Line {
  var line = Line.empty()
  for exchange in script {
    reply = line.answer(protocol.parse_command(exchange.command))
    expect Exchange { command: exchange.command, reply, is_done: line.is_idle() } == exchange
  }

  expect line.is_idle() and line.faults.count == 0
  line
}

fn widest(feeders: [Pick]) -> Design {
  Design { feeder: feeders[0], others: feeders[1..], below: :widest, above: :widest }
}

fn draw_design(edit rng: random.Rng) -> Design {
  others: List<Pick> = List.filled_by(rng.below(64), _ => rng.below(64))
  Design {
    feeder: rng.below(64),
    others,
    below: Margin.all[rng.below(3)],
    above: Margin.all[rng.below(3)],
  }
}

fn take_digit(edit code: Int, base: Int) -> Int { replace(edit code, code / base) % base }

// The commands of one of the model's jobs, which leave every hopper unlimited and look at none.
fn without_hoppers(row: Row, first: Design, actions: [Action]) -> List<Command> {
  script = model.script(row, first, actions)
  commands = script.map(exchange => protocol.parse_command(exchange.command))
  commands.filter(command => command is not :load(_, _) | :warn(_, _) | :hopper(_))
}

test "the line reports what the model does" (actions: List<Action>) {
  editions: List<Action> = [:edition(widest([0, 2])), :edition(widest([1]))]
  _ = follow(model.script(three_feeders, widest([0, 1, 2]), editions + actions))
}

test "it does so for any row of feeders, and any range" (
  row: Row,
  first: Design,
  actions: List<Action>,
) {
  _ = follow(model.script(row, first, actions))
}

// Generated jobs are short, and seldom keep a chain full.
test "it does so in a long job, on up to 64 feeders" {
  size = each(1, 2, 5, 64)
  var rng = random.new(u64(size))
  row: List<Section> = List.filled_by(size, _ => 1 + rng.below(9))
  has_hoppers = each(false, true)
  actions = List.filled_by(460, _ => match rng.below(23) {
    0 => Action.edition(draw_design(edit rng))
    1..=4 => :bundle(List.filled_by(1 + rng.below(3), _ => rng.below(64)))
    5..=9 => :fault(Fault.all[rng.below(3)], rng.below(3), rng.below(64))
    10..=12 if has_hoppers => :load(21 * rng.below(4), rng.below(7))
    13 if has_hoppers => :warn(21 * rng.below(4), rng.below(7))
    20..=22 => :switch(rng.below(3), rng.below(64))
    else => :step
  })

  _ = follow(model.script(row, draw_design(edit rng), actions))
}

test "any three faults on one copy all happen, and it's still delivered" {
  has_empty_hoppers = each(false, true)
  for code in 0..9 * 9 * 9 {
    var actions: List<Action> = [:bundle([0])]
    if has_empty_hoppers { actions.extend([:load(0, 0), :load(1, 0), :load(2, 0)]) }
    for choice in [code % 9, code / 9 % 9, code / 81] {
      actions.push(:fault(Fault.all[choice % 3], 0, choice / 3))
    }

    script = model.script(three_feeders, widest([0, 1, 2]), actions)
    expect not script.any(exchange => exchange.reply.starts_with("error"))
    expect follow(script).bundle("b0").is_closed()
  }
}

// Generated jobs seldom switch a copy twice while it's on the chain, with a fault on either side.
test "the line follows the model through any two switches of a copy, at any steps" {
  set_time_limit(120s)
  editions: List<Action> = [:edition(widest([0, 2])), :edition(widest([1]))]
  fault = each(Fault.all)
  for code in 0..3 * 5 * 3 * 3 * 2 * 3 {
    var rest = code, actions = editions + [:bundle([0, 0])]
    actions.push(:fault(fault, 1, take_digit(edit rest, 3)))
    actions.grow_by(take_digit(edit rest, 5), :step)
    actions.push(:switch(1, take_digit(edit rest, 3)))
    actions.push(:fault(:double, 1, take_digit(edit rest, 3)))
    actions.grow_by(take_digit(edit rest, 2), :step)
    actions.push(:switch(1, take_digit(edit rest, 3)))
    _ = follow(model.script(three_feeders, widest([0, 1, 2]), actions))
  }
}

test "a job that's refilled at every stop gets the replies of one with unlimited hoppers" (
  row: Row,
  first: Design,
  actions: List<Action>,
) {
  var unlimited = Line.empty(), starved = Line.empty()
  for command in without_hoppers(row, first, actions) {
    expect starved.answer_with_refills(command) == unlimited.answer(command)
    if command is :feeders(feeders) {
      for feeder in feeders {
        starved.load(feeder.name, 0)
        starved.warn_at(feeder.name, 0)
      }
    }
  }
}

test "whenever no fault is pending, just what's needed finishes the job with nothing left" (
  row: Row,
  first: Design,
  actions: List<Action>,
) {
  var line = Line.empty()
  for command in without_hoppers(row, first, actions) {
    if command is :chain | :status(_) { continue }  // These leave the line as it was last tried.
    _ = line.answer(command)
    if line.faults.count > 0 { continue }

    var trial = copy line
    for feeder in line.feeders {
      trial.load(feeder.name, line.section_counts(feeder.name).needed)
    }

    _ = trial.answer(:run)
    expect trial.is_idle() and trial.hoppers.all(hopper => hopper.left == 0)
  }
}

// The model's script has no such switches in it, so this doesn't depend on how the model makes one.
test "switches before the first step are as if the entries had been ordered that way" (
  switches: List<(Pick, Pick)>,
  later: List<Action>,
) {
  var ordered: List<Pick> = [0, 0, 0]
  for (reader, edition) in switches { ordered[reader % 3] = edition % 3 }
  start: List<Action> = [:edition(widest([0, 2])), :edition(widest([1])), :bundle(ordered)]

  var line = Line.empty()
  for exchange in model.script(three_feeders, widest([0, 1, 2]), start + later) {
    if exchange.command.starts_with("bundle b0 ") {
      expect line.answer(protocol.parse_command("bundle b0 r0:e0 r1:e0 r2:e0")) == "ok\n"
      for (reader, edition) in switches { line.switch("r{reader % 3}", "e{edition % 3}") }
    } else {
      expect line.answer(protocol.parse_command(exchange.command)) == exchange.reply
    }
  }
}
