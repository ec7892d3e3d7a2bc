// Handles one connection: it reads each command, runs it on the connection's own machine, and
// replies. In this file a line is a line of text, and the binding line is called `machine`.
import net
import tasks
import server/listener
import ./line { Line }
import ./protocol { Command, Malformed }
import ./refusal { Refusal }

const max_request_size = 64 << 10
const max_job_memory = 64 << 20  // measured with every quota full, as in test/largest.py

// Enough for the commands of the largest job. Their buffer takes three times this while it grows.
const max_sent_ahead = 24 << 20
const max_connection_memory = max_job_memory + 3 * max_sent_ahead

// A job ends with its connection, and its developer may be stopped in a debugger: between commands,
// partway through sending one, or partway through reading a reply.
const max_job_pause = 1h

pub const options: listener.Options = listener.Options {
  read_timeout: 60s,
  shutdown_timeout: 4s,
  files_per_connection: 0,
  memory_per_connection: max_connection_memory,
  limits: tasks.Limits { cpu: :per_slice(10s), memory: 2 * max_connection_memory },

  // Otherwise the listener closes on HTTP with no reply. A web page still can't get a command run,
  // since whatever a browser sends has an unknown command before the page's own lines.
  http: true,
}

pub fn handle_connection(edit connection: listener.Connection) {
  // It only hangs up for an unknown command or a line that's too long, and never once feeders have
  // been accepted.
  claim if succeeds { has_read_stray_line() and Line.new never returned _ }

  // Otherwise it goes on until it can't read or write, or a step is cut short.
  claim if fails {
    (any listener.Connection.read_line(_, _) failed reason { reason is not :too_long })
      or listener.Connection.skip_line failed
      or listener.Connection.send_while_reading failed
      or step failed
  }

  // Until feeders have been accepted, nothing more is read or run after either of those.
  claim before listener.Connection.read_line(_, _) {
    Line.new returned _ or not has_read_stray_line()
  }

  claim before run_command(_, _, _) { Line.new returned _ or not has_read_stray_line() }

  // The rest of a line that's too long is skipped before anything more is read or run.
  claim before listener.Connection.read_line(_, _) { has_skipped_long_lines() }
  claim before run_command(_, _, _) { has_skipped_long_lines() }

  // A line that isn't a command is never run.
  claim before run_command(_, _, command) {
    last protocol.parse_command returned parsed and parsed == command
  }

  var machine = Line.empty()
  loop {
    invariant machine.has_job() == (Line.new returned _)

    // Only a connection with a job gets past a stray line.
    invariant machine.has_job() or not has_read_stray_line()

    connection.mark_idle()  // A shutdown doesn't wait for a connection that is between requests.
    request = read_command(edit connection) catch Malformed(malformed) {
      send(edit connection, protocol.malformed_reply(malformed))

      // Until it has begun a job, the client may be speaking some other protocol.
      if malformed is :unknown_command | :too_long and not machine.has_job() { return }
      if malformed is :too_long { connection.skip_line() }
      continue
    }

    command = request else continue
    answer(edit connection, edit machine, command)
  }
}

// A stray line is an unknown command, or a line that's too long.
spec fn has_read_stray_line() -> Bool {
  protocol.parse_command failed :unknown_command or listener.Connection.read_line failed :too_long
}

spec fn has_skipped_long_lines() -> Bool {
  after listener.Connection.read_line(_, _) failed :too_long {
    listener.Connection.skip_line returned _
  }
}

// Returns none for a blank line. One that's too long is left unread.
fn read_command(edit connection: listener.Connection) -> Command? {
  bytes = connection.read_line(max_request_size) catch :too_long { fail Malformed.too_long }
  line = bytes.utf8_lossy()
  if line.is_blank() { none } else { protocol.parse_command(line) }
}

// This is kept out of `handle_connection`, whose proof would otherwise go through every command.
fn answer(edit connection: listener.Connection, edit machine: Line, command: Command) {
  proved require command != :feeders([])

  // A job begins when feeders are accepted, and the connection has one from then on.
  claim machine.has_job() == ((old machine).has_job() or Line.new returned _)

  run_command(edit connection, edit machine, command) catch Refusal(refusal) {
    send(edit connection, protocol.refusal_reply(refusal))
  }
}

fn run_command(edit connection: listener.Connection, edit machine: Line, command: Command) {
  // With no fault pending, and at least `needed` in every hopper, `run` closes every bundle.
  claim if succeeds and command is :run and (old machine).is_stocked() { machine.is_idle() }

  match command {
    :feeders(feeders) => {
      if not machine.is_idle() { fail Refusal.busy }
      machine = Line(feeders)
      connection.idle_timeout = max_job_pause
      connection.read_timeout = max_job_pause
      connection.write_timeout = max_job_pause
    }
    :edition(recipe) => machine.add_edition(recipe)
    :bundle(name, orders) => machine.add_bundle(name, orders)
    :switch(entry, edition) => machine.switch(entry, edition)
    :fault(fault, entry, feeder) => machine.add_fault(fault, entry, feeder)
    :load(feeder, count) => machine.load(feeder, count)
    :warn(feeder, level) => machine.warn_at(feeder, level)
    :step(count) => return take_steps(edit connection, edit machine, count)
    :run => return take_steps(edit connection, edit machine, none)
    :chain => return send(edit connection, protocol.chain_reply(machine.chain, machine.feeders))
    :status(bundle) => return send(edit connection, protocol.status_reply(machine.bundle(bundle)))
    :hopper(feeder) =>
      return send(edit connection, protocol.hopper_reply(machine.section_counts(feeder)))
  }

  send(edit connection, protocol.ok_reply)
}

// Takes that many steps, or with no count, as many as the job needs. A stop ends them early.
fn take_steps(edit connection: listener.Connection, edit machine: Line, count: Int?) {
  var taken = 0
  while taken != count and not machine.is_idle() {
    if step(edit connection, edit machine) is :stopped(feeders) {
      return send(edit connection, protocol.stopped_reply(feeders))
    }

    taken += 1
  }

  if count is some(wanted) and machine.is_idle() { machine.skip_steps(wanted - taken) }
  send(edit connection, protocol.ok_reply)
}

type Progress = moved | stopped(short_feeders: List<Text>)

fn step(edit connection: listener.Connection, edit machine: Line) -> Progress {
  proved require not machine.is_idle()
  claim if succeeds { (result is :moved) == (old machine).can_supply_step() }
  claim if succeeds and (old machine).is_stocked() { result is :moved and machine.is_stocked() }

  // No part of a step happens unless the hoppers can supply all of it.
  claim (old machine).can_supply_step() or (identical(machine, old machine) and send never called)

  short_feeders = machine.short_feeders()
  if not short_feeders.is_empty() { return :stopped(short_feeders) }

  for event in machine.step() {
    send(edit connection, protocol.event_line(machine.steps, event))
  }

  // A long run mustn't hold up other connections, or a shutdown.
  if not tasks.yield_now() { fail listener.EndReason.aborted }
  :moved
}

// A client may send a whole job before it reads, so a plain `send` could leave both sides waiting.
fn send(edit connection: listener.Connection, text: Str) {
  connection.send_while_reading(text, max_sent_ahead)
}

// The listener calls this whenever a connection ends, unless handle_connection returned normally.
pub fn send_goodbye(socket: net.Conn, reason: listener.EndReason) {
  match reason {
    :full => _ = Net.write(socket, protocol.server_full_reply)
    :too_long | :draining | :idle | :stopped(_) | :closed | :aborted => {}
  }
}
