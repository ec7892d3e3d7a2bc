// Connections: several at once, pauses, a full server and shutdown. The server's other tests are
// in scenes/, by subject. They all run the real main, on a simulated network and clock.
import tasks
import server/scenarios { checkpoint, send_sigterm, wait, write_bytes }
import ./scenes/client { ask, four_feeders, load_two_editions, send }

pub fn with_server(scenario: fn()) {
  scenarios.run(main, settings: ["--listen", "127.0.0.1:8090"], scenario)
}

// The real limit comes from the machine's memory.
fn serve_one_client() -> u8 {
  options = listener.Options { ..talk.options, max_connections: 1 }
  has_listened = listener.serve(
    "127.0.0.1",
    8090,
    options,
    _ => {},
    connection => talk.handle_connection(edit connection),
    talk.send_goodbye,
  )
  if has_listened { 0 } else { 1 }
}

// A bundle whose run has far more events than a connection can hold unread.
fn add_long_bundle() {
  orders = List.filled_by(1500, i => "r{i.zero_pad(31)}:n")
  ask("bundle {"b".repeat(32)} {orders.join(" ")}")
}

// Sends a command, and reads only the start of its reply.
fn send_and_stop_reading(text: Str) -> Text { write_bytes("a", text, 0s).bytes().utf8_lossy() }

const long_run = "step\nrun\nchain\n"

test "clients that run at once each have their own line" with scenarios {
  with_server(() => {
    replies = simulate(only: [], () => tasks.map_index(3, i => {
      send("feeders all:90{i}\nedition n 900 902 all\nbundle b ann:n\nrun\n", "client-{i}")
    }))

    for i, reply in replies {
      expect reply == "ok\nok\nok\n1 started ann b\n2 stitched ann b 90{i}\n2 closed b ann\nok\n"
    }
  })
}

test "a client may send a long job before it reads any reply" with scenarios {
  with_server(() => {
    load_two_editions()
    names = List.filled_by(3000, i => i.zero_pad(32))
    replies = send(names.map(name => "bundle {name} {name}:n\nrun\n").join(""))
    expect replies.count(" closed ") == names.size
  })
}

test "a full server turns a new client away, and keeps the job that it has" with scenarios {
  scenarios.run(serve_one_client, () => {
    load_two_editions()
    turned_away = write_bytes("b", "chain\n", 10s)
    expect turned_away.bytes() == "error server-full\n"
    expect turned_away.is_closed()
    ask("bundle leeds ann:n")
  })
}

test "any client may be silent for a minute, even partway through a line" with scenarios {
  with_server(() => {
    ask("chain")
    wait(55s)
    expect send("cha") == ""
    wait(55s)
    expect send("in\n") == "ok\n"
  })
}

test "only a client with a job may be silent for an hour" with scenarios {
  with_server(() => {
    load_two_editions()
    ask("chain", client: "b")
    wait(2m)
    expect write_bytes("b", "", 1s).is_closed()
    wait(57m)
    ask("bundle leeds ann:n")
    wait(61m)
    expect write_bytes("a", "", 1s).is_closed()
  })
}

test "a job outlasts a pause partway through a command" with scenarios {
  with_server(() => {
    load_two_editions()
    expect send("bundle leeds ann:n bo") == ""
    wait(2m)
    expect send("b:s\nstatus leeds\n") == "ok\nok open ann bob\n"
  })
}

test "a job outlasts a pause partway through a reply" with scenarios {
  with_server(() => {
    load_two_editions()
    add_long_bundle()
    expect not send_and_stop_reading("run\n").ends_with("ok\n")
    wait(5m)
    expect send("status {"b".repeat(32)}\n").last_bytes(13) == "ok\nok closed\n"
  })
}

test "a pause of under an hour changes no reply, wherever it comes and whoever wants the slot"
    with scenarios {
  cut = each(0..=long_run.size)
  scenarios.run(serve_one_client, () => {
    load_two_editions()
    add_long_bundle()
    unbroken = send(long_run)

    load_two_editions()
    add_long_bundle()
    before = send_and_stop_reading(long_run[..cut])
    wait(59m, jumps: 10)
    ask("chain", "error server-full", client: "b")
    expect before + send(long_run[cut..]) == unbroken
  })
}

test "a longer pause gives up the slot, wherever it comes" with scenarios {
  scenarios.run(serve_one_client, () => {
    load_two_editions()
    add_long_bundle()
    _ = send_and_stop_reading(each("", "ru", "run\n", "run".pad_end(70_000)))
    wait(61m)
    ask("chain", client: "b")
  })
}

test "a shutdown doesn't wait for an idle client" with scenarios {
  with_server(() => {
    ask(four_feeders)
    since = checkpoint()
    send_sigterm()
    expect since.exit_codes() == [0]
    elapsed_ms = checkpoint().at - since.at
    expect elapsed_ms < 1000
  })
}

test "a paused client doesn't hold up a shutdown" with scenarios {
  with_server(() => {
    load_two_editions()
    add_long_bundle()
    _ = send_and_stop_reading(each("ru", "run\n", "run".pad_end(70_000)))
    since = checkpoint()
    send_sigterm()
    expect since.exit_codes() == [0]
    elapsed_ms = checkpoint().at - since.at
    expect elapsed_ms <= 4000
  })
}
