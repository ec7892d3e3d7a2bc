// These tests run the real main on a simulated network and clock.
import tasks
import server/scenarios { checkpoint, send_sigterm, wait, write_bytes, write_bytes_until }
import ./model { Action, Design, Pick, Row }

const feeders = "feeders news:400 north:200 south:300 cover:150"

fn with_server(scenario: fn()) {
  scenarios.run(main, settings: ["--listen", "127.0.0.1:8090"], scenario)
}

// Sends a command and checks its whole reply. A slash in `reply` stands for a line break.
fn ask(command: Str, reply: Str = "ok", client: Str = "a") {
  expect (command, send("{command}\n", client)) == (command, "{reply.replace(" / ", "\n")}\n")
}

// Returns what arrives within a second. It's for anything but one whole line of text.
fn send(bytes: [u8], client: Str = "a") -> Text {
  write_bytes(client, bytes, 1s).bytes().utf8_lossy()
}

// Four feeders, and editions that are 750 and 850 thick. There's no bundle yet.
fn load_two_editions() {
  ask(feeders)
  ask("edition n 700 800 news north cover")
  ask("edition s 800 990 news south cover")
}

// Three feeders, and an edition for each choice of two or more of them. There's no bundle yet.
fn load_four_editions() {
  ask("feeders a:100 b:200 c:300")
  ask("edition n 290 310 a b")
  ask("edition s 390 410 a c")
  ask("edition t 490 510 b c")
  ask("edition all 590 610 a b c")
}

// Two feeders, and a bundle of two copies that use both.
fn load_short_job() {
  ask("feeders a:100 b:200")
  ask("edition e 290 310 a b")
  ask("bundle k x:e y:e")
}

test "feeders are loaded, and a mistake leaves the connection open" with scenarios {
  with_server(() => {
    ask("feeders", "error usage feeders FEEDER:THICKNESS...")
    ask("feeders news", "error usage feeders FEEDER:THICKNESS...")
    ask("feeders news:1 news:2", "error duplicate feeder news")
    for thickness in ["", "0", "-1", "1.5", "1000001", "99999999999999999999"] {
      ask("feeders news:{thickness}", "error bad-number use 1 to 1000000")
    }

    for name in ["", "né", "a/b", "n23456789012345678901234567890123"] {
      ask("feeders {name}:1", "error bad-name use 1 to 32 of A-Z a-z 0-9 - _ .")
    }

    row = List.filled_by(65, i => "f{i}:1000000")
    ask("feeders {row.join(" ")}", "error quota feeder 64")
    expect send("\r\n  feeders {row[..64].join("  ")}\r\n") == "ok\n"
  })
}

test "the longest name and the longest line are accepted" with scenarios {
  with_server(() => {
    ask("feeders {"Az09-_.".pad_end(32, 'x')}:1")
    ask("chain".pad_end(64 << 10))
    ask("chain".pad_end((64 << 10) + 1), "error line-too-long")
  })
}

test "a command with a word too many is refused, and does nothing" with scenarios {
  (command, usage) = each(
    ("miss ann news cover", "miss ENTRY FEEDER"),
    ("silent-miss ann news cover", "silent-miss ENTRY FEEDER"),
    ("double ann news cover", "double ENTRY FEEDER"),
    ("switch ann s s", "switch ENTRY EDITION"),
    ("step 1 1", "step [COUNT]"),
    ("run 1", "run"),
    ("chain ann", "chain"),
    ("status leeds york", "status BUNDLE"),
    ("load news 0 0", "load FEEDER COUNT"),
    ("warn news 0 0", "warn FEEDER LEVEL"),
    ("hopper news cover", "hopper FEEDER"),
  )
  with_server(() => {
    load_two_editions()
    ask("bundle leeds ann:n")
    ask(command, "error usage {usage}")
    ask("run", "1 started ann leeds / 5 stitched ann leeds 750 / 5 closed leeds ann / ok")
  })
}

test "an edition needs a new name and known feeders" with scenarios {
  with_server(() => {
    ask("edition n 400 400 news", "error unknown feeder news")
    ask(feeders)
    ask("edition n 400 400", "error usage edition EDITION MIN MAX FEEDER...")
    ask("edition n 800 800 news news", "error duplicate feeder news")
    ask("edition n 400 400 news")
    ask("edition n 150 150 cover", "error duplicate edition n")
  })
}

test "a range has to pass a perfect copy, and catch any one miss or double" with scenarios {
  with_server(() => {
    ask(feeders)
    ask("edition n 751 800 news north cover", "error range-excludes 750")
    ask("edition n 700 749 news north cover", "error range-excludes 750")
    ask("edition n 800 700 news north cover", "error range-excludes 750")
    ask("edition n 600 750 news north cover", "error range-too-wide cover")
    ask("edition n 750 900 news north cover", "error range-too-wide cover")
    ask("edition n 601 899 cover north news")
  })
}

test "a bundle is taken whole or not at all" with scenarios {
  with_server(() => {
    load_two_editions()
    ask("bundle leeds", "error usage bundle BUNDLE ENTRY:EDITION...")
    ask("bundle leeds ann", "error usage bundle BUNDLE ENTRY:EDITION...")
    ask("bundle leeds ann:n bob:west", "error unknown edition west")
    ask("bundle leeds ann:n ann:s", "error duplicate entry ann")
    ask("bundle leeds ann:n bob:s")
    ask("bundle leeds cy:n", "error duplicate bundle leeds")
    ask("bundle york cy:n bob:n", "error duplicate entry bob")
    ask("bundle york cy:n")
  })
}

test "copies move on one feeder at each step, and their bundles close" with scenarios {
  with_server(() => {
    load_two_editions()
    ask("bundle leeds ann:n bob:s")
    ask("bundle york cy:s")
    ask("step", "1 started ann leeds / ok")
    ask("step 3", "2 started bob leeds / 3 started cy york / ok")
    ask(
      "run",
      """
        5 stitched ann leeds 750
        6 stitched bob leeds 850
        6 closed leeds ann bob
        7 stitched cy york 850
        7 closed york cy
        ok
        """,
    )
    ask("run")
    ask("step 2")
    ask("step 0", "error bad-number use 1 to 1000000")
    ask("bundle hull di:n")
    ask("step", "10 started di hull / ok")
  })
}

test "new feeders begin a new job, once the last is done" with scenarios {
  with_server(() => {
    load_two_editions()
    ask("bundle leeds ann:n")
    ask("feeders all:900", "error busy")
    ask("step", "1 started ann leeds / ok")
    ask("feeders all:900", "error busy")
    ask("run", "5 stitched ann leeds 750 / 5 closed leeds ann / ok")
    ask("feeders all:900")
    ask("bundle leeds ann:n", "error unknown edition n")
    ask("edition n 900 900 all")
    ask("bundle leeds ann:n")
    ask("run", "1 started ann leeds / 2 stitched ann leeds 900 / 2 closed leeds ann / ok")
  })
}

test "feeders that are refused leave the last job in place" with scenarios {
  with_server(() => {
    load_two_editions()
    ask("feeders all:1 all:2", "error duplicate feeder all")
    ask("bundle leeds ann:n")
    ask("run", "1 started ann leeds / 5 stitched ann leeds 750 / 5 closed leeds ann / ok")
  })
}

test "clients that run at once each have their own line" with scenarios {
  with_server(() => {
    replies = simulate(only: [], () => tasks.map_index(3, i => {
      send("feeders all:90{i}\nedition n 900 902 all\nbundle b ann:n\nrun\n", "client-{i}")
    }))

    for i, reply in replies {
      expect reply == "ok\nok\nok\n1 started ann b\n2 stitched ann b 90{i}\n2 closed b ann\nok\n"
    }
  })
}

test "the server replies as the model does" (row: Row, first: Design, actions: List<Action>)
    with scenarios {
  script = model.script(row, first, actions)
  with_server(() => {
    for batch in script.chunks(100) {
      commands = batch.map(exchange => "{exchange.command}\n").join("")
      expect send(commands) == batch.map(exchange => exchange.reply).join("")
    }
  })
}

// Any bytes at all, as one line whose first word has a `?` in it and so is no command.
fn mistyped(bytes: [u8]) -> List<u8> {
  line = bytes.filter(byte => byte != '\n')
  end = line.find_where(byte => byte.is_space()) else line.size
  concat([line[..end], "?", line[end..], "\n"])
}

test "a mistyped line after each command of a job changes no other reply" (
  row: Row,
  first: Design,
  actions: List<Action>,
  noise: List<List<u8>>,
) with scenarios {
  script = model.script(row, first, actions)
  with_server(() => {
    for batch in script.chunks(100) {
      var lines = List<u8>(), replies = ""
      for at, exchange in batch {
        lines.extend("{exchange.command}\n")
        lines.extend(mistyped(noise.get(at) else exchange.command.bytes))
        replies.add("{exchange.reply}error unknown-command\n")
      }

      expect send(lines) == replies
    }
  })
}

type Excess = Int where 1 <= it <= 200_000

// A line that's over the limit, and has a command at each end that would move the chain.
data Overlong { after: Pick, excess: Excess, noise: List<u8>, has_crlf: Bool }

fn Overlong.bytes(self) -> List<u8> {
  noise = @noise.filter(byte => byte != '\n').first_items(1000)
  start = "step".pad_end((64 << 10) + @excess - noise.size - " step".size)
  concat([start, noise, " step", if @has_crlf { "\r\n" } else { "\n" }])
}

type OverlongLines = List<Overlong> where 1 <= it.size <= 3

test "lines that are too long, anywhere in a job, change no other reply" (
  row: Row,
  first: Design,
  actions: List<Action>,
  overlong: OverlongLines,
) with scenarios {
  script = model.script(row, first, actions)
  var lines = List<u8>(), replies = ""
  for at, exchange in script {
    lines.extend("{exchange.command}\n")
    replies.add(exchange.reply)
    for line in overlong.filter(line => line.after % script.size == at) {
      lines.extend(line.bytes())
      replies.add("error line-too-long\n")
    }
  }

  with_server(() => { expect send(lines) == replies })
}

// The second client sends the same lines as the first, each with a mark in front of it.
test "a byte order mark in front of a line changes no reply" (
  row: Row,
  first: Design,
  actions: List<Action>,
  noise: List<List<u8>>,
  noise_at: Pick,
) with scenarios {
  script = model.script(row, first, actions)
  commands = script.map(exchange => copy exchange.command.bytes)
  others = noise.map(bytes => bytes.filter(byte => byte != '\n'))
  at = noise_at % script.size
  lines = commands[..at] + others.filter(line => not line.starts_with("\u{FEFF}")) + commands[at..]
  with_server(() => {
    plain = write_bytes("a", lines.flat_map(line => concat([line, "\n"])), 1s)
    marked = write_bytes("b", lines.flat_map(line => concat(["\u{FEFF}", line, "\n"])), 1s)
    expect marked.bytes() == plain.bytes()
    expect marked.is_closed() == plain.is_closed()
  })
}

test "a missed copy is remade ahead of the list, and its bundle waits for it" with scenarios {
  with_server(() => {
    load_two_editions()
    ask("bundle leeds ann:n bob:s")
    ask("bundle york cy:s")
    ask("bundle hull di:n ed:n")
    ask("miss ann north")
    ask(
      "run",
      """
        1 started ann leeds
        2 started bob leeds
        2 missed ann leeds north
        3 started cy york
        4 started di hull
        5 ejected ann leeds 400 incomplete
        5 restarted ann leeds
        6 stitched bob leeds 850
        6 started ed hull
        7 stitched cy york 850
        7 closed york cy
        8 stitched di hull 750
        9 stitched ann leeds 750
        9 closed leeds ann bob
        10 stitched ed hull 750
        10 closed hull di ed
        ok
        """,
    )
  })
}

// Ann's copy is 950 thick with the double, which would pass as the southern edition.
test "a copy is judged by its own edition's range, and a remake can fail too" with scenarios {
  with_server(() => {
    load_two_editions()
    ask("bundle leeds ann:n")
    ask("double ann north")
    ask("silent-miss ann cover")
    ask(
      "run",
      """
        1 started ann leeds
        5 ejected ann leeds 950 thick
        5 restarted ann leeds
        9 ejected ann leeds 600 thin
        9 restarted ann leeds
        13 stitched ann leeds 750
        13 closed leeds ann
        ok
        """,
    )
  })
}

test "a fault that might never happen is refused" with scenarios {
  with_server(() => {
    load_two_editions()
    ask("bundle leeds ann:n")
    ask("silent-miss ann", "error usage silent-miss ENTRY FEEDER")
    ask("miss bob news", "error unknown entry bob")
    ask("miss ann sport", "error unknown feeder sport")
    ask("miss ann south", "error not-in-edition south")
    ask("step", "1 started ann leeds / ok")
    ask("miss ann news", "error too-late ann")
    ask("double ann north")
    ask("step")

    // The copy is now spoiled, so its remake will come to the first feeder.
    ask("miss ann news")
    ask(
      "run",
      """
        5 ejected ann leeds 950 thick
        5 restarted ann leeds
        5 missed ann leeds news
        9 ejected ann leeds 0 incomplete
        9 restarted ann leeds
        13 stitched ann leeds 750
        13 closed leeds ann
        ok
        """,
    )
    ask("miss ann cover", "error too-late ann")
  })
}

test "a caller can look at the chain, and at what a bundle still needs" with scenarios {
  with_server(() => {
    load_two_editions()
    ask("chain")
    ask("status leeds", "error unknown bundle leeds")
    ask("bundle leeds ann:n bob:s")
    ask("miss ann north")
    ask("step 4", "1 started ann leeds / 2 started bob leeds / 2 missed ann leeds north / ok")
    ask("chain", "ok ann:cover:400 bob:south:700")
    ask("status leeds", "ok open ann bob")
    ask(
      "step 2",
      """
        5 ejected ann leeds 400 incomplete
        5 restarted ann leeds
        6 stitched bob leeds 850
        ok
        """,
    )
    ask("chain", "ok ann:north:600")
    ask("status leeds", "ok open ann")
    ask("run", "9 stitched ann leeds 750 / 9 closed leeds ann bob / ok")
    ask("chain")
    ask("status leeds", "ok closed")
  })
}

test "only a client with a job may be silent for an hour" with scenarios {
  with_server(() => {
    load_two_editions()
    ask("chain", client: "b")
    wait(2m)
    expect write_bytes("b", "", 1s).is_closed()
    wait(57m)
    ask("bundle leeds ann:n")
    wait(61m)
    expect write_bytes("a", "", 1s).is_closed()
  })
}

test "any client may be silent for a minute, even partway through a line" with scenarios {
  with_server(() => {
    ask("chain")
    wait(55s)
    expect send("cha") == ""
    wait(55s)
    expect send("in\n") == "ok\n"
  })
}

// A bundle whose run has far more events than a connection can hold unread.
fn add_long_bundle() {
  orders = List.filled_by(1500, i => "r{i.zero_pad(31)}:n")
  ask("bundle {"b".repeat(32)} {orders.join(" ")}")
}

// Sends a command, and reads only the start of its reply.
fn send_and_stop_reading(text: Str) -> Text { write_bytes("a", text, 0s).bytes().utf8_lossy() }

test "a job outlasts a pause partway through a command" with scenarios {
  with_server(() => {
    load_two_editions()
    expect send("bundle leeds ann:n bo") == ""
    wait(2m)
    expect send("b:s\nstatus leeds\n") == "ok\nok open ann bob\n"
  })
}

test "a job outlasts a pause partway through a reply" with scenarios {
  with_server(() => {
    load_two_editions()
    add_long_bundle()
    expect not send_and_stop_reading("run\n").ends_with("ok\n")
    wait(5m)
    expect send("status {"b".repeat(32)}\n").last_bytes(13) == "ok\nok closed\n"
  })
}

test "a client may send a long job before it reads any reply" with scenarios {
  with_server(() => {
    load_two_editions()
    names = List.filled_by(3000, i => i.zero_pad(32))
    replies = send(names.map(name => "bundle {name} {name}:n\nrun\n").join(""))
    expect replies.count(" closed ") == names.size
  })
}

test "a fault can be sent for a remake that a pending fault will cause" with scenarios {
  with_server(() => {
    load_two_editions()
    ask("bundle leeds ann:n")
    ask("silent-miss ann north")
    ask("step", "1 started ann leeds / ok")
    ask("miss ann news")
    ask(
      "run",
      """
        5 ejected ann leeds 550 thin
        5 restarted ann leeds
        5 missed ann leeds news
        9 ejected ann leeds 0 incomplete
        9 restarted ann leeds
        13 stitched ann leeds 750
        13 closed leeds ann
        ok
        """,
    )
  })
}

test "before a job, a line that isn't a command closes the connection" with scenarios {
  with_server(() => {
    unknown = write_bytes("a", "hello\n{feeders}\n", 1s)
    expect unknown.bytes() == "error unknown-command\n"
    expect unknown.is_closed()

    long = write_bytes("b", "feeders {"x".repeat(64 << 10)}\n", 1s)
    expect long.bytes() == "error line-too-long\n"
    expect long.is_closed()
  })
}

// A web page can make a browser send HTTP, TLS or STUN to any port, with commands behind it.
test "a client that speaks another protocol is told so, and gets nothing done" with scenarios {
  tls_hello: List<u8> = [0x16, 3, 1, 2, 0, 1, 0, 1, 0xFC, 3, 3]
  stun_request = concat([[0, 1, 0, 0, 0x21, 0x12, 0xA4, 0x42], "transaction1"])
  opening = each(
    copy "GET / HTTP/1.1".bytes,
    copy "\u{FEFF}GET / HTTP/1.1".bytes,
    copy "POST / HTTP/1.1\r\nHost: example.com\r\n\r\n".bytes,
    tls_hello,
    stun_request,
  )
  with_server(() => {
    reply = write_bytes("a", concat([opening, "\nfeeders a:100\n"]), 1s)
    expect reply.bytes() == "error unknown-command\n"
    expect reply.is_closed()
  })
}

test "an HTTP request begins no job, even if its method is a command" with scenarios {
  with_server(() => {
    reply = write_bytes("a", "feeders /a:1 HTTP/1.1\r\nHost: example.com\r\n\r\n{feeders}\n", 1s)
    expect reply.bytes()
      == "error bad-name use 1 to 32 of A-Z a-z 0-9 - _ .\nerror unknown-command\n"
    expect reply.is_closed()
  })
}

test "only feeders that are accepted begin a job" with scenarios {
  (command, reply) = each(
    ("feeders a:100 a:200", "error duplicate feeder a"),
    ("feeders", "error usage feeders FEEDER:THICKNESS..."),
    ("step", "ok"),
  )
  with_server(() => {
    ask(feeders, client: "other")
    ask(command, reply)
    unknown = write_bytes("a", "rnu\n", 1s)
    expect unknown.bytes() == "error unknown-command\n"
    expect unknown.is_closed()
  })
}

test "a job outlasts a mistyped command" with scenarios {
  with_server(() => {
    load_short_job()
    ask("rnu", "error unknown-command")
    ask(
      "run",
      """
        1 started x k
        2 started y k
        3 stitched x k 300
        4 stitched y k 300
        4 closed k x y
        ok
        """,
    )
  })
}

test "a mistyped command leaves the chain and the pending faults alone" with scenarios {
  with_server(() => {
    load_short_job()
    ask("double x b")
    ask("step", "1 started x k / ok")
    ask("stpe 5", "error unknown-command")
    ask("chain", "ok x:a:100")
    ask(
      "run",
      """
        2 started y k
        3 ejected x k 500 thick
        3 restarted x k
        4 stitched y k 300
        5 stitched x k 300
        5 closed k x y
        ok
        """,
    )
  })
}

test "each unknown command gets one error, and what's behind it is answered" with scenarios {
  with_server(() => {
    load_short_job()
    lines = concat(["RUN\n", [0xFF, 0xFE], "\nGET / HTTP/1.1\nstatus k\n"])
    expect send(lines) == "{"error unknown-command\n".repeat(3)}ok open x y\n"
  })
}

test "a job has still begun after its last bundle has closed" with scenarios {
  with_server(() => {
    load_short_job()
    ask(
      "run",
      """
        1 started x k
        2 started y k
        3 stitched x k 300
        4 stitched y k 300
        4 closed k x y
        ok
        """,
    )
    ask("help", "error unknown-command")
    ask("status k", "ok closed")
    ask("feeders c:50")
  })
}

test "a job has still begun after other feeders are refused" with scenarios {
  with_server(() => {
    ask("feeders a:100")
    ask("feeders a:100 a:200", "error duplicate feeder a")
    ask("rnu", "error unknown-command")
    ask("edition e 100 100 a")
  })
}

// The real limit comes from the machine's memory.
fn serve_one_client() -> u8 {
  options = listener.Options { ..talk.options, max_connections: 1 }
  has_listened = listener.serve(
    "127.0.0.1",
    8090,
    options,
    _ => {},
    connection => talk.handle_connection(edit connection),
    talk.send_goodbye,
  )
  if has_listened { 0 } else { 1 }
}

test "a full server turns a new client away, and keeps the job that it has" with scenarios {
  scenarios.run(serve_one_client, () => {
    load_two_editions()
    turned_away = write_bytes("b", "chain\n", 10s)
    expect turned_away.bytes() == "error server-full\n"
    expect turned_away.is_closed()
    ask("bundle leeds ann:n")
  })
}

const long_run = "step\nrun\nchain\n"

test "a pause of under an hour changes no reply, wherever it comes and whoever wants the slot"
    with scenarios {
  cut = each(0..=long_run.size)
  scenarios.run(serve_one_client, () => {
    load_two_editions()
    add_long_bundle()
    unbroken = send(long_run)

    load_two_editions()
    add_long_bundle()
    before = send_and_stop_reading(long_run[..cut])
    wait(59m, jumps: 10)
    ask("chain", "error server-full", client: "b")
    expect before + send(long_run[cut..]) == unbroken
  })
}

test "a longer pause gives up the slot, wherever it comes" with scenarios {
  scenarios.run(serve_one_client, () => {
    load_two_editions()
    add_long_bundle()
    _ = send_and_stop_reading(each("", "ru", "run\n", "run".pad_end(70_000)))
    wait(61m)
    ask("chain", client: "b")
  })
}

test "a paused client doesn't hold up a shutdown" with scenarios {
  with_server(() => {
    load_two_editions()
    add_long_bundle()
    _ = send_and_stop_reading(each("ru", "run\n", "run".pad_end(70_000)))
    since = checkpoint()
    send_sigterm()
    expect since.exit_codes() == [0]
    elapsed_ms = checkpoint().at - since.at
    expect elapsed_ms <= 4000
  })
}

test "a shutdown doesn't wait for an idle client" with scenarios {
  with_server(() => {
    ask(feeders)
    since = checkpoint()
    send_sigterm()
    expect since.exit_codes() == [0]
    elapsed_ms = checkpoint().at - since.at
    expect elapsed_ms < 1000
  })
}

test "a stop names every feeder that's short, and the next step tries again" with scenarios {
  with_server(() => {
    load_short_job()
    ask("load a 1")
    ask("load b 0")
    ask("step", "1 started x k / ok")
    ask("step", "ok stopped a b")
    ask("load b 2")
    ask("run", "ok stopped a")
    ask("load a 1")
    ask("run", "2 started y k / 3 stitched x k 300 / 4 stitched y k 300 / 4 closed k x y / ok")
    ask("step 9")
  })
}

test "a copy isn't ejected until its remake can start" with scenarios {
  with_server(() => {
    load_short_job()
    ask("load a 2")
    ask("silent-miss x b")
    ask("step 9", "1 started x k / 2 started y k / ok stopped a")
    ask("chain", "ok x:b:100 y:a:100")

    // A remake that's going to miss needs no section.
    ask("miss x a")
    ask("step", "3 ejected x k 100 thin / 3 restarted x k / 3 missed x k a / ok")
  })
}

test "a double that waits for the remake takes two sections only then" with scenarios {
  with_server(() => {
    load_short_job()
    ask("load b 1")
    ask("silent-miss x a")
    ask("double x b")
    ask("run", "1 started x k / 2 started y k / ok stopped b")
    ask("load b 2")
    ask("run", "3 ejected x k 200 thin / 3 restarted x k / ok stopped b")
  })
}

test "only a step that takes a hopper down to its level or past it warns" with scenarios {
  with_server(() => {
    ask("feeders a:100")
    ask("edition e 100 100 a")
    ask("bundle k v:e w:e x:e y:e z:e")
    ask("warn a 1000000")
    ask("step", "1 started v k / ok")
    ask("load a 5")
    ask("step", "2 stitched v k 100 / 2 started w k / ok")
    ask("warn a 4")
    ask("step", "3 stitched w k 100 / 3 started x k / ok")
    ask("warn a 2")
    ask("step", "4 stitched x k 100 / 4 started y k / 4 low a 2 / ok")
    ask("load a 1")
    ask("double z a")
    ask("step", "5 stitched y k 100 / 5 started z k / 5 low a 1 / ok")
  })
}

test "an unlimited hopper's sections are counted, and it never warns" with scenarios {
  with_server(() => {
    load_short_job()
    ask("hopper a", "ok left:unlimited chain:0 stitched:0 wasted:0 needed:2")
    ask("warn a 5")
    ask(
      "run",
      """
        1 started x k
        2 started y k
        3 stitched x k 300
        4 stitched y k 300
        4 closed k x y
        ok
        """,
    )
    ask("hopper a", "ok left:unlimited chain:0 stitched:2 wasted:0 needed:0")
  })
}

test "an empty hopper stops the line until it's refilled" with scenarios {
  with_server(() => {
    load_short_job()
    ask("load b 1")
    ask("run", "1 started x k / 2 started y k / ok stopped b")
    ask("step 5", "ok stopped b")
    ask("chain", "ok x:b:300 y:a:100")
    ask("feeders c:50", "error busy")
    ask("hopper b", "ok left:0 chain:1 stitched:0 wasted:0 needed:1")
    ask("load b 3")
    ask("run", "3 stitched x k 300 / 4 stitched y k 300 / 4 closed k x y / ok")
    ask("hopper b", "ok left:2 chain:0 stitched:2 wasted:0 needed:0")
  })
}

test "a double needs two sections, and wastes its whole copy" with scenarios {
  with_server(() => {
    load_short_job()
    ask("load b 1")
    ask("double x b")
    ask("run", "1 started x k / ok stopped b")
    ask("hopper b", "ok left:1 chain:0 stitched:0 wasted:0 needed:2")
    ask("load b 3")
    ask("warn b 3")
    ask("step", "2 started y k / 2 low b 2 / ok")
    ask("hopper b", "ok left:2 chain:2 stitched:0 wasted:0 needed:2")
    ask(
      "run",
      """
        3 ejected x k 500 thick
        3 restarted x k
        4 stitched y k 300
        5 stitched x k 300
        5 closed k x y
        ok
        """,
    )
    ask("hopper b", "ok left:0 chain:0 stitched:2 wasted:2 needed:0")
    ask("hopper a", "ok left:unlimited chain:0 stitched:2 wasted:1 needed:0")
  })
}

test "a miss takes no section, and nor do the feeders that then skip the copy" with scenarios {
  with_server(() => {
    load_short_job()
    ask("load a 0")
    ask("load b 0")
    ask("miss x a")
    ask("run", "1 started x k / 1 missed x k a / ok stopped a")
    ask("hopper b", "ok left:0 chain:0 stitched:0 wasted:0 needed:2")
    ask("load a 2")
    ask("run", "2 started y k / ok stopped b")
    ask("load b 2")
    ask(
      "run",
      """
        3 ejected x k 0 incomplete
        3 restarted x k
        4 stitched y k 300
        5 stitched x k 300
        5 closed k x y
        ok
        """,
    )
  })
}

test "warnings come in the feeders' order, and an unused hopper stops nothing" with scenarios {
  with_server(() => {
    load_four_editions()
    ask("bundle k x:n y:n")
    for command in ["warn b 2", "warn a 1", "load a 3", "load b 3", "load c 0"] { ask(command) }
    ask(
      "run",
      """
        1 started x k
        2 started y k
        2 low a 1
        2 low b 2
        4 stitched x k 300
        5 stitched y k 300
        5 closed k x y
        ok
        """,
    )
    ask("bundle m z:s")
    ask("run", "6 started z m / ok stopped c")
    ask("hopper c", "ok left:0 chain:0 stitched:0 wasted:0 needed:1")
    ask("load c 1")
    ask("run", "9 stitched z m 400 / 9 closed m z / ok")
  })
}

test "a hopper can be loaded partway through a job, and can warn again" with scenarios {
  with_server(() => {
    load_short_job()
    ask("step", "1 started x k / ok")
    ask("load a 1")
    ask("warn a 0")
    ask("step", "2 started y k / 2 low a 0 / ok")
    ask("load a 1")
    ask("bundle m z:e")
    ask(
      "run",
      """
        3 stitched x k 300
        3 started z m
        3 low a 0
        4 stitched y k 300
        4 closed k x y
        5 stitched z m 300
        5 closed m z
        ok
        """,
    )
    ask("hopper a", "ok left:0 chain:0 stitched:3 wasted:0 needed:0")
  })
}

test "a hopper holds a million sections, and a new job begins afresh" with scenarios {
  with_server(() => {
    load_short_job()
    ask("load a 1000000")
    ask("load a 1", "error quota section 1000000")
    ask("load q 1", "error unknown feeder q")
    ask("hopper q", "error unknown feeder q")
    ask("step", "1 started x k / ok")
    ask("load a 1")
    ask("hopper a", "ok left:1000000 chain:1 stitched:0 wasted:0 needed:1")
    ask("run", "2 started y k / 3 stitched x k 300 / 4 stitched y k 300 / 4 closed k x y / ok")
    ask("warn a 0")
    ask("feeders a:100")
    ask("hopper a", "ok left:unlimited chain:0 stitched:0 wasted:0 needed:0")
    for command in ["edition e 100 100 a", "bundle k x:e", "load a 1"] { ask(command) }
    ask("step", "1 started x k / ok")
  })
}

test "a hopper command's malformed argument is reported before its unknown feeder" with scenarios {
  has_job = each(false, true)
  with_server(() => {
    if has_job { load_short_job() }
    for command in ["load q 1000001", "warn a -1", "load a -1", "warn q 1000001", "load a x"] {
      ask(command, "error bad-number use 0 to 1000000")
    }

    for command in ["load q? 1", "warn q? 1", "hopper q?"] {
      ask(command, "error bad-name use 1 to 32 of A-Z a-z 0-9 - _ .")
    }

    ask("load a", "error usage load FEEDER COUNT")
    ask("warn q", "error usage warn FEEDER LEVEL")
    ask("hopper", "error usage hopper FEEDER")
    for command in ["load q 0", "warn q 0", "hopper q"] { ask(command, "error unknown feeder q") }
  })
}

// Runs the bundle `k x:… y:…` from the start, with no faults, and checks its magazines'
// thicknesses.
fn run_both_copies(x: Int, y: Int) {
  ask(
    "run",
    """
      1 started x k
      2 started y k
      4 stitched x k {x}
      5 stitched y k {y}
      5 closed k x y
      ok
      """,
  )
}

test "a switched entry keeps its place and its turn" with scenarios {
  with_server(() => {
    load_four_editions()
    ask("bundle k x:n y:n")
    ask("switch x s")
    ask("status k", "ok open x y")
    run_both_copies(x: 400, y: 300)
  })
}

test "what's needed follows each switch" with scenarios {
  with_server(() => {
    load_four_editions()
    ask("bundle k x:n y:n")
    ask("switch y s")
    ask("switch y s")
    ask("hopper a", "ok left:unlimited chain:0 stitched:0 wasted:0 needed:2")
    ask("hopper b", "ok left:unlimited chain:0 stitched:0 wasted:0 needed:1")
    ask("hopper c", "ok left:unlimited chain:0 stitched:0 wasted:0 needed:1")
    ask("switch y n")
    ask("load c 0")
    ask("hopper c", "ok left:0 chain:0 stitched:0 wasted:0 needed:0")
    run_both_copies(x: 300, y: 300)
  })
}

test "a waiting entry can be switched while others are on the chain" with scenarios {
  with_server(() => {
    load_four_editions()
    ask("bundle k x:n y:n")
    ask("bundle m z:n w:n")
    ask("step 2", "1 started x k / 2 started y k / ok")
    ask("switch z s")
    ask("chain", "ok x:b:300 y:a:100")
    ask(
      "run",
      """
        3 started z m
        4 stitched x k 300
        4 started w m
        5 stitched y k 300
        5 closed k x y
        6 stitched z m 400
        7 stitched w m 300
        7 closed m z w
        ok
        """,
    )
  })
}

test "a switch can end a stop" with scenarios {
  with_server(() => {
    load_four_editions()
    ask("bundle k x:n y:n")
    ask("load a 1")
    ask("run", "1 started x k / ok stopped a")
    ask("switch y t")
    ask("run", "2 started y k / 4 stitched x k 300 / 5 stitched y k 500 / 5 closed k x y / ok")
    ask("hopper a", "ok left:0 chain:0 stitched:1 wasted:0 needed:0")
  })
}

test "a switch keeps pending faults, and later ones go by the new edition" with scenarios {
  with_server(() => {
    load_four_editions()
    ask("bundle k x:n y:n")
    ask("double x a")
    ask("switch x s")
    ask("miss x b", "error not-in-edition b")
    ask("miss y c", "error not-in-edition c")
    ask(
      "run",
      """
        1 started x k
        2 started y k
        4 ejected x k 500 thick
        4 restarted x k
        5 stitched y k 300
        7 stitched x k 400
        7 closed k x y
        ok
        """,
    )
  })
}

test "a switch is refused if a pending fault could then never happen" with scenarios {
  with_server(() => {
    load_four_editions()
    ask("bundle k x:n y:n")
    ask("edition u 290 310 c")
    ask("miss y b")
    ask("double y a")
    ask("switch y s", "error not-in-edition b")
    ask("switch y u", "error not-in-edition a")
    ask(
      "run",
      """
        1 started x k
        2 started y k
        3 missed y k b
        4 stitched x k 300
        5 ejected y k 200 incomplete
        5 restarted y k
        8 stitched y k 300
        8 closed k x y
        ok
        """,
    )
  })
}

test "a switch's errors come in order, and a closed bundle is too late" with scenarios {
  with_server(() => {
    ask("switch x s", "error unknown entry x")
    load_four_editions()
    ask("bundle k x:n y:n")
    ask("switch q r", "error unknown entry q")
    ask("switch x r", "error unknown edition r")
    run_both_copies(x: 300, y: 300)
    ask("switch x s", "error too-late x")
    ask("switch x n", "error too-late x")
    ask("switch x r", "error unknown edition r")
    ask("status k", "ok closed")
    ask("switch x", "error usage switch ENTRY EDITION")
    for command in ["switch q s!", "switch q! s"] {
      ask(command, "error bad-name use 1 to 32 of A-Z a-z 0-9 - _ .")
    }
  })
}

test "a copy on the chain can be switched until it's unlike the new edition" with scenarios {
  with_server(() => {
    load_four_editions()
    ask("bundle k x:n y:n")
    ask("step 2", "1 started x k / 2 started y k / ok")
    ask("switch x s", "error too-late x")
    ask("switch y t", "error too-late y")
    ask("switch x n")
    ask("switch y s")
    ask("hopper b", "ok left:unlimited chain:1 stitched:0 wasted:0 needed:0")
    ask("hopper c", "ok left:unlimited chain:0 stitched:0 wasted:0 needed:1")
    ask("step")
    ask("switch y n", "error too-late y")
    ask("run", "4 stitched x k 300 / 5 stitched y k 400 / 5 closed k x y / ok")
  })
}

test "a stitched copy in an open bundle only switches to the same sections" with scenarios {
  with_server(() => {
    load_four_editions()
    ask("bundle k x:n y:n")
    ask("edition as-thick 290 310 c")
    ask("edition twin 300 300 b a")
    ask("step 4", "1 started x k / 2 started y k / 4 stitched x k 300 / ok")
    for entry in ["x", "y"] {
      ask("switch {entry} s", "error too-late {entry}")
      ask("switch {entry} as-thick", "error too-late {entry}")
      ask("switch {entry} n")
      ask("switch {entry} twin")
    }

    ask("status k", "ok open y")
    ask("run", "5 stitched y k 300 / 5 closed k x y / ok")
  })
}

test "a pending fault is no help to a late switch, and is reported after too-late" with scenarios {
  with_server(() => {
    load_four_editions()
    ask("bundle k x:n y:n")
    ask("edition u 290 310 c")
    ask("miss x b")
    ask("step", "1 started x k / ok")
    ask("switch x t", "error too-late x")
    ask("switch x u", "error too-late x")
    ask("switch x s", "error not-in-edition b")
  })
}

// With its double, the first copy is 400 thick, which would pass as the new edition.
test "a spoiled copy is ejected in its old edition, and remade in the new one" with scenarios {
  with_server(() => {
    load_four_editions()
    ask("bundle k x:n y:n")
    ask("double x a")
    ask("step", "1 started x k / ok")
    ask("switch x s")
    ask("hopper b", "ok left:unlimited chain:0 stitched:0 wasted:0 needed:2")
    ask("hopper c", "ok left:unlimited chain:0 stitched:0 wasted:0 needed:1")
    ask("miss x b", "error not-in-edition b")
    ask("miss x c")
    ask(
      "run",
      """
        2 started y k
        4 ejected x k 400 thick
        4 restarted x k
        5 stitched y k 300
        6 missed x k c
        7 ejected x k 100 incomplete
        7 restarted x k
        10 stitched x k 400
        10 closed k x y
        ok
        """,
    )
    ask("hopper b", "ok left:unlimited chain:0 stitched:1 wasted:1 needed:0")
  })
}

test "a switch can end a stop that's waiting to start a remake" with scenarios {
  with_server(() => {
    load_four_editions()
    ask("bundle k x:n y:n")
    ask("load a 2")
    ask("miss x b")
    ask("run", "1 started x k / 2 started y k / 2 missed x k b / ok stopped a")
    ask("switch x t")
    ask(
      "run",
      """
        4 ejected x k 100 incomplete
        4 restarted x k
        5 stitched y k 300
        7 stitched x k 500
        7 closed k x y
        ok
        """,
    )
  })
}

test "a switch can't make a good copy of one that has to be ejected" with scenarios {
  (fault, reply) = each(("miss", "1 missed x k a / ok"), ("silent-miss", "ok"))
  with_server(() => {
    load_four_editions()
    ask("bundle k x:n y:n")
    ask("edition only-b 190 210 b")
    ask("{fault} x a")
    ask("step", "1 started x k / {reply}")

    // After a detected miss, the copy won't get its other section.
    ask("switch x only-b", if fault == "miss" { "ok" } else { "error too-late x" })
  })
}

test "a job outlasts a bundle list that's too long" with scenarios {
  orders = List.filled_by(3300, i => "subscriber-{i.zero_pad(6)}:n")
  with_server(() => {
    load_four_editions()
    ask("bundle k x:n")
    ask("step", "1 started x k / ok")
    ask("bundle m {orders.join(" ")}", "error line-too-long")
    ask("status m", "error unknown bundle m")
    ask("bundle m subscriber-000000:n")
    ask(
      "run",
      """
        2 started subscriber-000000 m
        4 stitched x k 300
        4 closed k x
        5 stitched subscriber-000000 m 300
        5 closed m subscriber-000000
        ok
        """,
    )
  })
}

test "a line that's too long gets one error, and no part of it is carried out" with scenarios {
  ending = each("\n", "\r\n")
  is_one_write = each(false, true)
  exchanges: List<(Text, Text)> = [
    ("step{" ".repeat(65532)}", "1 started x k\nok\n"),
    ("step{" ".repeat(65533)}", "error line-too-long\n"),
    ("{" ".repeat(65537)}step", "error line-too-long\n"),
    ("step{" ".repeat(1_000_000)}step", "error line-too-long\n"),
    ("\u{FEFF}step{" ".repeat(65530)}", "error line-too-long\n"),
    ("chain", "ok x:a:100\n"),
  ]
  with_server(() => {
    load_four_editions()
    ask("bundle k x:n")
    for batch in exchanges.chunks(if is_one_write { exchanges.size } else { 1 }) {
      lines = batch.map(((line, _)) => line + ending).join("")
      expect send(lines) == batch.map(((_, reply)) => reply).join("")
    }
  })
}

test "a pause near the limit or the end of a long line changes no reply" with scenarios {
  (size, reply) = each(
    (65536, "1 started x k\nok\nok x:a:100\n"),
    (65537, "error line-too-long\nok\n"),
    (65540, "error line-too-long\nok\n"),
  )
  lines = "{"step".pad_start(size)}\r\nchain\n"
  cut = each(65535..=65542)
  with_server(() => {
    load_short_job()
    before = send(lines[..cut])
    wait(59m, jumps: 10)
    expect before + send(lines[cut..]) == reply
  })
}

test "a line that's too long closes the connection if feeders were only refused" with scenarios {
  with_server(() => {
    ask("feeders a:0", "error bad-number use 1 to 1000000")
    long = write_bytes("a", "feeders a:100{" ".repeat(65536)}\nfeeders a:100\n", 1s)
    expect long.bytes() == "error line-too-long\n"
    expect long.is_closed()
  })
}

test "a job file may begin with a byte order mark, also after another job" with scenarios {
  with_server(() => {
    ask("\u{FEFF}feeders a:100")
    ask("edition n 90 110 a")
    ask("bundle k x:n")
    ask("run", "1 started x k / 2 stitched x k 100 / 2 closed k x / ok")
    ask("\u{FEFF}feeders a:105")
    ask("edition n 95 115 a")
    ask("bundle m y:n")
    ask("run", "1 started y m / 2 stitched y m 105 / 2 closed m y / ok")
  })
}

test "only one mark is ignored, and only at the very start of a line" with scenarios {
  with_server(() => {
    load_four_editions()
    ask("bundle k x:n")
    ask("\u{FEFF}status k", "ok open x")
    ask("status \u{FEFF}k", "error bad-name use 1 to 32 of A-Z a-z 0-9 - _ .")
    ask("\u{FEFF}\u{FEFF}step", "error unknown-command")
    ask("  \u{FEFF}step", "error unknown-command")
    ask("\u{FEFF}step", "1 started x k / ok")
    ask("\u{FEFF}{"chain".pad_start(65533)}", "ok x:a:100")
  })
}

test "a line of nothing but marks and white space is blank" with scenarios {
  blank = each("\u{FEFF}", "\u{FEFF}\u{FEFF}", " \u{FEFF}", "\u{FEFF}\u{A0}\r")
  with_server(() => { ask("{blank}\nchain") })
}

test "a switch that's too late can become possible after another fault" with scenarios {
  with_server(() => {
    load_four_editions()
    for command in ["bundle k x:all", "silent-miss x b", "miss x c"] { ask(command) }
    ask("step 2", "1 started x k / ok")
    ask("switch x s", "error too-late x")
    ask("step", "3 missed x k c / ok")
    ask("switch x s")
    ask(
      "run",
      """
        4 ejected x k 100 incomplete
        4 restarted x k
        7 stitched x k 400
        7 closed k x
        ok
        """,
    )
  })
}

test "a second switch can't make a good copy of a spoiled one either" with scenarios {
  with_server(() => {
    load_four_editions()
    ask("bundle k x:all")
    ask("miss x c")
    ask("step 3", "1 started x k / 3 missed x k c / ok")
    ask("switch x n", "error too-late x")
    ask("switch x t")
    ask("switch x n", "error too-late x")
    ask(
      "run",
      """
        4 ejected x k 300 incomplete
        4 restarted x k
        7 stitched x k 500
        7 closed k x
        ok
        """,
    )
  })
}
