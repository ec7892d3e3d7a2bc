// The text of a command: its words, white space and byte order marks.
import server/scenarios { write_bytes }
import ../main { with_server }
import ../model { Action, Design, Pick, Row }
import ./client { ask, load_four_editions, load_two_editions }

test "a command with a word too many is refused, and does nothing" with scenarios {
  (command, usage) = each(
    ("miss ann news cover", "miss ENTRY FEEDER"),
    ("silent-miss ann news cover", "silent-miss ENTRY FEEDER"),
    ("double ann news cover", "double ENTRY FEEDER"),
    ("switch ann s s", "switch ENTRY EDITION"),
    ("step 1 1", "step [COUNT]"),
    ("run 1", "run"),
    ("chain ann", "chain"),
    ("status leeds york", "status BUNDLE"),
    ("load news 0 0", "load FEEDER COUNT"),
    ("warn news 0 0", "warn FEEDER LEVEL"),
    ("hopper news cover", "hopper FEEDER"),
  )
  with_server(() => {
    load_two_editions()
    ask("bundle leeds ann:n")
    ask(command, "error usage {usage}")
    ask("run", "1 started ann leeds / 5 stitched ann leeds 750 / 5 closed leeds ann / ok")
  })
}

test "names are case-sensitive, and things of different kinds may share one" with scenarios {
  with_server(() => {
    ask("feeders ok:100 OK:200")
    ask("edition ok 100 100 ok")
    ask("edition OK 200 200 OK")
    ask("bundle ok ok:ok OK:OK")
    ask(
      "run",
      """
        1 started ok ok
        2 started OK ok
        3 stitched ok ok 100
        4 stitched OK ok 200
        4 closed ok ok OK
        ok
        """,
    )
    ask("bundle m ok:OK", "error duplicate entry ok")
  })
}

test "a tab separates words, and a number may begin with zeros" with scenarios {
  with_server(() => {
    ask("feeders\ta:0100")
    ask("edition n 0100 100\ta")
    ask("bundle k x:n")
    ask("step 002", "1 started x k / 2 stitched x k 100 / 2 closed k x / ok")
  })
}

test "a line of nothing but marks and white space is blank" with scenarios {
  blank = each("\u{FEFF}", "\u{FEFF}\u{FEFF}", " \u{FEFF}", "\u{FEFF}\u{A0}\r")
  with_server(() => { ask("{blank}\nchain") })
}

test "a job file may begin with a byte order mark, also after another job" with scenarios {
  with_server(() => {
    ask("\u{FEFF}feeders a:100")
    ask("edition n 90 110 a")
    ask("bundle k x:n")
    ask("run", "1 started x k / 2 stitched x k 100 / 2 closed k x / ok")
    ask("\u{FEFF}feeders a:105")
    ask("edition n 95 115 a")
    ask("bundle m y:n")
    ask("run", "1 started y m / 2 stitched y m 105 / 2 closed m y / ok")
  })
}

test "only one mark is ignored, and only at the very start of a line" with scenarios {
  with_server(() => {
    load_four_editions()
    ask("bundle k x:n")
    ask("\u{FEFF}status k", "ok open x")
    ask("status \u{FEFF}k", "error bad-name use 1 to 32 of A-Z a-z 0-9 - _ .")
    ask("\u{FEFF}\u{FEFF}step", "error unknown-command")
    ask("  \u{FEFF}step", "error unknown-command")
    ask("\u{FEFF}step", "1 started x k / ok")
    ask("\u{FEFF}{"chain".pad_start(65533)}", "ok x:a:100")
  })
}

// The second client sends the same lines as the first, each with a mark in front of it.
test "a byte order mark in front of a line changes no reply" (
  row: Row,
  first: Design,
  actions: List<Action>,
  noise: List<List<u8>>,
  noise_at: Pick,
) with scenarios {
  script = model.script(row, first, actions)
  commands = script.map(exchange => copy exchange.command.bytes)
  others = noise.map(bytes => bytes.filter(byte => byte != '\n'))
  at = noise_at % script.size
  lines = commands[..at] + others.filter(line => not line.starts_with("\u{FEFF}")) + commands[at..]
  with_server(() => {
    plain = write_bytes("a", lines.flat_map(line => concat([line, "\n"])), 1s)
    marked = write_bytes("b", lines.flat_map(line => concat(["\u{FEFF}", line, "\n"])), 1s)
    expect marked.bytes() == plain.bytes()
    expect marked.is_closed() == plain.is_closed()
  })
}
