// A line that isn't a command closes the connection before a job, and changes nothing during one.
import server/scenarios { write_bytes }
import ../main { with_server }
import ../model { Action, Design, Row }
import ./client { ask, four_feeders, load_short_job, send }

// Any bytes at all, as one line whose first word has a `?` in it and so is no command.
fn mistyped(bytes: [u8]) -> List<u8> {
  line = bytes.filter(byte => byte != '\n')
  end = line.find_where(byte => byte.is_space()) else line.size
  concat([line[..end], "?", line[end..], "\n"])
}

test "before a job, a line that isn't a command closes the connection" with scenarios {
  with_server(() => {
    unknown = write_bytes("a", "hello\n{four_feeders}\n", 1s)
    expect unknown.bytes() == "error unknown-command\n"
    expect unknown.is_closed()
  })
}

// A web page can make a browser send HTTP, TLS or STUN to any port, with commands behind it.
test "a client that speaks another protocol is told so, and gets nothing done" with scenarios {
  tls_hello: List<u8> = [0x16, 3, 1, 2, 0, 1, 0, 1, 0xFC, 3, 3]
  stun_request = concat([[0, 1, 0, 0, 0x21, 0x12, 0xA4, 0x42], "transaction1"])
  opening = each(
    copy "GET / HTTP/1.1".bytes,
    copy "\u{FEFF}GET / HTTP/1.1".bytes,
    copy "POST / HTTP/1.1\r\nHost: example.com\r\n\r\n".bytes,
    tls_hello,
    stun_request,
  )
  with_server(() => {
    reply = write_bytes("a", concat([opening, "\nfeeders a:100\n"]), 1s)
    expect reply.bytes() == "error unknown-command\n"
    expect reply.is_closed()
  })
}

test "an HTTP request begins no job, even if its method is a command" with scenarios {
  with_server(() => {
    reply =
      write_bytes("a", "feeders /a:1 HTTP/1.1\r\nHost: example.com\r\n\r\n{four_feeders}\n", 1s)
    expect reply.bytes()
      == "error bad-name use 1 to 32 of A-Z a-z 0-9 - _ .\nerror unknown-command\n"
    expect reply.is_closed()
  })
}

test "only feeders that are accepted begin a job" with scenarios {
  (command, reply) = each(
    ("feeders a:100 a:200", "error duplicate feeder a"),
    ("feeders", "error usage feeders FEEDER:THICKNESS..."),
    ("step", "ok"),
  )
  with_server(() => {
    ask(four_feeders, client: "other")
    ask(command, reply)
    unknown = write_bytes("a", "rnu\n", 1s)
    expect unknown.bytes() == "error unknown-command\n"
    expect unknown.is_closed()
  })
}

test "a job outlasts a mistyped command" with scenarios {
  with_server(() => {
    load_short_job()
    ask("rnu", "error unknown-command")
    ask(
      "run",
      """
        1 started x k
        2 started y k
        3 stitched x k 300
        4 stitched y k 300
        4 closed k x y
        ok
        """,
    )
  })
}

test "a mistyped command leaves the chain and the pending faults alone" with scenarios {
  with_server(() => {
    load_short_job()
    ask("double x b")
    ask("step", "1 started x k / ok")
    ask("stpe 5", "error unknown-command")
    ask("chain", "ok x:a:100")
    ask(
      "run",
      """
        2 started y k
        3 ejected x k 500 thick
        3 restarted x k
        4 stitched y k 300
        5 stitched x k 300
        5 closed k x y
        ok
        """,
    )
  })
}

test "each unknown command gets one error, and what's behind it is answered" with scenarios {
  with_server(() => {
    load_short_job()
    lines = concat(["RUN\n", [0xFF, 0xFE], "\nGET / HTTP/1.1\nstatus k\n"])
    expect send(lines) == "{"error unknown-command\n".repeat(3)}ok open x y\n"
  })
}

test "a job has still begun after its last bundle has closed" with scenarios {
  with_server(() => {
    load_short_job()
    ask(
      "run",
      """
        1 started x k
        2 started y k
        3 stitched x k 300
        4 stitched y k 300
        4 closed k x y
        ok
        """,
    )
    ask("help", "error unknown-command")
    ask("status k", "ok closed")
    ask("feeders c:50")
  })
}

test "a job has still begun after other feeders are refused" with scenarios {
  with_server(() => {
    ask("feeders a:100")
    ask("feeders a:100 a:200", "error duplicate feeder a")
    ask("rnu", "error unknown-command")
    ask("edition e 100 100 a")
  })
}

test "a mistyped line after each command of a job changes no other reply" (
  row: Row,
  first: Design,
  actions: List<Action>,
  noise: List<List<u8>>,
) with scenarios {
  script = model.script(row, first, actions)
  with_server(() => {
    for batch in script.chunks(100) {
      var lines = List<u8>(), replies = ""
      for at, exchange in batch {
        lines.extend("{exchange.command}\n")
        lines.extend(mistyped(noise.get(at) else exchange.command.bytes))
        replies.add("{exchange.reply}error unknown-command\n")
      }

      expect send(lines) == replies
    }
  })
}
