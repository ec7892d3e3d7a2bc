// A line that's too long closes the connection before a job, and is skipped during one.
import server/scenarios { wait, write_bytes }
import ../main { with_server }
import ../model { Action, Design, Pick, Row }
import ./client { ask, load_four_editions, load_short_job, send }

type Excess = Int where 1 <= it <= 200_000

// A line that's over the limit, and has a command at each end that would move the chain.
data Overlong { after: Pick, excess: Excess, noise: List<u8>, has_crlf: Bool }

fn Overlong.bytes(self) -> List<u8> {
  noise = @noise.filter(byte => byte != '\n').first_items(1000)
  start = "step".pad_end((64 << 10) + @excess - noise.size - " step".size)
  concat([start, noise, " step", if @has_crlf { "\r\n" } else { "\n" }])
}

type OverlongLines = List<Overlong> where 1 <= it.size <= 3

test "the longest name and the longest line are accepted" with scenarios {
  with_server(() => {
    ask("feeders {"Az09-_.".pad_end(32, 'x')}:1")
    ask("chain".pad_end(64 << 10))
    ask("chain".pad_end((64 << 10) + 1), "error line-too-long")
  })
}

test "before a job, a line that's too long closes the connection" with scenarios {
  with_server(() => {
    long = write_bytes("a", "feeders {"x".repeat(64 << 10)}\n", 1s)
    expect long.bytes() == "error line-too-long\n"
    expect long.is_closed()
  })
}

test "a line that's too long closes the connection if feeders were only refused" with scenarios {
  with_server(() => {
    ask("feeders a:0", "error bad-number use 1 to 1000000")
    long = write_bytes("a", "feeders a:100{" ".repeat(65536)}\nfeeders a:100\n", 1s)
    expect long.bytes() == "error line-too-long\n"
    expect long.is_closed()
  })
}

test "a job outlasts a bundle list that's too long" with scenarios {
  orders = List.filled_by(3300, i => "subscriber-{i.zero_pad(6)}:n")
  with_server(() => {
    load_four_editions()
    ask("bundle k x:n")
    ask("step", "1 started x k / ok")
    ask("bundle m {orders.join(" ")}", "error line-too-long")
    ask("status m", "error unknown bundle m")
    ask("bundle m subscriber-000000:n")
    ask(
      "run",
      """
        2 started subscriber-000000 m
        4 stitched x k 300
        4 closed k x
        5 stitched subscriber-000000 m 300
        5 closed m subscriber-000000
        ok
        """,
    )
  })
}

test "a line that's too long gets one error, and no part of it is carried out" with scenarios {
  ending = each("\n", "\r\n")
  is_one_write = each(false, true)
  exchanges: List<(Text, Text)> = [
    ("step{" ".repeat(65532)}", "1 started x k\nok\n"),
    ("step{" ".repeat(65533)}", "error line-too-long\n"),
    ("{" ".repeat(65537)}step", "error line-too-long\n"),
    ("step{" ".repeat(1_000_000)}step", "error line-too-long\n"),
    ("\u{FEFF}step{" ".repeat(65530)}", "error line-too-long\n"),
    ("chain", "ok x:a:100\n"),
  ]
  with_server(() => {
    load_four_editions()
    ask("bundle k x:n")
    for batch in exchanges.chunks(if is_one_write { exchanges.size } else { 1 }) {
      lines = batch.map(((line, _)) => line + ending).join("")
      expect send(lines) == batch.map(((_, reply)) => reply).join("")
    }
  })
}

test "a line that's too long gets its error before it has ended" with scenarios {
  with_server(() => {
    load_four_editions()
    ask("bundle k x:n")
    expect send(" ".repeat(70_000)) == "error line-too-long\n"
    expect send("run\n") == ""
    ask("status k", "ok open x")
  })
}

test "a pause near the limit or the end of a long line changes no reply" with scenarios {
  (size, reply) = each(
    (65536, "1 started x k\nok\nok x:a:100\n"),
    (65537, "error line-too-long\nok\n"),
    (65540, "error line-too-long\nok\n"),
  )
  lines = "{"step".pad_start(size)}\r\nchain\n"
  cut = each(65535..=65542)
  with_server(() => {
    load_short_job()
    before = send(lines[..cut])
    wait(59m, jumps: 10)
    expect before + send(lines[cut..]) == reply
  })
}

test "lines that are too long, anywhere in a job, change no other reply" (
  row: Row,
  first: Design,
  actions: List<Action>,
  overlong: OverlongLines,
) with scenarios {
  script = model.script(row, first, actions)
  var lines = List<u8>(), replies = ""
  for at, exchange in script {
    lines.extend("{exchange.command}\n")
    replies.add(exchange.reply)
    for line in overlong.filter(line => line.after % script.size == at) {
      lines.extend(line.bytes())
      replies.add("error line-too-long\n")
    }
  }

  with_server(() => { expect send(lines) == replies })
}
