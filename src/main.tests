// These tests run the real main on a simulated network and clock.
import server/scenarios { checkpoint, send_sigterm, write_bytes }

const feeders = "feeders news:400 north:200 south:300 cover:150\n"

fn with_server(scenario: fn()) {
  scenarios.run(main, settings: ["--listen", "127.0.0.1:8090"], scenario)
}

// Sends text on the named connection, which stays open, and returns what arrives within a second.
fn send(connection: Str, text: Str) -> Text {
  write_bytes(connection, text, 1s).bytes().utf8_lossy()
}

// Loads the feeders, and two editions that are 750 and 850 thick.
fn make_ready(connection: Str) {
  expect send(connection, feeders) == "ok\n"
  expect send(connection, "edition n 700 800 news north cover\n") == "ok\n"
  expect send(connection, "edition s 800 990 news south cover\n") == "ok\n"
}

test "feeders are loaded, and a mistake leaves the connection open" with scenarios {
  with_server(() => {
    expect send("a", "feeders\n") == "error usage feeders FEEDER:THICKNESS...\n"
    expect send("a", "feeders news\n") == "error usage feeders FEEDER:THICKNESS...\n"
    expect send("a", "feeders news:1 news:2\n") == "error duplicate feeder news\n"
    for thickness in ["", "0", "-1", "1.5", "1000001", "99999999999999999999"] {
      expect send("a", "feeders news:{thickness}\n") == "error bad-number use 1 to 1000000\n"
    }

    for name in ["", "né", "a/b", "n23456789012345678901234567890123"] {
      expect send("a", "feeders {name}:1\n") == "error bad-name use 1 to 32 of A-Z a-z 0-9 - _ .\n"
    }

    row = List.filled_by(65, i => "f{i}:1000000")
    expect send("a", "feeders {row.join(" ")}\n") == "error quota feeder 64\n"
    expect send("a", "\r\n  feeders {row[..64].join("  ")}\r\n") == "ok\n"
  })
}

test "an edition needs a new name and known feeders" with scenarios {
  with_server(() => {
    expect send("a", "edition n 400 400 news\n") == "error unknown feeder news\n"
    expect send("a", feeders) == "ok\n"
    expect send("a", "edition n 400 400\n") == "error usage edition EDITION MIN MAX FEEDER...\n"
    expect send("a", "edition n 800 800 news news\n") == "error duplicate feeder news\n"
    expect send("a", "edition n 400 400 news\n") == "ok\n"
    expect send("a", "edition n 150 150 cover\n") == "error duplicate edition n\n"
  })
}

test "a range has to pass a perfect copy, and catch any one miss or double" with scenarios {
  with_server(() => {
    expect send("a", feeders) == "ok\n"
    expect send("a", "edition n 751 800 news north cover\n") == "error range-excludes 750\n"
    expect send("a", "edition n 700 749 news north cover\n") == "error range-excludes 750\n"
    expect send("a", "edition n 800 700 news north cover\n") == "error range-excludes 750\n"
    expect send("a", "edition n 600 750 news north cover\n") == "error range-too-wide cover\n"
    expect send("a", "edition n 750 900 news north cover\n") == "error range-too-wide cover\n"
    expect send("a", "edition n 601 899 cover north news\n") == "ok\n"
  })
}

test "a bundle is taken whole or not at all" with scenarios {
  with_server(() => {
    make_ready("a")
    expect send("a", "bundle leeds\n") == "error usage bundle BUNDLE ENTRY:EDITION...\n"
    expect send("a", "bundle leeds ann\n") == "error usage bundle BUNDLE ENTRY:EDITION...\n"
    expect send("a", "bundle leeds ann:n bob:west\n") == "error unknown edition west\n"
    expect send("a", "bundle leeds ann:n ann:s\n") == "error duplicate entry ann\n"
    expect send("a", "bundle leeds ann:n bob:s\n") == "ok\n"
    expect send("a", "bundle leeds cy:n\n") == "error duplicate bundle leeds\n"
    expect send("a", "bundle york cy:n bob:n\n") == "error duplicate entry bob\n"
    expect send("a", "bundle york cy:n\n") == "ok\n"
  })
}

test "a line that isn't a command closes the connection" with scenarios {
  with_server(() => {
    unknown = write_bytes("a", "hello\n{feeders}", 1s)
    expect unknown.bytes() == "error unknown-command\n"
    expect unknown.is_closed()

    long = write_bytes("b", "feeders {"x".repeat(64 << 10)}\n", 1s)
    expect long.bytes() == "error line-too-long\n"
    expect long.is_closed()
  })
}

test "a shutdown doesn't wait for an idle client" with scenarios {
  with_server(() => {
    expect send("a", feeders) == "ok\n"
    since = checkpoint()
    send_sigterm()
    expect since.exit_codes() == [0]
    elapsed_ms = checkpoint().at - since.at
    expect elapsed_ms < 1000
  })
}
