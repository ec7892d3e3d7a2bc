// Setting up a job, running it and beginning the next.
import server/scenarios
import ../main { with_server }
import ../model { Action, Design, Row }
import ./client { ask, four_feeders, load_four_editions, load_two_editions, send }

test "feeders are loaded, and a mistake leaves the connection open" with scenarios {
  with_server(() => {
    ask("feeders", "error usage feeders FEEDER:THICKNESS...")
    ask("feeders news", "error usage feeders FEEDER:THICKNESS...")
    ask("feeders news:1 news:2", "error duplicate feeder news")
    for thickness in ["", "0", "-1", "1.5", "1000001", "99999999999999999999"] {
      ask("feeders news:{thickness}", "error bad-number use 1 to 1000000")
    }

    for name in ["", "né", "a/b", "n23456789012345678901234567890123"] {
      ask("feeders {name}:1", "error bad-name use 1 to 32 of A-Z a-z 0-9 - _ .")
    }

    row = List.filled_by(65, i => "f{i}:1000000")
    ask("feeders {row.join(" ")}", "error quota feeder 64")
    expect send("\r\n  feeders {row[..64].join("  ")}\r\n") == "ok\n"
  })
}

test "an edition needs a new name and known feeders" with scenarios {
  with_server(() => {
    ask("edition n 400 400 news", "error unknown feeder news")
    ask(four_feeders)
    ask("edition n 400 400", "error usage edition EDITION MIN MAX FEEDER...")
    ask("edition n 800 800 news news", "error duplicate feeder news")
    ask("edition n 400 400 news")
    ask("edition n 150 150 cover", "error duplicate edition n")
  })
}

test "a range has to pass a perfect copy, and catch any one miss or double" with scenarios {
  with_server(() => {
    ask(four_feeders)
    ask("edition n 751 800 news north cover", "error range-excludes 750")
    ask("edition n 700 749 news north cover", "error range-excludes 750")
    ask("edition n 800 700 news north cover", "error range-excludes 750")
    ask("edition n 600 750 news north cover", "error range-too-wide cover")
    ask("edition n 750 900 news north cover", "error range-too-wide cover")
    ask("edition n 601 899 cover north news")
  })
}

test "a bundle is taken whole or not at all" with scenarios {
  with_server(() => {
    load_two_editions()
    ask("bundle leeds", "error usage bundle BUNDLE ENTRY:EDITION...")
    ask("bundle leeds ann", "error usage bundle BUNDLE ENTRY:EDITION...")
    ask("bundle leeds ann:n bob:west", "error unknown edition west")
    ask("bundle leeds ann:n ann:s", "error duplicate entry ann")
    ask("bundle leeds ann:n bob:s")
    ask("bundle leeds cy:n", "error duplicate bundle leeds")
    ask("bundle york cy:n bob:n", "error duplicate entry bob")
    ask("bundle york cy:n")
  })
}

test "a command with several mistakes is refused for one of them, and always the same"
    with scenarios {
  with_server(() => {
    load_four_editions()
    ask("bundle k x:n")
    ask("edition n 1 1 q q", "error duplicate edition n")
    ask("edition u 1 1 q q", "error duplicate feeder q")
    ask("edition u 1 1 a q", "error unknown feeder q")
    ask("edition u 1 1000 c b", "error range-too-wide b")
    ask("bundle k x:q", "error duplicate bundle k")
    ask("bundle m y:q z:n z:n", "error duplicate entry z")
    ask("bundle m y:q x:n", "error unknown edition q")
    ask("bundle m x:q", "error duplicate entry x")
    ask("miss y q", "error unknown entry y")
    ask("feeders a:1 a:1", "error busy")
    ask("feeders a:0", "error bad-number use 1 to 1000000")
  })
}

test "copies move on one feeder at each step, and their bundles close" with scenarios {
  with_server(() => {
    load_two_editions()
    ask("bundle leeds ann:n bob:s")
    ask("bundle york cy:s")
    ask("step", "1 started ann leeds / ok")
    ask("step 3", "2 started bob leeds / 3 started cy york / ok")
    ask(
      "run",
      """
        5 stitched ann leeds 750
        6 stitched bob leeds 850
        6 closed leeds ann bob
        7 stitched cy york 850
        7 closed york cy
        ok
        """,
    )
    ask("run")
    ask("step 2")
    ask("step 0", "error bad-number use 1 to 1000000")
    ask("bundle hull di:n")
    ask("step", "10 started di hull / ok")
  })
}

test "a caller can look at the chain, and at what a bundle still needs" with scenarios {
  with_server(() => {
    load_two_editions()
    ask("chain")
    ask("status leeds", "error unknown bundle leeds")
    ask("bundle leeds ann:n bob:s")
    ask("miss ann north")
    ask("step 4", "1 started ann leeds / 2 started bob leeds / 2 missed ann leeds north / ok")
    ask("chain", "ok ann:cover:400 bob:south:700")
    ask("status leeds", "ok open ann bob")
    ask(
      "step 2",
      """
        5 ejected ann leeds 400 incomplete
        5 restarted ann leeds
        6 stitched bob leeds 850
        ok
        """,
    )
    ask("chain", "ok ann:north:600")
    ask("status leeds", "ok open ann")
    ask("run", "9 stitched ann leeds 750 / 9 closed leeds ann bob / ok")
    ask("chain")
    ask("status leeds", "ok closed")
  })
}

test "an empty chain's steps are counted, but not those before the job" with scenarios {
  with_server(() => {
    ask("step 5")
    ask("run")
    ask("chain")
    ask("status k", "error unknown bundle k")
    ask("feeders a:100")
    ask("step 2")
    ask("edition n 100 100 a")
    ask("bundle k x:n")
    ask("run", "3 started x k / 4 stitched x k 100 / 4 closed k x / ok")
  })
}

test "new feeders begin a new job, once the last is done" with scenarios {
  with_server(() => {
    load_two_editions()
    ask("bundle leeds ann:n")
    ask("feeders all:900", "error busy")
    ask("step", "1 started ann leeds / ok")
    ask("feeders all:900", "error busy")
    ask("run", "5 stitched ann leeds 750 / 5 closed leeds ann / ok")
    ask("feeders all:900")
    ask("bundle leeds ann:n", "error unknown edition n")
    ask("edition n 900 900 all")
    ask("bundle leeds ann:n")
    ask("run", "1 started ann leeds / 2 stitched ann leeds 900 / 2 closed leeds ann / ok")
  })
}

test "feeders that are refused leave the last job in place" with scenarios {
  with_server(() => {
    load_two_editions()
    ask("feeders all:1 all:2", "error duplicate feeder all")
    ask("bundle leeds ann:n")
    ask("run", "1 started ann leeds / 5 stitched ann leeds 750 / 5 closed leeds ann / ok")
  })
}

test "the server replies as the model does" (row: Row, first: Design, actions: List<Action>)
    with scenarios {
  script = model.script(row, first, actions)
  with_server(() => {
    for batch in script.chunks(100) {
      commands = batch.map(exchange => "{exchange.command}\n").join("")
      expect send(commands) == batch.map(exchange => exchange.reply).join("")
    }
  })
}
