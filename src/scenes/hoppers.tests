// Loading the hoppers, stops, warnings and the counts of sections.
import server/scenarios
import ../main { with_server }
import ./client { ask, load_four_editions, load_short_job }

test "an empty hopper stops the line until it's refilled" with scenarios {
  with_server(() => {
    load_short_job()
    ask("load b 1")
    ask("run", "1 started x k / 2 started y k / ok stopped b")
    ask("step 5", "ok stopped b")
    ask("chain", "ok x:b:300 y:a:100")
    ask("feeders c:50", "error busy")
    ask("hopper b", "ok left:0 chain:1 stitched:0 wasted:0 needed:1")
    ask("load b 3")
    ask("run", "3 stitched x k 300 / 4 stitched y k 300 / 4 closed k x y / ok")
    ask("hopper b", "ok left:2 chain:0 stitched:2 wasted:0 needed:0")
  })
}

test "a stop names every feeder that's short, and the next step tries again" with scenarios {
  with_server(() => {
    load_short_job()
    ask("load a 1")
    ask("load b 0")
    ask("step", "1 started x k / ok")
    ask("step", "ok stopped a b")
    ask("load b 2")
    ask("run", "ok stopped a")
    ask("load a 1")
    ask("run", "2 started y k / 3 stitched x k 300 / 4 stitched y k 300 / 4 closed k x y / ok")
    ask("step 9")
  })
}

test "a copy isn't ejected until its remake can start" with scenarios {
  with_server(() => {
    load_short_job()
    ask("load a 2")
    ask("silent-miss x b")
    ask("step 9", "1 started x k / 2 started y k / ok stopped a")
    ask("chain", "ok x:b:100 y:a:100")

    // A remake that's going to miss needs no section.
    ask("miss x a")
    ask("step", "3 ejected x k 100 thin / 3 restarted x k / 3 missed x k a / ok")
  })
}

test "a double needs two sections, and wastes its whole copy" with scenarios {
  with_server(() => {
    load_short_job()
    ask("load b 1")
    ask("double x b")
    ask("run", "1 started x k / ok stopped b")
    ask("hopper b", "ok left:1 chain:0 stitched:0 wasted:0 needed:2")
    ask("load b 3")
    ask("warn b 3")
    ask("step", "2 started y k / 2 low b 2 / ok")
    ask("hopper b", "ok left:2 chain:2 stitched:0 wasted:0 needed:2")
    ask(
      "run",
      """
        3 ejected x k 500 thick
        3 restarted x k
        4 stitched y k 300
        5 stitched x k 300
        5 closed k x y
        ok
        """,
    )
    ask("hopper b", "ok left:0 chain:0 stitched:2 wasted:2 needed:0")
    ask("hopper a", "ok left:unlimited chain:0 stitched:2 wasted:1 needed:0")
  })
}

test "a miss takes no section, and nor do the feeders that then skip the copy" with scenarios {
  with_server(() => {
    load_short_job()
    ask("load a 0")
    ask("load b 0")
    ask("miss x a")
    ask("run", "1 started x k / 1 missed x k a / ok stopped a")
    ask("hopper b", "ok left:0 chain:0 stitched:0 wasted:0 needed:2")
    ask("load a 2")
    ask("run", "2 started y k / ok stopped b")
    ask("load b 2")
    ask(
      "run",
      """
        3 ejected x k 0 incomplete
        3 restarted x k
        4 stitched y k 300
        5 stitched x k 300
        5 closed k x y
        ok
        """,
    )
  })
}

test "a double that waits for the remake takes two sections only then" with scenarios {
  with_server(() => {
    load_short_job()
    ask("load b 1")
    ask("silent-miss x a")
    ask("double x b")
    ask("run", "1 started x k / 2 started y k / ok stopped b")
    ask("load b 2")
    ask("run", "3 ejected x k 200 thin / 3 restarted x k / ok stopped b")
  })
}

test "an unlimited hopper's sections are counted, and it never warns" with scenarios {
  with_server(() => {
    load_short_job()
    ask("hopper a", "ok left:unlimited chain:0 stitched:0 wasted:0 needed:2")
    ask("warn a 5")
    ask(
      "run",
      """
        1 started x k
        2 started y k
        3 stitched x k 300
        4 stitched y k 300
        4 closed k x y
        ok
        """,
    )
    ask("hopper a", "ok left:unlimited chain:0 stitched:2 wasted:0 needed:0")
  })
}

test "only a step that takes a hopper down to its level or past it warns" with scenarios {
  with_server(() => {
    ask("feeders a:100")
    ask("edition e 100 100 a")
    ask("bundle k v:e w:e x:e y:e z:e")
    ask("warn a 1000000")
    ask("step", "1 started v k / ok")
    ask("load a 5")
    ask("step", "2 stitched v k 100 / 2 started w k / ok")
    ask("warn a 4")
    ask("step", "3 stitched w k 100 / 3 started x k / ok")
    ask("warn a 2")
    ask("step", "4 stitched x k 100 / 4 started y k / 4 low a 2 / ok")
    ask("load a 1")
    ask("double z a")
    ask("step", "5 stitched y k 100 / 5 started z k / 5 low a 1 / ok")
  })
}

test "warnings come in the feeders' order, and an unused hopper stops nothing" with scenarios {
  with_server(() => {
    load_four_editions()
    ask("bundle k x:n y:n")
    for command in ["warn b 2", "warn a 1", "load a 3", "load b 3", "load c 0"] { ask(command) }
    ask(
      "run",
      """
        1 started x k
        2 started y k
        2 low a 1
        2 low b 2
        4 stitched x k 300
        5 stitched y k 300
        5 closed k x y
        ok
        """,
    )
    ask("bundle m z:s")
    ask("run", "6 started z m / ok stopped c")
    ask("hopper c", "ok left:0 chain:0 stitched:0 wasted:0 needed:1")
    ask("load c 1")
    ask("run", "9 stitched z m 400 / 9 closed m z / ok")
  })
}

test "a step reports its gauging, its start, its misses and then its warnings" with scenarios {
  with_server(() => {
    load_four_editions()
    ask("bundle k w:all")
    ask("bundle m x:all y:all z:all")
    ask("miss x c")
    ask("miss z a")
    ask("load b 3")
    ask("warn b 0")
    ask("step 3", "1 started w k / 2 started x m / 3 started y m / ok")
    ask(
      "step",
      """
        4 stitched w k 600
        4 closed k w
        4 started z m
        4 missed x m c
        4 missed z m a
        4 low b 0
        ok
        """,
    )
    ask("chain", "ok x:c:300 y:b:300 z:a:0")
  })
}

test "a hopper can be loaded partway through a job, and can warn again" with scenarios {
  with_server(() => {
    load_short_job()
    ask("step", "1 started x k / ok")
    ask("load a 1")
    ask("warn a 0")
    ask("step", "2 started y k / 2 low a 0 / ok")
    ask("load a 1")
    ask("bundle m z:e")
    ask(
      "run",
      """
        3 stitched x k 300
        3 started z m
        3 low a 0
        4 stitched y k 300
        4 closed k x y
        5 stitched z m 300
        5 closed m z
        ok
        """,
    )
    ask("hopper a", "ok left:0 chain:0 stitched:3 wasted:0 needed:0")
  })
}

test "a hopper holds a million sections, and a new job begins afresh" with scenarios {
  with_server(() => {
    load_short_job()
    ask("load a 1000000")
    ask("load a 1", "error quota section 1000000")
    ask("load q 1", "error unknown feeder q")
    ask("hopper q", "error unknown feeder q")
    ask("step", "1 started x k / ok")
    ask("load a 1")
    ask("hopper a", "ok left:1000000 chain:1 stitched:0 wasted:0 needed:1")
    ask("run", "2 started y k / 3 stitched x k 300 / 4 stitched y k 300 / 4 closed k x y / ok")
    ask("warn a 0")
    ask("feeders a:100")
    ask("hopper a", "ok left:unlimited chain:0 stitched:0 wasted:0 needed:0")
    for command in ["edition e 100 100 a", "bundle k x:e", "load a 1"] { ask(command) }
    ask("step", "1 started x k / ok")
  })
}

test "a hopper command's malformed argument is reported before its unknown feeder" with scenarios {
  has_job = each(false, true)
  with_server(() => {
    if has_job { load_short_job() }
    for command in ["load q 1000001", "warn a -1", "load a -1", "warn q 1000001", "load a x"] {
      ask(command, "error bad-number use 0 to 1000000")
    }

    for command in ["load q? 1", "warn q? 1", "hopper q?"] {
      ask(command, "error bad-name use 1 to 32 of A-Z a-z 0-9 - _ .")
    }

    ask("load a", "error usage load FEEDER COUNT")
    ask("warn q", "error usage warn FEEDER LEVEL")
    ask("hopper", "error usage hopper FEEDER")
    for command in ["load q 0", "warn q 0", "hopper q"] { ask(command, "error unknown feeder q") }
  })
}
