// Switching an entry to another edition: while it waits, on the chain, spoiled and stitched.
import server/scenarios
import ../main { with_server }
import ./client { ask, load_four_editions }

// Runs a job of two copies that have no faults, and checks how thick each one's magazine is.
fn run_both_copies(x: Int, y: Int) {
  ask(
    "run",
    """
      1 started x k
      2 started y k
      4 stitched x k {x}
      5 stitched y k {y}
      5 closed k x y
      ok
      """,
  )
}

test "a switched entry keeps its place and its turn" with scenarios {
  with_server(() => {
    load_four_editions()
    ask("bundle k x:n y:n")
    ask("switch x s")
    ask("status k", "ok open x y")
    run_both_copies(x: 400, y: 300)
  })
}

test "what's needed follows each switch" with scenarios {
  with_server(() => {
    load_four_editions()
    ask("bundle k x:n y:n")
    ask("switch y s")
    ask("switch y s")
    ask("hopper a", "ok left:unlimited chain:0 stitched:0 wasted:0 needed:2")
    ask("hopper b", "ok left:unlimited chain:0 stitched:0 wasted:0 needed:1")
    ask("hopper c", "ok left:unlimited chain:0 stitched:0 wasted:0 needed:1")
    ask("switch y n")
    ask("load c 0")
    ask("hopper c", "ok left:0 chain:0 stitched:0 wasted:0 needed:0")
    run_both_copies(x: 300, y: 300)
  })
}

test "a waiting entry can be switched while others are on the chain" with scenarios {
  with_server(() => {
    load_four_editions()
    ask("bundle k x:n y:n")
    ask("bundle m z:n w:n")
    ask("step 2", "1 started x k / 2 started y k / ok")
    ask("switch z s")
    ask("chain", "ok x:b:300 y:a:100")
    ask(
      "run",
      """
        3 started z m
        4 stitched x k 300
        4 started w m
        5 stitched y k 300
        5 closed k x y
        6 stitched z m 400
        7 stitched w m 300
        7 closed m z w
        ok
        """,
    )
  })
}

test "a switch can end a stop" with scenarios {
  with_server(() => {
    load_four_editions()
    ask("bundle k x:n y:n")
    ask("load a 1")
    ask("run", "1 started x k / ok stopped a")
    ask("switch y t")
    ask("run", "2 started y k / 4 stitched x k 300 / 5 stitched y k 500 / 5 closed k x y / ok")
    ask("hopper a", "ok left:0 chain:0 stitched:1 wasted:0 needed:0")
  })
}

test "a switch keeps pending faults, and later ones go by the new edition" with scenarios {
  with_server(() => {
    load_four_editions()
    ask("bundle k x:n y:n")
    ask("double x a")
    ask("switch x s")
    ask("miss x b", "error not-in-edition b")
    ask("miss y c", "error not-in-edition c")
    ask(
      "run",
      """
        1 started x k
        2 started y k
        4 ejected x k 500 thick
        4 restarted x k
        5 stitched y k 300
        7 stitched x k 400
        7 closed k x y
        ok
        """,
    )
  })
}

test "a switch is refused if a pending fault could then never happen" with scenarios {
  with_server(() => {
    load_four_editions()
    ask("bundle k x:n y:n")
    ask("edition u 290 310 c")
    ask("miss y b")
    ask("double y a")
    ask("switch y s", "error not-in-edition b")
    ask("switch y u", "error not-in-edition a")
    ask(
      "run",
      """
        1 started x k
        2 started y k
        3 missed y k b
        4 stitched x k 300
        5 ejected y k 200 incomplete
        5 restarted y k
        8 stitched y k 300
        8 closed k x y
        ok
        """,
    )
  })
}

test "a switch's errors come in order, and a closed bundle is too late" with scenarios {
  with_server(() => {
    ask("switch x s", "error unknown entry x")
    load_four_editions()
    ask("bundle k x:n y:n")
    ask("switch q r", "error unknown entry q")
    ask("switch x r", "error unknown edition r")
    run_both_copies(x: 300, y: 300)
    ask("switch x s", "error too-late x")
    ask("switch x n", "error too-late x")
    ask("switch x r", "error unknown edition r")
    ask("status k", "ok closed")
    ask("switch x", "error usage switch ENTRY EDITION")
    for command in ["switch q s!", "switch q! s"] {
      ask(command, "error bad-name use 1 to 32 of A-Z a-z 0-9 - _ .")
    }
  })
}

test "a copy on the chain can be switched until it's unlike the new edition" with scenarios {
  with_server(() => {
    load_four_editions()
    ask("bundle k x:n y:n")
    ask("step 2", "1 started x k / 2 started y k / ok")
    ask("switch x s", "error too-late x")
    ask("switch y t", "error too-late y")
    ask("switch x n")
    ask("switch y s")
    ask("hopper b", "ok left:unlimited chain:1 stitched:0 wasted:0 needed:0")
    ask("hopper c", "ok left:unlimited chain:0 stitched:0 wasted:0 needed:1")
    ask("step")
    ask("switch y n", "error too-late y")
    ask("run", "4 stitched x k 300 / 5 stitched y k 400 / 5 closed k x y / ok")
  })
}

test "a pending fault is no help to a late switch, and is reported after too-late" with scenarios {
  with_server(() => {
    load_four_editions()
    ask("bundle k x:n y:n")
    ask("edition u 290 310 c")
    ask("miss x b")
    ask("step", "1 started x k / ok")
    ask("switch x t", "error too-late x")
    ask("switch x u", "error too-late x")
    ask("switch x s", "error not-in-edition b")
  })
}

test "a stitched copy in an open bundle only switches to the same sections" with scenarios {
  with_server(() => {
    load_four_editions()
    ask("bundle k x:n y:n")
    ask("edition as-thick 290 310 c")
    ask("edition twin 300 300 b a")
    ask("step 4", "1 started x k / 2 started y k / 4 stitched x k 300 / ok")
    for entry in ["x", "y"] {
      ask("switch {entry} s", "error too-late {entry}")
      ask("switch {entry} as-thick", "error too-late {entry}")
      ask("switch {entry} n")
      ask("switch {entry} twin")
    }

    ask("status k", "ok open y")
    ask("run", "5 stitched y k 300 / 5 closed k x y / ok")
  })
}

// With its double, the first copy is 400 thick, which would pass as the new edition.
test "a spoiled copy is ejected in its old edition, and remade in the new one" with scenarios {
  with_server(() => {
    load_four_editions()
    ask("bundle k x:n y:n")
    ask("double x a")
    ask("step", "1 started x k / ok")
    ask("switch x s")
    ask("hopper b", "ok left:unlimited chain:0 stitched:0 wasted:0 needed:2")
    ask("hopper c", "ok left:unlimited chain:0 stitched:0 wasted:0 needed:1")
    ask("miss x b", "error not-in-edition b")
    ask("miss x c")
    ask(
      "run",
      """
        2 started y k
        4 ejected x k 400 thick
        4 restarted x k
        5 stitched y k 300
        6 missed x k c
        7 ejected x k 100 incomplete
        7 restarted x k
        10 stitched x k 400
        10 closed k x y
        ok
        """,
    )
    ask("hopper b", "ok left:unlimited chain:0 stitched:1 wasted:1 needed:0")
  })
}

test "a spoiled copy that's switched still waits for its old edition's hopper" with scenarios {
  with_server(() => {
    load_four_editions()
    ask("bundle k x:n")
    ask("double x a")
    ask("load b 0")
    ask("run", "1 started x k / ok stopped b")
    ask("switch x s")
    ask("run", "ok stopped b")
    ask("hopper b", "ok left:0 chain:0 stitched:0 wasted:0 needed:1")
    ask("load b 1")
    ask("run", "4 ejected x k 400 thick / 4 restarted x k / 7 stitched x k 400 / 7 closed k x / ok")
    ask("hopper b", "ok left:0 chain:0 stitched:0 wasted:1 needed:0")
  })
}

test "a switch can end a stop that's waiting to start a remake" with scenarios {
  with_server(() => {
    load_four_editions()
    ask("bundle k x:n y:n")
    ask("load a 2")
    ask("miss x b")
    ask("run", "1 started x k / 2 started y k / 2 missed x k b / ok stopped a")
    ask("switch x t")
    ask(
      "run",
      """
        4 ejected x k 100 incomplete
        4 restarted x k
        5 stitched y k 300
        7 stitched x k 500
        7 closed k x y
        ok
        """,
    )
  })
}

test "a switch can't make a good copy of one that has to be ejected" with scenarios {
  (fault, reply) = each(("miss", "1 missed x k a / ok"), ("silent-miss", "ok"))
  with_server(() => {
    load_four_editions()
    ask("bundle k x:n y:n")
    ask("edition only-b 190 210 b")
    ask("{fault} x a")
    ask("step", "1 started x k / {reply}")

    // After a detected miss, the copy won't get its other section.
    ask("switch x only-b", if fault == "miss" { "ok" } else { "error too-late x" })
  })
}

test "a second switch can't make a good copy of a spoiled one either" with scenarios {
  with_server(() => {
    load_four_editions()
    ask("bundle k x:all")
    ask("miss x c")
    ask("step 3", "1 started x k / 3 missed x k c / ok")
    ask("switch x n", "error too-late x")
    ask("switch x t")
    ask("switch x n", "error too-late x")
    ask(
      "run",
      """
        4 ejected x k 300 incomplete
        4 restarted x k
        7 stitched x k 500
        7 closed k x
        ok
        """,
    )
  })
}

test "a switch that's too late can become possible after another fault" with scenarios {
  with_server(() => {
    load_four_editions()
    for command in ["bundle k x:all", "silent-miss x b", "miss x c"] { ask(command) }
    ask("step 2", "1 started x k / ok")
    ask("switch x s", "error too-late x")
    ask("step", "3 missed x k c / ok")
    ask("switch x s")
    ask(
      "run",
      """
        4 ejected x k 100 incomplete
        4 restarted x k
        7 stitched x k 400
        7 closed k x
        ok
        """,
    )
  })
}
