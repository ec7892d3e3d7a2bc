// Misses and doubles, and the remakes that they cause.
import server/scenarios
import ../main { with_server }
import ./client { ask, load_two_editions }

test "a missed copy is remade ahead of the list, and its bundle waits for it" with scenarios {
  with_server(() => {
    load_two_editions()
    ask("bundle leeds ann:n bob:s")
    ask("bundle york cy:s")
    ask("bundle hull di:n ed:n")
    ask("miss ann north")
    ask(
      "run",
      """
        1 started ann leeds
        2 started bob leeds
        2 missed ann leeds north
        3 started cy york
        4 started di hull
        5 ejected ann leeds 400 incomplete
        5 restarted ann leeds
        6 stitched bob leeds 850
        6 started ed hull
        7 stitched cy york 850
        7 closed york cy
        8 stitched di hull 750
        9 stitched ann leeds 750
        9 closed leeds ann bob
        10 stitched ed hull 750
        10 closed hull di ed
        ok
        """,
    )
  })
}

// Ann's copy is 950 thick with the double, which would pass as the southern edition.
test "a copy is judged by its own edition's range, and a remake can fail too" with scenarios {
  with_server(() => {
    load_two_editions()
    ask("bundle leeds ann:n")
    ask("double ann north")
    ask("silent-miss ann cover")
    ask(
      "run",
      """
        1 started ann leeds
        5 ejected ann leeds 950 thick
        5 restarted ann leeds
        9 ejected ann leeds 600 thin
        9 restarted ann leeds
        13 stitched ann leeds 750
        13 closed leeds ann
        ok
        """,
    )
  })
}

test "a fault that might never happen is refused" with scenarios {
  with_server(() => {
    load_two_editions()
    ask("bundle leeds ann:n")
    ask("silent-miss ann", "error usage silent-miss ENTRY FEEDER")
    ask("miss bob news", "error unknown entry bob")
    ask("miss ann sport", "error unknown feeder sport")
    ask("miss ann south", "error not-in-edition south")
    ask("step", "1 started ann leeds / ok")
    ask("miss ann news", "error too-late ann")
    ask("double ann north")
    ask("step")

    // The copy is now spoiled, so its remake will come to the first feeder.
    ask("miss ann news")
    ask(
      "run",
      """
        5 ejected ann leeds 950 thick
        5 restarted ann leeds
        5 missed ann leeds news
        9 ejected ann leeds 0 incomplete
        9 restarted ann leeds
        13 stitched ann leeds 750
        13 closed leeds ann
        ok
        """,
    )
    ask("miss ann cover", "error too-late ann")
  })
}

test "a fault can be sent for a remake that a pending fault will cause" with scenarios {
  with_server(() => {
    load_two_editions()
    ask("bundle leeds ann:n")
    ask("silent-miss ann north")
    ask("step", "1 started ann leeds / ok")
    ask("miss ann news")
    ask(
      "run",
      """
        5 ejected ann leeds 550 thin
        5 restarted ann leeds
        5 missed ann leeds news
        9 ejected ann leeds 0 incomplete
        9 restarted ann leeds
        13 stitched ann leeds 750
        13 closed leeds ann
        ok
        """,
    )
  })
}
