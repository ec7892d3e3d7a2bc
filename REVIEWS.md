# Reviews

## 2027-01-08, at d4c8191 (after `switch`)
No bug found. There are four cases below for the owner to decide.

### What I tried
All of it was on the built server, over real sockets.
- About 46,000 random jobs (4.4 million commands, 1 to 6 feeders) against a separate model, with faults, hoppers, sections of equal thickness, and switches of waiting, good, spoiled and stitched copies. Every reply matched.
- Odd text: CRLF, tabs, NUL, bad UTF-8, huge numbers, names such as `ok`, lines at 64 KiB and a byte over, a command cut short, and the server's replies sent back to it.
- Two callers with the same names, a full server, a job paused mid-command past the one-minute timeout, and a restart.
- The largest job, sent whole before reading and then half closed, and five times on one connection with every entry switched. Each took a few seconds, and the peak was under 100 MB. Two million `status` commands in one write held another caller up by 15 ms at most.

### For the owner to decide
Each case starts on a new connection, with:

    feeders a:100 b:200 c:300
    edition n 290 310 a b
    edition s 390 410 a c
    edition t 490 510 b c
    edition all 590 610 a b c

1. **`too-late` isn't always final.** Send `bundle k x:all`, `silent-miss x b`, `miss x c` and `step 2`. `switch x s` gets `error too-late x`, but after one more `step` it gets `ok`. Job software that gives up at the first answer delivers the old edition. README.md's table reads as if the first switch is allowed, since the copy is spoiled and is going to be ejected with only `a`. I haven't counted that as a bug, because NOTES.md says that a pending fault is no help to a switch. Either the switch should be accepted, or the table should say "if no more faults happen".
2. **A silent miss can block a switch for good, though the remake has yet to start.** Send `bundle k x:all`, `silent-miss x a` and `step`. `switch x t` gets `error too-late x`, then and after every later step. The copy is ejected at step 4 anyway, and is remade and delivered in `all`. With `miss` in place of `silent-miss`, the switch is accepted. This is as documented.
3. **A switched copy that's spoiled still goes by its old edition.** Send `bundle k x:n`, `double x a`, `load b 0`, `run` and `switch x s`. `run` still gets `ok stopped b`, though no entry now orders `b`. After `load b 1`, `run` reports `4 ejected x k 400 thick` and then `7 stitched x k 400`. Job software that checks ejections against the ordered range would see a good copy thrown away. This is as documented too.
4. **A reader whose good copy is already unlike the new edition keeps the old one,** even while the bundle is open. After `bundle k x:n y:n` and `step 4`, `switch x s` gets `error too-late x`, and no command scraps that copy. This is the open question in NOTES.md.

### What README.md calls proved
It said that the proofs begin with a parsed line, but no claim covers handing a command to the machine. In a scratch copy I swapped the arguments of `switch`, kept only a bundle's first entry and halved each load, and the claims of the changed functions and of `handle_connection` were still proved. It also said that `needed` counts what's now ordered, which leaves out the old sections in case 3.
