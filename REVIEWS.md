# Reviews

## 2027-01-08, at d4c8191 (after `switch`)
No bug found. There are four cases below for the owner to decide.

### What I tried
All of it was on the built server, over real sockets.
- About 46,000 random jobs (4.4 million commands, 1 to 6 feeders) against a separate model, with faults, hoppers, sections of equal thickness, and switches of waiting, good, spoiled and stitched copies. Every reply matched.
- Odd text: CRLF, tabs, NUL, bad UTF-8, huge numbers, names such as `ok`, lines at 64 KiB and a byte over, a command cut short, and the server's replies sent back to it.
- Two callers with the same names, a full server, a job paused mid-command past the one-minute timeout, and a restart.
- The largest job, sent whole before reading and then half closed, and five times on one connection with every entry switched. Each took a few seconds, and the peak was under 100 MB. Two million `status` commands in one write held another caller up by 15 ms at most.

### For the owner to decide
Each case starts on a new connection, with:

    feeders a:100 b:200 c:300
    edition n 290 310 a b
    edition s 390 410 a c
    edition t 490 510 b c
    edition all 590 610 a b c

1. **`too-late` isn't always final.** Send `bundle k x:all`, `silent-miss x b`, `miss x c` and `step 2`. `switch x s` gets `error too-late x`, but after one more `step` it gets `ok`. Job software that gives up at the first answer delivers the old edition. README.md's table reads as if the first switch is allowed, since the copy is spoiled and is going to be ejected with only `a`. I haven't counted that as a bug, because NOTES.md says that a pending fault is no help to a switch. Either the switch should be accepted, or the table should say "if no more faults happen".
2. **A silent miss can block a switch for good, though the remake has yet to start.** Send `bundle k x:all`, `silent-miss x a` and `step`. `switch x t` gets `error too-late x`, then and after every later step. The copy is ejected at step 4 anyway, and is remade and delivered in `all`. With `miss` in place of `silent-miss`, the switch is accepted. This is as documented.
3. **A switched copy that's spoiled still goes by its old edition.** Send `bundle k x:n`, `double x a`, `load b 0`, `run` and `switch x s`. `run` still gets `ok stopped b`, though no entry now orders `b`. After `load b 1`, `run` reports `4 ejected x k 400 thick` and then `7 stitched x k 400`. Job software that checks ejections against the ordered range would see a good copy thrown away. This is as documented too.
4. **A reader whose good copy is already unlike the new edition keeps the old one,** even while the bundle is open. After `bundle k x:n y:n` and `step 4`, `switch x s` gets `error too-late x`, and no command scraps that copy. This is the open question in NOTES.md.

### What README.md calls proved
It said that the proofs begin with a parsed line, but no claim covers handing a command to the machine. In a scratch copy I swapped the arguments of `switch`, kept only a bundle's first entry and halved each load, and the claims of the changed functions and of `handle_connection` were still proved. It also said that `needed` counts what's now ordered, which leaves out the old sections in case 3.

## 2027-01-08, at fafc7d6 (a second look)
No bug found. There are three more cases below for the owner to decide, and the four above still stand.

### What I tried
I read the program's code, and then tried on the built server what the review above had left out.
- Rows of 7 to 64 feeders: about 22,000 random jobs (13 million commands) on one connection, against a model of my own. They had editions that differ at only a few feeders, ranges at their limits, nearly full hoppers, stops, and switches at every stage. Every reply matched, and every fault that was accepted happened.
- Real pauses: a job that left a long `run` unread for up to 18 minutes lost nothing, nor did one that was silent for as long. Connections with no job were closed after 60 seconds. I didn't wait out the hour.
- Sending ahead: 24 MiB of the shortest commands behind an unread `run`, 60 MiB of longer ones, and the largest job with every entry switched (26 MiB) in one write. No reply was missing. A closing error still arrived with 20 MiB sent behind it.
- Load: 24 of the largest jobs at once took 81 seconds and 1.5 GB, and a newcomer waited 20 ms at most. Callers that hung up during a run left no work or memory behind.
- Long jobs: the fault quota filled and used up eight times in one job, and the largest job stopped and refilled about 200,000 times (7 seconds).
- A byte order mark, Unicode spaces, bare CRs, a port in use, bad addresses, and SIGTERM during the largest run.

### For the owner to decide
1. **A bundle list that's too long ends a running job.** Send `feeders a:100`, `edition n 100 100 a`, `bundle k x:n` and `step`, and then `bundle m` with the 3,300 entries `subscriber-000000:n` to `subscriber-003299:n`. That gets `error line-too-long`, and the connection closes with `x` on the chain. This is as documented, but a list that's refused for any other reason leaves the job alone.
2. **A job file that begins with a byte order mark is turned away.** The bytes `EF BB BF` and then `feeders a:1` get `error unknown-command`, and the connection closes. Some editors add that mark unseen, and the reply gives no hint of it.
3. **Tiny jobs fill the server.** With 24 GB of memory, 88 connections that each sent only `feeders a:1` made the next get `error server-full`, while the server was using 4 MB. Each may keep its place for an hour in silence. NOTES.md says that callers are trusted, but a test suite that leaks connections would shut out everyone else, and README.md doesn't say how few fit.
