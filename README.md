# Magazine binding line

A TCP server that plays a gathering and stitching machine, for the developers of its job software. A row of feeders drops folded sections onto a moving chain, to build several regional editions in one run. You send recipes and bundle lists, and make feeders miss or double. The line gauges each copy, ejects the bad ones, remakes them, and reports each bundle as it closes.

    stet build
    tmp/main --listen 127.0.0.1:9000

Each connection gets its own machine, which lasts until it disconnects. The chain moves only when it's told to, so the same commands always get the same replies. Nothing is saved, and there's no sign-in.

## A first job
Connect, for example with `nc 127.0.0.1 9000`, and send:

    feeders news:400 north:200 south:300 cover:150
    edition northern 700 800 news north cover
    edition southern 800 900 news south cover
    bundle leeds ann:northern bob:northern
    bundle dover cy:southern
    miss ann north
    double cy cover
    run

The first seven commands each get `ok`, and `run` gets:

    1 started ann leeds
    2 started bob leeds
    2 missed ann leeds north
    3 started cy dover
    5 ejected ann leeds 400 incomplete
    5 restarted ann leeds
    6 stitched bob leeds 750
    7 ejected cy dover 1000 thick
    7 restarted cy dover
    9 stitched ann leeds 750
    9 closed leeds ann bob
    11 stitched cy dover 850
    11 closed dover cy
    ok

## A stop and a refill
Each feeder draws from a hopper, which is unlimited until you load it. Here the cover runs out. Commands are marked with `>`.

    > feeders news:100 cover:200
    ok
    > edition city 290 310 news cover
    ok
    > bundle leeds ann:city bob:city
    ok
    > load cover 1
    ok
    > warn cover 0
    ok
    > run
    1 started ann leeds
    2 started bob leeds
    2 low cover 0
    ok stopped cover
    > hopper cover
    ok left:0 chain:1 stitched:0 wasted:0 needed:1
    > load cover 50
    ok
    > run
    3 stitched ann leeds 300
    4 stitched bob leeds 300
    4 closed leeds ann bob
    ok

## A reader who has moved
`switch ENTRY EDITION` changes the edition that's ordered for an entry of an open bundle. It takes no step, and works during a stop too.

    > feeders news:100 north:200 south:300
    ok
    > edition northern 290 310 news north
    ok
    > edition southern 390 410 news south
    ok
    > bundle leeds ann:northern bob:northern
    ok
    > step 2
    1 started ann leeds
    2 started bob leeds
    ok
    > switch ann southern
    error too-late ann
    > switch bob southern
    ok
    > run
    4 stitched ann leeds 300
    5 stitched bob leeds 400
    5 closed leeds ann bob
    ok

Ann's copy already had its northern section, while Bob's only had the news. A switch never delivers the wrong pages or wastes a good copy, so it depends on how far the copy has come:

| The entry's copy | Can be switched to |
|-|-|
| Hasn't started | Any edition. |
| Is on the chain, and good so far | An edition that would have given it the same sections at the feeders that it has passed. It carries on in that edition. |
| Is on the chain, and spoiled by a fault, detected or not | Any edition, except one with just the sections that it would be ejected with if no more faults happened. It's finished and gauged in the edition that it had, and remade in the new one. |
| Is stitched, in an open bundle | An edition with the same sections. |
| Is in a closed bundle | None, not even its own. |

A switch goes by the faults that have already happened, and one that's only pending doesn't spoil a copy or change its sections. So a switch that's `too-late` can become possible after another fault has happened to the copy.

The entry keeps its name, its bundle, its place on the list and its turn. `needed` follows at once. Pending faults stay pending, so the new edition has to use their feeders, and later faults are accepted or refused by the new edition. An entry can be switched any number of times, and a switch to the edition that it has changes nothing.

After any malformed argument, the errors come in this order: `unknown entry`, `unknown edition`, `too-late` and `not-in-edition`.

## Protocol
A command is one line of words. Its reply is any number of events, and then one line that begins with `ok` or `error`. Blank lines are ignored. So is one byte order mark (`EF BB BF`) at the very start of any line, though it counts toward the line's length. A name is 1 to 32 of `A-Z a-z 0-9 - _ .`, and a thickness is 1 to 1000000 micrometers.

You can send up to 24 MiB of commands before you read their replies, which is enough for the largest job. Beyond that, the server waits for you to read.

| Command | What it does |
|-|-|
| `feeders FEEDER:THICKNESS...` | Begins a new job, with these feeders in the order that the chain passes them. |
| `edition EDITION MIN MAX FEEDER...` | Adds a recipe: the thickness range, with both ends included, and the feeders that each add one section. |
| `bundle BUNDLE ENTRY:EDITION...` | Adds a bundle to the end of the job, with an entry for each copy. Its list has to fit on one line, which holds about 990 entries with the longest names. |
| `switch ENTRY EDITION` | Changes the edition that's ordered for the entry, as described above. |
| `miss ENTRY FEEDER` | The next time that the feeder should add to that copy, it drops nothing, and its sensor detects that. |
| `silent-miss ENTRY FEEDER` | The same, but the sensor doesn't notice. |
| `double ENTRY FEEDER` | The feeder drops two sections, and the sensor doesn't notice. |
| `load FEEDER COUNT` | Puts 0 to 1000000 sections into the feeder's hopper. A hopper is unlimited until its first load, which leaves it holding just COUNT. |
| `warn FEEDER LEVEL` | Sets the hopper's warning level, 0 to 1000000, in place of any earlier one. At first there's none. |
| `step [COUNT]` | Moves the chain on by one feeder, or by up to 1000000. |
| `run` | Moves the chain until every bundle has closed, or a hopper stops the line. |
| `chain` | Replies `ok ENTRY:FEEDER:THICKNESS...`, with each copy on the chain, the feeder that it has just passed and its thickness so far. |
| `status BUNDLE` | Replies `ok closed`, or `ok open ENTRY...` with the entries that it still needs. |
| `hopper FEEDER` | Replies `ok left:N chain:N stitched:N wasted:N needed:N`, in that feeder's sections. |

In the reply to `hopper`, `left` is what the hopper holds, or `unlimited`. `chain`, `stitched` and `wasted` are the sections in copies that are on the chain, were stitched and were ejected, from the start of the job. `needed` is how many more the feeder would drop before every bundle has closed, if no more faults happened. So it leaves out pending faults, but includes the remake of a copy that's already spoiled, detected or not.

One copy never gets both a `double` and a `silent-miss`. Whichever it comes to second waits for the remake.

In each step, the copy that has passed the last feeder is gauged and leaves the chain, one copy starts, and every copy passes its next feeder. An event begins with the number of its step.

A step happens only if every hopper holds all that the step would take from it: one section for an ordinary feed, two for a double, and none for either kind of miss or for a copy that the feeder skips. Otherwise no part of it happens, and it isn't counted. `step` or `run` then ends at once with `ok stopped FEEDER...`, which names every feeder that's short, in order. All other commands work as usual during a stop, and the next `step` or `run` tries again.

| Event | What happened |
|-|-|
| `started ENTRY BUNDLE` | An entry's first copy went onto the chain. |
| `missed ENTRY BUNDLE FEEDER` | A sensor detected a miss. Later feeders skip this copy. |
| `ejected ENTRY BUNDLE THICKNESS WHY` | The copy was `thin`, `thick`, or `incomplete` after a detected miss. |
| `restarted ENTRY BUNDLE` | Its replacement went onto the chain, ahead of the entries that are waiting. |
| `stitched ENTRY BUNDLE THICKNESS` | A good copy went to its bundle. |
| `closed BUNDLE ENTRY...` | The bundle is complete. These are its copies, in the order of its list. |
| `low FEEDER LEFT` | The step took the hopper from above its warning level to that level or below. These come last in a step, in the order of the feeders. |

| Error | Why |
|-|-|
| `usage ...`, `bad-name ...`, `bad-number ...` | An argument is malformed. The rest of the line is a hint for people. |
| `unknown KIND NAME`, `duplicate KIND NAME` | That `feeder`, `edition`, `bundle` or `entry` doesn't exist, or was given twice. |
| `range-excludes THICKNESS` | The range would eject a perfect copy, which is this thick. |
| `range-too-wide FEEDER` | The range would pass a copy for which this feeder had missed or doubled. |
| `not-in-edition FEEDER`, `too-late ENTRY` | The fault wouldn't happen: the copy doesn't use that feeder, or is past it with no remake to come. For a switch, the entry has a fault pending at a feeder that the new edition doesn't use (the first in the row is named), or its copy has come too far. |
| `busy` | A new job can't begin while a bundle is open. Reconnect to abandon a job. |
| `quota KIND LIMIT` | A job holds up to 64 feeders, 1000 editions, and 100000 each of bundles, entries and pending faults. A hopper holds up to 1000000 sections. |
| `unknown-command` | The line's first word isn't a command. Commands are case-sensitive. Once the connection has begun a job, it stays open and nothing changes. Before that it's closed, since the client may speak another protocol. |
| `line-too-long` | A line may be up to 64 KiB, without its LF or CRLF. A longer one gets this once, however long it is, and no part of it is carried out. Once the connection has begun a job, it stays open, and the next command begins after that line's ending. Before that it's closed. |
| `server-full` | There's no room for another connection, so this one is closed. |

A connection has begun a job once a `feeders` command on it has been accepted, and stays so until it disconnects.

A connection that stops sending, or stops reading a reply, is closed after a minute, or after an hour once it has begun a job.

### How many connections fit
Few do, and the number depends on memory. Each connection is counted as 136 MiB, which is what the largest job may need, however small its own job is. Together they get half of the machine's memory, or of a lower limit that's set by a container or by `STET_MEMORY`, as in `STET_MEMORY=4G`. That's nearly 4 connections for each GB: about 15 with 4 GB, and 88 with 24 GB. The next gets `error server-full`.

A silent job keeps its place for an hour, even if all its bundles have closed. So close each connection when you're done with it, or a test suite that leaks them will shut everyone else out.

## What's proved, and what's tested
These are proved for every job and every set of faults. Most are about the machine inside the server. That each command reaches the machine as you sent it, and that the reply says what the machine did, is only tested.

Copies:
- A copy outside its own edition's thickness range is never stitched.
- After a detected miss, later feeders add nothing to that copy.
- A stitched copy has exactly one of each of its edition's sections and no others.
- A copy with just the sections of the edition that was last ordered for its entry is never ejected. That includes a spoiled copy whose entry has been switched, which never ends up with just those sections.
- A copy that isn't spoiled is always in the edition that's now ordered for its entry.
- There's at most one copy at each feeder, and the chain holds them in the order of the feeders. A step moves each on by one feeder, and a copy passes every feeder before it's gauged.
- An ejected copy is restarted in the same step, for the same entry.

Bundles:
- A bundle closes only with exactly one stitched copy for every entry on its list, with the sections of the edition that was last ordered.
- Within a job, a bundle keeps its name and its entries, only a switch changes an entry's edition, a stacked magazine stays stacked, and a closed bundle stays closed.
- Each entry is always in exactly one place: waiting, on the chain or in its bundle. The line is idle just when every bundle has closed.
- Enough steps always bring the line to idle, whatever faults are pending, so long as the hoppers can supply them.

Events:
- A step reports the copy that it gauges exactly once, as `stitched` or `ejected`, and reports no other copy so. The event has that copy's entry, bundle and thickness, and an ejection's reason is true. A copy goes into a bundle just when it's reported as stitched, and in its own entry's slot.
- A bundle is reported as `closed` exactly once, in the step that completes it, with the copies that are in it.
- A copy that starts is reported once, as `restarted` if it's a remake and otherwise as `started`.
- A copy is reported as `missed` in the step in which a sensor detects its miss, and in no other. The event names the feeder, which added nothing.

Commands:
- A recipe is accepted just when its name is new, the quota allows it, it names real feeders once each, and its range passes a perfect copy but no single miss or double. The edition that's kept under its name has that range and those sections, and doesn't change during the job.
- A bundle is accepted just when its name and its entries' names are new and distinct, its editions are known, and the quotas allow it. It's added open, with the list that was sent.
- No two bundles in a job share a name, and nor do two entries. A bundle's name always leads to that bundle.
- An edition, a bundle, a switch, a fault, a load or a warning level that's refused leaves the line as it was.

Switches:
- A switch is accepted just when its entry and edition are known, the bundle is open, the edition uses every feeder where the entry has a fault pending, and the copy hasn't come too far.
- A good copy has come too far just when it differs from the new edition at a feeder that it has passed, so one that hasn't started never has. A spoiled one has just when it would end up with exactly the new edition's sections if no more faults happened.
- After a switch, the entry is ordered in the new edition, or its stitched copy already has just that edition's sections.
- `needed` follows a switch at once. It still includes any sections that a spoiled copy has yet to take for its old edition.
- No other entry's edition changes, and nor does any entry's name, bundle, place or turn. No copy gains or loses a section or is spoiled, and the hoppers, the pending faults and the count of steps stay as they were.

Hoppers:
- No feeder drops a section that its hopper doesn't hold, and a step takes from each hopper just what its feeder dropped. Only a step or a load changes what a hopper holds, which is never above 1000000.
- Every section that's dropped is counted exactly once: on the chain, and then as stitched or wasted along with its copy.
- The line stops just when a hopper holds less than the step would take from it. A step that's stopped changes nothing and sends no event, and `load` and `warn` change nothing but hoppers.
- With no fault pending, a step lowers `needed` by just what the feeder dropped. If every hopper also holds at least `needed`, `run` closes every bundle.

Unknown commands, and lines that are too long:
- Once a connection has begun a job, neither closes it. Nothing is run for an unknown command, and after a line that's too long, nothing is read or run until the listener has been made to skip a line.
- Before a job, nothing that's sent after either is carried out.

The rest is only tested:
- Which faults are accepted, that each happens to the copy and at the feeder that it names, and how many sections a double or a silent miss drops.
- The order in which entries start, the order and numbering of events, and that `missed` isn't repeated within a step.
- That `step` and `run` take the right number of steps and send every event, and the replies to `chain` and `status`.
- Which hopper `load` and `warn` act on, how much a load adds, which feeders a stop names, when `low` is reported, and that a refilled job has the events and step numbers of one with unlimited hoppers.
- That a switch before the first step is just like ordering that edition, and which feeder a refused switch names.
- Which lines are unknown commands or too long, and that each gets one reply and, during a job, changes no other command's. That just the long line is skipped, and that it isn't kept in memory.
- That a byte order mark in front of a command changes no reply.
- Reading commands and handing them to the machine, writing replies, which error a refusal gets, beginning a new job, timeouts, a full server and shutdown.
- The sizes of the quotas. The largest jobs take a few seconds and about 64 MB, or 100 MB if commands are sent far ahead. They still take seconds with `hopper` after every step, since it only goes through the copies on the chain. Switching every entry takes under a second, since each is found by a binary search.

The first five items in that list are tested by comparing every reply with a plain model's. Generated jobs have up to 6 feeders, with varied thicknesses, recipes, ranges and hoppers, and run both on the machine and through the server, where they're also sent with a mistyped line after each command, and with overlong lines among them. A few long jobs, with up to 64 feeders, run on the machine alone.

Indexes and arithmetic that aren't proved safe are checked at run time, as is the rule that a bundle has at least one entry. The proofs are about the calls that pass those checks. A failure there would end only that connection.
