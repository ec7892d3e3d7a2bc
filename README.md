# Magazine binding line

This is a TCP server that plays a gathering and stitching machine, so that the developers of its job software can try their work without a real one.

The machine binds several regional editions of a magazine in one run. A chain carries each copy past a row of feeders, and each feeder that the copy's edition uses drops one folded section onto it. At the end, a gauge measures the copy's thickness. A good copy is stitched and goes to its delivery bundle, and a bad one is ejected and made again. You send the editions and the bundles' lists, make feeders miss or double, and read what happens.

Each connection gets its own machine, which lasts until it disconnects. The chain moves only when it's told to, so the same commands always get the same replies. Nothing is saved, and there's no sign-in.

## A first job
Build the server and start it:

```sh
stet build
tmp/main --listen 127.0.0.1:9000
```

Then paste this into bash in another terminal. It connects, sends eight commands, prints the replies and disconnects. You can also type the commands into any TCP client, such as `nc 127.0.0.1 9000`.

```bash
exec 3<>/dev/tcp/127.0.0.1/9000
cat >&3 <<END
feeders news:400 north:200 south:300 cover:150
edition northern 700 800 news north cover
edition southern 800 900 news south cover
bundle leeds ann:northern bob:northern
bundle dover cy:southern
miss ann north
double cy cover
run
END
head -n 21 <&3
exec 3>&-
```

The job has four feeders, each with its section's thickness in micrometers, and two editions, each with the range that the gauge allows. Its two bundles have an entry for each reader. Ann's copy is going to miss its northern section, and Cy's is going to get two covers.

The first seven commands each get `ok`. Then `run` reports each event with the number of its step, and ends with `ok` too:

```
ok
ok
ok
ok
ok
ok
ok
1 started ann leeds
2 started bob leeds
2 missed ann leeds north
3 started cy dover
5 ejected ann leeds 400 incomplete
5 restarted ann leeds
6 stitched bob leeds 750
7 ejected cy dover 1000 thick
7 restarted cy dover
9 stitched ann leeds 750
9 closed leeds ann bob
11 stitched cy dover 850
11 closed dover cy
ok
```

## The protocol
A command is one line of words. Its reply is any number of events, and then one line that begins with `ok` or `error`. Blank lines are ignored. So is one byte order mark (`EF BB BF`) at the very start of any line, though it counts toward the line's length.

A connection has begun a job once a `feeders` command on it has been accepted, and stays so until it disconnects.

### Commands
| Command | What it does |
|-|-|
| `feeders FEEDER:THICKNESS...` | Begins a new job, with these feeders in the order that the chain passes them. |
| `edition EDITION MIN MAX FEEDER...` | Adds a recipe: the thickness range, with both ends included, and the feeders that each add one section. |
| `bundle BUNDLE ENTRY:EDITION...` | Adds a bundle of one or more entries to the end of the job. |
| `switch ENTRY EDITION` | Changes the edition that's ordered for an entry of an open bundle. See [Switching an edition](#switching-an-edition). |
| `miss ENTRY FEEDER` | The next time that the feeder should add to that copy, it drops nothing, and its sensor detects that. |
| `silent-miss ENTRY FEEDER` | The feeder drops nothing, and the sensor doesn't notice. |
| `double ENTRY FEEDER` | The feeder drops two sections, and the sensor doesn't notice. |
| `load FEEDER COUNT` | Puts COUNT sections into the feeder's hopper. See [Hoppers](#hoppers). |
| `warn FEEDER LEVEL` | Sets the hopper's warning level, in place of any earlier one. At first there's none. |
| `step [COUNT]` | Moves the chain on by one feeder, or by COUNT of them. |
| `run` | Moves the chain until every bundle has closed, or a hopper stops the line. |
| `chain` | Replies `ok ENTRY:FEEDER:THICKNESS...`, with each copy on the chain, the feeder that it has just passed and its thickness so far. |
| `status BUNDLE` | Replies `ok closed`, or `ok open ENTRY...` with the entries that it still needs. |
| `hopper FEEDER` | Replies `ok left:N chain:N stitched:N wasted:N needed:N`, in that feeder's sections. |

One copy never gets both a `double` and a `silent-miss`, which could cancel out at the gauge. Whichever it comes to second waits for the remake.

### Events
In each step, the copy that has passed the last feeder is gauged and leaves the chain, one copy starts, and every copy passes its next feeder. An event begins with the number of its step.

| Event | What happened |
|-|-|
| `started ENTRY BUNDLE` | An entry's first copy went onto the chain. |
| `missed ENTRY BUNDLE FEEDER` | A sensor detected a miss. Later feeders skip this copy. |
| `ejected ENTRY BUNDLE THICKNESS WHY` | The copy was `thin`, `thick`, or `incomplete` after a detected miss. |
| `restarted ENTRY BUNDLE` | Its replacement went onto the chain, ahead of the entries that are waiting. |
| `stitched ENTRY BUNDLE THICKNESS` | A good copy went to its bundle. |
| `closed BUNDLE ENTRY...` | The bundle is complete. These are its copies, in the order of its list. |
| `low FEEDER LEFT` | The step took the hopper from above its warning level to that level or below. These come last in a step, in the order of the feeders. |

### Errors
Each of these follows the word `error`. A command that gets one changes nothing.

| Error | Why |
|-|-|
| `usage ...`, `bad-name ...`, `bad-number ...` | An argument is malformed. The rest of the line is a hint for people. |
| `unknown KIND NAME`, `duplicate KIND NAME` | That `feeder`, `edition`, `bundle` or `entry` doesn't exist, or was given twice. |
| `range-excludes THICKNESS` | The range would eject a perfect copy, which is this thick. |
| `range-too-wide FEEDER` | The range would pass a copy for which this feeder had missed or doubled. |
| `not-in-edition FEEDER`, `too-late ENTRY` | The fault wouldn't happen: the copy doesn't use that feeder, or is past it with no remake to come. For a switch, the entry has a fault pending at a feeder that the new edition doesn't use (the first in the row is named), or its copy has come too far. |
| `busy` | A new job can't begin while a bundle is open. Reconnect to abandon a job. |
| `quota KIND LIMIT` | The job would have too many of one kind of thing (`feeder`, `edition`, `bundle`, `entry` or `fault`), or a hopper would hold too many (`section`). |
| `unknown-command` | The line's first word isn't a command. Commands are case-sensitive. |
| `line-too-long` | The line is over the limit. It gets this once, however long it is, and no part of it is carried out. |
| `server-full` | There's no room for another connection, so this one is closed. |

Before a job has begun, `unknown-command` and `line-too-long` close the connection, since the client may speak another protocol. After that it stays open, and the next command begins after that line's ending.

### Limits
| What | Limit |
|-|-|
| A name | It has 1 to 32 of `A-Z a-z 0-9 - _ .`. |
| A number | A thickness is 1 to 1000000 micrometers, and a count of steps is 1 to 1000000. A load or a warning level is 0 to 1000000. |
| A job | It holds up to 64 feeders, 1000 editions, and 100000 each of bundles, entries and pending faults. |
| A hopper | It holds up to 1000000 sections. |
| A line | It may be up to 64 KiB, without its LF or CRLF. A bundle's list has to fit on one line, which holds about 990 entries with the longest names. |
| Sending ahead | You can send up to 24 MiB of commands before you read their replies, which is enough for the largest job. Beyond that, the server waits for you to read. |
| Silence | A connection that stops sending, or stops reading a reply, is closed after a minute, or after an hour once it has begun a job. |
| Connections | Nearly 4 fit for each GB of memory: about 15 with 4 GB, and 88 with 24 GB. The next gets `error server-full`. |

So few connections fit because each is counted as 136 MiB, which is what the largest job may need, however small its own job is. Together they get half of the computer's memory, or of a lower limit that's set by a container or by `STET_MEMORY`, as in `STET_MEMORY=4G`.

A silent job keeps its place for an hour, even if all its bundles have closed. So close each connection when you're done with it, or a test suite that leaks them will shut everyone else out.

## Hoppers
Each feeder draws its sections from a hopper. A hopper is unlimited until its first `load`, which leaves it holding just that many, and later loads add to it. Here the cover runs out. Commands are marked with `>`.

```
> feeders news:100 cover:200
ok
> edition city 290 310 news cover
ok
> bundle leeds ann:city bob:city
ok
> load cover 1
ok
> warn cover 0
ok
> run
1 started ann leeds
2 started bob leeds
2 low cover 0
ok stopped cover
> hopper cover
ok left:0 chain:1 stitched:0 wasted:0 needed:1
> load cover 50
ok
> run
3 stitched ann leeds 300
4 stitched bob leeds 300
4 closed leeds ann bob
ok
```

A step happens only if every hopper holds all that the step would take from it: one section for an ordinary feed, two for a double, and none for either kind of miss or for a copy that the feeder skips. Otherwise no part of it happens, and it isn't counted. `step` or `run` then ends at once with `ok stopped FEEDER...`, which names every feeder that's short, in order. All other commands work as usual during a stop, and the next `step` or `run` tries again.

In the reply to `hopper`, `left` is what the hopper holds, or `unlimited`. `chain`, `stitched` and `wasted` are the sections in copies that are on the chain, were stitched and were ejected, from the start of the job. `needed` is how many more the feeder would drop before every bundle has closed, if no more faults happened. So it leaves out pending faults, but includes the remake of a copy that's already spoiled, detected or not.

## Switching an edition
When a reader moves, `switch` changes the edition that's ordered for their entry. It takes no step, and works during a stop too.

```
> feeders news:100 north:200 south:300
ok
> edition northern 290 310 news north
ok
> edition southern 390 410 news south
ok
> bundle leeds ann:northern bob:northern
ok
> step 2
1 started ann leeds
2 started bob leeds
ok
> switch ann southern
error too-late ann
> switch bob southern
ok
> run
4 stitched ann leeds 300
5 stitched bob leeds 400
5 closed leeds ann bob
ok
```

Ann's copy already had its northern section, while Bob's only had the news. A switch never delivers the wrong pages or wastes a good copy, so it depends on how far the copy has come:

| The entry's copy | Can be switched to |
|-|-|
| Hasn't started | Any edition. |
| Is on the chain, and good so far | An edition that would have given it the same sections at the feeders that it has passed. It carries on in that edition. |
| Is on the chain, and spoiled by a fault, detected or not | Any edition, except one with just the sections that it would be ejected with if no more faults happened. It's finished and gauged in the edition that it had, and remade in the new one. |
| Is stitched, in an open bundle | An edition with the same sections. |
| Is in a closed bundle | None, not even its own. |

A switch goes by the faults that have already happened, and one that's only pending doesn't spoil a copy or change its sections. So a switch that's `too-late` can become possible after another fault has happened to the copy.

The entry keeps its name, its bundle, its place on the list and its turn. `needed` follows at once. Pending faults stay pending, so the new edition has to use their feeders, and later faults are accepted or refused by the new edition. An entry can be switched any number of times, and a switch to the edition that it has changes nothing.

After any malformed argument, the errors come in this order: `unknown entry`, `unknown edition`, `too-late` and `not-in-edition`.

## What's proved, and what's only tested
The three rules in [SPEC.md](SPEC.md) are proved for every job and every set of faults:

1. A copy outside its own edition's thickness range is never stitched.
2. After a detected miss, later feeders add nothing to that copy.
3. A bundle closes only with exactly one good copy for every entry on its list. A good copy has one of each section of the edition that was last ordered for its entry, and no others.

The proofs are mostly about the machine inside the server. That each command reaches the machine as you sent it, and that the reply says what the machine did, is only tested. Here is what else is proved, and what's left to tests:

| Subject | Proved | Only tested |
|-|-|-|
| Copies | A good copy is never ejected, and an ejected one is restarted in the same step. No entry is lost or delivered twice. Every bundle closes in the end, so long as the hoppers can supply the steps. | Entries start in the order of the lists. `step` and `run` take the right number of steps. |
| Events | The machine reports every start, detected miss, ejection, stitching and closed bundle in the step in which it happens, and each such report is true. | Events come in the right order, with the right numbers and no repeats, and all are sent. `low` is reported when it should be. |
| Commands | An edition or a bundle is accepted just when its names, its range and the quotas allow it, and is kept as it was given. A refused edition, bundle, switch, fault, load or warning level changes nothing. | A refusal gets the right error, and the quotas have the sizes above. `chain` and `status` get the right replies, and a new job begins afresh. |
| Faults | A copy that a fault has spoiled is never stitched, whether or not a sensor noticed. | The right faults are accepted, and each does what its command says, to the copy and at the feeder that it names. |
| Hoppers | No feeder drops a section that its hopper doesn't hold, and each section that's dropped is counted once. The line stops just when a hopper is short, and a stopped step changes nothing. With no fault pending and at least `needed` in every hopper, `run` closes every bundle. | `load` and `warn` do what they say, and a stop names the right feeders. A refilled job has the events and step numbers of one with unlimited hoppers, apart from `low`. |
| Switches | A switch is accepted just when the rules above allow it, and `needed` follows it at once. It changes no other entry's edition, no entry's bundle or turn, and no copy's sections. | A switch before the first step is just like ordering that edition. |
| Connections | During a job, an unknown command or a line that's too long never closes the connection. Before a job, nothing that's sent after one is carried out. | Such a line is recognized, gets one error and changes no other reply. Byte order marks, timeouts and a full server are handled as described, and no client holds up a shutdown. |

Many of the tests compare every reply with that of a plain model, in generated jobs of up to 6 feeders and a few long ones of up to 64. A script runs the largest jobs through the built server. They take a few seconds and about 64 MB, or 100 MB if commands are sent far ahead.

Indexes and arithmetic that aren't proved safe are checked at run time, as is the rule that a bundle has at least one entry. The proofs are about the calls that pass those checks. A failure there would end only that connection.

To check all of this yourself, run `stet prove --thorough` and then `stet test --thorough --scripts`.
