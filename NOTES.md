# Notes

## Rules that must always hold
1. A copy outside its own edition's thickness range is never stitched.
2. After a detected miss, later feeders add nothing to that copy.
3. A bundle closes only with exactly one good copy for every entry on its list.
4. No reader gets a magazine with a section that's missing, doubled or from another edition.
5. No copy is forgotten: an ejected one is remade for its own bundle, and the line isn't done until every bundle has closed.
6. A good copy is never thrown away: one with just the sections of the edition that was last ordered for its entry is never ejected.
7. A refused command changes nothing, unless README.md says that its error closes the connection.
8. Once a job has begun, a mistyped command or a line that's too long never loses or changes it: every other command gets just the reply that it would have got without that line.
9. A client that sends an unknown command before it has begun a job is disconnected, and nothing that it sent after that line is carried out.
10. No feeder drops a section that its hopper doesn't hold, and every section that's dropped is counted exactly once: on the chain, stitched or wasted.
11. A stop never harms a job. Once refilled, it gives the events and step numbers that it would have given with unlimited hoppers, apart from `low`.
12. With no fault pending, and at least `needed` in every hopper, `run` closes every bundle.
13. A switch changes no other entry's edition, and no entry's bundle or turn.
14. After a switch that's accepted before the job's first step, every later reply is as if the entry had been ordered in that edition.
15. A byte order mark in front of a command changes no reply, so long as the line is within the limit.

## Other rules
- A connection has begun a job once a `feeders` command on it has been accepted. It stays so until it disconnects, also after every bundle has closed.
- A good copy is one with the right pages. Two restrictions keep any other from passing the gauge:
  - An edition is refused if its range would pass a copy with one section too few or too many.
  - One copy never gets both a double and a silent miss. The second of them waits for the remake, even where their sections differ too much to cancel out.
- Each connection has its own machine, which ends with it. Faults can't be sent from a second connection, and a job doesn't survive a reconnect.
- The chain moves only when it's told to.
- A bundle closes as soon as it's complete, even ahead of an earlier one.
- Every caller is trusted. There's no sign-in, and no limit for an address.
- A bundle's list has to fit on one line.
- A line of nothing but white space, including Unicode's and any byte order marks, is blank and not an unknown command.
- A command needs its line ending. One that's cut off by the end of the connection is dropped, with no reply.
- `line-too-long` is sent as soon as a line is over the limit, without waiting for its ending.
- HTTP, TLS and STUN are read as lines like anything else, so they get `error unknown-command` once a line has ended.
- Commands and names are case-sensitive. An entry's name is unique in the whole job, even after its bundle has closed.
- A bundle may mix editions. It needs at least one entry.
- Editions and bundles can be added while copies are on the chain, but can't be removed. All that can be changed is an entry's edition, by `switch`.
- Sections are gathered in the order of the feeders, whatever order a recipe names them in.
- A new job forgets the last one's editions and bundles, and counts its steps from 1 again. It has unlimited hoppers, no warning levels and counts of zero. Steps of an empty chain are counted too.
- A copy with a detected miss rides on to the gauge, and is ejected even if its thickness is in range.
- Several faults for the same entry and feeder happen in the order that they were sent, each to a different copy. There's no limit on remakes.
- Hoppers have no bearing on which faults, editions, bundles or switches are accepted, or on `busy`.
- A remake starts in the step that ejects its copy, so a first hopper that can't supply the remake holds up the ejection too.
- A double or a silent miss that waits for the remake leaves an ordinary feed, which takes one section.
- A warning level that's set while a hopper is unlimited still applies once it's loaded.
- A spoiled copy's sections count as `chain` until it's ejected. Unless a miss has been detected, later feeders still add to it, and `needed` includes those sections as well as its remake's.
- `load`, `warn` and `hopper` report a malformed argument before an unknown feeder. Before a job every feeder is unknown, and that error leaves the connection open.
- A switch goes by a copy's sections, so editions that use the same feeders can always be swapped until the bundle closes, even once the copy is stitched.
- A spoiled copy that's switched goes on drawing from the hoppers of the edition that it had, and `needed` counts those sections as well as its remake's in the new one.
- Before a job, `switch` gets `error unknown entry NAME`, which leaves the connection open.
