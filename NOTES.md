# Notes

## Open questions
- **Is a "good copy" one that passes the gauge, or one with the right pages?** We make the two the same, so that no bundle can hold a faulty magazine. That takes two restrictions, which the owner may want lifted in order to simulate faults that slip through:
  - An edition is refused if its range would pass a copy with one section too few or too many.
  - One copy never gets both a double and an undetected miss, which could cancel out at the gauge. The second of them waits for the remake, even where their sections differ too much to cancel out.
- **Do callers share a machine?** We take it that they don't. Each connection has its own, which ends with it, so developers can't disturb each other. But faults can't be sent from a second connection, and a job doesn't survive a reconnect.
- **Does the chain move by the clock?** We move it only when the caller says so, so that every run can be repeated exactly.
- **Do bundles have to close in the order of the list?** We close each as soon as it's complete, so one that waits for a remake can be overtaken.
- **Should a mistyped command end a job?** An unknown command closes the connection, in case the client speaks another protocol, so `rnu` loses the job. We could answer with an error and stay open once a job has begun.
- **Is every caller trusted?** We take it that they are. There's no sign-in, so one client on the local network can take every connection that fits (about 90 in 24 GB), and keep each for an hour without sending more. We could limit each address, or ask for a token.
- **Can a bundle's list be longer than a line?** We take it that it can't, which allows about 990 entries with the longest names. More would need a command that continues a list.

## Rules that must always hold
1. A copy outside its own edition's thickness range is never stitched.
2. After a detected miss, later feeders add nothing to that copy.
3. A bundle closes only with exactly one good copy for every entry on its list.
4. No reader gets a magazine with a section that's missing, doubled or from another edition.
5. No copy is forgotten: an ejected one is remade for its own bundle, and the line isn't done until every bundle has closed.
6. A good copy is never thrown away.
7. A refused command changes nothing, unless README.md says that its error closes the connection.

## Other rules
- A command needs its line ending. One that's cut off by the end of the connection is dropped, with no reply.
- Names are case-sensitive. An entry's name is unique in the whole job, even after its bundle has closed.
- A bundle may mix editions. It needs at least one entry.
- Editions and bundles can be added while copies are on the chain, but can't be changed or removed.
- Sections are gathered in the order of the feeders, whatever order a recipe names them in.
- A new job forgets the last one's editions and bundles, and counts its steps from 1 again. Steps of an empty chain are counted too.
- A copy with a detected miss rides on to the gauge, and is ejected even if its thickness is in range.
- Several faults for the same entry and feeder happen in the order that they were sent, each to a different copy. There's no limit on remakes.
