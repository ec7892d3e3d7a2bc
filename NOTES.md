# Notes

## Rules that must always hold
1. A copy outside its own edition's thickness range is never stitched.
2. After a detected miss, later feeders add nothing to that copy.
3. A bundle closes only with exactly one good copy for every entry on its list.
4. A good copy is one with just the sections of the edition that was last ordered for its entry. It's never ejected, and no reader gets one with a section that's missing, doubled or from another edition.
5. No copy is forgotten: an ejected one is remade for its own bundle, and the line isn't done until every bundle has closed.
6. A refused command changes nothing. Once a job has begun, the same goes for an unknown command or a line that's too long: every other command gets just the reply that it would have got without it.
7. Before a job has begun, either of those two disconnects the client, and nothing that it sent afterward is carried out.
8. No feeder drops a section that its hopper doesn't hold, and every section that's dropped is counted exactly once: on the chain, stitched or wasted.
9. A stop never harms a job. Once refilled, it gives the events and step numbers that it would have given with unlimited hoppers, apart from `low`.
10. With no fault pending, and at least `needed` in every hopper, `run` closes every bundle.
11. A switch changes no other entry's edition, and no entry's bundle or turn. If it's accepted before the job's first step, every later reply is as if the entry had been ordered in that edition.
12. A byte order mark in front of a command changes no reply, so long as the line is within the limit.

## Other rules
These are the ones that neither SPEC.md nor README.md gives.

Connections and commands:
- One address may hold any number of the server's connections.
- A line of nothing but white space, including Unicode's and any byte order marks, is blank.
- A command needs its line ending, and one that's cut off by the end of the connection is dropped with no reply. But `line-too-long` is sent as soon as a line is over the limit.
- HTTP, TLS and STUN are read as lines like anything else, so they get `error unknown-command` once a line has ended.
- A malformed argument is reported before any other error.
- Before a job, every feeder, edition, bundle and entry is unknown, and that error leaves the connection open.

Jobs:
- Names are case-sensitive. An entry's name is unique in the whole job, even after its bundle has closed.
- Editions and bundles can be added while copies are on the chain. They can't be removed, or changed except by `switch`.
- Sections are gathered in the order of the feeders, whatever order a recipe names them in.
- A bundle may mix editions. It closes as soon as it's complete, even ahead of an earlier one.
- Steps of an empty chain are counted too.
- A new job forgets the last one's editions, bundles, loads, warning levels and counts, and numbers its steps from 1 again.

Faults:
- A copy with a detected miss rides on to the gauge, and is ejected even if its thickness is in range.
- Several faults for the same entry and feeder happen in the order that they were sent, each to a different copy. There's no limit on remakes.
- Of a double and a silent miss, the second waits for the remake even where their sections differ too much to cancel out. The feed that it passes up is an ordinary one, which takes one section.

Hoppers:
- A first hopper that can't supply a remake holds up the ejection too.
- A warning level that's set while a hopper is unlimited still applies once it's loaded.
- Unless a miss has been detected, a spoiled copy goes on drawing from the hoppers of the edition that it had, even after a switch. `needed` counts those sections as well as its remake's.
