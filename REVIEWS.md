# Reviews

## 2027-01-08, at bd57d40
**No bug found.** Everything below ran against the built relay, on real sockets.

### What I tried
- **Requests:** the edges of `SEARCH`, `PINNED` and `CLICK`, odd text, a pin that a ranker also returns,
  pipelined, cut-off and half-closed requests, wrong tokens and roles, and another team's name.
- **Races and crashes:** nine random runs of 45,000 to 70,000 searches from 16 connections, with four
  rankers, pins, repeated clicks, dropped jobs, commands and six `kill -9` each. Wins and losses matched
  my own model exactly. Up to 14 more searches in a run were `unclicked`, as a kill between a save and
  its reply would cause. In one run the relay left out two searches that my model counted, and in
  another it gave one short list. I timed one such search, and it had overrun the timeout.
- **Time:** the ticket's case 6 with both commands, an answer after 40 s with `--timeout 1m`, workers
  that idle or hang, and a shutdown during a search.
- **Size:** 4,500 of the largest pinned searches falling due at once after a crash, 20,000 names, 400
  connected rankers, and full memory, with and without a restart. No confirmed click was lost.
- **The disk:** writes that fail and recover, a second relay on one folder, a linked folder, one moved
  or replaced in use, and a log that's cut short, altered, emptied or removed.

### For the owner to decide
I saw each of these. README.md or NOTES.md allows them, but they could hurt a user.

1. **Returning only the pinned result is enough to retire the one ranker that works.** Go through the
   ticket's case 6 as far as `RESUME new`, and have `new` answer `PINNED sale 5 x` with just `sale`. It
   fills no place, yet `prod` is retired, and the next such list is `sale` alone. An empty answer
   retires nobody. Should this one?
2. **So is having hung, if no search has shown it yet.** Sixty searches get a click on `n`, and `new`
   then hangs, with no more traffic until the windows close. `prod` is retired and disconnected, and
   the next search gets `ERR timed_out`. Case 7 asks for that retirement. A baseline is safe from it.
3. **Rankers that always answer with nothing stay in the draw for good.** With two of them and one good
   ranker, 310 of 900 lists were empty. Every other search got a click on the good ranker's result,
   and all 590 were ties. `RANKERS` shows all three as `timeouts=0 active`.
4. **A worker that crashes on each job and reconnects is never passed over.** A lone ranker had one such
   worker and one healthy one, and 50 of 100 searches got `ERR timed_out`. A hung one would stall.
5. **Job numbers start again at 1 after a restart.** A worker got `RANK 1 2 shoes`, the relay was
   restarted, and the worker reconnected and got `RANK 1 2 hats`. It then sent its old answer, and the
   search for hats got `boots clogs`. README.md says to answer on the same connection, but a worker
   that keeps a queue of answers across a reconnect gets no warning.
6. **A late answer counts if the relay was itself frozen at the deadline.** With `--timeout 200ms` and the
   process stopped for a second, an answer sent after 730 ms was used, and the search was tallied.
7. **A log that loses its end after a crash opens, with only a line in the relay's own log.** I cut it in
   half after `kill -9`, and a confirmed pause and an open search were gone. After a clean stop, the
   same cut is refused with exit code 4.
