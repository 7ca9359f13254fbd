# Reviews

## 2027-01-08, at bd57d40
**No bug found.** Everything below ran against the built relay, on real sockets.

### What I tried
- **Requests:** the edges of `SEARCH`, `PINNED` and `CLICK`, odd text, a pin that a ranker also returns,
  pipelined, cut-off and half-closed requests, wrong tokens and roles, and another team's name.
- **Races and crashes:** nine random runs of 45,000 to 70,000 searches from 16 connections, with four
  rankers, pins, repeated clicks, dropped jobs, commands and six `kill -9` each. Wins and losses matched
  my own model exactly. Up to 14 more searches in a run were `unclicked`, as a kill between a save and
  its reply would cause. In one run the relay left out two searches that my model counted, and in
  another it gave one short list. I timed one such search, and it had overrun the timeout.
- **Time:** the ticket's case 6 with both commands, an answer after 40 s with `--timeout 1m`, workers
  that idle or hang, and a shutdown during a search.
- **Size:** 4,500 of the largest pinned searches falling due at once after a crash, 20,000 names, 400
  connected rankers, and full memory, with and without a restart. No confirmed click was lost.
- **The disk:** writes that fail and recover, a second relay on one folder, a linked folder, one moved
  or replaced in use, and a log that's cut short, altered, emptied or removed.

### For the owner to decide
I saw each of these. README.md or NOTES.md allows them, but they could hurt a user.

1. **Returning only the pinned result is enough to retire the one ranker that works.** Go through the
   ticket's case 6 as far as `RESUME new`, and have `new` answer `PINNED sale 5 x` with just `sale`. It
   fills no place, yet `prod` is retired, and the next such list is `sale` alone. An empty answer
   retires nobody. Should this one?
2. **So is having hung, if no search has shown it yet.** Sixty searches get a click on `n`, and `new`
   then hangs, with no more traffic until the windows close. `prod` is retired and disconnected, and
   the next search gets `ERR timed_out`. Case 7 asks for that retirement. A baseline is safe from it.
3. **Rankers that always answer with nothing stay in the draw for good.** With two of them and one good
   ranker, 310 of 900 lists were empty. Every other search got a click on the good ranker's result,
   and all 590 were ties. `RANKERS` shows all three as `timeouts=0 active`.
4. **A worker that crashes on each job and reconnects is never passed over.** A lone ranker had one such
   worker and one healthy one, and 50 of 100 searches got `ERR timed_out`. A hung one would stall.
5. **Job numbers start again at 1 after a restart.** A worker got `RANK 1 2 shoes`, the relay was
   restarted, and the worker reconnected and got `RANK 1 2 hats`. It then sent its old answer, and the
   search for hats got `boots clogs`. README.md says to answer on the same connection, but a worker
   that keeps a queue of answers across a reconnect gets no warning.
6. **A late answer counts if the relay was itself frozen at the deadline.** With `--timeout 200ms` and the
   process stopped for a second, an answer sent after 730 ms was used, and the search was tallied.
7. **A log that loses its end after a crash opens, with only a line in the relay's own log.** I cut it in
   half after `kill -9`, and a confirmed pause and an open search were gone. After a clean stop, the
   same cut is refused with exit code 4.

## 2027-01-08, at 98c5583
**One small bug,** which loses no data. I looked where the review above didn't, with the built relay on
real sockets. Case 8 below would hurt users more than the bug does.

### The bug
**After a `PAUSE` is refused in a race, a `RESUME` with nothing to change fails while the disk does.**
- **Input:** Sign in a ranker `a`. On two engineers' connections, send `BASELINE a` and then `PAUSE a`,
  without waiting for the first reply. They get `OK` and `ERR baseline`. Now make every sync fail, with
  `strace -f -p PID -e inject=fsync,fdatasync:error=EIO`. Send a search, which gets the id `-`, and then
  `RESUME a`.
- **Right answer:** `OK`. `a` was never paused, and NOTES.md says that a command with nothing to change
  gets `OK` even while nothing can be saved. Its exception is for an opposing command that may be on the
  disk, and this `PAUSE` was refused while the disk worked.
- **What it did:** `ERR try_later`, in five runs of five, and `OK` once the disk had recovered. If the
  `PAUSE` waits for `BASELINE`'s reply, the same steps give `OK`, also in five of five.

### What I tried
- **Settings:** tiny, huge and malformed times, odd and repeated tokens, and a restart with a shorter
  click window while searches were open.
- **Upgrades:** one folder taken through the builds at 24e4025, 4b12075, 18a6297 and today's, by clean
  stops and by kills, with open searches each time. The tallies were exact. Going back a build is refused
  with exit code 2, and leaves the data usable. A handover by `STET_TAKE_OVER` kept a last-moment click.
- **Clients:** answers that are split, cut off, too long or for another worker's job, one held for 40 s
  after another was sent, front ends that vanish during a search, floods from clients that never read,
  500 wrong tokens, and silent strangers in every free slot.
- **Load:** 2.95 million searches and clicks in 13 minutes on the default settings, through five rewrites
  of the log, with no timeout or refusal. A restart after `kill -9` then took 13 s. Also 4,000 workers
  for each ranker, 1,000 rankers, and tallying behind 2,000 busy connections.
- **Traffic:** a contest at 70 to 30 got the share that its weight gives, with and without a baseline.
- **Syncs** that are slow, hang or fail, including during a retirement. With one in 30 failing and then
  a kill, the tally had exactly the confirmed clicks.
- I didn't try moving the clock.

### For the owner to decide
The numbers go on from the review above. I saw each of these.

8. **Two brief pauses can leave a lone ranker failing almost a quarter of its searches from then on.** It
   had four workers, each doing its jobs in order at 10 ms each, and 250 searches a second, with no
   failures. Two of them then paused once for 0.8 s, five seconds apart. For the two minutes that I went
   on, 23% of searches got `ERR timed_out`, with no sign of recovery, though all four were healthy.
   README.md says that a recovered worker sits idle until the others stall, and rule 8 requires it, so
   the others are overloaded in turn. Only nine searches failed, with three such pauses, when each worker
   reconnected afterwards, and none failed beside a working rival. A ranker is alone whenever it has
   retired its last rival. Should a late answer, or a spare copy of a job, be able to end a stall?
9. **A ranker can retire a more useful one by skipping what it's bad at.** Skipped searches and places
   cost it nothing, as README.md and rule 5 say. `prod` gave five results for every search, and was
   retired in each of these runs. Naming it the baseline would have spared it.
   - `new` was better on one search in ten, and answered the rest with nothing. `prod`'s results got
     1,170 of the 1,300 clicks. Afterwards, 90 of 100 lists were empty.
   - `new` was better on every other search, and let the rest time out, so it never stalled.
     Afterwards, 50 of 100 searches got `ERR timed_out`.
   - `new` returned one result. That got 106 clicks, and `prod`'s second result got 318. Afterwards,
     every list for `SEARCH 5` had one result.
10. **A disk that hangs stops every search, where one that fails doesn't.** With one sync held for 130 s,
    searches whose rankers had answered at once waited until it ended, and none got a list with the id
    `-`. NOTES.md says that a reply waits for the disk. Should that have a limit? After the first minute,
    a known ranker's sign-in and a command with nothing to change waited too, though NOTES.md says that
    they work while nothing can be saved. I haven't counted that as a bug, since the log puts the wait
    in the server library, and they got the right replies in the end.
11. **Past its capacity, the relay serves fewer searches, and counts the rest against the rankers.** Two
    prompt rankers each answered with 100 results of 253 bytes. In ten seconds, 32 busy connections got
    7,449 lists and no refusal. With 500, they got 3,885 lists and 15,274 `ERR timed_out`, and each ranker
    had over 15,000 timeouts. NOTES.md allows that. Should it refuse the excess with `ERR try_later`?
