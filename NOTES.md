# Notes

## Open questions
- **Should a stalled worker be tried again when its ranker has no working rival?** Here it isn't.
  Every search needs a worker that isn't stalled, and a ranker gets one job for each, so its other
  workers take them all. One that has recovered sits idle until it reconnects, a rival works, or the
  others stall or leave. The alternative is to send it a spare copy of a job.
- **Should an empty answer show that a worker is working?** Here it does, like any answer in time. So
  a winner that has begun to answer every search with nothing can still retire its rival, and never
  stalls or loses. The alternative is to count it as answering only if its last answer had results.

## Rules that must always hold
1. No result appears twice in a list.
2. Neither ranker gets more than one pick ahead while both have results left.
3. The caller never learns who picked what.
4. Repeated clicks count once.
5. A search on which either ranker timed out counts for neither.
6. A search is tallied once, with every click that was confirmed, even if the relay crashes.
7. A ranker is retired only if it's clearly losing to an active rival that's answering.
8. While an active ranker has a worker that isn't stalled, no search is sent only to stalled workers.
9. If people click by position alone, both rankers are equally likely to win a search, however many
   results each returned.

## Other rules
- If one ranker times out, the caller gets the other's list. If both do, it gets `ERR timed_out`.
- A worker that disconnects or sends a malformed line has timed out on the jobs that it held.
- If both of a search's turns fall to stalled workers, one gives way to an unstalled worker of its
  ranker, and keeps its place in line. Two rankers with only stalled workers don't meet, unless every
  active ranker's workers are stalled.
- A worker that has jobs waiting to be written, and reads nothing for a minute, is disconnected.
- The timeout includes the relay's own delays, so an overloaded relay can add to a prompt ranker's
  timeouts, and stall its workers.
- While the relay shuts down, no timeouts are added to a ranker's count. Idle workers are
  disconnected first, so a search that arrives then may get `ERR no_rankers` or `ERR timed_out`.
- An empty ranking is an answer. A late or repeated one is ignored, with no reply.
- With only one active ranker connected, it answers alone, and the search counts for nobody.
- Ties and unclicked searches don't affect traffic or retirement.
- An open search that was saved without a count of credited places credits its whole list.
- Searches are tallied, and losers retired, about once a second. A winner has to be answering at one
  of those moments.
- A search's reply waits for the disk, so that its id survives a crash.
- While nothing can be saved, a ranker whose name is known can still sign in, but a new one can't,
  and timeouts go uncounted. A full disk doesn't stop tallies or retirements while the store's own
  reserve lasts.
- A name belongs to the team that first used it, and each team may use 10,000.
- Retirement is final, and tallies are never reset, so a changed ranker needs a new name.
- A retired ranker isn't asked even if every active one has since disconnected.
- The relay won't start if a front end's token is also a ranker's or an engineer's.
