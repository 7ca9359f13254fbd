# Notes

## Rules that must always hold
1. No result appears twice in a list.
2. Neither ranker gets more than one pick ahead while both have results left.
3. The caller never learns who picked what.
4. Repeated clicks count once.
5. A search on which either ranker timed out counts for neither.
6. A search is tallied once, with every click that was confirmed, even if the relay crashes. No
   engineer's command changes a tally or loses a click.
7. A ranker is retired only if it's active, and clearly losing to an active rival that's answering: the
   job that one of the rival's workers ended last was answered in time, with at least one result. A
   rival that's back from a pause has to have answered a new search in that way. Only `BASELINE` ends
   a retirement.
8. While an active ranker has a worker that isn't stalled, no search is sent only to stalled workers.
9. If people click by position alone, both rankers are equally likely to win a search, however many
   results each returned.
10. The baseline is never retired or paused, and while it has a worker that isn't passed over, every
    search is sent to it. For every other rule it counts as active, and a paused ranker doesn't.
11. No search that arrives after a pause is confirmed is sent to that ranker, until an engineer brings
    it back.
12. A command gets `OK` only once it's saved. One that's refused leaves no trace, unless it got
    `ERR try_later`.
13. A pinned result is first in its list, and a click on it earns neither ranker any credit. If a ranker
    returns it too, it's left out of that answer, both for the picks and for counting the places that
    earn credit. So with `sale` pinned, `sale p` against `n m` credits one place, and not two.
14. The relay never waits for a spare, and a spare never changes a list, moves a tally, or makes a
    ranker answering.
15. A list holds only its pin and results that were given for that very search. README.md gives the
    chance that a job number from before a restart clashes with a new one.

## Other rules
**Searches**
- If one ranker times out, the caller gets the other's list. If both do, it gets `ERR timed_out`.
- The timeout includes the relay's own delays, so an overloaded relay can add to a prompt ranker's
  timeouts, and stall its workers.
- An open search that was saved without a count of credited places credits its whole list.

**Workers**
- A worker that disconnects or sends a malformed line has timed out on the jobs that it held.
- An empty ranking is an answer, and ends a stall. A late or repeated one is ignored, with no reply.
- If both of a search's turns fall to stalled workers, one gives way to an unstalled worker of its
  ranker, and keeps its place in line. Two rankers with only stalled workers don't meet, unless every
  active ranker's workers are stalled.
- A spare doesn't make its worker busier than another, or move it in line. It's written after any jobs
  that are waiting, and not at all if its time has run out.
- A worker that has jobs or a spare waiting to be written, and reads nothing for a minute, is
  disconnected.

**Tallies and retirement**
- Searches are tallied, and losers retired, about once a second. A winner has to be answering at one
  of those moments.
- Ties and unclicked searches don't affect traffic.
- Tallies are never reset, so a changed ranker needs a new name.
- An answer that has only the pinned result fills no place, but makes its ranker answering.
- A job is from before a pause if it was given before it, even if the worker only reads it afterwards.
- A retired ranker's worker finishes its jobs before it's disconnected, and stays connected if a
  rollback comes first.

**Names, the disk, starting and stopping**
- A name belongs to the team that first used it, and each team may use 10,000.
- While nothing can be saved, a ranker whose name is known can still sign in, but a new one can't,
  and timeouts go uncounted. A full disk doesn't stop tallies, retirements or engineers' commands
  while the store's own reserve lasts.
- A command with nothing to change gets `OK` even while nothing can be saved. The exception is when a
  command that would undo it is being saved, or its save has failed since the relay started. That
  one may be on the disk, so this one needs a save too.
- The relay won't start if a front end's token is also a ranker's or an engineer's.
- While the relay shuts down, no timeouts are added to a ranker's count. Idle workers are
  disconnected first, so a search that arrives then may get `ERR no_rankers` or `ERR timed_out`.
