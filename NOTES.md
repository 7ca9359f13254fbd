# Notes

## Open questions
- **Do a ranker's picks count once its rival has run out?** Here they do, so a ranker that finds
  what people click beats one that finds nothing. The price is that a longer list has more chances.
- **Should a ranker that keeps timing out be retired?** Here it isn't, since those searches count
  for neither side. Each of them waits for the whole timeout until the ranker's team stops it.

## Rules that must always hold
1. No result appears twice in a list.
2. Neither ranker gets more than one pick ahead while both have results left.
3. The caller never learns who picked what.
4. Repeated clicks count once.
5. A search on which either ranker timed out counts for neither.
6. A search is tallied once, with every click that was confirmed, even if the relay crashes.
7. A ranker is retired only if it's clearly losing, and never if nobody would be left to answer.
