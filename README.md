# Two Rankers, One List

A relay that sends each search to two rankers, interleaves their results, and credits later clicks
to decide which is better.
