# Two Rankers, One List

A relay that compares search rankers on live traffic. It sends each search to two of them, and they
take turns picking their best unused result, with a coin toss for who opens each round. The one
whose picks get more clicks wins that search. The relay tallies the wins, gives more traffic to
close contests, and retires rankers that are clearly losing. Engineers can name a baseline for the
others to meet, pause a ranker, and roll back a retirement.

## Running it

    stet build
    export RANKER_TOKENS=search-team:demo-ranker-token
    export FRONTEND_TOKENS=site:demo-frontend-token
    export ENGINEER_TOKENS=ann:demo-engineer-token
    tmp/main --listen 127.0.0.1:7700 --timeout 1m --click-window 1m

Each variable is a list of `owner:token` pairs with commas between them. The owner of a ranker
token is a team, which may run many rankers. Outside a demo, use random tokens and a private
network, since nothing is encrypted.

| Option | Meaning | Default |
|-|-|-|
| `--timeout` | How long a search waits for its rankers | `200ms` |
| `--click-window` | How long a search takes clicks. It's tallied after that | `10m` |
| `--data` | The folder for rankers, tallies and open searches | `data` |

## The protocol

It's lines of UTF-8 over TCP, and the first line picks the connection's role. Here are four
connections, with `>` for what's sent and `<` for what comes back. Your job numbers and id will
differ, and the order may.

    old  > RANKER demo-ranker-token old
    old  < OK
    new  > RANKER demo-ranker-token new
    new  < OK
    site > FRONTEND demo-frontend-token
    site < OK
    site > SEARCH 4 red shoes
    old  < RANK 5309871264408151 4 red shoes
    new  < RANK 5309871264408152 4 red shoes
    old  > RANKED 5309871264408151 boots clogs heels
    new  > RANKED 5309871264408152 pumps boots mules
    site < RESULTS 06648436803728aff356d1c4f6cde2cf pumps boots clogs mules
    site > CLICK 06648436803728aff356d1c4f6cde2cf pumps
    site < OK

Once the click window has closed:

    ann  > ENGINEER demo-engineer-token
    ann  < OK
    ann  > CONTESTS new
    ann  < OK 1
    ann  < old wins=1 losses=0 ties=0 unclicked=0
    ann  > RANKERS
    ann  < OK 2
    ann  < new workers=1 timeouts=0 active
    ann  < old workers=1 timeouts=0 active

- **A ranker** is sent `RANK job limit text`, and answers on the same connection with
  `RANKED job result…`, best first. It may answer its jobs in any order. Several connections with
  one name share that ranker's jobs.
- **A job number** is a whole number below 2^53, so it may not fit in 32 bits. They begin at random
  each time that the relay starts, and an answer to a job from before a restart or a crash is ignored,
  like any late one. A tiny chance of a clash remains: for each job or spare that a connection holds, 1
  in 2^53 (about 9 × 10^15) that an old answer has its number.
- **A front end** sends `SEARCH limit text`, and gets `RESULTS id result…`. Later, on any
  connection, it sends `CLICK id result`. A connection does one request at a time, so open several.
  The id is `-` if the search couldn't be saved, as when the disk or memory is full. Its results
  are good, but it takes no clicks. A reply waits for the disk, so that its id survives a crash. So a
  disk that hangs, and doesn't fail, holds up every search for as long as it hangs.
- **To show one result first,** a front end sends `PINNED result limit text` in place of `SEARCH`.
  That one list begins with the result, and the limit, which counts it, is from 2 to 100. Rankers
  get the usual job with the limit as it was given, and fill the places below. If their answers are
  empty the list is the pinned result alone, but with no answer the search is refused as usual.
- **An engineer** sends `RANKERS`, `CONTESTS name` or `STANDINGS`, and gets `OK n` and then n rows.
  In `RANKERS`, a row ends with `active`, `baseline`, `paused` or `retired_by=name`. Engineers also
  send the commands in the next section.

A limit is from 1 to 100, and a ranking has up to 100 results. A result is up to 256 bytes of
printable ASCII with no spaces. A search's text is up to 4,096 bytes, isn't blank, and has no
control characters, such as tabs, or line breaks. A name is up to 64 of `a-z`, `0-9`, `.`, `_` and
`-`.

A refusal is `ERR word`, and src/refusal.stet explains each word. The relay closes the connection
after a refused sign-in, `ERR bad_line` or a worker's `ERR retired`. A click is always safe to send
again.

## Running an experiment

| Command | What it does |
|-|-|
| `BASELINE name` | Makes that ranker the baseline, connected or not, and brings it back if it's paused or retired |
| `NO_BASELINE` | Leaves the relay without a baseline |
| `PAUSE name` | Takes a ranker out of the experiment |
| `RESUME name` | Makes it active again |

Each gets `OK` once it's saved, or if it has nothing to change. After `ERR try_later` it may or may
not have been saved, so send it again. A name that no ranker has had gets `ERR unknown`, pausing the
baseline gets `ERR baseline`, and pausing or resuming a retired ranker gets `ERR retired`. A command
that gets one of those three makes no difference to any later one.

**The baseline** is sent every search, along with one other active ranker, drawn by the weight of
their contest. With nobody to meet, it answers alone. While it has no worker, or they're all passed
over, the others meet each other. It's never retired, and for every other rule it counts as active.

Make your production ranker the baseline. A rival loses nothing on a search that it answers with no
results or lets time out, so it can win by skipping what it's bad at, and then retire a more useful
ranker that isn't the baseline.

**A rollback** is naming a retired ranker as the baseline, and is the only way out of retirement. Its
workers may then sign in again. A former baseline is an ordinary active ranker, so it can be retired
at once, on the tallies that it already has.

**A paused ranker** is sent no new search, even if that leaves nobody to ask. It retires nobody, and
isn't retired. Its workers stay connected and more may sign in, and the searches that it was given
finish and count as usual. Once `RESUME` or `BASELINE` ends the pause, it retires nobody until it has
answered a new search in time, with at least one result. It can be retired at once, and its workers'
stalls stay as they were.

**`STANDINGS`** gives every other ranker's whole tally against the baseline, or `ERR no_baseline`:

    ann  > BASELINE old
    ann  < OK
    ann  > STANDINGS
    ann  < OK 1
    ann  < new wins=1 losses=0 verdict=undecided

The verdict is `better` if the baseline is clearly losing to that ranker, by the test that retirement
uses, and `worse` if that ranker is clearly losing to the baseline.

## How it decides

**Credit.** Only clicks on the first N places of a list earn credit, where N is the number of
different results in the answer that has fewer. A click on a later place still gets `OK`, and a
search whose clicks are all there is a tie. So finding more results than a rival earns nothing by
itself, even if they're good, and an empty answer neither wins nor loses.

With a pin, those N places begin below it, and N leaves out the pinned result if a ranker returned
it. A click on the pinned result gets `OK` and earns nothing, so by itself it makes a tie.

**Traffic.** A pair of connected rankers meets in proportion to its weight. That's highest for a new
or level contest, and falls toward a tenth of that as the wins settle at 65 to 35 or wider.

**Stalls.** A worker is one connection of a ranker. It's stalled once three of its jobs have timed out
with no answer in time between them, until it answers a job or a spare in time. A stalled worker is
passed over for five seconds after each timeout, and while it holds a job, so it's tried with one
job at a time. A ranker whose workers are all passed over is left out of the draw, and its
`timeouts=` doesn't grow. If one ranker is left, it answers alone. Each search goes to at least one
worker that isn't stalled, and if no active ranker has one, nobody is passed over. Stalling retires
nobody, and `workers=` counts stalled workers too.

**Spares.** When a ranker answers a search alone, each of its other workers that's stalled, and holds
no job or spare, is sent a *spare*, even if it's passed over. That's the usual `RANK` line for that
search, with its own job number. The worker holds it until it answers or `--timeout` runs out, and any
answer in time ends its stall. The caller never waits for a spare, or gets its results. A spare doesn't
add to `timeouts=`, restart the five seconds, or change who's answering. A search that goes to two
rankers has no spares.

**Crashing workers.** If a worker's connection ends while it holds a job or a spare, any worker of that
ranker that signs in during the next five seconds starts out stalled. It has had no timeout, so it's
passed over only while it holds a job. Every other new connection starts unstalled, and none of this
is saved. So a worker that crashes on every job, and takes longer than five seconds to come back, can
spoil one search each time.

**Retirement.** A ranker is retired when it's so far behind an active rival that two equal rankers
would get there less than once in 1,000 contests, however long they ran. That takes 0 to 49, or
about 220 to 330, or about 4,760 to 5,240. The odds suppose that searches are independent.

The winner also has to be answering: for at least one of its connected workers, the job that ended
last was answered in time, with at least one result. Jobs from before a pause can't make it so. Until
then the loser stays active, and the tallies go on. That's only checked when the retirement is
decided. It stands if the winner hangs or leaves afterwards, or has hung with no job timed out yet,
even if that leaves no ranker that works.

## Limits

- **A job can wait behind a spare.** The relay never waits for a spare, but a worker that holds one may
  be given a job, if its whole ranker is stalled or a rival has come back. If it does its work in
  order, it finishes the spare first.
- **One search's spares have no limit.** Writing them takes processor time, which other searches
  share. With the longest text, the slowest search took about 40 ms beside 1,000 stalled workers, and
  170 ms beside 8,000.

## What's proved

The proofs take the store and the random numbers on trust, and don't rule out a panic or a hang.
Reading each request from its line, and writing each reply as one, are only tested. A *change* below is
any one update of the saved data.

**The list**
- No result appears twice, even if a ranker returns the one that's pinned.
- A pinned result is first, and the limit counts it. The rest of the list is drafted from the
  rankers' other results, as follows.
- Neither ranker gets more than one pick ahead while both have results left, and until one runs out
  the coin says who opens each round. Each pick is its ranker's best unused result, and a list is
  short only if both ran out. If just one ranker answered, the list is its own.
- Each round of each search has its own toss, at even odds.

**Who picked what**
- The reply to a search is made from its id and its results alone. The reply to a click is `OK` or a
  refusal, and unless a save fails, which it is depends only on the time and on that list.
- The code that works out a reply waits only for the rankers, the store and a look at free memory.
- These stop short of the id itself, the socket and how long the store takes. Tests cover those on a
  simulated clock, and nothing checks processor time. A caller who knows how a ranker would rank a
  search can still recognize its results.

**Clicks**
- A reply has an id only once the store has saved that list under it, with who picked what.
- A click gets `OK` only once the store has saved it, and repeating it changes nothing.
- No change loses an open search's clicks, or alters its list, its credited places, its rivals or its
  window.
- No change adds a click after the window, or closes the search before then. That the window lasts as
  long as `--click-window` says is only tested.
- A click on a pinned result earns neither ranker any credit, and never changes who wins. As a
  search's only click, it makes a tie.
- The ranker with more of its picks clicked in the credited places wins (see Credit, above). Equal
  numbers tie, unless nothing at all was clicked. Nobody wins without a click there on a result that
  they returned and picked.
- If the same places are clicked, turning every coin over swaps the winner, whatever the rankers
  answered. So if people click by position alone, each is as likely to win as the other.
- A saved search counts exactly when it has both rankers' answers, and no click changes that.
  Collecting the answers, and deciding that one is late, are only tested.

**Tallies and traffic**
- Every change that closes a search tallies it once, if it counts, for its own pair and with its own
  verdict. Nothing else moves a tally, and one ranker's wins are always its rival's losses. That each
  search does get closed is only tested.
- Of two contests with as many decided searches, the closer never weighs less, and none weighs under
  a tenth of a level one. One that stands at two to one or wider, over 100 or more decided searches,
  weighs at most half. The two rankers that are drawn for a search are different. That the draw
  follows the weights is only tested.

**Who gets a search**
- No paused or retired ranker is chosen. The baseline is, if it has a worker that isn't passed over.
- While an active ranker has a worker that isn't stalled, at least one such worker is chosen, and none
  that's passed over. Stalls never leave a search with nobody to ask.
- The choice itself is proved, and so is reading the baseline and the active rankers from the saved
  data. Passing them on to the choice, judging who's connected or stalled, taking turns and sending the
  jobs are only tested.

**Spares and answers**
- Giving out spares adds nothing that a search waits for, and changes no worker's jobs, stall or place
  in line. Who gets one, and that it's sent, are only tested.
- A worker's answer fills only the job whose number it gives, and only if that worker still owes it. Any
  other answer, such as one to a spare, fills no job and doesn't change who's answering.
- An answer to a spare that the worker still holds ends its stall.
- Each new job number is below 2^53. That they don't repeat, even after a restart, is only tested.

**Retirement**
- A ranker isn't judged to be clearly losing until it's at least 40 wins and 3.8 standard deviations
  behind. It always is if it has lost two to one over 1,000 or more decided searches. Ties and
  unclicked searches make no difference.
- No change retires a ranker unless it's active, and clearly losing to an active rival. None brings
  one back without making it the baseline, or moves a name to another team.
- A winner retires a rival only if it's on record as answering, by a job sent since its last pause
  ended. Keeping that record right, including which jobs came after the pause, is only tested.
- Every change that ends a ranker's pause voids its earlier answers, and no other change does.
- Looking for a ranker that's due to retire misses none. That it's then retired is only tested.

**Engineers' commands**
- No change retires or pauses the baseline.
- The change that's saved for a command does what it says, and is refused only for the reasons above.
  It changes no tally, loses no click, and doesn't pause, resume or bring back any other ranker.
- A command succeeds only once the store has saved it, or if the saved data already agrees with it.
  It's only tested that an earlier command whose save failed can't undo it later, and that nothing but
  a command ends a pause or moves the baseline.
- A command that gets `ERR try_later` is never taken off the record of saves that may be on the disk.
  One that gets any other reply is taken off as often as it was put on. That a refused command then
  makes no difference to later ones is only tested.
- A verdict in `STANDINGS` follows the test that retirement uses, and is `undecided` while the gap is
  under 40 wins. That each row shows the right tally is only tested.

**Also checked on every change,** which isn't saved if the check fails: the rules above that say "no
change" or "every change", and that wins and losses agree. Some of their proofs start from an empty
relay, so these checks also guard data that was saved earlier.

**Only tested:** everything else. That includes sign-in, that valid searches, clicks and commands are
accepted, the odds of a wrong retirement (over the first 5,000 decided searches), that confirmed
clicks survive crashes and races, that a lone ranker recovers from brief freezes, and what a crashing
worker costs. Generated experiments compare three things with a plain model:
- the tallies, with three rankers, pins, late answers, commands and power failures
- when a loser is retired, as workers hang, recover and leave, and rankers are paused
- who gets each search and each spare, as all that happens and the baseline moves too
