# Two Rankers, One List

This relay tells you which of two search rankers people prefer, on live traffic. Your site sends it
each search, and it asks two rankers. They build one list by taking turns to pick their best unused
result, with a coin toss for who opens each round. The one whose picks get more clicks wins that
search. The relay tallies the wins, gives more traffic to close contests, and retires rankers that are
clearly losing.

Three kinds of client connect to it. A *ranker* orders results, a *front end* sends searches and
clicks, and an *engineer* reads the tallies and runs the experiment.

The compiler proves the core rules, such as that no result appears twice and a repeated click counts
once. Sockets, timing and recovery from crashes are only tested. [What's proved](#whats-proved) and
[What's only tested](#whats-only-tested) give the two in full.

## Your first comparison

Build the relay and start it, with a token for each kind of client and an empty folder for its data.

```sh
stet build
export RANKER_TOKENS=search-team:demo-ranker-token
export FRONTEND_TOKENS=site:demo-frontend-token
export ENGINEER_TOKENS=ann:demo-engineer-token
tmp/main --listen 127.0.0.1:7700 --timeout 1m --click-window 3s --data "$(mktemp -d)"
```

Once it prints `listening on 127.0.0.1:7700`, start `bash` in a second terminal and paste this in. It
plays two rankers called `old` and `new`, a front end and an engineer, each on a TCP connection of its
own.

```bash
# Open four connections, numbered 3 to 6, and sign in on each.
relay=/dev/tcp/127.0.0.1/7700
exec 3<>$relay 4<>$relay 5<>$relay 6<>$relay
echo "RANKER demo-ranker-token old" >&3; head -n 1 <&3
echo "RANKER demo-ranker-token new" >&4; head -n 1 <&4
echo "FRONTEND demo-frontend-token" >&5; head -n 1 <&5
echo "ENGINEER demo-engineer-token" >&6; head -n 1 <&6

# The front end asks for two results. Each ranker reads its job's number, and answers.
echo "SEARCH 2 red shoes" >&5
read -r verb job rest <&3; echo "RANKED $job boots clogs" >&3
read -r verb job rest <&4; echo "RANKED $job pumps mules" >&4
read -r verb id results <&5; echo "$results"

# Someone clicks the result that came from "new".
echo "CLICK $id pumps" >&5; head -n 1 <&5

# The search is tallied once it has stopped taking clicks.
sleep 6
echo "CONTESTS new" >&6; head -n 2 <&6
```

It prints this, except that the coin may put `pumps` before `boots`.

```text
OK
OK
OK
OK
boots pumps
OK
OK 1
old wins=1 losses=0 ties=0 unclicked=0
```

The last line is the tally of `new` against `old`. It has won one search, and none was lost, tied or
left without a click. Press Ctrl-C in the first terminal to stop the relay.

## Settings

Each of the three variables is a list of `owner:token` pairs with commas between them. The owner of
a ranker token is a team, which may run many rankers. Outside a demo, use random tokens and a private
network, since nothing is encrypted.

| Option | Meaning | Default |
|-|-|-|
| `--listen` | The host and port that all clients connect to | none |
| `--timeout` | How long a search waits for its rankers | `200ms` |
| `--click-window` | How long a search takes clicks. It's tallied after that | `10m` |
| `--data` | The folder for rankers, tallies and open searches | `data` |

## Terms

- A **worker** is one connection of a ranker. A ranker may have several, which share its work.
- A **job** is a search that one worker has been asked to rank. The worker *holds* it until it answers
  or the time runs out.
- A ranker is **active** unless an engineer has paused it or the relay has retired it. The **baseline**
  is an active ranker that an engineer has named for the others to meet.
- A ranker is **answering** if, for at least one of its connected workers, the job that ended last was
  answered in time, with at least one result. Jobs from before a pause can't make it so.
- A worker is **stalled** once three of its jobs have timed out with no answer in time between them.
  It's then **passed over**, which means that it's given no job, for five seconds after each timeout
  and while it holds a job.
- A **spare** is a copy of a search that's sent to a stalled worker, so that it can show that it has
  recovered.

## The protocol

Clients send and receive lines of UTF-8 over TCP. The first line signs in, and gets `OK`. It's
`RANKER token name`, `FRONTEND token` or `ENGINEER token`.

- **A worker** is sent `RANK job limit text`, and answers on the same connection with
  `RANKED job result…`, best first. It may answer its jobs in any order.
- **A job number** is a whole number below 2^53, so it may not fit in 32 bits. They begin at random
  each time that the relay starts, and an answer to a job from before a restart or a crash is ignored,
  like any late one. A tiny chance of a clash remains: for each job or spare that a worker holds, 1
  in 2^53 (about 9 × 10^15) that an old answer has its number.
- **A front end** sends `SEARCH limit text`, and gets `RESULTS id result…`. Later, on any
  connection, it sends `CLICK id result`. A connection does one request at a time, so open several.
  The id is `-` if the search couldn't be saved, as when the disk or memory is full. Its results
  are good, but it takes no clicks. A reply waits for the disk, so that its id survives a crash. So a
  disk that hangs, and doesn't fail, holds up every search for as long as it hangs.
- **To show one result first,** a front end sends `PINNED result limit text` in place of `SEARCH`.
  That one list begins with the result, and the limit, which counts it, is from 2 to 100. Rankers
  get the usual job with the limit as it was given, and fill the places below. If their answers are
  empty the list is the pinned result alone, but with no answer the search is refused as usual.
- **An engineer** sends `RANKERS`, `CONTESTS name` or `STANDINGS`, and gets `OK n` and then n rows.
  `RANKERS` has a row such as `old workers=1 timeouts=0 active` for each ranker, which ends with
  `active`, `baseline`, `paused` or `retired_by=name`. `CONTESTS` has the named ranker's tally against
  each rival, as in the example above. Engineers also send the commands in the next section.

A limit is from 1 to 100, and a ranking has up to 100 results. A result is up to 256 bytes of
printable ASCII with no spaces. A search's text is up to 4,096 bytes, isn't blank, and has no
control characters, such as tabs, or line breaks. A name is up to 64 of `a-z`, `0-9`, `.`, `_` and
`-`.

A refusal is `ERR word`, and src/refusal.stet explains each word. The relay closes the connection
after a refused sign-in, `ERR bad_line` or a worker's `ERR retired`. A click is always safe to send
again.

## Running an experiment

| Command | What it does |
|-|-|
| `BASELINE name` | Makes that ranker the baseline, connected or not, and brings it back if it's paused or retired |
| `NO_BASELINE` | Leaves the relay without a baseline |
| `PAUSE name` | Takes a ranker out of the experiment |
| `RESUME name` | Makes it active again |

Each gets `OK` once it's saved, or if it has nothing to change. After `ERR try_later` it may or may
not have been saved, so send it again. A name that no ranker has had gets `ERR unknown`, pausing the
baseline gets `ERR baseline`, and pausing or resuming a retired ranker gets `ERR retired`. A command
that gets one of those three makes no difference to any later one.

**The baseline** is sent every search, along with one other active ranker, drawn by the weight of
their contest. With nobody to meet, it answers alone. While it has no worker, or they're all passed
over, the others meet each other. It's never retired, and for every other rule it counts as active.

Make your production ranker the baseline. A rival loses nothing on a search that it answers with no
results or lets time out, so it can win by skipping what it's bad at, and then retire a more useful
ranker that isn't the baseline.

**A rollback** is naming a retired ranker as the baseline, and is the only way out of retirement. Its
workers may then sign in again. A former baseline is an ordinary active ranker, so it can be retired
at once, on the tallies that it already has.

**A paused ranker** is sent no new search, even if that leaves nobody to ask. It retires nobody, and
isn't retired. Its workers stay connected and more may sign in, and the searches that it was given
finish and count as usual. Once `RESUME` or `BASELINE` ends the pause, it retires nobody until it has
answered a new search in time, with at least one result. It can be retired at once, and its workers'
stalls stay as they were.

**`STANDINGS`** gives every other ranker's whole tally against the baseline, in rows such as
`new wins=1 losses=0 verdict=undecided`, or gets `ERR no_baseline`. The verdict is `better` if the
baseline is clearly losing to that ranker, by the test that retirement uses, and `worse` if that ranker
is clearly losing to the baseline.

## How it decides

**Credit.** Only clicks on the first N places of a list earn credit, where N is the number of
different results in the answer that has fewer. A click on a later place still gets `OK`, and a
search whose clicks are all there is a tie. So finding more results than a rival earns nothing by
itself, even if they're good, and an empty answer neither wins nor loses.

With a pin, those N places begin below it, and N leaves out the pinned result if a ranker returned
it. A click on the pinned result gets `OK` and earns nothing, so by itself it makes a tie.

**Traffic.** A pair of connected rankers meets in proportion to its weight. That's highest for a new
or level contest, and falls toward a tenth of that as the wins settle at 65 to 35 or wider.

**Stalls.** A stall lasts until the worker answers a job or a spare in time, and until then it's tried
with one job at a time. A ranker whose workers are all passed over is left out of the draw, and its
`timeouts=` doesn't grow. If one ranker is left, it answers alone, and the search counts for nobody.
Each search goes to at least one worker that isn't stalled, and if no active ranker has one, nobody is
passed over. Stalling retires nobody, and `workers=` counts stalled workers too.

**Spares.** When a ranker answers a search alone, each of its other workers that's stalled, and holds
no job or spare, is sent a spare, even if it's passed over. That's the usual `RANK` line for that
search, with its own job number. The worker holds it until it answers or `--timeout` runs out, and any
answer in time ends its stall. The caller never waits for a spare, or gets its results. A spare doesn't
add to `timeouts=`, restart the five seconds, or change who's answering. A search that goes to two
rankers has no spares.

**Crashing workers.** If a worker's connection ends while it holds a job or a spare, any worker of that
ranker that signs in during the next five seconds starts out stalled. It has had no timeout, so it's
passed over only while it holds a job. Every other new connection starts unstalled, and none of this
is saved. So a worker that crashes on every job, and takes longer than five seconds to come back, can
spoil one search each time.

**Retirement.** A ranker is retired when it's so far behind an active rival that two equal rankers
would get there less than once in 1,000 contests, however long they ran. That takes 0 to 49, or
about 220 to 330, or about 4,760 to 5,240. The odds suppose that searches are independent.

The winner also has to be answering. Until it is, the loser stays active, and the tallies go on. That's
only checked when the retirement is decided. It stands if the winner hangs or leaves afterwards, or has
hung with no job timed out yet, even if that leaves no ranker that works.

## Limits

- **A job can wait behind a spare.** The relay never waits for a spare, but a worker that holds one may
  be given a job, if its whole ranker is stalled or a rival has come back. If it does its work in
  order, it finishes the spare first.
- **One search's spares have no limit.** Writing them takes processor time, which other searches
  share. With the longest text, the slowest search took about 40 ms beside 1,000 stalled workers, and
  170 ms beside 8,000.

## What's proved

The proofs take the store and the random numbers on trust, and don't rule out a panic or a hang. They
are about the relay's decisions, and the next section has the work around them. A *change* is any one
update of the saved data. The rules that say "no change" or "every change", and that wins and losses
agree, are also checked before each change is saved. That guards older data too, since some of their
proofs start from an empty relay.

**The list**
- No result appears twice, even if a ranker returns the one that's pinned. A pinned result is first,
  the limit counts it, and the picks come from the rankers' other results.
- Neither ranker gets more than one pick ahead while both have results left. Until one runs out, a coin
  says who opens each round, and each round of each search has its own toss, at even odds.
- Each pick is its ranker's best unused result, and a list is short only if both ran out. If just one
  ranker answered, the list is its own.

**Who picked what**
- The reply to a search is made from its id and its results alone. Unless a save fails, whether a click
  gets `OK` or a refusal depends only on the time and on that list.
- The code that works out a reply waits only for the rankers, the store and a look at free memory.

**Clicks**
- A reply has an id only once the store has saved that list under it, with who picked what. A click
  gets `OK` only once the store has saved it, and repeating it changes nothing.
- No change loses an open search's clicks, or alters its list, credited places, rivals or window. None
  adds a click after the window, or closes the search before then.
- The ranker with more of its picks clicked in the credited places wins, so nobody wins without a click
  there on a result that they returned. Equal numbers tie, unless nothing at all was clicked.
- A click on a pinned result earns no credit, and never changes who wins. By itself it makes a tie.
- If the same places are clicked, turning every coin over swaps the winner, whatever the rankers
  answered. So if people click by position alone, each is as likely to win as the other.
- A saved search counts exactly when it has both rankers' answers, and no click changes that.

**Tallies and traffic**
- Every change that closes a search tallies it once, if it counts, for its own pair and with its own
  verdict. Nothing else moves a tally, and one ranker's wins are always its rival's losses.
- Of two contests with as many decided searches, the closer never weighs less, and none weighs under a
  tenth of a level one. One at two to one or wider, over 100 or more decided searches, weighs at most
  half. The two rankers that are drawn for a search are different.

**Choosing workers**
- The baseline and the active rankers are read from the saved data. Given those, no paused or retired
  ranker is chosen, and the baseline is if it has a worker that isn't passed over.
- While an active ranker has a worker that isn't stalled, at least one such worker is chosen, and none
  that's passed over. Stalls never leave a search with nobody to ask.

**Spares and answers**
- Giving out spares adds nothing that a search waits for, and changes no worker's jobs, stall or place
  in line. An answer to a spare that the worker still holds ends its stall.
- An answer fills only the job whose number it gives, and only if that worker still holds it. Any other
  answer, such as one to a spare, fills no job and doesn't change who's answering.
- Each new job number is below 2^53.

**Retirement**
- A ranker isn't judged to be clearly losing until it's at least 40 wins and 3.8 standard deviations
  behind. It always is if it has lost two to one over 1,000 or more decided searches. Ties and
  unclicked searches make no difference.
- No change retires a ranker unless it's active, and clearly losing to an active rival. None retires or
  pauses the baseline, brings a retired ranker back without making it the baseline, or moves a name to
  another team.
- A winner retires a rival only if it's on record as answering, by a job sent since its last pause
  ended. Every change that ends a ranker's pause voids its earlier answers, and no other change does.
- Looking for a ranker that's due to retire misses none.

**Engineers' commands**
- The change that's saved for a command does what it says, and is refused only for the reasons above.
  It changes no tally, loses no click, and doesn't pause, resume or bring back any other ranker.
- A command succeeds only once the store has saved it, or if the saved data already agrees with it.
- A command that gets `ERR try_later` is never taken off the record of saves that may be on the disk.
  One that gets any other reply is taken off as often as it was put on.
- A verdict in `STANDINGS` follows the test that retirement uses, and is `undecided` while the gap is
  under 40 wins.

## What's only tested

Whatever isn't listed above is only tested. These are the main things.

- **Connections.** Tests cover sign-in, reading and writing each line, and that valid searches, clicks
  and commands are accepted.
- **Who picked what.** Tests on a simulated clock cover the id itself, the socket and how long the store
  takes. Nothing checks processor time, and a caller who knows how a ranker would rank a search can
  still recognize its results.
- **Clicks and tallies.** Tests cover collecting the answers, deciding that one is late, the length of
  the click window, that each search does get closed, and that confirmed clicks survive crashes and
  races.
- **Choosing workers.** Tests cover passing the baseline and the active rankers on to the choice,
  judging who's connected or stalled, taking turns, sending the jobs, and that the draw follows the
  weights.
- **Spares and answers.** Tests cover who gets a spare and that it's sent, that a lone ranker recovers
  from brief freezes, what a crashing worker costs, and that job numbers don't repeat, even after a
  restart.
- **Retirement.** Tests cover the record of who's answering, including which jobs came after a pause,
  that a ranker that's due to retire is retired, and the odds of a wrong retirement over the first
  5,000 decided searches.
- **Engineers' commands.** Tests check that one whose save failed can't undo a later one, that a refused
  one makes no difference later, that nothing else ends a pause or moves the baseline, and that each
  row of `STANDINGS` shows the right tally.

Generated experiments also compare three things with a plain model: the tallies, when a loser is
retired, and who gets each search and each spare.

To check all of this, run `stet prove --thorough` and then `stet test --thorough --scripts`.
