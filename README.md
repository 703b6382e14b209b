# audit

This program shows how well a group of libraries can keep their journals intact when no copy is the
master. Each library runs a *node*, which polls some of its peers about an item, and compares their
copies with its own, block by block. If a strong majority holds other bytes, the node repairs its
block, and keeps the old bytes so that the repair can be reversed. If the result is close, it raises
a dispute for a curator.

The command runs many such nodes through decay, crashes and an unreliable network, and reports what
happened. It draws those troubles by chance, or follows a *drill* that you write.

## Running it

Build the program, and simulate twelve libraries for a year:

    stet build
    tmp/main --rows 3

That prints:

    12 libraries, 20 items of 8 blocks, 365 days, seed 1

    Crashes   48 in all
    Messages  86,809 sent, 8,701 lost, 3,994 repeated, 1,655 delayed
    Votes     32,362 counted, 1,602 for other editions, 3,010 repeated, 1,655 too late, 0 uninvited
    Polls     4,322 started, 4,261 conclusive
    Blocks    142 struck by decay, 7 damaged at the end
    Repairs   136 made, 2 reversed
    Disputes  2 raised, 0 still open

    Repairs, reversed and then newest first (3 of 136)
    day  library  item  block  votes   status
    10   5        15    4      5 of 5  reversed on day 30
    10   5        15    0      4 of 5  reversed on day 30
    358  8        5     6      8 of 8  stands

    Repairs still owed, oldest first: none

    Disputes, open and then newest first (2 of 2)
    day  library  item  block  split  status
    30   5        15    0      1-1-4  closed on day 30
    30   5        15    4      1-5    closed on day 30

    Items longest without an audit (3 of 20)
    item  days  library  edition  last audit
    5     365   1        2        never
    16    365   7        2        never
    7     29    2        1        day 335

Here library 5 had cataloged a second edition of item 15 as the first, so two of its blocks were
taken for damage, until the curator reversed that. Items 5 and 16 each have an edition that too few
libraries hold for it to be audited.

The same options always give the same run, and `--seed` picks another. `--help` lists the options.
For a bad year, try `tmp/main --loss 0.4 --repeat 0.5 --crash 0.1`.

To rehearse a story of your own, write a drill and run it:

    cat > drill.txt <<END
    # Fir holds the second edition, cataloged as the first.
    hold oak gazette 1 cover news
    hold elm gazette 1 cover news
    hold ash gazette 1 cover news
    hold fir gazette 1 cover erratum
    hold yew gazette 2 cover erratum
    at 0 9 reverse fir gazette 1
    at 1 9 recatalog fir gazette 2
    at 1 9 close fir gazette 1
    at 1 9 close fir gazette 1
    END
    tmp/main drill drill.txt --days 3

That prints:

    Votes  32 counted, 28 for other editions, 0 repeated, 0 too late, 0 uninvited
    Polls  15 started, 8 conclusive

    History
    day  hour  library  item     block  event
    0    4     fir      gazette  1      repaired: erratum -> news, backed by oak elm ash
    0    9     fir      gazette  1      reversed: news -> erratum
    0    9     fir      gazette  1      disputed: fir / oak elm ash
    1    9     fir      gazette  -      recataloged: 1 -> 2
    1    9     fir      gazette  1      closed
    1    9     fir      gazette  1      refused: line 10

    Copies, longest without an audit first
    library  item     edition  last audit  owed  disputed  words
    fir      gazette  2        never       -     -         cover erratum
    yew      gazette  2        never       -     -         cover erratum
    oak      gazette  1        day 1       -     -         cover news
    elm      gazette  1        day 1       -     -         cover news
    ash      gazette  1        day 1       -     -         cover news

## What is proved, and what is only tested

The proofs take two blocks to be the same if their SHA-256 digests are, and trust the network to say
who sent a message. Nothing is really saved to a disk: a crash is taken to lose only the poll in
progress. Words such as *quorum* and *backer* are defined [below](#how-a-block-is-judged).

**Proved of a node,** for any messages in any order, and with crashes between any two of its steps:
- Apart from decay and a curator's reversal, a block changes only to bytes that outvote it in the
  poll in progress. More than half of the copies compared hold them, and a quorum backs them. Bytes
  that two libraries share are never set aside as random damage.
- A vote counts exactly when it arrives during the voting, is an invited library's first answer, and
  is for this poll, item and edition. So a vote from an earlier poll never counts. A node's own vote
  gives its copy's edition, present bytes and disputed blocks.
- Voting stays open until all who were invited have answered, or its deadline has come, unless a
  crash, a curator's ruling on that item or an operator's request for a poll drops it first.
- When the votes are judged, every divided block goes into dispute. No poll changes a disputed
  block, and a dispute stays open until a curator closes that very one.
- The node then starts to fetch each outvoted block that isn't in dispute, and takes the agreed
  bytes if they arrive before the fetch ends, and still outvote it. It asks only backers. Unless a
  crash or a ruling ends the poll, it asks them all before it gives up, though a request can end the
  fetch before their answers arrive.
- A repair is *owed* from the start of its first fetch, exactly until the block is repaired, is
  found sound or goes into dispute, or the copy is recataloged as another edition.
- A repair's record has the bytes that it replaced, names just its backers, and is never lost. Only
  a curator reverses a repair, and each can be reversed once. That puts exactly those bytes back,
  keeps the ones that it takes out, and changes no other block.
- A copy is only called audited by a poll that had a quorum of votes, and no block that was short of
  them. Recataloging it as another edition takes that away.
- Each poll makes a new draw of different peers. A copy's polls widen, to twice as many peers or to
  all, exactly when voting ends short of a quorum with an answer for another edition. Only
  recataloging it as another edition undoes that.
- Items take their regular turns in a fixed order. A request uses no turn, changes no copy, and
  doesn't change when the next turn is due.
- No message or ruling makes a node panic as it handles it, and nor does judging any set of votes.

**Proved of a run,** after its options and any drill are parsed, and before its report is laid out:
- Every node has the settings in the options, and hears only what the network or a drill's links
  hand over, under the sender's name that's on it.
- A block that's undamaged before the simulated curators' visit has the same bytes after it, and
  they never visit after the run's last day.
- A drill's history accounts for every change. Replayed on the starting copies, each `OLD -> NEW`
  starts from what was there, and the result is exactly the final editions and words.
- Apart from `damage`, a drill can't bypass a node's rules. Any damage, ruling or request is one
  that the drill has for that copy, and a request that's listed as refused changes nothing else.

It's also proved that if a drill can't be read, or the parser finds a mistake, the command reports
one error, writes nothing to standard output, and exits with 2.

**Only tested:**
- That damage does get repaired: that the draw of peers is even, that invitations and reminders go
  out, that voting and fetching last as long as they should, and that backers are asked in order.
- That the digest is the SHA-256 of the whole block.
- Which libraries a dispute names, that a repair names each backer once and in order, and the counts
  of votes and audits.
- That the network, or a drill's links, hand over only what a node sent, under its real name.
- The parsing of options and drills, crashes and outages, that each running node does what's due
  every hour, and the printed reports.
- In a drawn run: the network's faults, the decay, that the curators come when they're due, and the
  rest of what they do.
- In a drill: that each event happens once and on time, that messages arrive on time and in order,
  that a ruling or request is refused during an outage and otherwise reaches its node, which repair
  a `reverse` picks, and the history's times, causes, names, disputes, closings and refusals.

Some indexes and arithmetic are only checked at run time, and the program stops if one of those
checks fails. The proofs there cover the calls that return, and none covers running out of memory.

## Warnings

- **Closing a dispute doesn't mend its block.** Just after the curators' visit, few disputes are
  open however many blocks are damaged, so read `damaged at the end` too.
- **A block that's damaged at too many libraries can't be repaired.** No bytes have a strong
  majority, and a curator can't put in new ones.
- **Lost votes can make a divided item look settled,** since a silent peer doesn't count against a
  repair.
- **An edition is whatever a library's catalog says when it votes,** so a miscataloged copy can be
  repaired into another edition. A copy with another number of blocks counts as another edition too,
  so one that's cut short isn't repaired or disputed.
- **An audit means that a copy was compared, not that it's sound.** Nothing promises that a copy
  gets one, and repeated requests can put off or drop its polls for as long as they go on.
- **Nothing limits the size of a run,** so a large one can use up your memory. See
  [Time and memory](#time-and-memory).

## How a block is judged

A *quorum* is `--quorum` peers, 3 by default. A *strong majority* is `--majority` percent of the
copies compared, 75 by default, counting the poller's own. Once a quorum has voted, a block is:
- *sound* if a strong majority holds the poller's bytes, or if more than half do and no two of the
  other copies match.
- *outvoted* if a strong majority holds the same other bytes, and its *backers* are a quorum. Those
  are the holders who didn't have the block in dispute when they voted. If more than half of the
  copies hold those bytes, and no two of the rest match, the poller's included, only the
  poller's copy counts against the majority. So 1-4-1 is judged as 4 of 5, while 1-3-1-1 and 1-6-2
  are judged on all of their copies.
- *short of votes* if other bytes have a strong majority of all the copies, but fewer holders than a
  quorum. It's neither repaired nor disputed. Every block is short of votes if no quorum voted.
- *divided* otherwise.

A library that has a block in dispute doesn't back it, though its vote counts in every other way. If
that leaves too few backers, the poller raises a dispute too.

## Reading a drawn run's report

- `votes` is how many of the peers who voted backed the repair. A repair `stands` unless it was
  reversed, even if its block has changed again.
- `split` is how many libraries held each version of the block, with the poller's first.
- A repair is listed as owed if a poll has agreed on it, but it hasn't been made or called off.
- Within their groups, repairs and disputes go by the day and hour at which they were made or
  raised, newest first. Ties go by library, item and block, lowest first.
- The curators visit at the start of day 30, day 60 and so on, or as `--curator-days` says. Days
  count from 0, so a visit on day N takes a run of more than N days.

The command exits with 2 for a wrong option, with 1 if it can't print the report, and with 102 if
it's refused memory.

## Writing a drill

`tmp/main drill FILE` runs your own holdings, outages and rulings under the same node rules, with no
chance and no simulated curators. It takes only `--days`, `--poll-days`, `--quorum` and
`--majority`, with the usual defaults.

`hold LIBRARY ITEM EDITION WORD...` declares a copy, with a word for each block.
`at DAY HOUR EVENT` schedules one of these, in any order, naming only what earlier lines hold:

| Event | What happens |
|-|-|
| `damage LIBRARY ITEM BLOCK WORD` | The block silently becomes that word, even during an outage. |
| `crash LIBRARY HOURS` | The library runs again that many hours later. This never shortens an outage. |
| `link FROM TO DELAY...` | From now on, each message sent that way arrives once after each delay, in hours. With no delays, it's lost. Links begin with one delay of 1. |
| `poll LIBRARY ITEM` | The library drops any poll in progress, and starts an extra one about that item. |
| `close LIBRARY ITEM BLOCK` | The block's dispute is closed. |
| `recatalog LIBRARY ITEM EDITION` | The copy is cataloged as that edition. |
| `reverse LIBRARY ITEM BLOCK` | The block's newest unreversed repair is reversed. |

The last three are rulings. One is refused, and changes nothing, if the library is down or there's
nothing to close or reverse. Events past the run's end don't happen.

`poll` is an operator's request, not a ruling. Its invitations go out when the library does what's
due in that same hour, and from then on it's a poll like any other, in the counts too. It uses no
item's turn, and doesn't change when the next regular poll is due. One that falls due meanwhile
starts in the hour that the requested poll ends, and the one after is due `--poll-days` from then.
A regular poll that was dropped has had its turn.

A request is refused, and changes nothing, if the library is down. It's also refused if the library
is fetching a block and hasn't yet asked every backer for it, since only a crash or a ruling may cut
that short. A fetch that starts at hour 2 refuses requests in hours 3 and 4 if its blocks come at
once, and up to hour 6 if they don't.

A drill is UTF-8 text, with spaces or tabs between its fields. Blank lines are skipped, and so are
comments, whose first field begins with `#`. On any other line, a field that begins with `#` is a
mistake, though a word like `no#5` is fine. A control character is a mistake even in a comment,
apart from tabs, and line endings of LF or CRLF. Days and blocks count from 0, and HOUR is 0 to 23.
Other numbers start at 1, and none exceeds 1000000.

Libraries are ordered by their first `hold`. Each one's first poll is due at day 0, hour 0, and its
items take turns in `hold` order. A poll invites every other library, and one without the item stays
silent. Each hour, events happen first, in the order written. Then messages arrive: by recipient,
then by sender, then as sent. Then each running library, in order, does what's due.

The history has every damage, repair, dispute, ruling and request. A request is listed as
`poll requested` or `refused: line N`, with `-` for its block. Backers and sides are in the order
that their votes arrived, with the poller first in a dispute. `owed` and `disputed` are lists of
blocks.

A drill with a mistake, even past the run's end, exits with 2 and only explains the first such line.
One that can't be read, or has no `hold`, exits with 2 as well.

## Time and memory

In a drawn run, a million blocks over all libraries take about 140 MB in items of 8 blocks, and up
to 460 MB in tiny or huge items. Each library, repair and dispute takes about 1 KB more. Those
figures are for the default sample and network. A vote takes up to 33 bytes for each of its item's
blocks, while it travels and until its poll ends, so with huge items, wide polls or many delayed
messages can take several GB. A poll's time grows with the square of the peers that it invites, so a
very rare edition slows a run of many thousands of libraries.

In a drill every poll invites everyone, so a year takes about 3 s for 100 libraries, and so does a
single day for 1,000. Each copy of a few words takes about 1 KB, and so does each line of the
history. A message takes memory for each of its link's delays. Votes on long items take the most:
100 libraries with an item of 10,000 words need about 3 GB.

## Where things are

| In src/ | What it has |
|-|-|
| rosters.stet, polls.stet, block_sets.stet | which peers a poll invites, and which votes count |
| backers.stet, verdicts.stet | who backs a block's bytes, and what the votes say about it |
| holdings.stet | a copy of an item, with its repairs, reversals and disputes |
| nodes.stet, messages.stet | what always holds of a node, what it sends, and what it does with what arrives |
| nodes/ | a node's repairs, voting, fetching, turns and rulings |
| runs/ | what both kinds of run share: the clock, defaults, messages in transit and wording |
| simulation/ | a drawn run's network, libraries, curators and report |
| drill/ | how a drill is read (plans), run (rehearsal, links, consortium) and reported (history, debrief) |
| end_to_end/ | tests that run the command and compare its whole report, by topic |

A rule's tests are in the .tests file beside its code, and main.tests has those of the command line.
The scripts in test/ run the built program on large inputs. To check a change, run
`stet prove --thorough` and `stet test --thorough --scripts`.

NOTES.md has the rules that must always hold, and those that neither this page nor SPEC.md gives.
