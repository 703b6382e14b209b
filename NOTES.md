# Notes

## Rules that must always hold
A node:
1. A block is replaced only when the poll in progress agrees on the very bytes that replace it. They
   have a strong majority, more than half of the copies compared hold them, and a quorum of their
   holders didn't have the block in dispute when they voted.
2. Bytes that two libraries share are never set aside as random damage.
   - The odd peers are set aside only if no two of the losing copies match, the poller's included.
     They then don't count against the strong majority, though the poller's copy does.
   - That's only done to make a repair. If it would still lack the majority or the quorum, the block
     is judged on all of the copies. The report's totals of votes always include the odd peers.
   - If a block is damaged during its fetch to match an odd peer's, the odd peers count again. If
     that costs the majority, the block stays as it is, and stays owed.
3. A library that holds another edition has no say over a copy.
4. A library counts once in a poll, however often its vote arrives.
5. A vote from an earlier poll never counts, even after a crash.
6. The bytes that a repair replaces are never lost, and every repair can be reversed.
7. If a poll's votes are judged and a block is divided, it goes to the poller's curator. No poll
   changes the poller's own copy of that block until the curator is done.
8. An item isn't called audited unless enough libraries compared it.
9. Unless a crash or a ruling ends the poll, a node asks every backer before it gives up on a block.
   So a request for a poll is refused while a fetch has a block missing, and has asked only its
   first backer.
10. An agreed repair is never forgotten. It's owed from the moment that a poll starts to fetch the
    block, through crashes and later polls, until the block is repaired, is found sound or goes into
    dispute, or the copy is recataloged as another edition. Being owed never changes a block.
11. Requests for polls never change the order in which a library's items take their regular turns.

A run:

12. A report shows nothing that happens after the run's last day.
13. A drill's history accounts for every change. Replayed on the starting copies, each OLD is what
    was there, and the result is exactly the final editions and words.
14. Apart from `damage`, a drill can't bypass a node's rules.
15. A drill with a mistake prints only the error.
16. A refused request changes nothing but the history.

## Other rules
Polls:
- A node runs one poll at a time. It invites `--sample` peers at first, or every peer if it has
  fewer. A widened poll may widen the next again, and draws its peers as a larger `--sample` would.
  A late, repeated or uninvited vote is no answer, so it never widens one.
- Voting lasts at most 12 hours, and fetching has 12 hours more. What's unanswered is asked again
  every 4 hours.
- `--quorum` can't go below 2, or `--majority` below 51. `--majority 100` turns every would-be
  repair into a dispute.
- A poll is an audit of the poller's copy alone. It's an audit even if it finds a dispute, or a
  repair then can't be fetched.
- An edition held by no more libraries than the quorum is never audited or repaired.
- A poll that's cut short before its votes are judged finds nothing: no audit, dispute or owed
  repair, and no reason to widen. A request can do that even in the hour of the deadline, since
  events come first and votes may still come.
- A requested poll counts as started even if a crash, a ruling or another request ends it before its
  invitations go out. It isn't tried again, and nor is a refused request.

Repairs:
- A copy that's outvoted at its first audit is repaired like any other.
- A block is first asked of the backer whose vote arrived first, and after that of all its backers:
  from the lowest block up, and for each in the order that the votes arrived.
- If a fetch's 12 hours are up before every backer has been asked, which takes a node that stalls
  without crashing, it asks them all at its next tick, and waits 4 hours more.
- A block is owed once, and keeps its first day if later polls outvote it again. Owing raises no
  dispute. A poll that finds the block sound ends that, even if another block was short of votes.

Disputes and rulings:
- A block has at most one open dispute at each library. Closing it hands the block back to the
  polls, so one that's beyond repair is disputed again.
- A reversal raises a dispute, so that the next poll doesn't repeat the repair. That dispute has the
  sides of the poll that led to the repair, and the poller sides with the bytes that it gets back.
  They differ from those that were outvoted if the block was damaged again during the fetch.
- A ruling ends any poll in progress about its item, even one that's fetching. So does a recatalog
  as the same edition, though it keeps the copy's audit and what it's owed.

Drawn runs:
- A message that arrives during an outage is lost, as it is in a drill. An outage lasts up to three
  days.
- The simulated curators know what was published. They reverse a repair that put in the wrong bytes,
  unless that would damage a block that's right again by now. They correct the catalogs of the
  running libraries in each dispute, and close it.
- The report lists the owed repairs by day, library, item and block. They include a fetch that's
  under way when the run ends.
- Libraries, items and blocks are numbered from 0. An item has gone without an audit for as long as
  its most neglected copy has.

Drills:
- `drill` has to be the first argument.
- A file that isn't UTF-8 counts as unreadable. A byte-order mark at its start is skipped.
- Numbers are plain digits, with no sign. Names and words are compared and printed exactly as
  they're written.
- The control characters are U+0000 to U+001F and U+007F to U+009F. A CR with no LF after it is no
  line ending, even at the end of the file.
- Damage that leaves the same word, and a recatalog as the same edition, are listed like any other.
- A message that's on its way arrives as it would have, even if its link changes or its sender
  crashes.
