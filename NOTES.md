# Notes

## Open questions about the spec
- **Should a repair go ahead if, during its fetch, the block is damaged to match an odd peer's?** It
  was agreed with that peer set aside, but now two libraries share those bytes. I kept rule 16: the
  odd peers count again. If that costs the majority, the block stays as it is, and stays owed.

## Rules that must always hold
1. My block is replaced only when enough different libraries, and a strong majority, agree on the
   very bytes that replace it. They always hold more than half of the copies compared, and a quorum
   of them didn't have the block in dispute when they voted. If no two of the rest match, mine
   included, the odd peers don't count against that majority, but my copy does.
2. A library that holds another edition has no say over my copy.
3. A library counts once in a poll, however often its vote arrives.
4. A vote from an earlier poll never counts, even after a crash.
5. The bytes that a repair replaces are never lost, and every repair can be reversed.
6. If a poll's votes are judged and a block is divided, it goes to the poller's curator. No poll
   changes the poller's own copy of that block until the curator is done.
7. An item isn't called audited unless enough libraries compared it.
8. Unless a crash or a ruling ends the poll, my node asks every backer before it gives up on a
   block. So a request for a poll is refused while a fetch has a block missing, and has asked only
   its first backer.
9. An agreed repair is never forgotten. It's owed from the moment that a poll starts to fetch the
   block, through crashes and later polls, until the block is repaired, is found sound or goes into
   dispute, or the copy is recataloged as another edition.
10. Being owed never changes a block. That takes the agreement of the poll in progress.
11. A drill's history accounts for every change. Replayed on the starting copies, each OLD is what
    was there, and the result is exactly the final editions and words.
12. Apart from `damage`, a drill can't bypass a node's rules.
13. A drill with a mistake prints only the error.
14. Requests for polls never change the order in which a library's items take their regular turns.
15. A refused request changes nothing but the history.
16. Bytes that two libraries share are never set aside as random damage.
17. A report shows nothing that happens after the run's last day.

## Other rules
- By default a repair takes 3 peers, who also hold 75% of the copies compared, apart from any
  that rule 1 sets aside. The poller's own copy is one of those copies. The settings can't go below
  2 peers or 51%.
- A silent peer doesn't count against a repair.
- Odd peers are only set aside to make a repair. If it would still lack the majority or the quorum,
  the block is judged on all of the copies. The report's totals of votes always include them.
- A library that has a block in dispute when it votes is no backer of it: it isn't asked for that
  block, or named or counted as a backer. Its vote still counts in majorities, audits and sides. If
  that leaves a would-be repair with fewer backers than the quorum, the block is divided.
- A dispute that's raised or closed after a library has voted doesn't change whether it's a backer.
- A library's own catalog says what its edition is. A copy that's outvoted at its first audit is
  repaired like any other.
- A curator may close a dispute, correct the catalog and reverse a repair, but not put in new bytes.
- A library may send wrong votes and blocks, but it can't lie about its name.
- A block is sound if a strong majority holds the poller's bytes. It's also sound if more than half
  do and no two other copies match each other, since that's their random damage.
- A poll is an audit of the poller's copy alone, and only if no block was short of votes. It's an
  audit even if it finds a dispute, or a repair then can't be fetched.
- An edition held by no more libraries than the quorum is never audited or repaired.
- The poller's own copy counts against a repair, so `--majority 100` turns every would-be repair
  into a dispute.
- A library's first vote in a poll stands. A copy with another number of blocks is another edition.
- A node runs one poll at a time, and its items take turns. It invites `--sample` peers at first, or
  every peer if it has fewer.
- If voting ends with fewer counted votes than the quorum, and an invited peer's answer was for
  another edition, that library's later polls about that item invite twice as many peers as this one
  did, or every peer. This can repeat. Nothing else widens a poll: not silence alone, a late or
  repeated vote, or a poll that a crash, a ruling or a request for another poll cut short.
- The wider number survives crashes and successful audits. It goes back to `--sample` only when the
  copy is recataloged as another edition. A wider poll draws its peers as a larger `--sample` would.
- Voting lasts until all who were invited have answered, or 12 hours. Fetching has 12 hours more.
  What's unanswered is asked again every 4 hours.
- The first request for a block goes to the backer whose vote arrived first. Each later one goes to
  all of its backers: from the lowest block up, and for each in the order that the votes arrived.
- If a fetch's 12 hours are up before every backer has been asked, which takes a node that stalls
  without crashing, it asks them all at its next tick, and waits 4 hours more.
- A block is owed once, and keeps its first day if later polls outvote it again. Owing raises no
  dispute. A poll that finds it sound ends that, even if another block was short of votes.
- The report lists the owed repairs by day, library, item and block. They include a fetch that's
  under way when the run ends.
- A crash loses the poll in progress and the messages that arrive in the outage, which lasts up to
  three days in a drawn run. All else is taken to be safely on disk after each of a node's steps.
- A block has at most one open dispute at each library. Closing it hands the block back to the
  polls, so one that's beyond repair is disputed again.
- A reversal keeps the bytes that it takes out, and raises a dispute, so that the next poll doesn't
  repeat the repair. That dispute has the sides of the poll that led to the repair.
- A curator's ruling ends any poll in progress about that item. A recataloged copy counts as never
  audited.
- The simulated curators know what was published. They reverse a repair that put in the wrong bytes,
  unless that would damage a block that's right again by now. They correct the catalogs of the
  running libraries in each dispute, and close it.
- Days, libraries, items and blocks are numbered from 0. An item has gone without an audit for as
  long as its most neglected copy has.
- `drill` has to be the first argument. A drill's numbers are plain digits, with no sign. A
  byte-order mark at its start is skipped.
- A drill is UTF-8 text. Any other file counts as unreadable.
- A drill's names and words are compared and printed exactly as they're written.
- The control characters that a drill can't have are U+0000 to U+001F and U+007F to U+009F, apart
  from tabs and line endings. A CR with no LF after it is one of them, even at the end of the file.
- Damage that leaves the same word, and a recatalog as the same edition, are listed like any other.
  That recatalog ends the poll in progress, but keeps the copy's audit and what it's owed.
- A message that's on its way arrives as it would have, even if its link changes or its sender
  crashes.
- In a reversal's dispute, the poller sides with the bytes that it gets back. They differ from those
  that were outvoted if the block was damaged again during the fetch.
- A poll that a request drops before its votes are judged finds nothing: no audit, dispute or owed
  repair. That includes the hour of its deadline, since events come first and votes may still come.
- A requested poll counts as started even if a crash, a ruling or another request ends it before its
  invitations go out. It isn't tried again, and nor is a refused request.
