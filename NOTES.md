# Notes

## Open questions about the spec
- **How many libraries are "enough", and what is a "strong majority"?** Both are settings. By
  default a repair takes 3 peers, who also hold 75% of the copies compared. The poller's own copy is
  one of those copies. The settings can't go below 2 peers or 51%.
- **Does a peer that never answers count against a repair?** No, or a few libraries that are down
  would stop all repairs. So lost votes, like an unlucky sample, can make a divided item look
  settled. The quorum limits that risk, and a curator can reverse the repair.
- **How is an edition known?** By each library's own catalog. A copy that's cataloged under the
  wrong edition looks like damage if it's rare, and divides the poll if it's common.
- **What may a curator do?** Close a dispute, correct the catalog and reverse a repair. A curator
  can't put in new bytes, since the spec lets only agreement between libraries do that.
- **May a library lie?** It may send wrong votes and blocks, but it can't use another's name: the
  network is trusted to say who sent a message.

## Rules that must always hold
1. My block is replaced only when enough different libraries, and a strong majority, agree on the
   very bytes that replace it.
2. A library that holds another edition has no say over my copy.
3. A library counts once in a poll, however often its vote arrives.
4. A vote from an earlier poll never counts, even after a crash.
5. The bytes that a repair replaces are never lost, and every repair can be reversed.
6. A divided poll goes to a curator, and no poll changes that block until the curator is done.
7. An item isn't called audited unless enough libraries compared it.
