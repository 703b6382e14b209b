# Reviews

## 2027-01-08, of 10d3c77: no bug found

### What I tried
- 10,000 random drills with every kind of event, against a separate model of the rules that I wrote
  after reading the code. Every report matched, apart from column widths, which I didn't compare.
  The 24 given cases match exactly.
- Requests during voting, during a fetch, at a deadline and right after a ruling. Damage and
  recataloging during a fetch. Two repairs of one block, both reversed. A link slower than a poll.
- Keywords as names, control characters, wide letters, byte-order marks, bad UTF-8, and missing,
  extra or huge fields. A folder, a link, a slow pipe, the program's own report, and a full disk.
- Options at their limits, a century, 2,000 libraries (15 s), a million requests (2 s), and an even
  split among 1,000 libraries in a drill (12 s for a day, against 4 s if they agree).

### For the owner to decide
Each of these follows the rules as they're written, but could hurt a user. In the drills, oak, elm,
ash and fir each hold `gazette 1 cover news` and then `atlas 1 map`, and the given lines come after.

1. **Should a dropped regular poll get its turn back?** One request a day can keep a copy from ever
   being audited. Add `hold yew gazette 1 cover news`, `at 0 0 damage fir atlas 0 x`, and
   `at D 9 poll fir gazette` for every day. Yew has no atlas, so each poll about it waits 12 hours,
   and is dropped at hour 9. After a year, fir's atlas is still `x`, never audited and not owed.
2. **Should the history say that a poll was dropped?** With `at 0 0 damage fir atlas 0 x`,
   `at 0 9 poll fir atlas` and `at 0 9 poll fir gazette`, both are listed as `poll requested`. But
   no peer is asked about the atlas that day, so it stays damaged.
3. **Should a request throw away votes that are already divided?** Add `hold yew atlas 1 map`,
   `at 0 0 damage fir gazette 1 x`, the same for ash, and `at 0 12 poll fir atlas`. Fir has had a
   2-2 split since hour 2. The other three raise their disputes at hour 12, and fir raises none.
4. **Should a request wait for the backers' answers?** With `at 0 0 damage fir gazette 1 x` and
   `at 0 2 link fir oak`, `poll fir atlas` is refused at hour 6, with no reason given. That's the
   open question in NOTES.md. At hour 7 it's taken up, so the good bytes that arrive at hour 8 are
   ignored all the same. The block stays owed until the item's next poll.
5. **Should a copy with a block too few or too many go to a curator?** After a year,
   `hold yew gazette 1 cover` has no repair or dispute. It's treated as another edition, though the
   report shows edition 1. Its row's only warning is a last audit of `never`.
6. **Should a `#` or a lone CR inside a `hold` line be a mistake?**
   `hold yew gazette 1 cover smudge # suspect` has four blocks, and so goes unrepaired as in 5. A
   file whose lines end in CR alone runs as one long `hold`, and exits with 0. Control characters,
   including a terminal's escape codes, are printed as they are.
7. **Should the report show who was silent in a repair?** With `hold yew gazette 1 cover x` and the
   same for box, all six libraries raise a dispute. Add `at 0 0 crash box 24`, and on day 0 none
   does, and yew's block is overwritten. README.md warns of this.
8. **Should a vote outlive its library's recataloging?** With `at 0 0 damage fir gazette 1 x` and
   `at 0 3 recatalog oak gazette 2`, fir is repaired at hour 4, `backed by oak elm ash`. Oak makes
   up the quorum, though it holds another edition by then. Rule 2 holds as of each vote.

### What README.md overstated
- **Memory.** It gave up to 460 MB for a million blocks, and 1 KB for a drill's copy, which leaves
  out the votes. `--libraries 100 --items 1 --blocks 10000` takes 2.2 GB with `--sample 99 --days 3`,
  and 4 GB with `--delay 0.5 --days 40`. A day's drill of that size takes 3.2 GB.
- **Proofs.** In a scratch copy, all 139 claims were still proved with four slips put in: a poll
  sends no invitations, a drill refuses every request, its test for an outage is backwards, and it
  sends every reply under the first library's name. So those jobs are only tested. Also, a vote
  counts only if it has the same number of blocks, and a split below the quorum isn't disputed.

## 2027-01-08, a second review, of 724f4e9: no bug found

### What I tried
The review above was mostly of drills, so I looked hardest at drawn runs and their curators.
- 6,000 drawn runs with random options, including chances of 0 and 1. The totals matched the lists,
  the lists were in order, and losses, repeats, delays and decay came at the rates asked for. Every
  repair had its quorum and majority, and none fell inside its library's dispute about that block.
  `--rows` only cut the lists, and a longer run began with the same repairs. With no decay or
  crashes, a curators' visit left no block damaged. I had no separate model of a drawn run.
- Options that are misspelled, repeated, misplaced or oddly written, such as `nan`, `0,5` and `010`.
  Arguments and file names that aren't UTF-8, files named `drill` and `help`, and a closed output.
- A drill with CRLF and a byte-order mark, cut short at every byte. The same drill twice, and UTF-16.
- Long histories, whose time grew in step with their size: 3 million disputes in a drawn run (16 s),
  and drills that repair and reverse one block 100,000 times, or close 100,000 disputes (under 2 s).

### For the owner to decide
These follow the rules too, and questions 1 to 8 are still open. In the drills, oak, elm, ash and
fir each hold `gazette 1 cover news`, and the given lines come after.

9. **Should other libraries' random damage stop a repair?** Add `hold yew gazette 1 cover x` and
   `hold box gazette 1 cover y`. The four good copies take that for random damage, and are sound.
   But yew and box see the same 4-1-1 as divided, and neither is ever repaired. A curator can't
   help, so such losses pile up. With the ticket's 300 items, `--items 300 --revised 0 --days 36500`
   ends with 6,172 of 28,800 blocks damaged. With `--majority 51` as well, it's 877.
10. **Should a library back a repair with a block that it has in dispute?** Let yew, box and bay each
    hold `gazette 1 cover x`. Add `at 0 0 crash bay 24`, `at 1 0 crash yew 24` and
    `at 1 0 crash box 24`. Six libraries dispute the block on day 0. On day 1 bay's is overwritten,
    `backed by oak elm ash fir`, though all four are still waiting for a curator. I read NOTES.md's
    rule 6 as being about the poller's own copy. If it means every copy of the block, this is a bug.
11. **Should the report name the blocks that are beyond repair?** `--decay 0.01 --days 359` ends with
    1,740 disputes still open. With `--days 360` it's `0 still open`, and one repair owed, though
    1,663 of 1,920 blocks are damaged. The curators have just closed every dispute, and mended none.
12. **Should a rare edition's copies go to a curator when they differ?** Let yew and box hold
    `gazette 2 cover e`, and bay `gazette 2 cover x`. Each has the other two's votes every day for a
    year, and none raises a dispute. Their last audit is `never`, as it would be if they agreed.
13. **Should names that look the same be a mistake?** Add `hold café gazette 1 cover news` twice, once
    with `é` as U+00E9, and once as `e` and U+0301. That makes two libraries, not a copy held twice.
    With `at 0 0 damage fir gazette 1 x` and `--quorum 5`, fir is `backed by oak elm ash café café`.
