# Reviews

## 2027-01-08, of 10d3c77: no bug found

### What I tried
- 10,000 random drills with every kind of event, against a separate model of the rules that I wrote
  after reading the code. Every report matched, apart from column widths, which I didn't compare.
  The 24 given cases match exactly.
- Requests during voting, during a fetch, at a deadline and right after a ruling. Damage and
  recataloging during a fetch. Two repairs of one block, both reversed. A link slower than a poll.
- Keywords as names, control characters, wide letters, byte-order marks, bad UTF-8, and missing,
  extra or huge fields. A folder, a link, a slow pipe, the program's own report, and a full disk.
- Options at their limits, a century, 2,000 libraries (15 s), a million requests (2 s), and an even
  split among 1,000 libraries in a drill (12 s for a day, against 4 s if they agree).

### For the owner to decide
Each of these follows the rules as they're written, but could hurt a user. In the drills, oak, elm,
ash and fir each hold `gazette 1 cover news` and then `atlas 1 map`, and the given lines come after.

1. **Should a dropped regular poll get its turn back?** One request a day can keep a copy from ever
   being audited. Add `hold yew gazette 1 cover news`, `at 0 0 damage fir atlas 0 x`, and
   `at D 9 poll fir gazette` for every day. Yew has no atlas, so each poll about it waits 12 hours,
   and is dropped at hour 9. After a year, fir's atlas is still `x`, never audited and not owed.
2. **Should the history say that a poll was dropped?** With `at 0 0 damage fir atlas 0 x`,
   `at 0 9 poll fir atlas` and `at 0 9 poll fir gazette`, both are listed as `poll requested`. But
   no peer is asked about the atlas that day, so it stays damaged.
3. **Should a request throw away votes that are already divided?** Add `hold yew atlas 1 map`,
   `at 0 0 damage fir gazette 1 x`, the same for ash, and `at 0 12 poll fir atlas`. Fir has had a
   2-2 split since hour 2. The other three raise their disputes at hour 12, and fir raises none.
4. **Should a request wait for the backers' answers?** With `at 0 0 damage fir gazette 1 x` and
   `at 0 2 link fir oak`, `poll fir atlas` is refused at hour 6, with no reason given. That's the
   open question in NOTES.md. At hour 7 it's taken up, so the good bytes that arrive at hour 8 are
   ignored all the same. The block stays owed until the item's next poll.
5. **Should a copy with a block too few or too many go to a curator?** After a year,
   `hold yew gazette 1 cover` has no repair or dispute. It's treated as another edition, though the
   report shows edition 1. Its row's only warning is a last audit of `never`.
6. **Should a `#` or a lone CR inside a `hold` line be a mistake?**
   `hold yew gazette 1 cover smudge # suspect` has four blocks, and so goes unrepaired as in 5. A
   file whose lines end in CR alone runs as one long `hold`, and exits with 0. Control characters,
   including a terminal's escape codes, are printed as they are.
7. **Should the report show who was silent in a repair?** With `hold yew gazette 1 cover x` and the
   same for box, all six libraries raise a dispute. Add `at 0 0 crash box 24`, and on day 0 none
   does, and yew's block is overwritten. README.md warns of this.
8. **Should a vote outlive its library's recataloging?** With `at 0 0 damage fir gazette 1 x` and
   `at 0 3 recatalog oak gazette 2`, fir is repaired at hour 4, `backed by oak elm ash`. Oak makes
   up the quorum, though it holds another edition by then. Rule 2 holds as of each vote.

### What README.md overstated
- **Memory.** It gave up to 460 MB for a million blocks, and 1 KB for a drill's copy, which leaves
  out the votes. `--libraries 100 --items 1 --blocks 10000` takes 2.2 GB with `--sample 99 --days 3`,
  and 4 GB with `--delay 0.5 --days 40`. A day's drill of that size takes 3.2 GB.
- **Proofs.** In a scratch copy, all 139 claims were still proved with four slips put in: a poll
  sends no invitations, a drill refuses every request, its test for an outage is backwards, and it
  sends every reply under the first library's name. So those jobs are only tested. Also, a vote
  counts only if it has the same number of blocks, and a split below the quorum isn't disputed.
