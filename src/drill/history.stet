// What happened to the copies in a drill.
import /src/holdings { Holding }
import /src/names { Edition, LibraryId }
import /src/verdicts { Sides }
import ./plans { CopyId, Hold, Word }

pub type Cause = damage | repair(backers: List<LibraryId>) | reversal

pub type Outcome =
  | rewritten(block: Int, before: Word, after: Word, Cause)
  | disputed(block: Int, Sides)
  | closed(block: Int)
  | recataloged(before: Edition, after: Edition)
  | poll_requested
  | refused(block: Int?, line: Int)

pub data Entry { at: Moment, id: CopyId, outcome: Outcome }

// A recatalog or a poll is about the whole copy.
pub fn Outcome.block(self) -> Int? {
  match self {
    :rewritten(block, _, _, _) | :disputed(block, _) | :closed(block) => block
    :recataloged(_, _) | :poll_requested => none
    :refused(block, _) => block
  }
}

// Replayed on the copy as it was first held, each entry changes what was there, and the result is
// exactly the copy's present edition and words.
pub spec fn accounts_for(history: [Entry], id: CopyId, first: Hold, present: Holding) -> Bool {
  explains_edition(history, id, first.edition, present.edition)
    and present.blocks.size == first.words.size
    and every block in 0..first.words.size {
      explains_word(history, id, block, first.words[block], present.blocks[block])
    }
}

spec fn explains_edition(history: [Entry], id: CopyId, first: Edition, present: Edition) -> Bool {
  newest = history.last() else return present == first
  earlier = history[..history.size - 1]
  if newest.id == id and newest.outcome is :recataloged(before, after) {
    after == present and explains_edition(earlier, id, first, before)
  } else {
    explains_edition(earlier, id, first, present)
  }
}

spec fn explains_word(
  history: [Entry],
  id: CopyId,
  block: Int,
  first: Word,
  present: Word,
) -> Bool {
  newest = history.last() else return present == first
  earlier = history[..history.size - 1]
  if newest.id == id
      and newest.outcome is :rewritten(changed, before, after, _)
      and changed == block {
    after == present and explains_word(earlier, id, block, first, before)
  } else {
    explains_word(earlier, id, block, first, present)
  }
}
