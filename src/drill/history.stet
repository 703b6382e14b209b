// What happened to the copies in a drill.
import /src/names { Edition, LibraryId }
import ./plans { CopyId, Word }

pub type Cause = damage | repair(backers: List<LibraryId>) | reversal

pub type Outcome =
  | rewritten(block: Int, before: Word, after: Word, Cause)
  | disputed(block: Int, sides: List<List<LibraryId>>)
  | closed(block: Int)
  | recataloged(before: Edition, after: Edition)
  | refused(block: Int?, line: Int)

pub data Entry { at: Moment, id: CopyId, outcome: Outcome }

// A recatalog is about the whole copy.
pub fn Outcome.block(self) -> Int? {
  match self {
    :rewritten(block, _, _, _) | :disputed(block, _) | :closed(block) => block
    :recataloged(_, _) => none
    :refused(block, _) => block
  }
}
