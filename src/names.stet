// The names that all libraries share for each other, and for what they collect.
import sha256

pub type LibraryId = distinct Int
pub type ItemId = distinct Int
pub type Edition = distinct Int

// A library never uses a number twice, so this names one poll for good.
pub data PollId { poller: LibraryId, number: Int }

// Stands for a block's bytes in a vote.
pub type Digest = [u8; 32]

pub fn digest_of(bytes: [u8]) -> Digest { sha256.sha256(bytes) }
