// What libraries send each other. Any message may be lost, repeated or delayed.
import ./names { ItemId, LibraryId, PollId }
import ./polls { Ballot }

// Asks a backer for a block's bytes. Only an operator's call for a poll is named a request.
pub data BlockQuery { poll: PollId, item: ItemId, block: Int }

pub type Message =
  | invitation(PollId, ItemId)
  | vote(Ballot)
  | block_query(BlockQuery)
  | block_reply(BlockQuery, List<u8>)

pub data Envelope { sender: LibraryId, recipient: LibraryId, message: Message }
