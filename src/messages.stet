// What libraries send each other. Any message may be lost, repeated or delayed.
import ./names { ItemId, LibraryId, PollId }
import ./polls { Ballot }

pub data BlockRequest { poll: PollId, item: ItemId, block: Int }

pub type Message =
  | invitation(PollId, ItemId)
  | vote(Ballot)
  | block_request(BlockRequest)
  | block_reply(BlockRequest, List<u8>)

pub data Envelope { sender: LibraryId, recipient: LibraryId, message: Message }
