// What libraries send each other. Any message may be lost, repeated or delayed.
import ./names { ItemId, LibraryId, PollId }
import ./polls { Ballot }

pub type Message = invitation(PollId, ItemId) | vote(Ballot)

pub data Envelope { sender: LibraryId, recipient: LibraryId, message: Message }
