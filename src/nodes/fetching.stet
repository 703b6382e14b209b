// A poll's second phase: asking the backers for the outvoted blocks.
part of nodes

const attempts_to_ask_every_backer = 2

// A fetch's first attempt goes to one backer of each block, and its second to all of them. That
// those queries really go out is a claim of `tick`.
spec fn has_asked_every_backer(round: Round) -> Bool { round.attempt >= 2 }

spec fn asks_for_block(sent: [Envelope], poll: Poll, block: Int, recipient: LibraryId) -> Bool {
  query = BlockQuery { poll: poll.id, item: poll.item, block }
  sent.has(Envelope { sender: poll.id.poller, recipient, message: :block_query(query) })
}

spec fn asks_every_backer(sent: [Envelope], poll: Poll, block: Int) -> Bool {
  every vote in poll.votes {
    if backs_majority(vote, poll, block) { asks_for_block(sent, poll, block, vote.voter) }
  }
}

fn Round.has_unasked_backers(self) -> Bool {
  @phase is :fetching(_) and @is_waiting() and @attempt < attempts_to_ask_every_backer
}

// After the first attempt at a block, all of its backers are asked, since any of them may be down,
// or may have decayed since it voted.
fn Round.queries(self, wanted: WantedBlocks) -> List<Envelope> {
  claim if @attempt > 0 {
    every block, backers in wanted {
      every backer in backers { asks_for_block(result, @poll, block, backer) }
    }
  }

  sender = @poll.id.poller

  // Removing a block that has arrived puts the rest out of order.
  wanted.keys().sorted().flat_map(block => {
    backers = wanted[block]
    asked = if @attempt == 0 { backers[..1] } else { backers[..] }
    query = BlockQuery { poll: @poll.id, item: @poll.item, block }
    asked.map(recipient => Envelope { sender, recipient, message: :block_query(query) })
  })
}
