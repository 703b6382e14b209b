// Which item a node polls next: each in its turn, unless an operator requests one.
part of nodes

// Items take turns, so that one that can't be audited doesn't crowd out the rest.
fn Node.start_regular_poll(edit self, now: Moment, edit rng: Rng) {
  if @holdings.is_empty() { return }

  @start_poll(@holdings.key_at(@turn_count % @holdings.size), now, edit rng)
  @turn_count += 1
  @next_poll_at = now + @config.poll_interval
}

// Starts an extra poll for an operator, in place of any that's in progress. The next tick sends its
// invitations. Returns false if there's no such item, or if the node would be giving up on a block
// before it has asked every backer, which only a crash or a ruling may make it do.
pub fn Node.request_poll(edit self, item: ItemId, now: Moment, edit rng: Rng) -> Bool {
  claim result
    == (@holdings.has(item)
      and if old @round is some(before) and before.phase is :fetching(wanted) {
        wanted.is_empty() or has_asked_every_backer(before)
      })

  claim if result {
    @poll_count == old @poll_count + 1
      and @round is some(round)
      and round.poll.item == item
      and round.phase is :voting
      and round.attempt == 0
      and any Roster.draw_peers(roster, poller) returned drawn {
        roster == @roster and poller == @id and round.poll.invited == drawn
      }
  } else {
    identical(self, old self) and identical(rng, old rng)
  }

  // A request is no ruling: it changes no copy, nor what's audited, owed or in dispute.
  claim identical(@holdings, old @holdings)

  if not @holdings.has(item) { return false }
  if @round is some(round) and round.has_unasked_backers() { return false }

  @start_poll(item, now, edit rng)
  true
}
