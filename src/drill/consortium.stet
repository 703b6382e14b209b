// The nodes in a drill. Only this module changes them, and it records what that does to the copies.
import random { Rng }
import /src/holdings { Holding }
import /src/messages { Envelope }
import /src/names { Edition, LibraryId }
import /src/nodes { Config, Node }
import /src/rosters { Roster }
import /src/runs/clock { start }
import ./history { Entry, Outcome, accounts_for }
import ./plans { CopyId, Hold, Plan, Word }

pub type Consortium {
  pub readonly nodes: List<Node>,
  pub readonly history: List<Entry> = [],
  // Where each block's unreversed repairs are among its copy's, so that a reversal needn't search.
  unreversed: Map<(CopyId, Int), List<Int>> = Map(),
  holds: ProofOnly<Map<CopyId, Hold>>,
  config: ProofOnly<Config>,
}
  claim is_accounted_for(@holds, @history, @nodes)
  claim every position in 0..@nodes.size {
    Int(@nodes[position].id) == position and @nodes[position].config == @config
  }
  claim every method { identical(@holds, old @holds) and @config == old @config }

// The history accounts for every change to every copy.
pub spec fn is_accounted_for(holds: Map<CopyId, Hold>, history: [Entry], nodes: [Node]) -> Bool {
  every id, hold in holds {
    nodes.get(Int(id.library)) is some(node)
      and node.holdings.get(id.item) is some(holding)
      and accounts_for(history, id, hold, holding)
  }
}

pub spec fn differs_only_in_history(before: Consortium, after: Consortium) -> Bool {
  identical(after.nodes, before.nodes) and identical(after.unreversed, before.unreversed)
}

spec fn is_as_held(holding: Holding, library: LibraryId, plan: Plan) -> Bool {
  plan.holds.get(CopyId { library, item: holding.item }) is some(hold)
    and holding.edition == hold.edition
    and holding.blocks == hold.words
}

pub fn Consortium.new(plan: Plan, config: Config) -> Consortium {
  var collections = List.filled(plan.libraries.size, List<Holding>())
  for id, hold in plan.holds {
    invariant every position in 0..collections.size {
      every holding in collections[position] { is_as_held(holding, LibraryId(position), plan) }
    }

    invariant every done, _ in plan.holds {
      _rest.has(done)
        or (collections.get(Int(done.library)) is some(collection)
          and any holding in collection { holding.item == done.item })
    }

    collections[Int(id.library)].push(Holding(id.item, hold.edition, hold.words))
  }

  roster = Roster(plan.libraries.size)
  var nodes = List<Node>()
  for position, collection in collections {
    invariant nodes.size == position
    invariant every done in 0..position {
      (every holding in collections[done] { nodes[done].holdings.has(holding.item) })
        and every _, holding in nodes[done].holdings { is_as_held(holding, LibraryId(done), plan) }
    }

    nodes.push(Node(LibraryId(position), config, roster, collection, start))
  }

  Consortium { nodes, holds: proof_only(plan.holds), config: proof_only(config) }
}

// A method uses this between a change and its entry, since it may not pass on self until then.
fn holding_at(nodes: [Node], id: CopyId) -> read Holding {
  nodes[Int(id.library)].holdings[id.item]
}

pub fn Consortium.holding(self, id: CopyId) -> read Holding { holding_at(@nodes, id) }

fn Consortium.polled_copy(self, library: LibraryId) -> CopyId? {
  CopyId { library, item: try @nodes[Int(library)].polled_item() }
}

pub fn Consortium.tick(
  edit self,
  library: LibraryId,
  now: Moment,
  edit rng: Rng,
) -> List<Envelope> {
  id = @polled_copy(library) else return @nodes[Int(library)].tick(now, edit rng)
  open_before = @holding(id).disputes.size
  sent = @nodes[Int(library)].tick(now, edit rng)
  @record_new_disputes(id, open_before, now)
  sent
}

// Returns the reply, if there is one.
pub fn Consortium.deliver(edit self, take envelope: Envelope, now: Moment) -> Envelope? {
  // A reply goes back to the library that asked, under the name of the one that answered.
  claim if result is some(sent) {
    last Node.receive(node, asker, _, _) returned some(answer)
      and sent == Envelope { sender: node.id, recipient: asker, message: answer }
  }

  Envelope { sender, recipient, message } = take envelope

  // A message makes at most one repair, of the copy that's being polled, and it goes at the end.
  next_repair = @polled_copy(recipient).map(id => (id, @holding(id).repairs.size))
  reply = @nodes[Int(recipient)].receive(sender, message, now)
  if next_repair is some((id, index))
      and holding_at(@nodes, id).repairs.get(index) is some(repair) {
    outcome =
      Outcome.rewritten(repair.block, repair.replaced, repair.installed, :repair(repair.backers))
    @unreversed.get_or_insert((id, repair.block), []).push(index)
    @history.push(Entry { at: now, id, outcome })
  }

  Envelope { sender: recipient, recipient: sender, message: try reply }
}

pub fn Consortium.crash(edit self, library: LibraryId) { @nodes[Int(library)].crash() }

pub fn Consortium.damage(edit self, id: CopyId, block: Int, word: Word, now: Moment) {
  outcome = Outcome.rewritten(block, @holding(id).blocks[block], word, :damage)
  @nodes[Int(id.library)].decay(id.item, block, word)
  @history.push(Entry { at: now, id, outcome })
}

// This and the other two rulings return whether the node carried them out.
pub fn Consortium.close(edit self, id: CopyId, block: Int, now: Moment) -> Bool {
  if not @nodes[Int(id.library)].apply_ruling(id.item, :close_dispute(block), now) { return false }

  @history.push(Entry { at: now, id, outcome: :closed(block) })
  true
}

pub fn Consortium.recatalog(edit self, id: CopyId, edition: Edition, now: Moment) -> Bool {
  before = @holding(id).edition
  if not @nodes[Int(id.library)].apply_ruling(id.item, :recatalog(edition), now) { return false }

  @history.push(Entry { at: now, id, outcome: :recataloged(before, edition) })
  true
}

pub fn Consortium.reverse(edit self, id: CopyId, block: Int, now: Moment) -> Bool {
  edit indexes = @unreversed.get((id, block)) else return false
  newest = indexes.pop() else return false
  @reverse_repair(id, newest, now)
}

fn Consortium.reverse_repair(edit self, id: CopyId, index: Int, now: Moment) -> Bool {
  block = @holding(id).repairs[index].block
  before = @holding(id).blocks[block]
  open_before = @holding(id).disputes.size
  if not @nodes[Int(id.library)].apply_ruling(id.item, :reverse_repair(index), now) { return false }

  outcome = Outcome.rewritten(block, before, holding_at(@nodes, id).blocks[block], :reversal)
  @history.push(Entry { at: now, id, outcome })
  @record_new_disputes(id, open_before, now)
  true
}

// Returns whether the node took up the request.
pub fn Consortium.request_poll(edit self, id: CopyId, now: Moment, edit rng: Rng) -> Bool {
  if not @nodes[Int(id.library)].request_poll(id.item, now, edit rng) { return false }

  @history.push(Entry { at: now, id, outcome: :poll_requested })
  true
}

pub fn Consortium.refuse(edit self, id: CopyId, block: Int?, line: Int, now: Moment) {
  @history.push(Entry { at: now, id, outcome: :refused(block, line) })
}

// Records the disputes that were raised since the copy had `open_before` open ones. They come after
// those in its map, as Holding claims, so long as none was closed meanwhile. Neither a tick nor a
// reversal closes any. A poll raises them from the lowest block up, which is the history's order.
fn Consortium.record_new_disputes(edit self, id: CopyId, open_before: Size, now: Moment) {
  for position in open_before..@holding(id).disputes.size {
    dispute = @holding(id).disputes.value_at(position)
    @history.push(Entry { at: now, id, outcome: :disputed(dispute.block, dispute.sides) })
  }
}
