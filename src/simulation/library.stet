// A simulated library: a node, the machine that it runs on, and the truth about what it collected.
import random { Rng }
import /src/holdings { Holding }
import /src/names { Edition, ItemId, LibraryId }
import /src/nodes { Config, Node }
import /src/rosters { Roster }
import /src/verdicts { Policy }
import ./publisher { first_edition, published_block, second_edition }
import ./scenario { Scenario }

pub data Library {
  node: Node,
  true_editions: Map<ItemId, Edition>,
  down_until: Moment,
  reviewed_at: Moment,  // the curator's last visit
}

// An item, and the chance that a library collected its second edition.
type Title { item: ItemId, second_edition_share: F64 }

// There are as many libraries as the scenario asks for, each one's id is its position, and each
// one's node follows the scenario's settings.
pub spec fn are_set_up_for(libraries: [Library], scenario: Scenario) -> Bool {
  libraries.size == scenario.libraries and every position in 0..libraries.size {
    node = libraries[position].node
    Int(node.id) == position
      and node.config.policy.quorum == scenario.quorum
      and node.config.policy.majority == scenario.majority
      and node.config.sample_size == scenario.sample
      and node.config.poll_interval == 24h * scenario.poll_days
  }
}

pub fn found_libraries(scenario: Scenario, start: Moment, edit rng: Rng) -> List<Library> {
  claim are_set_up_for(result, scenario)

  config = Config {
    policy: Policy { quorum: scenario.quorum, majority: scenario.majority },
    sample_size: scenario.sample,
    poll_interval: 24h * scenario.poll_days,
  }

  roster = Roster(scenario.libraries)
  var titles = List.filled_by(scenario.items, number => {
    second_edition_share = if rng.chance(scenario.revised) { rng.float() } else { 0.0 }
    Title { item: ItemId(number), second_edition_share }
  })

  var libraries = List<Library>()
  for position in 0..scenario.libraries {
    rng.shuffle(edit titles)  // Each library polls in its own order, and at its own hour.
    first_poll_at = start + 1h * rng.below(24 * scenario.poll_days)

    var collection = List<Holding>(), true_editions = Map<ItemId, Edition>()
    for title in titles {
      edition = if rng.chance(title.second_edition_share) { second_edition } else { first_edition }
      cataloged_as = if rng.chance(scenario.miscataloged) { first_edition } else { edition }
      blocks = List.filled_by(scenario.blocks, block => published_block(title.item, edition, block))
      collection.push(Holding(title.item, cataloged_as, blocks))
      true_editions[title.item] = edition
    }

    node = Node(LibraryId(position), config, roster, collection, first_poll_at)
    libraries.push(Library { node, true_editions, down_until: start, reviewed_at: start })
  }

  libraries
}

pub fn Library.is_running(self, now: Moment) -> Bool { now >= @down_until }

pub fn Library.flip_bits(edit self, item: ItemId, block: Int, offset: Int, bits: u8) {
  var bytes = @node.holdings[item].blocks[block]
  bytes[offset] ^= bits
  @node.decay(item, block, bytes)
}

// Whether these are the bytes that the library first collected for the block.
pub fn Library.is_authentic(self, item: ItemId, block: Int, bytes: [u8]) -> Bool {
  bytes == published_block(item, @true_editions[item], block)
}

pub fn Library.damaged_block_count(self) -> Int {
  var count = 0
  for item, holding in @node.holdings {
    for block, bytes in holding.blocks {
      if not @is_authentic(item, block, bytes) { count += 1 }
    }
  }

  count
}
