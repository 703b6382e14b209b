// A set of a copy's blocks, for a ballot to name those in dispute. A large poll spends its time on
// making and moving ballots, so this is smaller than a Set, and quicker to fill than a BitSet.

// A block with no flag isn't in the set. So the usual, empty set needs no flags and no allocation.
pub type BlockSet { flags: List<Bool> }

pub fn BlockSet.new() -> BlockSet { BlockSet { flags: [] } }

pub fn BlockSet.of_keys<V>(by_block: Map<Int, V>, block_count: Size) -> BlockSet {
  proved require every block, _ in by_block { 0 <= block < block_count }

  claim every block: Int { result.has(block) == by_block.has(block) }

  if by_block.is_empty() { return BlockSet() }

  var flags = List.filled(block_count, false)
  for block, _ in by_block { flags[block] = true }

  BlockSet { flags }
}

pub fn BlockSet.has(self, block: Int) -> Bool { @flags.get(block) == true }
