// What was really published. Nodes never see this, since for them no copy is the master.
import /src/names { Edition, ItemId }

pub const first_edition = Edition(1)
pub const second_edition = Edition(2)

// A new edition revises every fourth block, and shares the others with the first.
pub fn published_block(item: ItemId, edition: Edition, block: Int) -> List<u8> {
  revision = if block % 4 == 0 { edition } else { first_edition }
  "item {item}, block {block}, revision {revision}".into_bytes()
}
