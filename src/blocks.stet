// Gathers several wards' differences from their live tables, so that each is only read once.
import ./layers { Layers }
import ./limits { Name }
import ./releases { Release }
import ./tables { Difference }

// Whose entry gives the proposed values.
pub type Source = own | common

// All that wards have to agree on to share a block. A removal has no source.
pub data Block { difference: Difference, source: Source? }

// The wards that have each block.
pub type Blocks = Map<Block, List<Name>>

// Each block's wards are in the order in which they were given.
pub fn gather(layers: Layers, wards: [Name], live: Release) -> Blocks {
  var blocks: Blocks = Map()
  for ward in wards {
    proposed = layers.table_of(ward) else panic("only wards in the draft are reviewed")
    for difference in tables.differences(live.wards.get(ward)?.sheet.rows else Map(), proposed) {
      block = Block { difference, source: source_of(layers, ward, difference) }
      blocks.get_or_insert(block, []).push(ward)
    }
  }

  blocks
}

fn source_of(layers: Layers, ward: Name, difference: Difference) -> Source? {
  if difference.now is none { return none }
  if layers.inherits(ward, difference.drug) { :common } else { :own }
}
