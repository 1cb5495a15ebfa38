// Gathers several wards' differences from their live tables, so that each is only read once.
import ./layers { Layers }
import ./limits { Name }
import ./releases { Release }
import ./tables { Difference }

// Whose entry gives the proposed values.
pub type Source = own | common

// All that wards have to agree on to share a block. A removal has no source.
pub data Block { difference: Difference, source: Source? }

// The wards that have each block.
pub type Blocks = Map<Block, List<Name>>

// The block that shows how a ward's limits for a drug differ from its live ones, if they do.
pub spec fn block_of(layers: Layers, ward: Name, drug: Name, live: Release) -> Block? {
  overrides = try layers.wards.get(ward)
  was = live.limits_of(ward, drug)
  now = tables.limits_for(layers.common, overrides, drug)
  if was == now { return none }
  difference = Difference { drug, was, now }
  if now is none { return Block { difference, source: none } }
  Block { difference, source: if overrides.get(drug)?.limits is none { :common } else { :own } }
}

spec fn is_listed(found: Blocks, block: Block, ward: Name) -> Bool {
  found.get(block) is some(names) and names.has(ward)
}

// Whether each of a ward's differences is among the blocks, under that ward's name.
pub spec fn shows_all(found: Blocks, layers: Layers, ward: Name, live: Release) -> Bool {
  every drug: Name {
    if block_of(layers, ward, drug, live) is some(block) { is_listed(found, block, ward) }
  }
}

// Whether the blocks name only these wards, and each only under a difference that it has.
pub spec fn are_real(found: Blocks, layers: Layers, wards: [Name], live: Release) -> Bool {
  every block: Block, ward: Name {
    if is_listed(found, block, ward) {
      wards.has(ward) and block_of(layers, ward, block.difference.drug, live) == block
    }
  }
}

// Each block's wards are in the order in which they were given.
pub fn gather(layers: Layers, wards: [Name], live: Release) -> Blocks {
  claim every ward in wards { shows_all(result, layers, ward, live) }
  claim are_real(result, layers, wards, live)

  var blocks: Blocks = Map()
  for index, ward in wards {
    invariant every done in wards[..index] { shows_all(blocks, layers, done, live) }
    invariant are_real(blocks, layers, wards, live)

    proposed = layers.table_of(ward) else panic("only wards in the draft are reviewed")
    found = tables.differences(live.wards.get(ward)?.sheet.rows else Map(), proposed)
    for at, difference in found {
      invariant every done in wards[..index] { shows_all(blocks, layers, done, live) }
      invariant are_real(blocks, layers, wards, live)
      invariant every seen in found[..at] {
        block_of(layers, ward, seen.drug, live) is some(shown) and is_listed(blocks, shown, ward)
      }

      block = Block { difference, source: source_of(layers, ward, difference) }
      blocks.get_or_insert(block, []).push(ward)
    }
  }

  blocks
}

fn source_of(layers: Layers, ward: Name, difference: Difference) -> Source? {
  if difference.now is none { return none }
  if layers.inherits(ward, difference.drug) { :common } else { :own }
}
