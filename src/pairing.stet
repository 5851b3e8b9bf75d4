// Pairs the items of two lists by a key, without comparing every item with every other.
import masks
import splitmix
import ./matching { Link }
import ./trace { BlockId, PathId }

// What a block or a round is paired by. Its signature is 0 unless it has a landmark.
pub data Key { path: PathId, signature: u32 }

const few = 16  // This many keys can be compared at once.
const no_item: u32 = 0xffff_ffff

// Scratch space: a hash table of the items in `after` that are still free.
pub type Pairer {
  salt: u64,  // It's random, so that no trace can be made to crowd the table.
  slots: List<u32> = [],  // The first free item with a key, or the last one if none is free.
  next: List<u32> = [],  // For each item, the next with the same key, or itself once it's paired.
  unpaired: List<u32> = [],  // Of `before`.
}

pub fn Pairer.new(salt: u64) -> Pairer { Pairer { salt } }

// Pairs items of the same call path in order: first those whose signatures agree, and then the
// rest. It passes their positions to `on_pair`.
pub inline fn Pairer.pair_up(edit self, before: [Key], after: [Key], on_pair: fn(u32, u32)) {
  if before.size <= 64 and after.size <= few {
    pair_few(before, after, on_pair)
    return
  }

  @unpaired.clear()
  @next.clear()
  @next.grow_by(after.size, no_item)
  @index(after, u32.max_value())
  for position, key in before {
    match @claim_first(after, key, u32.max_value()) {
      some(partner) => on_pair(u32(position), partner)
      none => @unpaired.push(u32(position))
    }
  }

  if @unpaired.is_empty() or before.size - @unpaired.size == after.size { return }

  @index(after, 0)
  for index in 0..@unpaired.size {
    position = @unpaired[index]
    if @claim_first(after, before[position], 0) is some(partner) { on_pair(position, partner) }
  }
}

// Pairs up two lists of blocks, given the key of each.
pub simd fn links(
  before: [BlockId],
  old_keys: [Key],
  after: [BlockId],
  new_keys: [Key],
  salt: u64,
) -> List<Link> {
  var pairer = Pairer(salt), result = List<Link>()
  pairer.pair_up(old_keys, new_keys, (i, j) => result.push(Link {
    before: before[i],
    after: after[j],
  }))

  result
}

inline fn pair_few(before: [Key], after: [Key], on_pair: fn(u32, u32)) {
  require before.size <= 64, after.size <= few

  var paths = [u32(0); few], signatures = [u32(0); few]
  for position, key in after {
    paths[position] = key.path
    signatures[position] = key.signature
  }

  var free = u16((u32(1) << after.size) - 1), unpaired: u64 = 0
  for position, key in before {
    found = free
      & masks.bitmask_x16(k => paths[k] == key.path)
      & masks.bitmask_x16(k => signatures[k] == key.signature)
    if found == 0 {
      unpaired |= u64(1) << position
    } else {
      free ^= u16(1) << found.trailing_zeros()
      on_pair(u32(position), u32(found.trailing_zeros()))
    }
  }

  while unpaired != 0 and free != 0 {
    position = unpaired.trailing_zeros()
    unpaired &= unpaired - 1
    path = before[position].path
    found = free & masks.bitmask_x16(k => paths[k] == path)
    if found != 0 {
      free ^= u16(1) << found.trailing_zeros()
      on_pair(u32(position), u32(found.trailing_zeros()))
    }
  }
}

// Puts the free items in the table. `mask` has the bits of a signature that count.
simd fn Pairer.index(edit self, items: [Key], mask: u32) {
  @slots.clear()
  @slots.grow_by(3 * items.size + 1, no_item)
  for position, key in reverse items {
    if @next[position] != position {
      @next[position] = replace(edit @slots[@slot_of(items, key, mask)], u32(position))
    }
  }
}

inline fn Pairer.claim_first(edit self, items: [Key], key: Key, mask: u32) -> u32? {
  slot = @slot_of(items, key, mask)
  first = @slots[slot]
  if first == no_item or @next[first] == first { return none }

  next = replace(edit @next[first], first)
  if next != no_item { @slots[slot] = next }
  first
}

// Returns the key's slot, or the empty one where it would go.
inline fn Pairer.slot_of(self, items: [Key], key: Key, mask: u32) -> Int {
  bits = ((u64(key.path) << 32) | (key.signature & mask)) ^ @salt
  var slot = Int(splitmix.mix(bits).mul_high(u64(@slots.size)))
  while @slots[slot] != no_item {
    other = items[@slots[slot]]
    if ((other.path ^ key.path) | ((other.signature ^ key.signature) & mask)) == 0 { break }
    slot = if slot + 1 == @slots.size { 0 } else { slot + 1 }
  }

  slot
}
