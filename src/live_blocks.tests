import random

test "agrees with a Map, in batches of any size" (seed: u32) {
  var rng = random.new(seed), live = LiveBlocks(), model = Map<u64, BlockId>(), next_id: BlockId = 0
  for _ in 0..200 {
    var kinds = List<Kind>(), addresses = List<u64>(), expected = List<BlockId>()
    first_id = next_id
    for _ in 0..rng.below(12) {
      address = u64(rng.below(300)) << (8 * (seed % 7))
      is_alloc = rng.chance(if model.has(address) { 0.02 } else { 0.9 })
      kinds.push(if is_alloc { batch.alloc } else { 2 * u8(rng.below(2)) })
      addresses.push(address)
      if is_alloc and model.has(address) { break }

      if is_alloc {
        model[address] = next_id
        expected.push(next_id)
        next_id += 1
      } else {
        expected.push(model.swap_remove(address) else no_block)
      }
    }

    live.make_room(kinds.count(kind => kind == batch.alloc), rng.float())
    expect live.apply(kinds, addresses, first_id) == expected
    expect live.count == model.size
  }
}
