// Knows which block is at each address.
//
// It's a hash table whose buckets are a cache line each. Allocations and frees come in no pattern
// that a processor could predict, so the usual case does both with the same instructions.
import splitmix
import ./batch { Kind }
import ./trace { BlockId, no_block }

const slot_count = 5
const all_slots: u8 = 0b11111
const max_blocks_per_bucket = 3
const lookahead = 24  // How many events ahead a bucket is fetched.

data Bucket {
  keys: [u64; slot_count] = [0; slot_count],
  ids: [BlockId; slot_count] = [0; slot_count],
  used: u8 = 0,  // A bit for each slot.

  // How many blocks found this bucket full and are in a later one, and a superset of their marks.
  // At this table's load, the odds of 256 passing one bucket are below 2^-300.
  passed: u8 = 0,
  passed_marks: u16 = 0,
}

inline fn mark(key: u64) -> u16 { u16(1) << Int(key & 15) }

inline fn Bucket.slots_with(self, key: u64) -> u8 {
  var slots: u8 = 0
  for slot in 0..slot_count { slots |= u8(@keys[slot] == key) << slot }
  slots & @used
}

pub type LiveBlocks {
  buckets: List<Bucket> = List.filled(1, Bucket {}),
  count: Int = 0,
  salt: u64,             // It's random, so that no trace can be made to crowd one bucket.
  keys: List<u64> = [],  // Scratch space, as `ids` is.
  ids: List<BlockId> = [],
}

pub fn LiveBlocks.new() -> LiveBlocks { LiveBlocks { salt: u64(Random.below(Int.max_value())) } }

// Makes room for `more` blocks. Growing is slow, and a trace's blocks often pile up steadily, so if
// it has to grow, it aims for the size that's needed once `progress` has reached 1.
pub fn LiveBlocks.make_room(edit self, more: Size, progress: F64) {
  needed = (@count + more).ceil_div(max_blocks_per_bucket)
  if needed <= @buckets.size { return }

  // A full step of 4 might leave just a short one, which would cost the most.
  factor = 1.1 / progress
  step = if factor > 4.0 and factor < 16.0 { factor.sqrt() } else { factor.clamp(1.25, 4.0) }
  @grow((F64(needed) * step).to_int() else panic("the table fits in memory"))
}

// Returns the block that each event allocates or frees, or no_block for a free where there's none.
// New blocks are numbered from `first_id`, and need room to have been made. It stops short at an
// allocation whose address is in use.
pub simd fn LiveBlocks.apply(
  edit self,
  kinds: [Kind],
  addresses: [u64],
  first_id: BlockId,
) -> edit [BlockId] {
  // The mix is one to one, so equal keys mean equal addresses.
  salt = @salt
  @keys.grow_to(kinds.size + lookahead, 0)
  edit keys = @keys[..addresses.size]
  for at, address in addresses { keys[at] = splitmix.mix(address ^ salt) }

  @ids.grow_to(kinds.size, no_block)
  (done, gain) = apply_keys(edit @buckets, kinds, @keys, edit @ids[..kinds.size], first_id)
  @count += gain
  @ids[..done]
}

// Returns how many events were done, and how many more blocks the table has.
simd fn apply_keys(
  edit buckets: [Bucket],
  kinds: [Kind],
  keys: [u64],
  edit ids: [BlockId],
  first_id: BlockId,
) -> (Size, Int) {
  require keys.size >= kinds.size + lookahead, ids.size == kinds.size

  var next_id = first_id, misses = 0, done = kinds.size
  for at, kind in kinds {
    buckets.prefetch(home(keys[at + lookahead], buckets.size))
    key = keys[at]
    if_alloc = u32(0) -% u32(kind & 1)  // All ones or all zeros.
    edit bucket = buckets[home(key, buckets.size)]
    found = u32(bucket.slots_with(key))
    choices = (u32(bucket.used ^ all_slots) & if_alloc) | (found & ~if_alloc)
    may_be_in_use = (found | (bucket.passed_marks & mark(key))) & if_alloc
    if choices != 0 and may_be_in_use == 0 {
      slot = choices.trailing_zeros()
      id = (next_id & if_alloc) | (bucket.ids[slot] & ~if_alloc)
      bucket.keys[slot] = key
      bucket.ids[slot] = id
      bucket.used ^= u8(1) << slot
      ids[at] = id
    } else if kind != batch.alloc {
      ids[at] = remove(edit buckets, key)
      misses += Int(ids[at] == no_block)
    } else if find(buckets, key) is none {
      insert(edit buckets, key, next_id)
      ids[at] = next_id
    } else {
      done = at
      break
    }

    next_id += u32(kind & 1)
  }

  allocations = Int(next_id - first_id)
  (done, allocations - (done - allocations - misses))
}

// A larger key never has an earlier home, so growing the table writes it in order.
fn home(key: u64, bucket_count: Size) -> Int { Int(key.mul_high(u64(bucket_count))) }

fn after(index: Int, bucket_count: Size) -> Int {
  if index + 1 == bucket_count { 0 } else { index + 1 }
}

// Returns the index of the bucket that has the key.
fn find(buckets: [Bucket], key: u64) -> Int? {
  var index = home(key, buckets.size)
  for _ in 0..buckets.size {
    if buckets[index].slots_with(key) != 0 { return index }
    if buckets[index].passed_marks & mark(key) == 0 { break }
    index = after(index, buckets.size)
  }

  none
}

fn insert(edit buckets: [Bucket], key: u64, id: BlockId) {
  var index = home(key, buckets.size)
  while buckets[index].used == all_slots {
    buckets[index].passed += 1
    buckets[index].passed_marks |= mark(key)
    index = after(index, buckets.size)
  }

  edit bucket = buckets[index]
  slot = (~bucket.used).trailing_zeros()
  bucket.keys[slot] = key
  bucket.ids[slot] = id
  bucket.used |= u8(1) << slot
}

fn remove(edit buckets: [Bucket], key: u64) -> BlockId {
  holder = find(buckets, key) else return no_block
  var index = home(key, buckets.size)
  while index != holder {
    buckets[index].passed -= 1
    if buckets[index].passed == 0 { buckets[index].passed_marks = 0 }
    index = after(index, buckets.size)
  }

  edit bucket = buckets[holder]
  slots = bucket.slots_with(key)
  bucket.used ^= slots
  bucket.ids[slots.trailing_zeros()]
}

simd fn LiveBlocks.grow(edit self, bucket_count: Int) {
  var buckets = List.filled(bucket_count, Bucket {})
  for bucket in @buckets {
    buckets.prefetch(home(bucket.keys[0], bucket_count) + 32)
    var slots = bucket.used
    while slots != 0 {
      slot = slots.trailing_zeros()
      insert(edit buckets, bucket.keys[slot], bucket.ids[slot])
      slots &= slots - 1
    }
  }

  @buckets = buckets
}
