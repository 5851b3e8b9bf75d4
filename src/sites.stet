// Sorts a trace's blocks into sites as they're allocated.
import hint
import ./trace { BlockId, PathId, Site, ThreadId }

const guess_bits = 16

pub type Sites {
  pub readonly list: List<Site> = [],
  numbers: Map<(PathId, ThreadId), u32> = Map(),
  guesses: List<u32> = List.filled(1 << guess_bits, 0),  // These save most lookups in the Map.
}

pub fn Sites.new() -> Sites { Sites {} }

// Returns the position of the block's site in the list.
pub inline fn Sites.add(edit self, id: BlockId, path: PathId, thread: ThreadId) -> u32 {
  // A call path's threads are side by side.
  slot = ((path *% 0x9e37_79b9) >> (32 - guess_bits)) ^ u16.wrap(thread)
  var number = @guesses[slot]
  if not (@list.get(number) is some(guess) and guess.path == path and guess.thread == thread) {
    number = @look_up(id, path, thread)
    @guesses[slot] = number
  }

  edit site = @list[number]
  site.count += 1
  site.last = id
  number
}

fn Sites.look_up(edit self, id: BlockId, path: PathId, thread: ThreadId) -> u32 {
  hint.no_inline()
  number = @numbers.get_or_insert((path, thread), u32(@list.size))
  if number == @list.size {
    @list.push(Site { path, thread, count: 0, first: id, last: id })
  }

  number
}

test "sites that share a guess stay apart" {
  var sites = Sites()
  threads: [ThreadId; 4] = [1, 1 + (1 << guess_bits), 1, 1]
  expect List.filled_by(4, id => sites.add(BlockId(id), 7, threads[id])) == [0, 1, 0, 0]
  expect sites.list[0] == Site { path: 7, thread: 1, count: 3, first: 0, last: 3 }
}
