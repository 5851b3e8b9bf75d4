// Sorts a trace's blocks into sites as they're allocated.
import ./trace { BlockId, PathId, Site, ThreadId }

const max_grid_size = 1 << 20
const unknown: u32 = 0xffff_ffff

pub type Sites {
  pub readonly list: List<Site> = [],
  numbers: Map<(PathId, ThreadId), u32> = Map(),

  // This saves a lookup in the Map, for as many call paths as it has room for. Each has a row, with
  // a column for each thread.
  grid: List<u32> = [],
  columns: Size = 1,
}

pub fn Sites.new() -> Sites { Sites {} }

// Call this before `add` is given a new call path or thread.
pub fn Sites.make_room(edit self, path_count: Size, thread_count: Size) {
  while @columns < thread_count {
    @columns *= 2
    @grid.clear()
  }

  @grid.grow_to(min(path_count * @columns, max_grid_size), unknown)
}

// Adds blocks that are numbered from `first_id`, and puts their sites' positions in `numbers`.
pub simd fn Sites.add(
  edit self,
  first_id: BlockId,
  paths: [PathId],
  threads: [ThreadId],
  edit numbers: [u32],
) {
  require paths.size == numbers.size, threads.size == numbers.size

  // A rare site misses the cache in each loop. Short loops let the processor overlap those misses.
  columns = u32(@columns)
  for index, edit number in numbers {
    cell = u64(paths[index]) * columns + threads[index]
    number = if cell < @grid.size { @grid[Int(cell)] } else { unknown }
  }

  for index, edit number in numbers {
    id = BlockId(first_id + index)
    if number == unknown { number = @look_up(id, paths[index], threads[index]) }
    edit site = @list[number]
    site.count += 1
    site.last = id
  }
}

pub inline fn Sites.count_later_step(edit self, number: Int) { @list[number].later_steps += 1 }

fn Sites.look_up(edit self, id: BlockId, path: PathId, thread: ThreadId) -> u32 {
  number = @numbers.get_or_insert((path, thread), u32(@list.size))
  if number == @list.size {
    @list.push(Site { path, thread, count: 0, first: id, last: id })
  }

  if edit @grid.get(path * @columns + thread) is some(cell) { cell = number }
  number
}

test "a site is found again as the grid widens, and beyond its end" {
  var sites = Sites(), id: BlockId = 0
  for thread_count in [2, 2, 3, max_grid_size / 2, max_grid_size / 2] {
    var numbers = [u32(9); 4]
    sites.make_room(8, thread_count)
    sites.add(id, [7, 0, 7, 7], [1, 1, 0, 1], edit numbers)
    expect numbers == [0, 1, 2, 0]
    id += 4
  }

  expect sites.list[0] == Site { path: 7, thread: 1, count: 10, first: 0, last: 19 }
}
