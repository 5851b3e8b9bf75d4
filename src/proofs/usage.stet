// How each event changes the bytes that are held at a point.
part of usage

// Whether the blocks before `now` have been allocated, and nothing later has been noted.
spec fn has_reached(freed: [Point], now: Int) -> Bool {
  0 <= now <= freed.size < never_freed
    and (every id in 0..now { freed[id] <= now or freed[id] == never_freed })
    and (every id in now..freed.size { freed[id] == 0 })
}

proof fn allocating(sizes: Packed<u16>, was: [Point], freed: [Point], id: Int) {
  require has_reached(was, id), id < was.size, freed == was.with_item_at(id, never_freed)
  claim has_reached(freed, id + 1)
  claim every point in 0..id + 1 { held_at(sizes, freed, point) == held_at(sizes, was, point) }

  claim held_at(sizes, freed, id + 1) == held_at(sizes, freed, never_freed)
  claim held_at(sizes, freed, never_freed) == held_at(sizes, was, never_freed) + sizes.at(id)

  one_life_changes(sizes, was, freed, id, never_freed)
}

proof fn freeing(sizes: Packed<u16>, was: [Point], freed: [Point], id: Int, now: Point) {
  require has_reached(was, now), was.get(id) == never_freed, freed == was.with_item_at(id, now)
  claim has_reached(freed, now) and id < now
  claim every point in 0..now + 1 { held_at(sizes, freed, point) == held_at(sizes, was, point) }

  claim held_at(sizes, freed, never_freed) == held_at(sizes, was, never_freed) - sizes.at(id)

  one_life_changes(sizes, was, freed, id, never_freed)
}

proof fn added_blocks_hold_nothing(
  sizes: Packed<u16>,
  freed: [Point],
  more_sizes: Packed<u16>,
  more_freed: [Point],
) {
  require freed.size <= more_freed.size
  require every id in 0..freed.size {
    more_freed[id] == freed[id] and more_sizes.at(id) == sizes.at(id)
  }

  require every id in freed.size..more_freed.size { more_freed[id] == 0 }
  claim every point in 0..never_freed + 1 {
    held_at(more_sizes, more_freed, point) == held_at(sizes, freed, point)
  } by {
    unfold held_at(more_sizes, more_freed, point)
    range_list_join(0, freed.size, more_freed.size)
    sum_same(
      range_list(0, freed.size),
      id => block_held_at(sizes, freed, id, point),
      id => block_held_at(more_sizes, more_freed, id, point),
    )
  }
}

proof fn one_life_changes(sizes: Packed<u16>, was: [Point], now: [Point], id: Int, point: Int) {
  require 0 <= id < was.size == now.size, every i in 0..was.size { i == id or now[i] == was[i] }
  claim held_at(sizes, now, point) - block_held_at(sizes, now, id, point)
    == held_at(sizes, was, point) - block_held_at(sizes, was, id, point)

  sum_differs_at(
    range_list(0, was.size),
    id,
    i => block_held_at(sizes, now, i, point),
    i => block_held_at(sizes, was, i, point),
  )
}
