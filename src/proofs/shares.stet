// The tallies reach a new block either through its partner or as one that isn't taken. These lemmas
// show that the two ways cover each block once.
part of shares

// What the first `count` blocks hold at the peak.
spec fn held_by_first(trace: Trace, count: Int) -> Int {
  range_list(0, count).sum(id => trace.held(id))
}

spec fn is_listed(partners: [BlockId], id: Int) -> Bool {
  any partner in partners { partner == id }
}

// The same, of just those that are among the partners.
spec fn held_if_listed(trace: Trace, partners: [BlockId], count: Int) -> Int {
  range_list(0, count).sum(id => if is_listed(partners, id) { trace.held(id) } else { 0 })
}

proof fn old_blocks_and_partners(before: Trace, after: Trace, partners: [BlockId], count: Int) {
  require 0 <= count <= partners.size
  claim Share.whole.of_old_blocks(before, after, partners, count)
    == partners[..count].sum(partner => after.held(partner)) - held_by_first(before, count)

  if count > 0 { old_blocks_and_partners(before, after, partners, count - 1) }
}

proof fn partners_are_counted_once(after: Trace, partners: [BlockId]) {
  require every id, partner in partners {
    every other in 0..id { partner == no_block or partners[other] != partner }
  }

  claim partners.sum(partner => after.held(partner))
    == held_if_listed(after, partners, after.block_count())

  if partners.last() is some(last) {
    earlier = partners[..partners.size - 1]
    partners_are_counted_once(after, earlier)
    one_more_partner(after, partners, after.block_count())
  }
}

proof fn one_more_partner(after: Trace, partners: [BlockId], count: Int) {
  require partners.size > 0, 0 <= count < no_block

  spec last = partners[partners.size - 1]
  spec earlier = partners[..partners.size - 1]

  require last == no_block or not is_listed(earlier, last)

  claim held_if_listed(after, partners, count)
    == held_if_listed(after, earlier, count) + if last < count { after.held(last) } else { 0 }

  if count > 0 { one_more_partner(after, partners, count - 1) }
}

proof fn new_blocks_without_partners(matching: Matching, count: Int) {
  require 0 <= count < no_block
  claim Share.whole.of_new_blocks(matching, count)
    == held_by_first(matching.after, count)
      - held_if_listed(matching.after, matching.partners, count)

  if count > 0 { new_blocks_without_partners(matching, count - 1) }
}
