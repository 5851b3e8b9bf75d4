import random { Rng }

fn searched_pairs(before: [Key], after: [Key]) -> List<(u32, u32)> {
  var pairs = List<(u32, u32)>()
  for is_exact in [true, false] {
    for i, a in before {
      for j, b in after {
        is_free = pairs.all(pair => pair.0 != i and pair.1 != j)
        if is_free and a.path == b.path and (a == b or not is_exact) {
          pairs.push((u32(i), u32(j)))
        }
      }
    }
  }

  pairs
}

fn any_keys(edit rng: Rng, most: Int) -> List<Key> {
  List.filled_by(rng.below(most), _ => Key {
    path: u32(rng.below(4)),
    signature: u32(rng.below(4)),
  })
}

test "agrees with a search of every pair" (seed: u32, salt: u64) {
  var rng = random.new(seed), pairer = Pairer(salt)
  for most in [80, 20, 40, 5] {
    before = any_keys(edit rng, most)
    after = any_keys(edit rng, most / 2)
    var pairs = List<(u32, u32)>()
    pairer.pair_up(before, after, (i, j) => pairs.push((i, j)))
    expect pairs == searched_pairs(before, after)
  }
}
