// Each letter is a call path.
fn allocations_of(letters: Str) -> List<Allocation> {
  List.filled_by(letters.size, at => Allocation { block: BlockId(at), path: letters[at] })
}

// Returns the rounds of `letters`, when it's folded together with `other`.
fn folded(letters: Str, other: Str) -> Text {
  var folder = Folder(256), rounds = List<Text>()
  _ = folder.find_inner_loops(allocations_of(letters), allocations_of(other))
  for letter in letters.chars {
    if folder.is_head(u32(Int(letter))) { rounds.push("") }
    if edit rounds.last() is some(round) { round.push_char(letter) }
  }

  rounds.join(" ")
}

test "only the outermost loop is folded, and its rounds may differ" {
  expect folded("saxxbacaxbe", "saxbce") == "axxb ac axbe"
}

test "one loop may follow another" { expect folded("ababmcdcd", "abmcd") == "ab abm cd cd" }

test "a single round is folded if the other side repeats it" {
  expect folded("sab", "sabab") == "ab" and folded("sab", "sab") == ""
}

test "a call path that only one side has isn't a head" {
  expect folded("nabnab", "abab") == "abn ab"
}

test "the same head is chosen whichever side is the old one" {
  expect folded("abab", "baba") == "ab ab" and folded("baba", "abab") == "ab a"
}
