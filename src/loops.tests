// Each letter is a call path.
fn steps_of(letters: Str) -> List<Step> {
  List.filled_by(letters.size, at => Step { block: BlockId(at), path: letters[at] })
}

fn letters_of(round: Round) -> Text {
  ([round.head].list() + round.body).map(step => "{Char(u8(step.path))}").join("")
}

// Returns the rounds of `letters`, when it's folded together with `other`.
fn folded(letters: Str, other: Str) -> Text {
  before = steps_of(letters)
  after = steps_of(other)
  var folder = Folder(256)
  folder.find_loops([before[..]], [after[..]])
  folder.rounds([before[..]]).map(letters_of).join(" ")
}

test "only the outermost loop is folded, and its rounds may differ" {
  expect folded("saxxbacaxbe", "saxbce") == "axxb ac axbe"
}

test "one loop may follow another" { expect folded("ababmcdcd", "abmcd") == "ab abm cd cd" }

test "a single round is folded if the other side repeats it" {
  expect folded("sab", "sabab") == "ab" and folded("sab", "sab") == ""
}

test "a call path that only one side has isn't a head" {
  expect folded("nabnab", "abab") == "abn ab"
}

test "a thread is joined to one that began alike and has finished" {
  steps = steps_of("aaxxabx")
  threads: List<List<Step>> = [
    [steps[0], steps[2]],
    [steps[1], steps[6]],
    [],
    [steps[4]],
    [steps[5]],
  ]
  joined = join_successive_threads(threads)
  expect joined.map(thread => thread.map(step => step.block)) == [[0, 2, 4], [1, 6], [5]]
}

test "the same head is chosen whichever side is the old one" {
  expect folded("abab", "baba") == "ab ab" and folded("baba", "abab") == "ab a"
}
