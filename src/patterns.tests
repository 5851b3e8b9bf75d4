fn match_paths(texts: [Text], paths: [Text]) -> List<Bool> {
  (Patterns.parse(texts) else panic("they're patterns")).match_paths(paths)
}

test "a call path matches if a pattern matches one of its frames in full" {
  paths: List<Text> = ["a;b", "b;a", "c;a;c", "ab", " a", "b", "?"]
  expect match_paths(["a"], paths) == [true, true, true, false, false, false, false]
  expect match_paths(["?", "a*b"], paths) == [false, false, false, true, false, false, true]
}

test "* matches an empty frame" { expect match_paths(["*"], ["", ";"]) == [true, true] }

test "each call path gets its own answer, whichever part it's in" {
  count = each(0, paths_per_part, 2 * paths_per_part + 1)
  paths = List.filled_by(count, at => "main;f{at % 7};g{at}")
  expect match_paths(["f3", "g*8"], paths)
    == List.filled_by(count, at => at % 7 == 3 or at % 10 == 8)
}
