import ./helpers { sketch }

// Each trace has just one call path.
fn way_for(before: Str, after: Str) -> MatchedBy {
  compare_paths(Matching(sketch(before), sketch(after)))[0].matched_by()
}

test "on one thread with as many buffers, sizes never decide between them" {
  expect way_for("a1 a2", "a1 a2") == :order
  expect way_for("a1 a2", each("a2 a1", "a1 a3")) == :rounds
  expect way_for("a1 a2", "a1 >a3 a2") == :step_landmarks
}

test "sizes decide where threads race or a buffer is inserted, unless many were resized" {
  expect way_for("a1 a2", each("a1 @2 a2", "a2 @2 a1")) == :exact_sizes
  expect way_for("a1 a2", each("a1 a3 a2", "a1 @2 a3 a2")) == :landmarks
  expect way_for("a1 a2", each("a2 a3 a4", "a2 @2 a3")) == :rounds

  others = "a1 a9 ".repeat(10)
  expect way_for("{others} a4", "{others} {each("a5 a6", "@2 a5")}") == :checked_landmarks
}
