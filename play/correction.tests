// Each error is on a clear note.
fn suggest_for(errors: [Duration?]) -> Duration? {
  judgments = errors.map(error => {
    Judgment { note: 0, grade: if error is none { :miss } else { :good }, error }
  })

  suggest(judgments, [true])
}

test "it takes sixteen presses, and misses don't count" {
  errors: List<Duration?> = List.filled(15, some(20ms))
  expect suggest_for(errors + [none]) is none
  expect suggest_for(errors + [some(-130ms)]) == 20ms
}

test "it's the middle one of the sorted errors" (first: [Duration; 16], rest: List<Duration?>) {
  errors = first.map(error => some(error)) + rest
  sorted = errors.filter_map(error => error).sorted()
  expect suggest_for(errors) == sorted[(sorted.size - 1) / 2]
}
