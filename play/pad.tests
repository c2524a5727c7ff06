// Each character is a millisecond's scan, and # is a closed contact.
fn press_times(scans: Str) -> List<Int> {
  var pad = Pad.untouched, times = List<Int>()
  for ms, mark in scans.bytes {
    if mark != '#' {
      pad.open(ms * 1ms)
    } else if pad is not :down(_) {
      if pad.bouncing_since(ms * 1ms, 3ms) is none { times.push(ms) }
      pad.close(ms * 1ms)
    }
  }

  times
}

test "a step counts once, at its first edge, however it bounces" {
  expect press_times("..######..") == [2]
  expect press_times("..#.#..########") == [2]
  expect press_times("########.#..#...#......") == [0]
  expect press_times("########...########") == [0]
}

test "a contact that has been open for longer than a bounce can be pressed again" {
  expect press_times("##....##....#") == [0, 6, 12]
}
