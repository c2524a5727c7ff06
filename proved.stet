// The claims that are about several calls of a Judge. The package's users can't import this file.

import ./rhythm { Chart, Delays, Judge, Judgment, Rules, View }

// A function that takes a closure is only checked where it's called, so this runs a whole frame. It
// returns how many things there are to draw.
pub fn run_frame(edit judge: Judge, time: Duration, contacts: u32, view: View) -> Int {
  claim never allocates

  var sprites = 0
  judge.scan(time, contacts)
  while judge.next_judgment() is not none { sprites += 1 }
  judge.each_arrow(time, view, _ => { sprites += 1 })
  sprites
}

// The calls that can change a Judge during a song. Drawing only reads it.
pub type Call = scan(Duration, u32) | next_judgment

// Plays any chart with any calls, stale scans included, and returns all that `next_judgment` gave.
pub fn play_song(
  chart: Chart,
  delays: Delays,
  rules: Rules,
  calls: [Call],
  end: Duration,
) -> List<Judgment> {
  // Each of the chart's notes comes out exactly once, and nothing else does.
  claim if succeeds {
    result.size == chart.notes.size
      and every note in 0..chart.notes.size { result.count(judgment => judgment.note == note) == 1 }
  }

  var judge = Judge(chart, delays, rules), shown = List<Judgment>()
  for call in calls {
    // What has been shown is the start of the scoreboard, which has no note twice.
    invariant judge.has_reported(shown) and judge.note_count() == chart.notes.size

    match call {
      :scan(time, contacts) => judge.scan(time, contacts) catch _ {}
      :next_judgment => if judge.next_judgment() is some(judgment) { shown.push(judgment) }
    }
  }

  judge.finish(end)
  while judge.next_judgment() is some(judgment) {
    invariant judge.has_reported(shown) and judge.note_count() == chart.notes.size

    shown.push(judgment)
  }

  prove shown == judge.judgments() and judge.is_finished()
  shown
}

// Plays a song twice. One judge gets every call, and the other only the steps, which are the scans
// in which a contact changed. So two games that pass on the same steps agree with each other,
// however often either scans in between or asks for grades.
pub fn only_the_steps_matter(
  chart: Chart,
  delays: Delays,
  rules: Rules,
  calls: [Call],
  end: Duration,
) -> Bool {
  claim if succeeds { result }

  var game = Judge(chart, delays, rules), steps_only = copy game, previous: u32 = 0
  for call in calls {
    invariant game.is_ahead_of(steps_only) and game.contacts() == previous

    match call {
      :scan(time, contacts) => {
        game.scan(time, contacts) catch _ { continue }
        if contacts != previous {
          steps_only.scan(time, contacts) catch _ { return false }
        }

        previous = contacts
      }
      :next_judgment => _ = game.next_judgment()
    }
  }

  game.finish(end)
  steps_only.finish(end) catch _ { return false }
  game.judgments() == steps_only.judgments() and game.score() == steps_only.score()
}
