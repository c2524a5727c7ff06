// The claims that are about several calls of a Judge. The package's users can't import this file.

import ./play/contacts { is_closed }
import ./play/pad { Pad }
import ./play/proofs/lags {
  Lags, a_scan_keeps_to_the_lags, has_the_notes_of, running_out_keeps_to_the_lags,
  the_median_is_one_of_the_lags,
}
import ./play/proofs/lifts {
  Lift, a_scan_keeps_the_account, accounts_for, for_good, is_graded_by,
  running_out_closes_the_account, with_lift,
}
import ./rhythm { Chart, Delays, Judge, Judgment, Rules, Stakes, Timeline, View }

// A function that takes a closure is only checked where it's called, so this runs a whole frame. It
// returns how many things there are to draw.
pub fn run_frame(edit judge: Judge, time: Duration, contacts: u32, view: View) -> Int {
  claim never allocates

  var sprites = 0
  judge.scan(time, contacts)
  while judge.next_judgment() is not none { sprites += 1 }
  while judge.next_exploded_mine() is not none { sprites += 1 }
  judge.each_arrow(time, view, _ => { sprites += 1 })
  judge.each_mine(time, view, _ => { sprites += 1 })
  sprites
}

// The calls that can change a Judge during a song. Drawing only reads it.
pub type Call = scan(Duration, u32) | next_judgment | next_exploded_mine

// Plays any chart with any calls, stale scans included, and returns all that `next_judgment` gave.
pub fn play_song(
  chart: Chart,
  delays: Delays,
  rules: Rules,
  stakes: Stakes,
  calls: [Call],
  end: Duration,
) -> List<Judgment> {
  // Each of the chart's notes comes out exactly once, and nothing else does.
  claim if succeeds {
    result.size == chart.notes.size
      and every note in 0..chart.notes.size { result.count(judgment => judgment.note == note) == 1 }
  }

  var judge = Judge(chart, delays, rules, stakes), shown = List<Judgment>()
  for call in calls {
    // What has been shown is the start of the scoreboard, which has no note twice.
    invariant judge.has_reported(shown) and judge.note_count() == chart.notes.size

    match call {
      :scan(time, contacts) => judge.scan(time, contacts) catch _ {}
      :next_judgment => if judge.next_judgment() is some(judgment) { shown.push(judgment) }
      :next_exploded_mine => _ = judge.next_exploded_mine()
    }
  }

  judge.finish(end)
  while judge.next_judgment() is some(judgment) {
    invariant judge.has_reported(shown) and judge.note_count() == chart.notes.size

    shown.push(judgment)
  }

  prove shown == judge.judgments() and judge.is_finished()
  shown
}

// Plays a song twice. One judge gets every call, and the other only the steps, which are the scans
// in which a contact changed. So two games that pass on the same steps agree with each other,
// however often either scans in between or asks for grades and mines.
pub fn only_the_steps_matter(
  chart: Chart,
  delays: Delays,
  rules: Rules,
  stakes: Stakes,
  calls: [Call],
  end: Duration,
) -> Bool {
  claim if succeeds { result }

  var game = Judge(chart, delays, rules, stakes), steps_only = copy game, previous: u32 = 0
  for call in calls {
    invariant game.is_ahead_of(steps_only) and game.contacts() == previous

    match call {
      :scan(time, contacts) => {
        spec before = game
        game.scan(time, contacts) catch _ { continue }
        if contacts != previous {
          steps_only.scan(time, contacts) catch _ { return false }

          // A step brings the two level.
          prove identical(game.current_stage(), steps_only.current_stage())
        }

        // Any other scan only takes the game further ahead.
        prove contacts != previous or (game.is_ahead_of(before) and before.is_ahead_of(steps_only))
        previous = contacts
      }
      :next_judgment => _ = game.next_judgment()
      :next_exploded_mine => _ = game.next_exploded_mine()
    }
  }

  game.finish(end)
  steps_only.finish(end) catch _ { return false }

  // All that's compared below is read from the stage.
  prove identical(game.current_stage(), steps_only.current_stage())
  game.judgments() == steps_only.judgments()
    and game.score() == steps_only.score()
    and game.exploded_mines() == steps_only.exploded_mines()
    and game.life() == steps_only.life()
    and game.combo() == steps_only.combo()
    and game.best_combo() == steps_only.best_combo()
    and game.strays() == steps_only.strays()
    and game.failed_at() == steps_only.failed_at()
}

pub data Scan { time: Duration, contacts: u32 }

// Plays a song twice, to its end or partway. The second time, it has no mines and any other stakes,
// such as those where nothing costs life.
pub fn mines_and_life_change_no_grade(
  chart: Chart,
  delays: Delays,
  rules: Rules,
  stakes: Stakes,
  other_stakes: Stakes,
  scans: [Scan],
  end: Duration?,
) -> Bool {
  claim if succeeds { result }

  var mined = Judge(chart, delays, rules, stakes)
  var bare = Judge(Chart { ..chart, mines: [] }, delays, rules, other_stakes)
  for scan in scans {
    invariant mined.has_the_same_notes_as(bare)

    mined.scan(scan.time, scan.contacts)
    bare.scan(scan.time, scan.contacts) catch _ { return false }
  }

  if end is some(time) {
    mined.finish(time)
    bare.finish(time) catch _ { return false }
  }

  mined.judgments() == bare.judgments()
    and mined.score() == bare.score()
    and mined.suggested_correction() == bare.suggested_correction()
}

// Plays any chart to its end, and returns the judge.
pub fn one_grace_in_all(
  chart: Chart,
  delays: Delays,
  rules: Rules,
  stakes: Stakes,
  scans: [Scan],
  end: Duration,
  lane: Size,
) -> Judge {
  require lane < chart.lane_count

  spec lifts = lifts_in(scans, lane, delays, rules)
  spec last_pad = pad_after(scans, lane, delays).after_scan(end - delays.sound, false)

  claim if succeeds { has_the_notes_of(result.playfield(), chart, result.timeline) }

  // Only the total matters, so several lifts buy no more time than one, and a bounce costs nothing.
  claim if succeeds {
    all_lifts = with_lift(lifts, last_pad, for_good(), rules)
    is_graded_by(all_lifts, result.playfield().lanes[lane], rules)
  }

  var judge = Judge(chart, delays, rules, stakes)
  for index, scan in scans {
    invariant judge.playfield().lanes[lane].pad == pad_after(scans[..index], lane, delays)
    invariant accounts_for(
      lifts_in(scans[..index], lane, delays, rules),
      judge.playfield().lanes[lane],
      judge.latest_tick(),
      rules,
    )

    spec before = judge
    judge.scan(scan.time, scan.contacts)
    proof a_scan_keeps_the_account(
      lifts_in(scans[..index], lane, delays, rules),
      before.playfield().lanes[lane],
      judge.playfield().lanes[lane],
      before.latest_tick(),
      scan.time - delays.sound,
      is_closed(scan.contacts, lane),
      rules,
    )
  }

  spec before = judge
  spec now = end - delays.sound
  judge.finish(end)
  spec stepped_off = before.stage_after(end, 0).field
  proof a_scan_keeps_the_account(
    lifts,
    before.playfield().lanes[lane],
    stepped_off.lanes[lane],
    before.latest_tick(),
    now,
    false,
    rules,
  )
  proof running_out_closes_the_account(
    lifts,
    stepped_off.lanes[lane],
    judge.playfield().lanes[lane],
    now.micros(),
    rules,
  )

  judge
}

// Plays any chart, to its end or partway, and returns the correction.
pub fn correction_after(
  chart: Chart,
  delays: Delays,
  rules: Rules,
  stakes: Stakes,
  scans: [Scan],
  end: Duration?,
  lags: Lags,
) -> Duration? {
  // It's between the least and the most that the player was out by. So one who is always late is
  // never told that they're early, or the other way round.
  claim if succeeds and result is some(correction) {
    if is_played_with(lags, scans, chart, Timeline(chart), delays, rules) {
      lags.has(correction.micros())
    }
  }

  var judge = Judge(chart, delays, rules, stakes)
  spec timeline = judge.timeline
  spec keeps_to_lags = is_played_with(lags, scans, chart, timeline, delays, rules)
  for index, scan in scans {
    invariant judge.is_set_to(delays, rules)
      and has_the_notes_of(judge.playfield(), chart, timeline)
    invariant every number, lane in judge.playfield().lanes {
      lane.pad == pad_after(scans[..index], number, delays)
    }

    invariant if keeps_to_lags {
      every lane in judge.playfield().lanes { lags.cover(lane) }
    }

    spec before = judge.playfield()
    spec now = scan.time - delays.sound
    judge.scan(scan.time, scan.contacts)
    prove if keeps_to_lags {
      every lane in judge.playfield().lanes { lags.cover(lane) }
    } by {
      a_scan_keeps_to_the_lags(lags, before, judge.playfield(), now, chart, timeline)
    }
  }

  if end is some(time) {
    spec unfinished = judge
    judge.finish(time)
    spec before = unfinished.playfield()
    spec stepped_off = unfinished.stage_after(time, 0).field
    prove if keeps_to_lags {
      every lane in judge.playfield().lanes { lags.cover(lane) }
    } by {
      a_scan_keeps_to_the_lags(lags, before, stepped_off, time - delays.sound, chart, timeline)
      running_out_keeps_to_the_lags(lags, stepped_off, judge.playfield())
    }
  }

  correction = try judge.suggested_correction()
  prove if keeps_to_lags { lags.has(correction.micros()) } by {
    the_median_is_one_of_the_lags(
      lags,
      correction,
      judge.playfield(),
      judge.clear_notes(),
      chart,
      timeline,
    )
  }

  correction
}

// The lags are under the limit, and each press is out from a note of its lane by one of them. A
// contact may bounce at any time.
spec fn is_played_with(
  lags: Lags,
  scans: [Scan],
  chart: Chart,
  timeline: Timeline,
  delays: Delays,
  rules: Rules,
) -> Bool {
  lags.are_under_the_limit(rules) and every index, scan in scans {
    now = scan.time - delays.sound
    every lane in 0..chart.lane_count {
      pad = pad_after(scans[..index], lane, delays)
      if is_closed(scan.contacts, lane) and pad.is_at_rest(now, rules.bounce) {
        lags.explain(now, lane, chart, timeline)
      }
    }
  }
}

spec fn pad_after(scans: [Scan], lane: Int, delays: Delays) -> Pad {
  last = scans.last() else return :untouched
  before = pad_after(scans[..scans.size - 1], lane, delays)
  before.after_scan(last.time - delays.sound, is_closed(last.contacts, lane))
}

// The lifts of a lane's pad that have come back down.
spec fn lifts_in(scans: [Scan], lane: Int, delays: Delays, rules: Rules) -> [Lift] {
  last = scans.last() else return []
  earlier = scans[..scans.size - 1]
  lifts = lifts_in(earlier, lane, delays, rules)
  if not is_closed(last.contacts, lane) { return lifts }
  with_lift(lifts, pad_after(earlier, lane, delays), (last.time - delays.sound).micros(), rules)
}
