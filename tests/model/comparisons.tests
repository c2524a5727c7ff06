// Plays random songs through the real judge, and compares it with the plain one.

import random
import rhythm { Arrow, Judge, Judgment, MineMarker, Rules, View }
import ./plain_judge {
  Reading, Song, plain_arrows, plain_judgments, plain_mines, plain_reading, plain_run,
  plain_verdicts,
}
import ./songs { chattering_song, random_delays, random_song, song_twelfths }
import ./track { random_track }

fn reading_of(judge: Judge) -> Reading {
  Reading {
    life: judge.life(),
    combo: judge.combo(),
    best_combo: judge.best_combo(),
    strays: judge.strays(),
    failed_at: judge.failed_at(),
    exploded: judge.exploded_mines(),
  }
}

// Passes on each change of the contacts. Each frame also scans the pads, and draws the arrows.
fn real_judge(song: Song, frame_ticks: Int) -> Judge {
  var judge = Judge(song.chart, song.delays, song.rules, song.stakes), previous: u32 = 0
  for tick, contacts in song.contacts {
    time = tick * 1us + song.delays.sound
    if contacts != previous { judge.scan(time, contacts) }
    previous = contacts
    if tick % frame_ticks == 0 {
      judge.scan(time, contacts)
      judge.each_arrow(time, View {}, _ => {})
    }
  }

  judge.finish(song.contacts.size * 1us + song.delays.sound)
  judge
}

test "the judge gives the plain one's grades, in its order, at any display rate" (seed: u64) {
  var rng = random.new(seed)
  song = random_song(edit rng)
  expected = plain_judgments(song)
  for frame_ticks in [1, 2, 7, 33, 1000] {
    judge = real_judge(song, frame_ticks)
    expect judge.judgments() == expected
    expect judge.score() == expected.sum(judgment => judgment.grade.points)
  }
}

test "each note gets exactly one grade, and each hit has a press of its own" (seed: u64) {
  var rng = random.new(seed)
  song = random_song(edit rng)
  judge = real_judge(song, 16)
  graded = judge.judgments().map(judgment => judgment.note)
  expect graded.sorted() == List.filled_by(song.spans.size, note => note)

  var presses = Set<(Int, Int)>()
  for judgment in judge.judgments() {
    error = judgment.error else continue
    span = song.spans[judgment.note]
    tick = span.start + error.micros()
    expect song.is_closed(span.lane, tick) and not song.is_closed(span.lane, tick - 1)
    expect not presses.has((span.lane, tick))
    presses.add((span.lane, tick))
  }
}

test "the grace changes no note's error, and no grade except by dropping a hold" (seed: u64) {
  var rng = random.new(seed)
  song = random_song(edit rng)
  endless = real_judge(Song { ..song, rules: Rules { ..song.rules, hold_grace: 1h } }, 16)
  by_note = endless.judgments().sorted_by(judgment => judgment.note)
  for judgment in real_judge(song, 16).judgments() {
    span = song.spans[judgment.note]
    if judgment.grade is :dropped {
      expect span.start < span.end and judgment.error == by_note[judgment.note].error
    } else {
      expect judgment == by_note[judgment.note]
    }
  }
}

test "each frame has the plain judge's new grades, score and arrows" (seed: u64) {
  var rng = random.new(seed)
  song = random_song(edit rng)
  view = View { ahead: F64(rng.below(12)) / 4.0, behind: F64(rng.below(6)) / 4.0 }
  verdicts = plain_verdicts(song)
  fates = plain_run(song).fates
  var judge = Judge(song.chart, song.delays, song.rules, song.stakes), shown = List<Judgment>()
  for tick, contacts in song.contacts {
    time = tick * 1us + song.delays.sound
    judge.scan(time, contacts)
    if rng.chance(0.5) { continue }  // The frames are uneven.

    while judge.next_judgment() is some(judgment) { shown.push(judgment) }
    known = verdicts.filter(verdict => verdict.known_at <= tick)
    expect shown == known.map(verdict => verdict.judgment)
    expect judge.score() == shown.sum(judgment => judgment.grade.points)
    are_mines_over = fates.all((_, fate) => fate.known_at <= tick)
    expect judge.is_finished() == (shown.size == song.spans.size and are_mines_over)

    beat = judge.timeline.beat_at(tick * 1us + song.delays.screen)
    var drawn = List<Arrow>()
    judge.each_arrow(time, view, arrow => drawn.push(arrow))
    expect drawn == plain_arrows(song, verdicts, tick, beat, view)
  }
}

test "the same steps give the plain judge's mines, life and combos at any display rate" (
  seed: u64,
) {
  var rng = random.new(seed)
  song = random_song(edit rng)
  expected = plain_reading(song, plain_run(song).events)
  for frame_ticks in [1, 2, 7, 33, 1000] {
    expect reading_of(real_judge(song, frame_ticks)) == expected
  }
}

test "each frame has the plain judge's life, combos and mines" (seed: u64) {
  var rng = random.new(seed)
  song = random_song(edit rng)
  view = View { ahead: F64(rng.below(12)) / 4.0, behind: F64(rng.below(6)) / 4.0 }
  run = plain_run(song)
  var judge = Judge(song.chart, song.delays, song.rules, song.stakes), told = List<Size>()
  for tick, contacts in song.contacts {
    time = tick * 1us + song.delays.sound
    judge.scan(time, contacts)
    if rng.chance(0.5) { continue }

    while judge.next_exploded_mine() is some(mine) { told.push(mine) }
    expected = plain_reading(song, run.events, tick)
    expect reading_of(judge) == expected and told == expected.exploded

    beat = judge.timeline.beat_at(tick * 1us + song.delays.screen)
    var drawn = List<MineMarker>()
    judge.each_mine(time, view, marker => drawn.push(marker))
    expect drawn == plain_mines(song, run, tick, beat, view)
  }
}

test "chattering pads give the plain judge's grades, life and combos at any display rate" (
  seed: u64,
) {
  var rng = random.new(seed)
  song = chattering_song(edit rng)
  judgments = plain_judgments(song)
  reading = plain_reading(song, plain_run(song).events)
  for frame_ticks in [1, 2, 7, 33, 1000] {
    judge = real_judge(song, frame_ticks)
    expect judge.judgments() == judgments and reading_of(judge) == reading
  }
}

test "each scan of chattering pads reports and counts just what the plain judge does" (seed: u64) {
  var rng = random.new(seed)
  song = chattering_song(edit rng)
  verdicts = plain_verdicts(song)
  events = plain_run(song).events
  var judge = Judge(song.chart, song.delays, song.rules, song.stakes), previous: u32 = 0
  for tick, contacts in song.contacts {
    if contacts == previous and rng.chance(0.5) { continue }
    previous = contacts
    judge.scan(tick * 1us + song.delays.sound, contacts)
    known = verdicts.filter(verdict => verdict.known_at <= tick)
    expect judge.judgments() == known.map(verdict => verdict.judgment)
    expect reading_of(judge) == plain_reading(song, events, tick)
  }
}

test "each beat is seen at the targets within a tick of when it's heard" (seed: u64) {
  var rng = random.new(seed)
  timing = random_track(edit rng, song_twelfths)
  delays = random_delays(edit rng)
  judge = Judge(timing.chart, delays)
  for twelfth, tick in timing.ticks {
    drawn = tick * 1us + delays.sound - delays.screen
    beat = F64(twelfth) / 12.0
    expect judge.beat_on_screen(drawn - 1us) < beat <= judge.beat_on_screen(drawn + 1us)
  }
}
