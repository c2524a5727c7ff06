// Compares the judge with a plain one that looks at every note on every tick.
//
// The songs are tiny, with notes a few ticks apart, so that ties and the edges of windows are
// common.

import random { Rng }
import rhythm { Arrow, ArrowState, Chart, Delays, Grade, Judge, Judgment, Note, Rules, View }
import ./track { beat_of, random_track }

const lane_count = 3
const song_twelfths = 120
const longest_hold = 19

// A note's two ends, in twelfths of a beat and in ticks.
type Span { lane: Int, head: Int, tail: Int, start: Int, end: Int }

// `contacts` has a scan for each tick of the music as it's heard.
type Song { chart: Chart, spans: List<Span>, rules: Rules, delays: Delays, contacts: List<u32> }

fn random_song(edit rng: Rng) -> Song {
  timing = random_track(edit rng, song_twelfths + longest_hold)
  var spans = List<Span>()
  for lane in 0..lane_count {
    var head = rng.below(10)
    while head < song_twelfths {
      tail = if rng.chance(0.4) { head + rng.below(longest_hold + 1) } else { head }
      spans.push(Span { lane, head, tail, start: timing.ticks[head], end: timing.ticks[tail] })
      head = max(tail + rng.below(12), head + 1)
    }
  }

  rng.shuffle(edit spans)

  // A tap can be written either way.
  notes = spans.map(span => {
    has_tail = span.tail > span.head or rng.chance(0.5)
    hold_until = if has_tail { some(beat_of(span.tail)) } else { none }
    Note { lane: span.lane, beat: beat_of(span.head), hold_until }
  })

  var contacts = List<u32>(), closed: u32 = 0
  restlessness = rng.float() * 0.6
  for _ in 0..timing.ticks[song_twelfths] {
    for lane in 0..lane_count {
      if rng.chance(restlessness) { closed ^= u32(1) << lane }
    }

    contacts.push(closed)
  }

  perfect = rng.below(3) * 1us
  great = perfect + rng.below(4) * 1us
  good = great + rng.below(10) * 1us
  bounce = rng.below(4) * 1us
  rules = Rules { perfect, great, good, bounce, hold_grace: bounce + rng.below(6) * 1us }
  delays = random_delays(edit rng)
  Song { chart: Chart { ..timing.chart, lane_count, notes }, spans, rules, delays, contacts }
}

fn random_delays(edit rng: Rng) -> Delays {
  Delays { sound: rng.between(-50, 50) * 1us, screen: rng.between(-50, 50) * 1us }
}

fn Song.is_closed(self, lane: Int, tick: Int) -> Bool {
  @contacts.get(tick) is some(bits) and (bits >> lane) % 2 == 1
}

// Returns true if the contact was open on this tick, and for that long before it.
fn Song.was_open_for(self, lane: Int, tick: Int, length: Duration) -> Bool {
  for earlier in tick - length.micros()..=tick {
    if @is_closed(lane, earlier) { return false }
  }

  true
}

fn Song.timing_grade(self, error: Duration) -> Grade {
  if error.abs() > @rules.great { return :good }
  if error.abs() > @rules.perfect { :great } else { :perfect }
}

// A judgment, and the tick of the first scan that can reveal it.
type Verdict { judgment: Judgment, known_at: Int }

fn plain_judgments(song: Song) -> List<Judgment> {
  plain_verdicts(song).map(verdict => verdict.judgment)
}

fn plain_verdicts(song: Song) -> List<Verdict> {
  spans = song.spans
  var errors: List<Duration?> = spans.map(_ => none), verdicts = List<Verdict>()
  var ungraded = List.filled_by(spans.size, note => note)
  ungraded.sort_by(note => (spans[note].lane, spans[note].head))
  first_start = spans.map(span => span.start).min() else 0
  last_end = spans.map(span => span.end).max() else 0
  for tick in min(first_start, 0)..=last_end + song.rules.good.micros() {
    for lane in 0..lane_count {
      if not song.is_closed(lane, tick) { continue }
      if not song.was_open_for(lane, tick - 1, song.rules.bounce) { continue }
      unpressed = ungraded.filter(note => spans[note].lane == lane and errors[note] is none)
      nearest = unpressed.min_by(note => ((tick - spans[note].start).abs(), spans[note].head))
      note = nearest else continue
      error = (tick - spans[note].start) * 1us
      if error.abs() > song.rules.good { continue }
      errors[note] = error
      if spans[note].end == spans[note].start or spans[note].end <= tick {
        judgment = Judgment { note, grade: song.timing_grade(error), error }
        verdicts.push(Verdict { judgment, known_at: tick })
        ungraded.retain(other => other != note)
      }
    }

    for note in copy ungraded {
      grade = song.final_grade(spans[note], errors[note], tick) else continue
      judgment = Judgment { note, grade, error: errors[note] }
      verdicts.push(Verdict { judgment, known_at: tick + 1 })
      ungraded.retain(other => other != note)
    }
  }

  verdicts
}

// Returns the grade that a note gets as this tick ends, if any.
fn Song.final_grade(self, span: Span, press_error: Duration?, tick: Int) -> Grade? {
  error = press_error else {
    return if tick == span.start + @rules.good.micros() { :miss } else { none }
  }

  if tick == span.end { return @timing_grade(error) }
  if @was_open_for(span.lane, tick, @rules.hold_grace) { :dropped } else { none }
}

// Passes on each change of the contacts. Each frame also scans the pads, and draws the arrows.
fn real_judge(song: Song, frame_ticks: Int) -> Judge {
  var judge = Judge(song.chart, song.delays, song.rules), previous: u32 = 0
  for tick, contacts in song.contacts {
    time = tick * 1us + song.delays.sound
    if contacts != previous { judge.scan(time, contacts) }
    previous = contacts
    if tick % frame_ticks == 0 {
      judge.scan(time, contacts)
      judge.each_arrow(time, View {}, _ => {})
    }
  }

  judge.finish(song.contacts.size * 1us + song.delays.sound)
  judge
}

test "the judge gives the plain one's grades, in its order, at any display rate" (seed: u64) {
  var rng = random.new(seed)
  song = random_song(edit rng)
  expected = plain_judgments(song)
  for frame_ticks in [1, 2, 7, 33, 1000] {
    judge = real_judge(song, frame_ticks)
    expect judge.judgments() == expected
    expect judge.score() == expected.sum(judgment => judgment.grade.points)
  }
}

test "each note gets exactly one grade, and each hit has a press of its own" (seed: u64) {
  var rng = random.new(seed)
  song = random_song(edit rng)
  judge = real_judge(song, 16)
  graded = judge.judgments().map(judgment => judgment.note)
  expect graded.sorted() == List.filled_by(song.spans.size, note => note)

  var presses = Set<(Int, Int)>()
  for judgment in judge.judgments() {
    error = judgment.error else continue
    span = song.spans[judgment.note]
    tick = span.start + error.micros()
    expect song.is_closed(span.lane, tick) and not song.is_closed(span.lane, tick - 1)
    expect not presses.has((span.lane, tick))
    presses.add((span.lane, tick))
  }
}

// Returns a note's arrow just after a tick's scan, if it has one, however far off it is.
fn Song.arrow(self, verdict: Verdict, tick: Int, beat: F64) -> Arrow? {
  Judgment { note, grade, error } = verdict.judgment
  span = @spans[note]
  head = F64(span.head) / 12.0 - beat
  tail = F64(span.tail) / 12.0 - beat
  arrow = Arrow { note, lane: span.lane, head, tail, state: :waiting }
  if verdict.known_at <= tick {
    return if grade.points > 0 { none } else { Arrow { ..arrow, state: :lost } }
  }

  if error is some(late) and span.start + late.micros() <= tick {
    return Arrow { ..arrow, head: max(head, 0.0), tail: max(tail, 0.0), state: :held }
  }

  arrow
}

// Some part of it is on the screen.
fn is_visible(arrow: Arrow, view: View) -> Bool {
  max(arrow.head, -view.behind) <= min(arrow.tail, view.ahead)
}

test "each frame has the plain judge's new grades, score and arrows" (seed: u64) {
  var rng = random.new(seed)
  song = random_song(edit rng)
  view = View { ahead: F64(rng.below(12)) / 4.0, behind: F64(rng.below(6)) / 4.0 }
  verdicts = plain_verdicts(song)
  in_drawing_order = verdicts.sorted_by(verdict => {
    span = song.spans[verdict.judgment.note]
    (span.lane, span.head)
  })

  var judge = Judge(song.chart, song.delays, song.rules), shown = List<Judgment>()
  for tick, contacts in song.contacts {
    time = tick * 1us + song.delays.sound
    judge.scan(time, contacts)
    if rng.chance(0.5) { continue }  // The frames are uneven.

    while judge.next_judgment() is some(judgment) { shown.push(judgment) }
    known = verdicts.filter(verdict => verdict.known_at <= tick)
    expect shown == known.map(verdict => verdict.judgment)
    expect judge.score() == shown.sum(judgment => judgment.grade.points)
    expect judge.is_finished() == (shown.size == song.spans.size)

    beat = judge.timeline.beat_at(tick * 1us + song.delays.screen)
    var drawn = List<Arrow>()
    judge.each_arrow(time, view, arrow => drawn.push(arrow))
    arrows = in_drawing_order.filter_map(verdict => song.arrow(verdict, tick, beat))
    expect drawn == arrows.filter(arrow => is_visible(arrow, view))
  }
}

test "each beat is seen at the targets within a tick of when it's heard" (seed: u64) {
  var rng = random.new(seed)
  timing = random_track(edit rng, song_twelfths)
  delays = random_delays(edit rng)
  judge = Judge(timing.chart, delays)
  for twelfth, tick in timing.ticks {
    drawn = tick * 1us + delays.sound - delays.screen
    beat = F64(twelfth) / 12.0
    expect judge.beat_on_screen(drawn - 1us) < beat <= judge.beat_on_screen(drawn + 1us)
  }
}

test "the random songs earn every grade" {
  var rng = random.new(1), seen = Set<Grade>()
  for _ in 0..20 {
    for judgment in plain_judgments(random_song(edit rng)) { seen.add(judgment.grade) }
  }

  expect seen.size == Grade.all.size
}
