// A plain judge, which follows README.md by looking at every note and mine on every tick. It shares
// no code with the real one, so that a slip can't change both.

import rhythm { Arrow, Chart, Delays, Grade, Judgment, MineMarker, Rules, Stakes, View }

// A note's two ends, in twelfths of a beat and in ticks.
pub data Span { lane: Int, head: Int, tail: Int, start: Int, end: Int }

// Where a mine is, in twelfths of a beat and in ticks.
pub data Spot { lane: Int, twelfth: Int, tick: Int }

// `contacts` has a scan for each tick of the music as it's heard.
pub data Song {
  chart: Chart,
  spans: List<Span>,
  spots: List<Spot>,
  rules: Rules,
  stakes: Stakes,
  delays: Delays,
  contacts: List<u32>,
}

pub fn Song.is_closed(self, lane: Int, tick: Int) -> Bool {
  @contacts.get(tick) is some(bits) and (bits >> lane) % 2 == 1
}

// Returns true if the contact was open on this tick, and for that long before it.
fn Song.was_open_for(self, lane: Int, tick: Int, length: Duration) -> Bool {
  for earlier in tick - length.micros()..=tick {
    if @is_closed(lane, earlier) { return false }
  }

  true
}

fn Song.timing_grade(self, error: Duration) -> Grade {
  if error.abs() > @rules.great { return :good }
  if error.abs() > @rules.perfect { :great } else { :perfect }
}

// Grades and holds.

pub data Verdict {
  judgment: Judgment,
  known_at: Int,                 // The tick of the first scan that can reveal it.
  is_graded_by_its_press: Bool,  // Otherwise time had to pass, for a miss or the rest of a hold.
}

pub fn plain_judgments(song: Song) -> List<Judgment> {
  plain_verdicts(song).map(verdict => verdict.judgment)
}

pub fn plain_verdicts(song: Song) -> List<Verdict> {
  spans = song.spans
  var errors: List<Duration?> = spans.map(_ => none), verdicts = List<Verdict>()
  var ungraded = List.filled_by(spans.size, note => note)
  ungraded.sort_by(note => (spans[note].lane, spans[note].head))
  first_start = spans.map(span => span.start).min() else 0
  last_end = spans.map(span => span.end).max() else 0
  for tick in min(first_start, 0)..=last_end + max(song.rules.good, song.rules.bounce).micros() {
    for lane in 0..song.chart.lane_count {
      if not song.is_closed(lane, tick) { continue }
      if not song.was_open_for(lane, tick - 1, song.rules.bounce) { continue }
      unpressed = ungraded.filter(note => spans[note].lane == lane and errors[note] is none)
      nearest = unpressed.min_by(note => ((tick - spans[note].start).abs(), spans[note].head))
      note = nearest else continue
      error = (tick - spans[note].start) * 1us
      if error.abs() > song.rules.good { continue }
      errors[note] = error
      if spans[note].end == spans[note].start or spans[note].end <= tick {
        judgment = Judgment { note, grade: song.timing_grade(error), error }
        verdicts.push(Verdict { judgment, known_at: tick, is_graded_by_its_press: true })
        ungraded.retain(other => other != note)
      }
    }

    // The holds that were waiting for a bounce to close go first, as they ended on earlier ticks.
    for note in ungraded.sorted_by(note => song.turn(spans[note], errors[note], tick)) {
      grade = song.final_grade(spans[note], errors[note], tick) else continue
      judgment = Judgment { note, grade, error: errors[note] }
      verdicts.push(Verdict { judgment, known_at: tick + 1, is_graded_by_its_press: false })
      ungraded.retain(other => other != note)
    }
  }

  verdicts
}

// Returns the grade that a note gets as this tick ends, if any.
fn Song.final_grade(self, span: Span, press_error: Duration?, tick: Int) -> Grade? {
  error = press_error else {
    return if tick == span.start + @rules.good.micros() { :miss } else { none }
  }

  if @ticks_off(span, error, tick).size > @rules.hold_grace.micros() {
    // Until it has been open for longer than this, the contact may only be bouncing.
    return if @was_open_for(span.lane, tick, @rules.bounce) { :dropped } else { none }
  }

  if tick >= span.end { @timing_grade(error) } else { none }
}

// Returns the ticks so far on which a hold's pad was up, from its press until its end, apart from
// those that have turned out to be a bounce.
fn Song.ticks_off(self, span: Span, press_error: Duration, tick: Int) -> List<Int> {
  var off = List<Int>(), open = List<Int>()
  for each in span.start + press_error.micros()..=tick {
    if not @is_closed(span.lane, each) {
      open.push(each)
      continue
    }

    if open.size > @rules.bounce.micros() { off.extend(open) }
    open.clear()
  }

  (off + open).filter(each => each < span.end)
}

// Returns the tick whose turn a note takes among the grades, if it's graded as this one ends.
fn Song.turn(self, span: Span, press_error: Duration?, tick: Int) -> Int {
  is_overdue = press_error is not none and span.end < tick and @is_closed(span.lane, tick)
  if is_overdue { span.end } else { tick }
}

// Mines, strays, and the order in which things count.

// Something that counts on a tick, and the first scan to find it over. A hold's wait changes
// nothing itself, but stands where its drop would, and so holds back all that follows until it's
// over.
pub data Event { cause: Cause, tick: Int, known_at: Int }
pub type Cause = grade(Grade) | mine(Size, Trigger) | stray | wait
pub type Trigger = pressed | stood_on | bounced

pub data Fate { is_passed: Bool, known_at: Int }

// A song's events in order, and what became of each mine.
pub data Run { events: List<Event> = [], fates: Map<Size, Fate> = Map() }

fn Run.set_off(edit self, mine: Size, trigger: Trigger, tick: Int) {
  known_at = if trigger is :stood_on { tick + 1 } else { tick }
  @events.push(Event { cause: :mine(mine, trigger), tick, known_at })
  @fates[mine] = Fate { is_passed: false, known_at }
}

// Returns a lane's mines that have neither gone off nor been passed, by beat.
fn Run.remaining(self, song: Song, lane: Int) -> List<Size> {
  var mines = List<Size>()
  for mine, spot in song.spots {
    if spot.lane == lane and not @fates.has(mine) { mines.push(mine) }
  }

  mines.sorted_by(mine => song.spots[mine].twelfth)
}

// A note, with the ticks on which it was pressed, on which it was graded and at which that counts.
pub data Played { span: Span, verdict: Verdict, pressed: Int?, graded: Int, counts_at: Int }

pub fn Song.played(self, verdict: Verdict) -> Played {
  span = @spans[verdict.judgment.note]
  pressed = verdict.judgment.error.map(error => span.start + error.micros())
  graded = if verdict.is_graded_by_its_press { verdict.known_at } else { verdict.known_at - 1 }
  counts_at = match verdict.judgment {
    Judgment { grade: :dropped, error: some(error), .. } => {
      @ticks_off(span, error, graded)[@rules.hold_grace.micros()]
    }
    Judgment { grade: :miss, .. } => span.start + @rules.good.micros()
    else => if verdict.is_graded_by_its_press { verdict.known_at } else { span.end }
  }

  Played { span, verdict, pressed, graded, counts_at }
}

// If this is the last tick of a hold's grace, returns the first scan to show whether it's dropped.
fn Song.end_of_wait(self, note: Played, tick: Int) -> Int? {
  if tick > note.graded { return none }
  off = @ticks_off(note.span, try note.verdict.judgment.error, tick)
  if off.get(@rules.hold_grace.micros()) != tick { return none }

  lane = note.span.lane
  var scan = tick + 1
  while not @is_closed(lane, scan) and not @was_open_for(lane, scan - 1, @rules.bounce) {
    scan += 1
  }

  scan
}

fn Run.add_grade(edit self, note: Played, known_at: Int) {
  @events.push(Event { cause: :grade(note.verdict.judgment.grade), tick: note.counts_at, known_at })
}

pub fn plain_run(song: Song) -> Run {
  notes = plain_verdicts(song).map(verdict => song.played(verdict))
  ticks = notes.map(note => note.graded) + song.spots.map(spot => spot.tick)
  linger = max(song.stakes.reach, song.rules.bounce).micros()
  by_beat = notes.sorted_by(note => note.span.head)
  at_once = by_beat.filter(note => note.verdict.is_graded_by_its_press)
  in_time = by_beat.filter(note => not note.verdict.is_graded_by_its_press)
  var run = Run {}
  for tick in min(ticks.min() else 0, 0)..=(ticks.max() else 0) + linger {
    for lane in 0..song.chart.lane_count {
      if not song.is_closed(lane, tick) or song.is_closed(lane, tick - 1) { continue }
      for note in at_once {
        if note.span.lane == lane and note.counts_at == tick { run.add_grade(note, tick) }
      }

      run.close(song, notes, lane, tick)
    }

    for lane in 0..song.chart.lane_count {
      for note in in_time {
        if note.span.lane != lane { continue }
        if song.end_of_wait(note, tick) is some(known_at) {
          run.events.push(Event { cause: :wait, tick, known_at })
        }

        if note.counts_at == tick { run.add_grade(note, tick + 1) }
      }

      for mine in run.remaining(song, lane) {
        if song.spots[mine].tick == tick and song.is_closed(lane, tick) {
          run.set_off(mine, :stood_on, tick)
        } else if song.spots[mine].tick + linger == tick {
          run.fates[mine] = Fate { is_passed: true, known_at: tick + 1 }
        }
      }
    }
  }

  run
}

// Adds the mines that a closing contact sets off, or its stray.
fn Run.close(edit self, song: Song, notes: [Played], lane: Int, tick: Int) {
  if not song.was_open_for(lane, tick - 1, song.rules.bounce) {
    for mine in @remaining(song, lane) {
      since_mine = (tick - 1 - song.spots[mine].tick) * 1us
      if since_mine >= 0s and song.was_open_for(lane, tick - 1, since_mine) {
        @set_off(mine, :bounced, tick)
      }
    }

    return
  }

  // The press isn't idle if it hits a note, or a hold is being held.
  for note in notes {
    if note.span.lane == lane and note.pressed is some(start) and start <= tick <= note.graded {
      return
    }
  }

  nearest = @remaining(song, lane).min_by(mine => (song.spots[mine].tick - tick).abs())
  if nearest is some(mine) and (song.spots[mine].tick - tick).abs() * 1us <= song.stakes.reach {
    @set_off(mine, :pressed, tick)
    return
  }

  is_stray = notes.any(note => {
    is_near = (note.span.start - tick).abs() * 1us <= song.rules.good
    note.span.lane != lane and is_near and (note.pressed else tick) >= tick
  })

  if is_stray { @events.push(Event { cause: :stray, tick, known_at: tick }) }
}

// Life and the combo.

// All that a game can read about life and mines.
pub data Reading {
  life: Int = 50,
  combo: Int = 0,
  best_combo: Int = 0,
  strays: Int = 0,
  failed_at: Duration? = none,
  exploded: List<Size> = [],
}

// Returns the reading just after a tick's scan, or else at the end.
pub fn plain_reading(song: Song, events: [Event], tick: Int = Int.max_value()) -> Reading {
  stakes = song.stakes
  var reading = Reading {}
  for event in events.filter(event => event.known_at <= tick) {
    if event.cause is :stray { reading.strays += 1 }
    if event.cause is :mine(mine, _) { reading.exploded.push(mine) }
  }

  for event in events {
    if event.known_at > tick { break }
    (change, combo) = match event.cause {
      :grade(:perfect) => (Int(stakes.perfect_gain), reading.combo + 1)
      :grade(:great) => (Int(stakes.great_gain), reading.combo + 1)
      :grade(:good) => (Int(stakes.good_gain), 0)
      :grade(:dropped) => (-stakes.drop_cost, 0)
      :grade(:miss) => (-stakes.miss_cost, 0)
      :mine(_, _) => (-stakes.mine_cost, 0)
      :stray => (-stakes.stray_cost, reading.combo)
      :wait => continue
    }

    reading.combo = combo
    reading.best_combo = max(reading.best_combo, combo)
    if reading.life == 0 { continue }
    reading.life = min(max(reading.life + change, 0), 100)
    if reading.life == 0 { reading.failed_at = event.tick * 1us + song.delays.sound }
  }

  reading
}

// What's drawn.

// Returns the arrows of a frame that has `beat` at its targets, just after a tick's scan.
pub fn plain_arrows(
  song: Song,
  verdicts: [Verdict],
  tick: Int,
  beat: F64,
  view: View,
) -> List<Arrow> {
  arrows = verdicts.filter_map(verdict => song.arrow(verdict, tick, beat))
  visible = arrows.filter(arrow => is_visible(arrow, view))
  visible.sorted_by(arrow => (arrow.lane, song.spans[arrow.note].head))
}

// Returns a note's arrow just after a tick's scan, if it has one, however far off it is.
fn Song.arrow(self, verdict: Verdict, tick: Int, beat: F64) -> Arrow? {
  Judgment { note, grade, error } = verdict.judgment
  span = @spans[note]
  head = F64(span.head) / 12.0 - beat
  tail = F64(span.tail) / 12.0 - beat
  arrow = Arrow { note, lane: span.lane, head, tail, state: :waiting }
  if verdict.known_at <= tick {
    return if grade.points > 0 { none } else { Arrow { ..arrow, state: :lost } }
  }

  if error is some(late) and span.start + late.micros() <= tick {
    return Arrow { ..arrow, head: max(head, 0.0), tail: max(tail, 0.0), state: :held }
  }

  arrow
}

// Some part of it is on the screen.
fn is_visible(arrow: Arrow, view: View) -> Bool {
  max(arrow.head, -view.behind) <= min(arrow.tail, view.ahead)
}

// Returns the mines of a frame that has `beat` at its targets, just after a tick's scan.
pub fn plain_mines(song: Song, run: Run, tick: Int, beat: F64, view: View) -> List<MineMarker> {
  var visible = List<MineMarker>()
  for mine, fate in run.fates {
    spot = song.spots[mine]
    position = F64(spot.twelfth) / 12.0 - beat
    is_over = fate.known_at <= tick
    if -view.behind <= position <= view.ahead and (fate.is_passed or not is_over) {
      visible.push(MineMarker { mine, lane: spot.lane, position, is_passed: is_over })
    }
  }

  visible.sorted_by(marker => (marker.position, marker.lane))
}
