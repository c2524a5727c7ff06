// Compares the judge with a plain one that looks at every note and mine on every tick.
//
// The songs are tiny, with notes a few ticks apart, so that ties and the edges of windows are
// common.

import random { Rng }
import rhythm {
  Arrow, ArrowState, Chart, Delays, Grade, Judge, Judgment, Mine, MineMarker, Note, Rules, Stakes,
  View,
}
import ./track { beat_of, random_track }

const lane_count = 3
const song_twelfths = 120
const longest_hold = 19

// A note's two ends, in twelfths of a beat and in ticks.
type Span { lane: Int, head: Int, tail: Int, start: Int, end: Int }

// Where a mine is, in twelfths of a beat and in ticks.
type Spot { lane: Int, twelfth: Int, tick: Int }

// `contacts` has a scan for each tick of the music as it's heard.
type Song {
  chart: Chart,
  spans: List<Span>,
  spots: List<Spot>,
  rules: Rules,
  stakes: Stakes,
  delays: Delays,
  contacts: List<u32>,
}

fn random_song(edit rng: Rng, hold_share: F64 = 0.4) -> Song {
  timing = random_track(edit rng, song_twelfths + longest_hold)
  var spans = List<Span>()
  for lane in 0..lane_count {
    var head = rng.below(10)
    while head < song_twelfths {
      tail = if rng.chance(hold_share) { head + rng.below(longest_hold + 1) } else { head }
      spans.push(Span { lane, head, tail, start: timing.ticks[head], end: timing.ticks[tail] })
      head = max(tail + rng.below(12), head + 1)
    }
  }

  rng.shuffle(edit spans)

  // A tap can be written either way.
  notes = spans.map(span => {
    has_tail = span.tail > span.head or rng.chance(0.5)
    hold_until = if has_tail { some(beat_of(span.tail)) } else { none }
    Note { lane: span.lane, beat: beat_of(span.head), hold_until }
  })

  var contacts = List<u32>(), closed: u32 = 0
  restlessness = rng.float() * 0.6
  for _ in 0..timing.ticks[song_twelfths] {
    for lane in 0..lane_count {
      if rng.chance(restlessness) { closed ^= u32(1) << lane }
    }

    contacts.push(closed)
  }

  perfect = rng.below(3) * 1us
  great = perfect + rng.below(4) * 1us
  good = great + rng.below(10) * 1us
  bounce = rng.below(4) * 1us
  rules = Rules { perfect, great, good, bounce, hold_grace: rng.below(9) * 1us }
  delays = random_delays(edit rng)
  spots = random_spots(edit rng, spans, timing.ticks)
  mines = spots.map(spot => Mine { lane: spot.lane, beat: beat_of(spot.twelfth) })
  chart = Chart { ..timing.chart, lane_count, notes, mines }
  Song { chart, spans, spots, rules, stakes: random_stakes(edit rng), delays, contacts }
}

// Each gap is a bounce or uses at least most of the grace, so holds often have to wait to see
// which. In half of the songs a hold can outlast one lift, and the rest have a grace of at most a
// bounce.
fn chattering_song(edit rng: Rng) -> Song {
  hold_share = 0.4 + rng.float() * 0.6
  var song = random_song(edit rng, hold_share)
  hold_grace = if rng.chance(0.5) { 6us } else { rng.below(5) * 1us }
  song.rules = Rules { ..song.rules, bounce: 4us, hold_grace }
  song.contacts = song.contacts.map(_ => u32(0))
  for lane in 0..lane_count {
    var tick = 0
    while tick < song.contacts.size {
      song.contacts[tick] |= u32(1) << lane
      tick += if rng.chance(0.3) { 1 } else { 4 + rng.below(4) }
    }
  }

  song
}

// A fifth of the songs have no mines.
fn random_spots(edit rng: Rng, spans: [Span], ticks: [Int]) -> List<Spot> {
  density = if rng.chance(0.2) { 0.0 } else { rng.float() * 0.6 }
  var spots = List<Spot>()
  for lane in 0..lane_count {
    for twelfth, tick in ticks {
      is_taken = spans.any(span => span.lane == lane and span.head <= twelfth <= span.tail)
      if not is_taken and rng.chance(density) { spots.push(Spot { lane, twelfth, tick }) }
    }
  }

  rng.shuffle(edit spots)
  spots
}

fn random_stakes(edit rng: Rng) -> Stakes {
  Stakes {
    perfect_gain: rng.below(40),
    great_gain: rng.below(30),
    good_gain: rng.below(20),
    drop_cost: rng.below(8),
    miss_cost: rng.below(6),
    mine_cost: rng.below(6),
    stray_cost: rng.below(8),
    reach: rng.below(7) * 1us,
  }
}

fn random_delays(edit rng: Rng) -> Delays {
  Delays { sound: rng.between(-50, 50) * 1us, screen: rng.between(-50, 50) * 1us }
}

fn Song.is_closed(self, lane: Int, tick: Int) -> Bool {
  @contacts.get(tick) is some(bits) and (bits >> lane) % 2 == 1
}

// Returns true if the contact was open on this tick, and for that long before it.
fn Song.was_open_for(self, lane: Int, tick: Int, length: Duration) -> Bool {
  for earlier in tick - length.micros()..=tick {
    if @is_closed(lane, earlier) { return false }
  }

  true
}

fn Song.timing_grade(self, error: Duration) -> Grade {
  if error.abs() > @rules.great { return :good }
  if error.abs() > @rules.perfect { :great } else { :perfect }
}

// A judgment, and the tick of the first scan that can reveal it.
type Verdict { judgment: Judgment, known_at: Int }

fn plain_judgments(song: Song) -> List<Judgment> {
  plain_verdicts(song).map(verdict => verdict.judgment)
}

fn plain_verdicts(song: Song) -> List<Verdict> {
  spans = song.spans
  var errors: List<Duration?> = spans.map(_ => none), verdicts = List<Verdict>()
  var ungraded = List.filled_by(spans.size, note => note)
  ungraded.sort_by(note => (spans[note].lane, spans[note].head))
  first_start = spans.map(span => span.start).min() else 0
  last_end = spans.map(span => span.end).max() else 0
  for tick in min(first_start, 0)..=last_end + max(song.rules.good, song.rules.bounce).micros() {
    for lane in 0..lane_count {
      if not song.is_closed(lane, tick) { continue }
      if not song.was_open_for(lane, tick - 1, song.rules.bounce) { continue }
      unpressed = ungraded.filter(note => spans[note].lane == lane and errors[note] is none)
      nearest = unpressed.min_by(note => ((tick - spans[note].start).abs(), spans[note].head))
      note = nearest else continue
      error = (tick - spans[note].start) * 1us
      if error.abs() > song.rules.good { continue }
      errors[note] = error
      if spans[note].end == spans[note].start or spans[note].end <= tick {
        judgment = Judgment { note, grade: song.timing_grade(error), error }
        verdicts.push(Verdict { judgment, known_at: tick })
        ungraded.retain(other => other != note)
      }
    }

    // The holds that were waiting for a bounce to close go first, as they ended on earlier ticks.
    for note in ungraded.sorted_by(note => song.turn(spans[note], errors[note], tick)) {
      grade = song.final_grade(spans[note], errors[note], tick) else continue
      judgment = Judgment { note, grade, error: errors[note] }
      verdicts.push(Verdict { judgment, known_at: tick + 1 })
      ungraded.retain(other => other != note)
    }
  }

  verdicts
}

// Returns the grade that a note gets as this tick ends, if any.
fn Song.final_grade(self, span: Span, press_error: Duration?, tick: Int) -> Grade? {
  error = press_error else {
    return if tick == span.start + @rules.good.micros() { :miss } else { none }
  }

  if @ticks_off(span, error, tick).size > @rules.hold_grace.micros() {
    // Until it has been open for longer than this, the contact may only be bouncing.
    return if @was_open_for(span.lane, tick, @rules.bounce) { :dropped } else { none }
  }

  if tick >= span.end { @timing_grade(error) } else { none }
}

// Returns the ticks so far on which a hold's pad was up, from its press until its end, apart from
// those that have turned out to be a bounce.
fn Song.ticks_off(self, span: Span, press_error: Duration, tick: Int) -> List<Int> {
  var off = List<Int>(), open = List<Int>()
  for each in span.start + press_error.micros()..=tick {
    if not @is_closed(span.lane, each) {
      open.push(each)
      continue
    }

    if open.size > @rules.bounce.micros() { off.extend(open) }
    open.clear()
  }

  (off + open).filter(each => each < span.end)
}

// Returns the tick whose turn a note takes among the grades, if it's graded as this one ends.
fn Song.turn(self, span: Span, press_error: Duration?, tick: Int) -> Int {
  is_overdue = press_error is not none and span.end < tick and @is_closed(span.lane, tick)
  if is_overdue { span.end } else { tick }
}

// Something that counts on a tick, and the first scan to find it over. A hold's wait changes
// nothing itself, but stands where its drop would, and so holds back all that follows until it's
// over.
type Event { cause: Cause, tick: Int, known_at: Int }
type Cause = grade(Grade) | mine(Size, Trigger) | stray | wait
type Trigger = pressed | stood_on | bounced

type Fate { is_passed: Bool, known_at: Int }

// A song's events in order, and what became of each mine.
type Run { events: List<Event> = [], fates: Map<Size, Fate> = Map() }

fn Run.set_off(edit self, mine: Size, trigger: Trigger, tick: Int) {
  known_at = if trigger is :stood_on { tick + 1 } else { tick }
  @events.push(Event { cause: :mine(mine, trigger), tick, known_at })
  @fates[mine] = Fate { is_passed: false, known_at }
}

// Returns a lane's mines that have neither gone off nor been passed, by beat.
fn Run.remaining(self, song: Song, lane: Int) -> List<Size> {
  var mines = List<Size>()
  for mine, spot in song.spots {
    if spot.lane == lane and not @fates.has(mine) { mines.push(mine) }
  }

  mines.sorted_by(mine => song.spots[mine].twelfth)
}

// A note, with the ticks on which it was pressed, on which it was graded and at which that counts.
type Played { span: Span, verdict: Verdict, pressed: Int?, graded: Int, counts_at: Int }

fn Song.played(self, verdict: Verdict) -> Played {
  span = @spans[verdict.judgment.note]
  pressed = verdict.judgment.error.map(error => span.start + error.micros())
  graded = if pressed == verdict.known_at { verdict.known_at } else { verdict.known_at - 1 }
  counts_at = match verdict.judgment {
    Judgment { grade: :dropped, error: some(error), .. } => {
      @ticks_off(span, error, graded)[@rules.hold_grace.micros()]
    }
    Judgment { grade: :miss, .. } => span.start + @rules.good.micros()
    else => if pressed == verdict.known_at { verdict.known_at } else { span.end }
  }

  Played { span, verdict, pressed, graded, counts_at }
}

// If this is the last tick of a hold's grace, returns the first scan to show whether it's dropped.
fn Song.end_of_wait(self, note: Played, tick: Int) -> Int? {
  if tick > note.graded { return none }
  off = @ticks_off(note.span, try note.verdict.judgment.error, tick)
  if off.get(@rules.hold_grace.micros()) != tick { return none }

  lane = note.span.lane
  var scan = tick + 1
  while not @is_closed(lane, scan) and not @was_open_for(lane, scan - 1, @rules.bounce) {
    scan += 1
  }

  scan
}

fn Run.add_grade(edit self, note: Played, known_at: Int) {
  @events.push(Event { cause: :grade(note.verdict.judgment.grade), tick: note.counts_at, known_at })
}

fn plain_run(song: Song) -> Run {
  notes = plain_verdicts(song).map(verdict => song.played(verdict))
  ticks = notes.map(note => note.graded) + song.spots.map(spot => spot.tick)
  linger = max(song.stakes.reach, song.rules.bounce).micros()
  by_beat = notes.sorted_by(note => note.span.head)
  at_once = by_beat.filter(note => note.pressed == note.verdict.known_at)
  in_time = by_beat.filter(note => note.pressed != note.verdict.known_at)
  var run = Run {}
  for tick in min(ticks.min() else 0, 0)..=(ticks.max() else 0) + linger {
    for lane in 0..lane_count {
      if not song.is_closed(lane, tick) or song.is_closed(lane, tick - 1) { continue }
      for note in at_once {
        if note.span.lane == lane and note.counts_at == tick { run.add_grade(note, tick) }
      }

      run.close(song, notes, lane, tick)
    }

    for lane in 0..lane_count {
      for note in in_time {
        if note.span.lane != lane { continue }
        if song.end_of_wait(note, tick) is some(known_at) {
          run.events.push(Event { cause: :wait, tick, known_at })
        }

        if note.counts_at == tick { run.add_grade(note, tick + 1) }
      }

      for mine in run.remaining(song, lane) {
        if song.spots[mine].tick == tick and song.is_closed(lane, tick) {
          run.set_off(mine, :stood_on, tick)
        } else if song.spots[mine].tick + linger == tick {
          run.fates[mine] = Fate { is_passed: true, known_at: tick + 1 }
        }
      }
    }
  }

  run
}

fn Run.close(edit self, song: Song, notes: [Played], lane: Int, tick: Int) {
  if not song.was_open_for(lane, tick - 1, song.rules.bounce) {
    for mine in @remaining(song, lane) {
      since_mine = (tick - 1 - song.spots[mine].tick) * 1us
      if since_mine >= 0s and song.was_open_for(lane, tick - 1, since_mine) {
        @set_off(mine, :bounced, tick)
      }
    }

    return
  }

  // The press isn't idle if it hits a note, or a hold is being held.
  for note in notes {
    if note.span.lane == lane and note.pressed is some(start) and start <= tick <= note.graded {
      return
    }
  }

  nearest = @remaining(song, lane).min_by(mine => (song.spots[mine].tick - tick).abs())
  if nearest is some(mine) and (song.spots[mine].tick - tick).abs() * 1us <= song.stakes.reach {
    @set_off(mine, :pressed, tick)
    return
  }

  is_stray = notes.any(note => {
    is_near = (note.span.start - tick).abs() * 1us <= song.rules.good
    note.span.lane != lane and is_near and (note.pressed else tick) >= tick
  })

  if is_stray { @events.push(Event { cause: :stray, tick, known_at: tick }) }
}

// All that a game can read about life and mines.
type Reading {
  life: Int = 50,
  combo: Int = 0,
  best_combo: Int = 0,
  strays: Int = 0,
  failed_at: Duration? = none,
  exploded: List<Size> = [],
}

// Returns the reading just after a tick's scan, or else at the end.
fn plain_reading(song: Song, events: [Event], tick: Int = Int.max_value()) -> Reading {
  stakes = song.stakes
  var reading = Reading {}
  for event in events.filter(event => event.known_at <= tick) {
    if event.cause is :stray { reading.strays += 1 }
    if event.cause is :mine(mine, _) { reading.exploded.push(mine) }
  }

  for event in events {
    if event.known_at > tick { break }
    (change, combo) = match event.cause {
      :grade(:perfect) => (Int(stakes.perfect_gain), reading.combo + 1)
      :grade(:great) => (Int(stakes.great_gain), reading.combo + 1)
      :grade(:good) => (Int(stakes.good_gain), 0)
      :grade(:dropped) => (-stakes.drop_cost, 0)
      :grade(:miss) => (-stakes.miss_cost, 0)
      :mine(_, _) => (-stakes.mine_cost, 0)
      :stray => (-stakes.stray_cost, reading.combo)
      :wait => continue
    }

    reading.combo = combo
    reading.best_combo = max(reading.best_combo, combo)
    if reading.life == 0 { continue }
    reading.life = min(max(reading.life + change, 0), 100)
    if reading.life == 0 { reading.failed_at = event.tick * 1us + song.delays.sound }
  }

  reading
}

fn reading_of(judge: Judge) -> Reading {
  Reading {
    life: judge.life(),
    combo: judge.combo(),
    best_combo: judge.best_combo(),
    strays: judge.strays(),
    failed_at: judge.failed_at(),
    exploded: judge.exploded_mines(),
  }
}

// Passes on each change of the contacts. Each frame also scans the pads, and draws the arrows.
fn real_judge(song: Song, frame_ticks: Int) -> Judge {
  var judge = Judge(song.chart, song.delays, song.rules, song.stakes), previous: u32 = 0
  for tick, contacts in song.contacts {
    time = tick * 1us + song.delays.sound
    if contacts != previous { judge.scan(time, contacts) }
    previous = contacts
    if tick % frame_ticks == 0 {
      judge.scan(time, contacts)
      judge.each_arrow(time, View {}, _ => {})
    }
  }

  judge.finish(song.contacts.size * 1us + song.delays.sound)
  judge
}

test "the judge gives the plain one's grades, in its order, at any display rate" (seed: u64) {
  var rng = random.new(seed)
  song = random_song(edit rng)
  expected = plain_judgments(song)
  for frame_ticks in [1, 2, 7, 33, 1000] {
    judge = real_judge(song, frame_ticks)
    expect judge.judgments() == expected
    expect judge.score() == expected.sum(judgment => judgment.grade.points)
  }
}

test "each note gets exactly one grade, and each hit has a press of its own" (seed: u64) {
  var rng = random.new(seed)
  song = random_song(edit rng)
  judge = real_judge(song, 16)
  graded = judge.judgments().map(judgment => judgment.note)
  expect graded.sorted() == List.filled_by(song.spans.size, note => note)

  var presses = Set<(Int, Int)>()
  for judgment in judge.judgments() {
    error = judgment.error else continue
    span = song.spans[judgment.note]
    tick = span.start + error.micros()
    expect song.is_closed(span.lane, tick) and not song.is_closed(span.lane, tick - 1)
    expect not presses.has((span.lane, tick))
    presses.add((span.lane, tick))
  }
}

test "the grace changes no note's error, and no grade except by dropping a hold" (seed: u64) {
  var rng = random.new(seed)
  song = random_song(edit rng)
  endless = real_judge(Song { ..song, rules: Rules { ..song.rules, hold_grace: 1h } }, 16)
  by_note = endless.judgments().sorted_by(judgment => judgment.note)
  for judgment in real_judge(song, 16).judgments() {
    span = song.spans[judgment.note]
    if judgment.grade is :dropped {
      expect span.start < span.end and judgment.error == by_note[judgment.note].error
    } else {
      expect judgment == by_note[judgment.note]
    }
  }
}

// Returns a note's arrow just after a tick's scan, if it has one, however far off it is.
fn Song.arrow(self, verdict: Verdict, tick: Int, beat: F64) -> Arrow? {
  Judgment { note, grade, error } = verdict.judgment
  span = @spans[note]
  head = F64(span.head) / 12.0 - beat
  tail = F64(span.tail) / 12.0 - beat
  arrow = Arrow { note, lane: span.lane, head, tail, state: :waiting }
  if verdict.known_at <= tick {
    return if grade.points > 0 { none } else { Arrow { ..arrow, state: :lost } }
  }

  if error is some(late) and span.start + late.micros() <= tick {
    return Arrow { ..arrow, head: max(head, 0.0), tail: max(tail, 0.0), state: :held }
  }

  arrow
}

// Some part of it is on the screen.
fn is_visible(arrow: Arrow, view: View) -> Bool {
  max(arrow.head, -view.behind) <= min(arrow.tail, view.ahead)
}

test "each frame has the plain judge's new grades, score and arrows" (seed: u64) {
  var rng = random.new(seed)
  song = random_song(edit rng)
  view = View { ahead: F64(rng.below(12)) / 4.0, behind: F64(rng.below(6)) / 4.0 }
  verdicts = plain_verdicts(song)
  fates = plain_run(song).fates
  in_drawing_order = verdicts.sorted_by(verdict => {
    span = song.spans[verdict.judgment.note]
    (span.lane, span.head)
  })

  var judge = Judge(song.chart, song.delays, song.rules, song.stakes), shown = List<Judgment>()
  for tick, contacts in song.contacts {
    time = tick * 1us + song.delays.sound
    judge.scan(time, contacts)
    if rng.chance(0.5) { continue }  // The frames are uneven.

    while judge.next_judgment() is some(judgment) { shown.push(judgment) }
    known = verdicts.filter(verdict => verdict.known_at <= tick)
    expect shown == known.map(verdict => verdict.judgment)
    expect judge.score() == shown.sum(judgment => judgment.grade.points)
    are_mines_over = fates.all((_, fate) => fate.known_at <= tick)
    expect judge.is_finished() == (shown.size == song.spans.size and are_mines_over)

    beat = judge.timeline.beat_at(tick * 1us + song.delays.screen)
    var drawn = List<Arrow>()
    judge.each_arrow(time, view, arrow => drawn.push(arrow))
    arrows = in_drawing_order.filter_map(verdict => song.arrow(verdict, tick, beat))
    expect drawn == arrows.filter(arrow => is_visible(arrow, view))
  }
}

test "the same steps give the plain judge's mines, life and combos at any display rate" (
  seed: u64,
) {
  var rng = random.new(seed)
  song = random_song(edit rng)
  expected = plain_reading(song, plain_run(song).events)
  for frame_ticks in [1, 2, 7, 33, 1000] {
    expect reading_of(real_judge(song, frame_ticks)) == expected
  }
}

test "each frame has the plain judge's life, combos and mines" (seed: u64) {
  var rng = random.new(seed)
  song = random_song(edit rng)
  view = View { ahead: F64(rng.below(12)) / 4.0, behind: F64(rng.below(6)) / 4.0 }
  run = plain_run(song)
  var judge = Judge(song.chart, song.delays, song.rules, song.stakes), told = List<Size>()
  for tick, contacts in song.contacts {
    time = tick * 1us + song.delays.sound
    judge.scan(time, contacts)
    if rng.chance(0.5) { continue }

    while judge.next_exploded_mine() is some(mine) { told.push(mine) }
    expected = plain_reading(song, run.events, tick)
    expect reading_of(judge) == expected and told == expected.exploded

    beat = judge.timeline.beat_at(tick * 1us + song.delays.screen)
    var visible = List<MineMarker>(), drawn = List<MineMarker>()
    for mine, fate in run.fates {
      spot = song.spots[mine]
      position = F64(spot.twelfth) / 12.0 - beat
      is_over = fate.known_at <= tick
      if -view.behind <= position <= view.ahead and (fate.is_passed or not is_over) {
        visible.push(MineMarker { mine, lane: spot.lane, position, is_passed: is_over })
      }
    }

    judge.each_mine(time, view, marker => drawn.push(marker))
    expect drawn == visible.sorted_by(marker => (marker.position, marker.lane))
  }
}

test "chattering pads give the plain judge's grades, life and combos at any display rate" (
  seed: u64,
) {
  var rng = random.new(seed)
  song = chattering_song(edit rng)
  judgments = plain_judgments(song)
  reading = plain_reading(song, plain_run(song).events)
  for frame_ticks in [1, 2, 7, 33, 1000] {
    judge = real_judge(song, frame_ticks)
    expect judge.judgments() == judgments and reading_of(judge) == reading
  }
}

test "each scan of chattering pads reports and counts just what the plain judge does" (seed: u64) {
  var rng = random.new(seed)
  song = chattering_song(edit rng)
  verdicts = plain_verdicts(song)
  events = plain_run(song).events
  var judge = Judge(song.chart, song.delays, song.rules, song.stakes), previous: u32 = 0
  for tick, contacts in song.contacts {
    if contacts == previous and rng.chance(0.5) { continue }
    previous = contacts
    judge.scan(tick * 1us + song.delays.sound, contacts)
    known = verdicts.filter(verdict => verdict.known_at <= tick)
    expect judge.judgments() == known.map(verdict => verdict.judgment)
    expect reading_of(judge) == plain_reading(song, events, tick)
  }
}

test "each beat is seen at the targets within a tick of when it's heard" (seed: u64) {
  var rng = random.new(seed)
  timing = random_track(edit rng, song_twelfths)
  delays = random_delays(edit rng)
  judge = Judge(timing.chart, delays)
  for twelfth, tick in timing.ticks {
    drawn = tick * 1us + delays.sound - delays.screen
    beat = F64(twelfth) / 12.0
    expect judge.beat_on_screen(drawn - 1us) < beat <= judge.beat_on_screen(drawn + 1us)
  }
}

test "the random songs earn every grade" {
  var rng = random.new(1), seen = Set<Grade>()
  for _ in 0..20 {
    for judgment in plain_judgments(random_song(edit rng)) { seen.add(judgment.grade) }
  }

  expect seen.size == Grade.all.size
}

test "the chattering songs have holds that wait out a bounce, and are then kept or dropped" {
  var rng = random.new(1), were_dropped = List<Bool>()
  for _ in 0..20 {
    song = chattering_song(edit rng)
    for note in plain_verdicts(song).map(verdict => song.played(verdict)) {
      if note.counts_at < note.graded { were_dropped.push(note.verdict.judgment.grade is :dropped) }
    }
  }

  expect were_dropped.count(was => was) >= 5 and were_dropped.count(was => not was) >= 5
}

test "the chattering songs' waits overlap, and hold back grades, mines and strays" {
  var rng = random.new(1), held_back = List<Cause>(), overlaps = 0
  for _ in 0..20 {
    var waits_end = Int.min_value()
    for event in plain_run(chattering_song(edit rng)).events {
      if event.known_at < waits_end { held_back.push(event.cause) }
      if event.cause is not :wait { continue }
      overlaps += Int(event.tick + 1 < min(waits_end, event.known_at))
      waits_end = max(waits_end, event.known_at)
    }
  }

  expect Grade.all.all(grade => held_back.has(:grade(grade)))
  expect Trigger.all.all(
    trigger => held_back.any(cause => cause is :mine(_, how) and how == trigger)
  )
  expect held_back.has(:stray) and overlaps >= 5
}

test "the random songs have strays, set off mines in every way, and only sometimes fail" {
  var rng = random.new(1), triggers = Set<Trigger>(), strays = 0, failures = 0
  for _ in 0..20 {
    song = random_song(edit rng)
    events = plain_run(song).events
    for event in events {
      if event.cause is :mine(_, trigger) { triggers.add(trigger) }
    }

    reading = plain_reading(song, events)
    strays += reading.strays
    failures += Int(reading.life == 0)
  }

  expect triggers.size == Trigger.all.size and strays > 0 and 5 <= failures <= 15
}
