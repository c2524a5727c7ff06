// Keeps a dance cabinet's music, arrows and floor pads on one timeline, and grades each step.
//
// Times are on the song clock, which is the position in the music that the game is sending to the
// speakers. A tick is a microsecond.

pub module

import ./play/arrows
import ./play/contacts { is_closed }
import ./play/correction { clear_in_a_lane_is_clear_in_the_chart }
import ./play/delays { heard_at, shown_at, when_heard }
import ./play/lane { a_scan_is_fair, is_fair }
import ./play/minefield { catching_up_is_time_passing, lists_the_exploded }
import ./play/playfield { Playfield }
import ./play/rules
import ./play/scoreboard { a_full_board_has_each_note_once }
import ./play/stage { Stage, advancing_twice_is_advancing_once }
import ./play/stakes
import ./song/chart
import ./song/fraction
import ./song/mines
import ./song/schedule
import ./song/timeline

pub type Arrow = arrows.Arrow
pub type ArrowState = arrows.ArrowState
pub type Chart = chart.Chart
pub type ChartError = chart.ChartError
pub type Delays = delays.Delays
pub type Denominator = fraction.Denominator
pub type Fraction = fraction.Fraction
pub type Grade = rules.Grade
pub type Judgment = lane.Judgment
pub type LaneCount = chart.LaneCount
pub type Mine = chart.Mine
pub type MineMarker = arrows.MineMarker
pub type Note = chart.Note
pub type Rules = rules.Rules
pub type Stakes = stakes.Stakes
pub type Stop = chart.Stop
pub type TempoChange = chart.TempoChange
pub type Timeline = timeline.Timeline
pub type View = arrows.View

// A scan was older than the one before it. Grades are final, so it's too late to judge it.
pub data StaleScan { time: Duration, latest: Duration }

pub StaleScan is Shown {
  fn text(self) -> Text { "the scan at {@time} came after the one at {@latest}" }
}

// One player's run through one chart.
pub type Judge {
  pub readonly timeline: Timeline,
  delays: Delays,
  stage: Stage,
  is_clear: List<Bool>,  // Whether each of the chart's notes counts toward the correction.
  reported: Size = 0,
  reported_mines: Size = 0,
  latest_scan: Duration? = none,
}
  claim @reported <= @stage.field.scoreboard.size
  claim @reported_mines <= @stage.minefield.exploded().size
  claim @is_clear.size == @stage.field.scoreboard.note_count()
  claim every lane in @stage.field.lanes { correction.marks_clear_notes(@is_clear, lane.notes) }

  // The mines have got exactly as far as the latest scan.
  claim if @latest_scan is some(time) {
    @stage.minefield.is_quiet_until(time - @delays.sound)
  } else {
    @stage.field.contacts == 0
  }
  claim every time: Duration {
    if (@latest_scan else time) <= time {
      @stage.minefield.is_no_further_than(time - @delays.sound)
    }
  }

  // No stray or closing contact is later than a scan that's still to come.
  claim every time: Duration {
    if (@latest_scan else time) <= time { @stage.ledger.has_no_stray_after(time - @delays.sound) }
  }
  claim every time: Duration {
    if (@latest_scan else time) <= time { @stage.field.has_no_closing_after(time - @delays.sound) }
  }

  // The song stays the same, and no grade is changed or taken back.
  claim every method {
    identical(@timeline, old @timeline)
      and @delays == old @delays
      and @stage.field.continues(old @stage.field)
  }
  claim every method { @stage.minefield.continues(old @stage.minefield) }
  claim every method { @stage.ledger.gauge.continues(old @stage.ledger.gauge) }
  claim every method { @is_clear == old @is_clear }
  claim every method except [next_judgment] { @reported == old @reported }
  claim every method except [next_exploded_mine] { @reported_mines == old @reported_mines }

// Checks the chart, and allocates all the memory that the song will need.
pub fn Judge.new(
  chart: Chart,
  delays: Delays = Delays {},
  rules: Rules = Rules {},
  stakes: Stakes = Stakes {},
) -> Judge fails ChartError {
  claim if succeeds {
    result.delays == delays and result.stage.field.rules == rules
  }

  claim if succeeds { identical(result.timeline, Timeline(chart)) }
  claim if succeeds { result.judgments().is_empty() and result.latest_scan is none }
  claim if succeeds {
    result.stage.ledger.gauge.stakes == stakes and result.life() == 50
  }

  // Each of the chart's notes is unpressed in its own lane, and has a place on the scoreboard.
  claim if succeeds {
    result.note_count() == chart.notes.size
      and result.stage.field.lanes.size == chart.lane_count
      and every index, lane in result.stage.field.lanes {
        lane.is_new() and schedule.is_lane_of(lane.notes, index, chart, result.timeline)
      }
  }

  claim if succeeds { chart.notes.all(note => 0 <= note.lane < chart.lane_count) }

  // A tie goes to the note that's first in its lane, so that has to be on the earlier beat.
  claim if succeeds {
    every lane in result.stage.field.lanes { schedule.is_in_beat_order(lane.notes, chart) }
  }

  // Each of the chart's mines is armed, in its own lane and on its own tick.
  claim if succeeds {
    mines.are_mines_of(result.stage.minefield.mines, chart, result.timeline)
      and result.stage.minefield.is_new(stakes.reach, rules.bounce)
  }

  // Which notes are clear depends on the chart alone.
  claim if succeeds {
    every id in 0..chart.notes.size {
      result.is_clear[id] == correction.is_clear_in_chart(id, chart, result.timeline)
    }
  }

  timeline = Timeline(chart)
  notes_by_lane = schedule.by_lane(chart, timeline)
  timed_mines = mines.in_order(chart, notes_by_lane, timeline)
  field = Playfield(notes_by_lane, rules)
  is_clear = correction.clear_notes(field.lanes, chart.notes.size)
  prove every id, note in chart.notes {
    is_clear[id] == correction.is_clear_in_chart(id, chart, timeline)
  } by {
    clear_in_a_lane_is_clear_in_the_chart(field.lanes[note.lane].notes, note.lane, chart, timeline)
  }

  Judge { timeline, delays, stage: Stage(field, timed_mines, stakes), is_clear }
}

// Takes one raw reading of the pads, and settles the notes and mines that it can.
//
// Bit n of `contacts` is set if lane n's contact is closed, and bits past the last lane are
// ignored. `time` is when the pads were read, and not when the frame began.
pub fn Judge.scan(edit self, time: Duration, contacts: u32) fails StaleScan {
  spec now = time - old @delays.sound
  spec since = (old @latest_scan else time) - old @delays.sound
  spec caught_up = (old @stage).advanced(now)

  claim never allocates
  claim never panics
  claim terminates
  claim fails == (old @latest_scan is some(previous) and time < previous)
  claim if fails { identical(self, old self) } else { @latest_scan == time }

  // Each bit reaches its own lane, at the moment of the music that the player was hearing.
  claim if succeeds { @stage.field.is_scan_of(old @stage.field, now, contacts) }

  claim if succeeds {
    every index, before in old @stage.field.lanes {
      is_fair(before, @stage.field.lanes[index], now, @stage.field.rules)
    }
  }

  // The scans that came between the steps leave no trace in the next one.
  claim if succeeds { identical(@stage, (old self).stage_after(time, contacts)) }
  claim if succeeds and contacts == old @stage.field.contacts { @is_ahead_of(old self) }

  // The pads were as they had been until now, and then this scan's contacts closed.
  claim if succeeds {
    caught_up.minefield.is_after_time_passing(old @stage.minefield, since, now, old @contacts())
      and @stage.has_the_mines_after(caught_up, now, contacts)
  }

  // However mines are matched, none goes off unless its own pad is down on its tick or near it.
  claim every index, mine in @stage.minefield.mines {
    if @stage.minefield.states[index] is :exploded {
      (old @stage.minefield.states)[index] is :exploded
        or (is_closed(old @contacts(), mine.lane) and since <= mine.time < now)
        or (is_closed(contacts, mine.lane) and (now - mine.time).abs() <= @stage.minefield.linger)
    }
  }

  // The mines and life have no say in what becomes of the notes.
  claim if succeeds {
    identical(@stage.field, (old @stage.field).scanned(now, contacts))
  }

  if @latest_scan is some(latest) and time < latest { fail StaleScan { time, latest } }
  @latest_scan = time
  @stage.scan(heard_at(time, @delays), contacts)
  spec field = @stage.field
  prove every index, before in old @stage.field.lanes {
    is_fair(before, field.lanes[index], now, field.rules)
  } by {
    a_scan_is_fair(before, field.lanes[index], now, is_closed(contacts, index), field.rules)
  }

  proof advancing_twice_is_advancing_once(old @stage, now)
  proof catching_up_is_time_passing(
    old @stage.minefield,
    caught_up.minefield,
    since,
    now,
    old @contacts(),
  )
}

// Ends the song, as if the player stepped off the pads for good at `time`. Every note then has a
// grade, and the mines that are left are passed.
pub fn Judge.finish(edit self, time: Duration) fails StaleScan {
  claim never allocates
  claim never panics
  claim terminates
  claim fails == (old @latest_scan is some(latest) and time < latest)
  claim if fails { identical(self, old self) } else { @latest_scan == time }
  claim if succeeds {
    stepped_off = (old self).stage_after(time, 0)
    stepped_off.field.is_scan_of(old @stage.field, time - @delays.sound, 0)
      and @stage.field.is_running_out_from(stepped_off.field)
      and identical(@stage, stepped_off.finished())
  }

  claim if succeeds {
    now = time - @delays.sound
    identical(@stage.field, (old @stage.field).scanned(now, 0).finished())
  }

  claim if succeeds {
    @is_finished() and every lane in @stage.field.lanes { lane.is_all_graded() }
  }

  // Nothing is left uncounted.
  claim if succeeds { @stage.ledger.held_back().is_empty() }

  // No mine goes off once the player has stepped off.
  claim if succeeds {
    @exploded_mines() == (old self).stage_after(time, 0).minefield.exploded()
  }

  @scan(time, 0)
  @stage.finish()
}

// Returns the oldest grade that this hasn't returned yet. A frame calls it until it returns none.
pub fn Judge.next_judgment(edit self) -> Judgment? {
  claim never allocates
  claim result == @judgments().get(old @reported)
  claim @reported == old @reported + Int(result is not none)
  claim identical(@stage, old @stage) and @latest_scan == old @latest_scan

  judgment = try @judgments().get(@reported)
  @reported += 1
  judgment
}

// Returns every grade so far, oldest first.
pub fn Judge.judgments(self) -> [Judgment] {
  claim never allocates

  @stage.field.scoreboard.judgments()
}

// Returns the oldest mine to have gone off that this hasn't returned yet, as its position in the
// chart's list. A frame calls it until it returns none.
pub fn Judge.next_exploded_mine(edit self) -> Size? {
  claim never allocates
  claim result == @exploded_mines().get(old @reported_mines)
  claim @reported_mines == old @reported_mines + Int(result is not none)
  claim identical(@stage, old @stage) and @latest_scan == old @latest_scan

  mine = try @exploded_mines().get(@reported_mines)
  @reported_mines += 1
  mine
}

// Returns every mine that has gone off so far, oldest first.
pub fn Judge.exploded_mines(self) -> [Size] {
  claim never allocates
  claim lists_the_exploded(result, @stage.minefield.mines, @stage.minefield.states)
  claim result.size == @stage.minefield.states.count(state => state is :exploded)

  @stage.minefield.exploded()
}

pub fn Judge.score(self) -> Int {
  claim never allocates
  claim result == @judgments().sum(judgment => judgment.grade.points)

  @stage.field.scoreboard.score
}

// Returns the player's life, from 0 to 100. Once it's 0, it stays there.
pub fn Judge.life(self) -> Int {
  claim never allocates
  claim 0 <= result <= 100 and (result == 0) == (@failed_at() is not none)

  @stage.ledger.gauge.life
}

// Returns the moment on the song clock at which life reached 0, if it has. Judging goes on, so it's
// up to the game whether to stop.
pub fn Judge.failed_at(self) -> Duration? {
  claim never allocates

  when_heard(try @stage.ledger.gauge.failed_at, @delays)
}

// Returns how many perfects and greats there have been since the combo was last broken.
pub fn Judge.combo(self) -> Int {
  claim never allocates
  claim 0 <= result <= @best_combo()

  @stage.ledger.gauge.combo
}

pub fn Judge.best_combo(self) -> Int {
  claim never allocates

  @stage.ledger.gauge.best_combo
}

// Returns how many presses have landed on nothing while another lane had an open note.
pub fn Judge.strays(self) -> Int {
  claim never allocates

  @stage.ledger.strays
}

// Returns true once every note has its grade, and every mine has gone off or been passed.
pub fn Judge.is_finished(self) -> Bool {
  claim never allocates
  claim result
    == (not @stage.minefield.states.has(:armed)
      and every lane in @stage.field.lanes { lane.is_all_graded() })
  claim if result {
    every note in 0..@note_count() { @judgments().count(judgment => judgment.note == note) == 1 }
  } by {
    a_full_board_has_each_note_once(@stage.field.scoreboard)
  }

  @stage.field.scoreboard.is_full() and @stage.minefield.is_over()
}

// Returns how late the player typically steps. Add it to the sound delay if they were following the
// music, or to the screen delay if the arrows.
//
// It goes by the clear notes, which start at least 500ms from every other in their lane, and is
// none until 16 of those have been pressed and graded.
//
// It reads every grade so far about 20 times, so it suits the end of a song better than each frame.
pub fn Judge.suggested_correction(self) -> Duration? {
  claim never allocates
  claim (result is none) == (correction.press_count(@judgments(), @is_clear) < 16)
  claim if result is some(median) { correction.is_median(median, @judgments(), @is_clear) }

  correction.suggest(@judgments(), @is_clear)
}

// Returns the beat that belongs at the targets in a frame that's drawn at `time`.
pub fn Judge.beat_on_screen(self, time: Duration) -> F64 {
  claim never allocates
  claim identical(result, @timeline.beat_at(time + @delays.screen - @delays.sound))

  @timeline.beat_at(shown_at(time, @delays))
}

// Visits each arrow of a frame that's drawn at `time`, lane by lane and earliest first.
pub fn Judge.each_arrow<E>(self, time: Duration, view: View, visit: fn(Arrow) fails E) fails E {
  beat = @beat_on_screen(time)
  for lane in @stage.field.lanes { arrows.each_in_view(lane, beat, view, visit) }
}

// Visits each mine of a frame that's drawn at `time`, earliest first.
pub fn Judge.each_mine<E>(self, time: Duration, view: View, visit: fn(MineMarker) fails E) fails E {
  arrows.each_mine_in_view(@stage.minefield, @beat_on_screen(time), view, visit)
}

// The claims here and in proved.stet are written in these terms.

internal spec fn Judge.note_count(self) -> Int { @stage.field.scoreboard.note_count() }

internal spec fn Judge.has_reported(self, judgments: [Judgment]) -> Bool {
  judgments == @judgments()[..@reported]
}

// The two differ only in what they've reported, and in that this one has seen more time go by.
internal spec fn Judge.is_ahead_of(self, other: Judge) -> Bool {
  @delays == other.delays
    and @stage.field.contacts == other.stage.field.contacts
    and every time: Duration {
      if @accepts(time) {
        now = time - @delays.sound
        other.accepts(time) and identical(@stage.advanced(now), other.stage.advanced(now))
      }
    }
}

internal spec fn Judge.stage_after(self, time: Duration, contacts: u32) -> Stage {
  require @accepts(time)

  now = time - @delays.sound
  @stage.advanced(now).with_contacts(now, contacts)
}

// The two are at the same point in the same notes, though their mines, stakes and life may differ.
internal spec fn Judge.has_the_same_notes_as(self, other: Judge) -> Bool {
  identical(@stage.field, other.stage.field)
    and @is_clear == other.is_clear
    and @delays == other.delays
    and @latest_scan == other.latest_scan
}

spec fn Judge.accepts(self, time: Duration) -> Bool {
  if @latest_scan is some(latest) { latest <= time } else { true }
}

// The tick of the music that the latest scan was judged at, or else the earliest that there is.
internal spec fn Judge.latest_tick(self) -> Int {
  if @latest_scan is some(time) { (time - @delays.sound).micros() } else { -(1 << 60) }
}

internal spec fn Judge.contacts(self) -> u32 { @stage.field.contacts }

internal spec fn Judge.current_stage(self) -> Stage { @stage }

internal spec fn Judge.playfield(self) -> Playfield { @stage.field }

internal spec fn Judge.clear_notes(self) -> [Bool] { @is_clear }

internal spec fn Judge.is_set_to(self, delays: Delays, rules: Rules) -> Bool {
  @delays == delays and @stage.field.rules == rules
}
