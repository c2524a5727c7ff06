// The claims about loading only cover a chart that's accepted, so these test which charts are.

import rhythm {
  Chart, ChartError, Delays, Fraction, Judge, Mine, Note, Rules, Stakes, Stop, TempoChange, View,
}

// Few enough that notes and tempo changes often meet.
type Half = u32 where it <= 7
type AnyLane = Int where -1 <= it <= 2

// The same beat is spelled in several ways.
type Beat { halves: Half, is_in_sixths: Bool }

fn Beat.fraction(self) -> Fraction {
  if @is_in_sixths { Fraction(@halves * 3, 6) } else { Fraction(@halves, 2) }
}

type Draft { lane: AnyLane, head: Beat, tail: Beat? }

fn Draft.covers(self, other: Draft) -> Bool {
  start = other.head.halves
  @lane == other.lane
    and (start == @head.halves or @head.halves < start < (@tail else @head).halves)
}

fn expect_refusal_for_one_of(mistakes: [ChartError], chart: Chart) {
  _ = Judge(chart) catch refusal {
    expect mistakes.has(refusal)
    return
  }

  expect mistakes.is_empty()
}

test "notes are refused only for a mistake, and its beat is named" (drafts: List<Draft>) {
  // Each draft is tried beside the earlier ones that were playable, so the charts get crowded.
  var playable = List<Draft>()
  for draft in drafts {
    var mistakes = List<ChartError>()
    beat = draft.head.fraction()
    if draft.lane is not 0..=1 { mistakes.push(:no_such_lane(beat)) }
    if (draft.tail else draft.head).halves < draft.head.halves {
      mistakes.push(:backward_hold(beat))
    }

    for other in playable {
      if other.covers(draft) { mistakes.push(:overlapping_notes(beat)) }
      if draft.covers(other) { mistakes.push(:overlapping_notes(other.head.fraction())) }
    }

    playable.push(draft)
    notes = playable.map(each => Note {
      lane: each.lane,
      beat: each.head.fraction(),
      hold_until: each.tail.map(tail => tail.fraction()),
    })

    expect_refusal_for_one_of(mistakes, Chart { bpm: Fraction(120), lane_count: 2, notes })
    if not mistakes.is_empty() { _ = playable.pop() }
  }
}

type FewDrafts = List<Draft> where it.size <= 6
type Places = List<(AnyLane, Beat)> where it.size <= 40

test "mines are refused only for a mistake, and its beat is named" (
  drafts: FewDrafts,
  places: Places,
) {
  var chart = Chart { bpm: Fraction(120), lane_count: 2 }, taken = Set<(Int, Int)>()
  for draft in drafts {
    tail = draft.tail else draft.head
    note = Note { lane: draft.lane, beat: draft.head.fraction(), hold_until: tail.fraction() }
    _ = Judge(Chart { ..chart, notes: chart.notes + [note] }) catch _ { continue }
    chart.notes.push(note)
    for halves in draft.head.halves..=tail.halves { taken.add((draft.lane, halves)) }
  }

  for (lane, place) in places {
    var mistakes = List<ChartError>()
    beat = place.fraction()
    if lane is not 0..=1 { mistakes.push(:no_lane_for_mine(beat)) }
    if taken.has((lane, place.halves)) { mistakes.push(:overlapping_mine(beat)) }
    chart.mines.push(Mine { lane, beat })
    expect_refusal_for_one_of(mistakes, chart)
    if mistakes.is_empty() { taken.add((lane, place.halves)) } else { _ = chart.mines.pop() }
  }
}

type FewBpm = u32 where it <= 3
type Timing = tempo(FewBpm) | stop(i8)
type Timings = List<(Beat, Timing)> where it.size <= 40  // Each is another whole chart to load.

test "timing is refused only for a mistake, and its beat is named" (drafts: Timings) {
  var accepted = Chart { bpm: Fraction(1) }
  for (place, timing) in drafts {
    var chart = copy accepted, mistakes = List<ChartError>()
    beat = place.fraction()
    match timing {
      :tempo(whole) => {
        bpm = Fraction(whole)
        if whole == 0 { mistakes.push(:zero_tempo(beat)) }
        rivals = chart.tempo_changes.filter(other => other.beat.to_float() == beat.to_float())
        if rivals.any(rival => rival.bpm != bpm) { mistakes.push(:conflicting_tempos(beat)) }
        chart.tempo_changes.push(TempoChange { beat, bpm })
      }
      :stop(ticks) => {
        if ticks < 0 { mistakes.push(:negative_stop(beat)) }
        chart.stops.push(Stop { beat, length: Int(ticks) * 1us })
      }
    }

    expect_refusal_for_one_of(mistakes, chart)
    if mistakes.is_empty() { accepted = chart }
  }
}

type Tempo = Fraction where it.numerator > 0

test "a playable chart loads and is drawn, however extreme its numbers" (
  bpm: Tempo,
  offset: Duration,
  marks: List<(Fraction, Tempo?, u32?, Bool)>,
  delays: Delays,
  rules: Rules,
  stakes: Stakes,
  time: Duration,
) {
  var in_order = copy marks
  in_order.sort_with((a, b) => a.0.is_less_than(b.0))
  var chart = Chart { bpm, offset }
  for index, (beat, tempo, stop, is_hold) in in_order {
    next = in_order.get(index + 1).map(mark => mark.0)
    if next is some(following) and not beat.is_less_than(following) { continue }
    if tempo is some(new) { chart.tempo_changes.push(TempoChange { beat, bpm: new }) }
    if stop is some(ticks) { chart.stops.push(Stop { beat, length: Int(ticks) * 1us }) }
    chart.notes.push(Note { lane: 0, beat, hold_until: if is_hold { next } else { none } })
    chart.mines.push(Mine { lane: 1, beat })
  }

  var judge = Judge(chart, delays, rules, stakes) catch :too_late(_) { return }
  var drawn = 0
  everything = View { ahead: F64.infinity(), behind: F64.infinity() }
  judge.each_arrow(time, everything, arrow => {
    expect arrow.note == drawn and arrow.head <= arrow.tail
    drawn += 1
  })

  var drawn_mines = 0
  judge.each_mine(time, everything, _ => { drawn_mines += 1 })
  expect drawn_mines == chart.mines.size

  judge.finish(time)
  expect drawn == chart.notes.size and judge.judgments().size == chart.notes.size
}
