// The lemmas behind a Playfield's claims.

part of playfield

pub spec fn Playfield.is_catching_up_from(self, before: Playfield, now: Duration) -> Bool {
  @rules == before.rules
    and @contacts == before.contacts
    and @lanes.size == before.lanes.size
    and every index, lane in before.lanes { is_catching_up(lane, @lanes[index], now, @rules) }
}

proof fn other_lanes_still_agree(
  before: [Lane],
  board_before: Scoreboard,
  changed: Size,
  lanes: [Lane],
  board: Scoreboard,
) {
  require share_no_note(before) and every lane in before { board_before.agrees_with(lane) }
  require changed < lanes.size == before.size and board.note_count() == board_before.note_count()
  require every index, lane in lanes { index == changed or identical(lane, before[index]) }
  require identical(lanes[changed].notes, before[changed].notes)
    and board.agrees_with(lanes[changed])
  require every id: Size {
    board.judgment_of(id) == board_before.judgment_of(id)
      or any note in before[changed].notes { note.id == id }
  }

  claim share_no_note(lanes) and every lane in lanes { board.agrees_with(lane) }
}

proof fn the_first_by_turn_is_the_earliest(
  first: Deadline?,
  deadlines: [Deadline?],
  lanes: [Lane],
  rules: Rules,
) {
  require are_numbered(lanes) and are_next_in(deadlines, lanes, rules)
  require is_first_by_turn(first, deadlines)

  claim is_earliest(first, lanes, rules)
}

pub proof fn with_nothing_due_all_is_graded(field: Playfield) {
  require field.next_deadline is none

  claim field.scoreboard.is_full() and every lane in field.lanes { lane.is_all_graded() }
}
