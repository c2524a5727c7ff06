// The lemmas behind a Ledger's claims.

part of ledger

proof fn a_stray_each_fits(entries: [Entry], lanes: Size) {
  require has_a_stray_each_at_most(entries)
  require every entry in entries {
    if entry.event is :stray(lane) { lane < lanes }
  }

  claim stray_count(entries) <= lanes

  strays = entries.filter(entry => entry.event is :stray(_))
  pigeonhole_in_range(strays, entry => if entry.event is :stray(lane) { lane } else { 0 }, 0, lanes)
}

proof fn inserting_adds_one(before: [Entry], at: Int, entry: Entry, after: [Entry]) {
  require 0 <= at <= before.size and after == before[..at] + [entry] + before[at..]

  claim stray_count(after) == stray_count(before) + Int(entry.event is :stray(_))
  claim grade_count(after) == grade_count(before) + Int(entry.event is :grade(_))
}
