// Checks that the random songs reach the cases that the comparisons are there for.

import random
import rhythm { Grade }
import ./plain_judge { Cause, Trigger, plain_judgments, plain_reading, plain_run, plain_verdicts }
import ./songs { chattering_song, random_song }

test "the random songs earn every grade" {
  var rng = random.new(1), seen = Set<Grade>()
  for _ in 0..20 {
    for judgment in plain_judgments(random_song(edit rng)) { seen.add(judgment.grade) }
  }

  expect seen.size == Grade.all.size
}

test "the chattering songs have holds that wait out a bounce, and are then kept or dropped" {
  var rng = random.new(1), were_dropped = List<Bool>()
  for _ in 0..20 {
    song = chattering_song(edit rng)
    for note in plain_verdicts(song).map(verdict => song.played(verdict)) {
      if note.counts_at < note.graded { were_dropped.push(note.verdict.judgment.grade is :dropped) }
    }
  }

  expect were_dropped.count(was => was) >= 5 and were_dropped.count(was => not was) >= 5
}

test "the chattering songs' waits overlap, and hold back grades, mines and strays" {
  var rng = random.new(1), held_back = List<Cause>(), overlaps = 0
  for _ in 0..20 {
    var waits_end = Int.min_value()
    for event in plain_run(chattering_song(edit rng)).events {
      if event.known_at < waits_end { held_back.push(event.cause) }
      if event.cause is not :wait { continue }
      overlaps += Int(event.tick + 1 < min(waits_end, event.known_at))
      waits_end = max(waits_end, event.known_at)
    }
  }

  expect Grade.all.all(grade => held_back.has(:grade(grade)))
  expect Trigger.all.all(
    trigger => held_back.any(cause => cause is :mine(_, how) and how == trigger)
  )
  expect held_back.has(:stray) and overlaps >= 5
}

test "the random songs have strays, set off mines in every way, and only sometimes fail" {
  var rng = random.new(1), triggers = Set<Trigger>(), strays = 0, failures = 0
  for _ in 0..20 {
    song = random_song(edit rng)
    events = plain_run(song).events
    for event in events {
      if event.cause is :mine(_, trigger) { triggers.add(trigger) }
    }

    reading = plain_reading(song, events)
    strays += reading.strays
    failures += Int(reading.life == 0)
  }

  expect triggers.size == Trigger.all.size and strays > 0 and 5 <= failures <= 15
}
