// The events are a second apart, from 0s.
fn gauge_after(events: [Event], stakes: Stakes = Stakes {}) -> Gauge {
  var gauge = Gauge(stakes)
  for index, event in events { gauge.count(event, index * 1s) }
  gauge
}

fn run_of(count: Size, grade: Grade) -> List<Event> { List.filled(count, Event.grade(grade)) }

test "each grade has its own gain or cost, which the game can set" {
  expect Grade.all.map(grade => Int(gauge_after([:grade(grade)]).life)) == [52, 51, 50, 42, 42]

  stakes = Stakes { perfect_gain: 5, great_gain: 4, good_gain: 3, drop_cost: 2, miss_cost: 1 }
  lives = Grade.all.map(grade => Int(gauge_after([:grade(grade)], stakes).life))
  expect lives == [55, 54, 53, 48, 49]
}

test "life is kept within its limits after each change" {
  expect gauge_after(run_of(40, :perfect) + run_of(1, :miss)).life == 92

  huge = Stakes { perfect_gain: Int.max_value(), miss_cost: Int.max_value() }
  expect gauge_after(run_of(2, :perfect), huge).life == 100
  expect gauge_after(run_of(2, :miss), huge).life == 0
}

test "a failed song keeps its moment of failure and no life, while its combo goes on" {
  gauge = gauge_after(run_of(9, :miss) + run_of(3, :perfect))
  expect gauge.life == 0 and gauge.failed_at == 6s and gauge.combo == 3
}

test "a perfect or a great adds to the combo, and any other grade resets it" {
  slip = each(Grade.good, Grade.dropped, Grade.miss)
  gauge = gauge_after([:grade(:perfect), :grade(:great), :grade(slip), :grade(:great)])
  expect gauge.combo == 1 and gauge.best_combo == 2
}
