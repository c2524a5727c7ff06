// A player's life and combo.

import ./rules { Grade }
import ./stakes { Stakes }

const full_life = 100

type Life = Int where 0 <= it <= full_life

// Something that counts toward life and the combo. A stray has its lane.
pub type Event = grade(Grade) | mine | stray(Size)

pub type Gauge {
  pub readonly stakes: Stakes,
  pub readonly life: Life = 50,
  pub readonly combo: Int = 0,
  pub readonly best_combo: Int = 0,
  pub readonly failed_at: Duration? = none,
}
  claim (@life == 0) == (@failed_at is not none)
  claim 0 <= @combo <= @best_combo
  claim every method { @continues(old self) }

pub fn Gauge.new(stakes: Stakes) -> Gauge { Gauge { stakes } }

// Life has limits and a combo can be broken, so events have to be counted in order.
pub fn Gauge.count(edit self, event: Event, time: Duration) {
  proved require @combo < Int.max_value()

  claim never panics
  claim if old @life > 0 {
    @life == min(max(old @life + life_change(event, @stakes), 0), 100)
      and (@life > 0 or @failed_at == time)
  }

  claim @combo == match event {
    :grade(grade) => if grade is :perfect | :great { old @combo + 1 } else { 0 }
    :mine => 0
    :stray(_) => old @combo
  }

  claim @best_combo == max(old @best_combo, @combo)

  // Whatever the stakes, a hit never costs life and a mistake never earns it.
  claim if event is :grade(grade) and grade.points > 0 {
    @life >= old @life
  } else {
    @life <= old @life
  }

  match event {
    :grade(:perfect | :great) => @combo += 1
    :grade(:good | :dropped | :miss) | :mine => @combo = 0
    :stray(_) => {}
  }

  @best_combo = max(@best_combo, @combo)
  if @failed_at is not none { return }
  @life += life_change(event, @stakes).clamp(-@life, full_life - @life)
  if @life == 0 { @failed_at = time }
}

fn life_change(event: Event, stakes: Stakes) -> Int {
  match event {
    :grade(:perfect) => stakes.perfect_gain
    :grade(:great) => stakes.great_gain
    :grade(:good) => stakes.good_gain
    :grade(:dropped) => -stakes.drop_cost
    :grade(:miss) => -stakes.miss_cost
    :mine => -stakes.mine_cost
    :stray(_) => -stakes.stray_cost
  }
}

// It has the same stakes, and neither a failure nor a best combo has been taken back.
pub spec fn Gauge.continues(self, before: Gauge) -> Bool {
  @stakes == before.stakes
    and @best_combo >= before.best_combo
    and (before.failed_at is none or @failed_at == before.failed_at)
}
