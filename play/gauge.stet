// A player's life and combo.

import ./rules { Grade }
import ./stakes { Stakes }

const full_life = 100

type Life = Int where 0 <= it <= full_life

// Something that counts toward life and the combo.
pub type Event = grade(Grade) | mine | stray

pub type Gauge {
  stakes: Stakes,
  pub readonly life: Life = 50,
  pub readonly combo: Int = 0,
  pub readonly best_combo: Int = 0,
  pub readonly strays: Int = 0,
  pub readonly failed_at: Duration? = none,
}
  claim (@life == 0) == (@failed_at is not none)
  claim 0 <= @combo <= @best_combo

pub fn Gauge.new(stakes: Stakes) -> Gauge { Gauge { stakes } }

// Life has limits and a combo can be broken, so events have to be counted in order.
pub fn Gauge.count(edit self, event: Event, time: Duration) {
  proved require @combo < Int.max_value()

  claim never panics

  match event {
    :grade(:perfect | :great) => @combo += 1
    :grade(:good | :dropped | :miss) | :mine => @combo = 0

    // Nothing in a chart limits this count, and a scan must never panic.
    :stray => @strays = @strays.saturating_add(1)
  }

  @best_combo = max(@best_combo, @combo)
  if @failed_at is not none { return }
  @life += life_change(event, @stakes).clamp(-@life, full_life - @life)
  if @life == 0 { @failed_at = time }
}

fn life_change(event: Event, stakes: Stakes) -> Int {
  match event {
    :grade(:perfect) => stakes.perfect_gain
    :grade(:great) => stakes.great_gain
    :grade(:good) => stakes.good_gain
    :grade(:dropped) => -stakes.drop_cost
    :grade(:miss) => -stakes.miss_cost
    :mine => -stakes.mine_cost
    :stray => -stakes.stray_cost
  }
}
