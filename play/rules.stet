// The grades, and how strict the judge is in giving them.

pub table Grade | points: Size {
  perfect       | 3
  great         | 2
  good          | 1
  dropped       | 0  // A hold that was hit, and let go too soon.
  miss          | 0
}

// Each limit includes its edge.
pub data Rules {
  // How early or late a press may be for each grade. A note is open while `good` is within reach.
  perfect: Duration = 30ms,
  great: Duration = 70ms,
  good: Duration = 135ms,

  // A contact that's open for no longer than this has only bounced.
  bounce: Duration = 10ms,

  // How long a pad may be up during one hold, in all. A bounce uses none of it.
  hold_grace: Duration = 120ms,
} where 0s <= perfect <= great <= good and 0s <= bounce and 0s <= hold_grace

pub fn Rules.grade(self, error: Duration) -> Grade {
  claim (result is :perfect) == (-@perfect <= error <= @perfect)
  claim (result is :perfect | :great) == (-@great <= error <= @great)
  claim (result is :perfect | :great | :good) == (-@good <= error <= @good)

  distance = error.abs()
  if distance <= @perfect { return :perfect }
  if distance <= @great { return :great }
  if distance <= @good { :good } else { :miss }
}
