test "each window includes its edge, early or late" {
  side = each(-1, 1)
  errors = [0s, 30ms, 30_001us, 70ms, 70_001us, 135ms, 135_001us]
  grades = errors.map(error => Rules {}.grade(error * side))
  expect grades == [:perfect, :perfect, :great, :great, :good, :good, :miss]
}

test "only a hit earns points" {
  points = Grade.all.map(grade => "{grade.name} {grade.points}")
  expect points.join(", ") == "perfect 3, great 2, good 1, dropped 0, miss 0"
}
