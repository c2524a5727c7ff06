test "fractions with the same value are equal" {
  expect Fraction(6, 4) == Fraction(3, 2)
  expect Fraction(0, 192) == Fraction(0)
  expect "{Fraction(6, 4)} {Fraction(8, 4)}" == "3/2 2"
}

test "fractions that a float can't tell apart are still in order" {
  smaller = Fraction(4_294_967_293, 4_294_967_294)
  larger = Fraction(4_294_967_294, 4_294_967_295)
  expect smaller.to_float() == larger.to_float()
  expect smaller.is_less_than(larger)
  expect not larger.is_less_than(smaller) and not larger.is_less_than(larger)
}
