expect parse("-12.50") == ratio(-25, 2)
expect parse("1.0") == parse("+01.000")
expect parse("1.2e-3") == ratio(3, 2500)
expect parse("-0.0") == zero
expect parse(".5") == ratio(1, 2)

test "what isn't a usable number is refused" {
  expect parse(each("", "-", ".", "nan", "inf", "1,5", "1.2.3", "5mm", "1e325", "1e-999999999"))
    is none
}

test "arithmetic agrees with cross-multiplying" (a: i16, b: i16, c: i16, d: i16) {
  if b == 0 or d == 0 { return }
  (left, right) = (ratio(a, b), ratio(c, d))
  expect left.add(right) == ratio(a * d + c * b, b * d)
  expect left.sub(right) == ratio(a * d - c * b, b * d)
  expect left.mul(right) == ratio(a * c, b * d)
  expect left.exceeds(right) == (F64(a) / F64(b) > F64(c) / F64(d))
  expect left.to_float() == F64(a) / F64(b)
  expect left.to_int() == Int(a).floor_div(b)
  expect left.squared().sqrt() == left.abs()
  if c != 0 { expect left.div(right).mul(right) == left }
}

expect [-7, -6, -5, -1, 0, 1, 2, 5, 6].map(quarters => ratio(quarters, 4).round())
  == [-2, -2, -1, 0, 0, 0, 1, 1, 2].map(number => whole(number))

expect whole(2).sqrt().to_fixed(15) == "1.414213562373095"
expect ratio(-1, 8).to_fixed(2) == "-0.13"
expect ratio(-1, 800).to_fixed(2) == "0.00"
expect ratio(1999, 2).to_fixed(0) == "1000"

expect [whole(999), whole(1000), ratio(1, 10), ratio(-1, 11)].map(x => x.order_of_magnitude())
  == [2, 3, -1, -2]

expect [whole(12345), ratio(1, 30)].map(x => x.places_for(3)) == [0, 4]
expect ratio(3, 20).gcd(ratio(-1, 4)) == ratio(1, 20)
expect zero.gcd(zero) == zero
