fn labels_around(values: [Str]) -> Text {
  scale = Scale.around(values.map(value => fraction.parse(value) else panic("not a number")))
  scale.ticks().map(tick => tick.label).join(" ")
}

expect labels_around(["-2.16", "2.26"]) == "-3 -2 -1 0 1 2 3"
expect labels_around(["24.99", "25.03"]).starts_with("24.985 24.990 24.995 25.000")
expect labels_around(["5", "5"]) == "4.8 5.0 5.2"

test "any values fit inside a few distinct ticks" (first: Int, second: Int, exponent: i8) {
  values = [first, second].map(value => fraction.power_of_ten(exponent).times(value))
  scale = Scale.around(values)
  expect values.all(value => 0.02 < scale.position(value) < 0.98)

  labels = scale.ticks().map(tick => tick.label)
  expect 2 <= labels.size <= 12 and Set.of(labels).size == labels.size
}
