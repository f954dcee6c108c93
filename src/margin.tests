fn margin_of(size: Str) -> Margin {
  Margin { square: fraction.parse(size)?.squared() else panic("not a number") }
}

test "a margin has three significant digits, or is whole, and a half rounds up" {
  (size, shown) = each(
    ("3", "3.00"),
    ("0.1", "0.100"),
    ("0.02535", "0.0254"),
    ("0.0253499999999999999999999999999999", "0.0253"),
    ("0.09994", "0.0999"),
    ("0.09995", "0.100"),
    ("9.996", "10.0"),
    ("99.95", "100"),
    ("999.5", "1000"),
    ("12344.5", "12345"),
    ("1.235e-20", "0.0000000000000000000124"),
  )
  expect margin_of(size).shown() == shown
}

expect Margin { square: fraction.whole(2) }.shown() == "1.41"
