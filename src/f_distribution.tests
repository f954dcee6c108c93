test "agrees with printed tables of critical values" {
  expect (tail(161.45, 1, 1) - 0.05).abs() < 1e-4
  expect (tail(3.326, 5, 10) - 0.05).abs() < 1e-4
  expect (tail(7.077, 1, 60) - 0.01).abs() < 1e-5
  expect (tail(3.457, 9, 20) - 0.01).abs() < 1e-5
}

test "agrees with the closed form for two degrees of freedom" {
  ratio = each(0.0, 0.1, 1.0, 3.0, 50.0)
  freedom = each(1, 7, 60, 100_000)
  expected = (1.0 + 2.0 * ratio / F64(freedom)).pow(-F64(freedom) / 2.0)
  expect (tail(ratio, 2, freedom) / expected - 1.0).abs() < 1e-7
}

expect (tail(1.0, 100_000, 100_000) - 0.5).abs() < 1e-7
expect tail(F64.infinity(), 1, 4) == 0.0
