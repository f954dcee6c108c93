import ./fraction { whole }

fn shares_of(sizes: [u16; 4]) -> List<Percent>? {
  of(Variances {
    parts: whole(sizes[0]),
    inspectors: whole(sizes[1]),
    interaction: whole(sizes[2]),
    repetition: whole(sizes[3]),
  })
}

expect shares_of([0, 0, 0, 0]) is none
expect shares_of([1, 0, 1, 1]) == [33.4, 0.0, 33.3, 33.3]

test "each share is within a tenth of the exact one" (sizes: [u16; 4]) {
  total = sizes.sum(size => Int(size))
  shares = shares_of(sizes) else {
    expect total == 0
    return
  }

  for at, share in shares {
    expect (share.units * total - 1000 * Int(sizes[at])).abs() < total
  }
}
