test "each median of the others is the median with that one value removed" (
  first: [i8; 2],
  more: List<i8>,
) {
  // There are few different values, so that many are tied.
  values = (first.map(value => value) + more).map(value => fraction.whole(value % 5))
  for at, found in medians_of_others(values) {
    var others = copy values
    _ = others.remove(at)
    expect found == median(others)
  }
}
