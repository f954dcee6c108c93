// The hand methods that the other tests check the program against. They work in whole numbers, and
// share no code with it.
import ./fixtures { Bounds, Grid }

// Returns the four variances, all times the same factor.
pub fn scaled_variances(grid: Grid) -> List<Int> {
  (p, o, r) = (grid.size, grid[0].size, grid[0][0].size)
  cells = grid.flat_map(row => row)
  correction = cells.sum(cell => cell.sum()).pow(2)
  inspector_totals = List.filled_by(o, at => grid.sum(row => row[at].sum()))

  parts = p * grid.sum(row => row.sum(cell => cell.sum()).pow(2)) - correction
  inspectors = o * inspector_totals.sum(total => total * total) - correction
  between = p * o * cells.sum(cell => cell.sum().pow(2)) - correction
  overall = p * o * r * cells.sum(cell => cell.sum(value => value * value)) - correction

  factor = (p - 1) * (o - 1) * p * o * (r - 1)
  interaction = (between - parts - inspectors) * factor / ((p - 1) * (o - 1))
  noise = (overall - between) * factor / (p * o * (r - 1))
  [
    max(parts * factor / (p - 1) - interaction, 0) * p,
    max(inspectors * factor / (o - 1) - interaction, 0) * o,
    max(interaction - noise, 0) * p * o,
    noise * p * o * r,
  ]
}

// Returns the margin's square as a numerator and a denominator.
pub fn squared_margin(grid: Grid) -> (Int, Int) {
  (p, o, r) = (grid.size, grid[0].size, grid[0][0].size)
  (9 * scaled_variances(grid)[1..].sum(), (p - 1) * (o - 1) * (r - 1) * (p * o).pow(3) * r * r)
}

pub fn is_too_coarse(grid: Grid) -> Bool {
  cells = grid.flat_map(row => row)
  2 * cells.count(cell => cell.min() == cell.max()) > cells.size
}

// A call is clear if the average is at least the guard band, or else the margin, from each limit,
// and every reading is on the same side. Distances are multiplied by the number of readings.
pub fn call_by_hand(readings: [Int], bounds: Bounds, grid: Grid, guard: Int? = none) -> Str {
  (square, scale) = squared_margin(grid)
  (count, total) = (readings.size, readings.sum())
  least = (square * count * count).ceil_div(scale)
  by_margin = if least.isqrt().pow(2) == least { least.isqrt() } else { least.isqrt() + 1 }
  clear = guard.map(width => width * count) else by_margin
  (lower, upper) = (bounds.lower() else -1_000_000, bounds.upper() else 1_000_000)
  if total - lower * count >= clear
      and upper * count - total >= clear
      and readings.all(it => lower <= it <= upper) {
    return "good"
  }

  if lower * count - total >= clear and readings.all(it => it < lower) { return "too low" }
  if total - upper * count >= clear and readings.all(it => it > upper) { return "too high" }
  "in doubt"
}
