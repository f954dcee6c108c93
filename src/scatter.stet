// Finds the cells whose repeats are far more spread out than the colleagues' repeats. Any other
// cell is steady.
import ./chance { Noise, Pool, Yardstick }
import ./fraction { Fraction }
import ./statistics { range, variance }
import ./study { Study }
import ./unvarying

data Cell { variance: Fraction, is_steady: Bool = true }

pub type Scatter {
  rows: List<List<Cell>>,  // There's one for each part.
  yardstick: Yardstick,
  unvarying: Set<Size>,  // These inspectors' repeats would understate the noise.
  pub readonly cells: List<(Size, Size)> = [],  // The part and inspector of each that scatters.
}

pub fn Scatter.of(study: Study) -> Scatter {
  var scatter = Scatter {
    rows: study.map_cells(values => Cell { variance: variance(values) }),
    yardstick: Yardstick.of(study),
    unvarying: Set.of(unvarying.find(study)),
  }

  // One wild cell can hide a milder one, so look again until there are no more.
  loop {
    found = scatter.wide_cells(study)
    if found.is_empty() { return scatter }
    for (part, inspector) in found { scatter.rows[part][inspector].is_steady = false }
    scatter.cells.append(found)
  }
}

pub fn Scatter.is_steady(self, part: Size, inspector: Size) -> Bool {
  @rows[part][inspector].is_steady
}

// True if nobody scatters on this part.
pub fn Scatter.is_calm(self, part: Size) -> Bool { @rows[part].all(cell => cell.is_steady) }

// Returns on how many parts this inspector scatters.
pub fn Scatter.count_for(self, inspector: Size) -> Int {
  @rows.count(row => not row[inspector].is_steady)
}

pub fn Scatter.is_unvarying(self, inspector: Size) -> Bool { @unvarying.has(inspector) }

pub fn Scatter.noise(self) -> Noise {
  Noise { yardstick: @yardstick, pool: Pool.of(@noise_variances()) }
}

// Lists the variances that show the gauge's noise.
fn Scatter.noise_variances(self) -> List<Fraction> {
  var variances = List<Fraction>()
  for row in @rows {
    for inspector, cell in row {
      if cell.is_steady and not @is_unvarying(inspector) { variances.push(cell.variance) }
    }
  }

  variances
}

fn Scatter.steady_variances_of(self, inspector: Size) -> List<Fraction> {
  @rows.filter_map(row => if row[inspector].is_steady { row[inspector].variance } else { none })
}

// Returns the part and the inspector of each cell that has passed for steady so far, but is too
// wide for the noise that's left.
fn Scatter.wide_cells(self, study: Study) -> List<(Size, Size)> {
  variances = @noise_variances()
  all = Pool.of(variances)
  wild = @yardstick.narrowest_of_wild_group(variances, all)
  everyone = if wild is none { all } else { pool_below(wild, variances) }
  var found = List<(Size, Size)>()
  for inspector in 0..study.inspectors.size {
    if @is_unvarying(inspector) { continue }
    own = pool_below(wild, @steady_variances_of(inspector))
    colleagues = everyone.without(own)

    // If leaving out the unvarying leaves no colleague, the inspector's other parts stand in.
    is_alone = colleagues.cells == 0 and not @unvarying.is_empty()
    for part, row in @rows {
      cell = row[inspector]
      if not cell.is_steady { continue }
      noise = if is_alone {
        own.without(pool_below(wild, [cell.variance]))
      } else {
        copy colleagues
      }

      if @yardstick.is_wide(range(study.values(part, inspector)), cell.variance, noise) {
        found.push((part, inspector))
      }
    }
  }

  found
}

// Leaves out any variance that's as large as the narrowest of a wild group.
fn pool_below(wild: Fraction?, variances: [Fraction]) -> Pool {
  too_wide = wild else return Pool.of(variances)
  Pool.of(variances.filter(variance => too_wide.exceeds(variance)))
}
