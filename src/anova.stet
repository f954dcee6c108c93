// Divides a complete study's variance among its sources, by a two-way analysis of variance in which
// parts and inspectors are both random effects.
import ./exact { Ratio }
import ./fraction { Fraction, zero }
import ./statistics { mean, sum, variance }
import ./study { Study }

pub table Source | label: Str    | meaning: Str {
  parts          | "Parts"       | "real differences between parts"
  inspectors     | "Inspectors"  | "some read higher than others"
  interaction    | "Interaction" | "disagreement on particular parts"
  repetition     | "Repetition"  | "noise in the gauge"
}

pub data Variances {
  parts: Fraction,
  inspectors: Fraction,
  interaction: Fraction,
  repetition: Fraction,
}

pub fn Variances.of(self, source: Source) -> Fraction {
  match source {
    :parts => @parts
    :inspectors => @inspectors
    :interaction => @interaction
    :repetition => @repetition
  }
}

pub spec fn Variances.has_no_negative(self) -> Bool {
  not (@parts.is_negative()
    or @inspectors.is_negative()
    or @interaction.is_negative()
    or @repetition.is_negative())
}

pub spec fn Variances.exact_measuring(self) -> Ratio {
  @inspectors.exact().plus(@interaction.exact()).plus(@repetition.exact())
}

pub spec fn Variances.exact_total(self) -> Ratio { @parts.exact().plus(@exact_measuring()) }

// All that comes from measuring and not from the parts, which is also called gauge R&R.
pub fn Variances.measuring(self) -> Fraction {
  claim result.exact().equals(@exact_measuring())

  people = @inspectors.add(@interaction)
  measuring = people.add(@repetition)
  proof exact.sums_are_equal(
    people.exact(),
    @repetition.exact(),
    @inspectors.exact().plus(@interaction.exact()),
    @repetition.exact(),
  )
  measuring
}

pub fn Variances.total(self) -> Fraction {
  claim result.exact().equals(@exact_total())

  measuring = @measuring()
  total = @parts.add(measuring)
  proof exact.sums_are_equal(@parts.exact(), measuring.exact(), @parts.exact(), @exact_measuring())
  total
}

pub fn divide(study: Study) -> Variances {
  require study.is_complete()
  claim result.has_no_negative()

  (parts, inspectors, repeats) = (study.parts.size, study.inspectors.size, study.repeats())
  cell_means = study.map_cells(values => mean(values))
  part_means = cell_means.map(row => mean(row))
  inspector_means =
    List.filled_by(inspectors, inspector => mean(cell_means.map(row => row[inspector])))

  // With no interaction, an inspector is the same distance from the average of every part.
  distance_variances = List.filled_by(inspectors, inspector => {
    variance(List.filled_by(parts, part => cell_means[part][inspector].sub(part_means[part])))
  })

  // These are the mean squares of the usual table.
  between_parts = variance(part_means).times(inspectors * repeats)
  between_inspectors = variance(inspector_means).times(parts * repeats)
  interaction = sum(distance_variances).times(repeats).over(inspectors - 1)
  cell_variances = study.map_cells(values => variance(values))
  prove every row in cell_variances { statistics.has_no_negative(row) }
  within_cells = mean(cell_variances.map(row => mean(row)))

  // A mean square includes the sources below it. Taking those out can leave less than nothing, by
  // chance, and the convention is to report that as zero.
  Variances {
    parts: between_parts.sub(interaction).over(inspectors * repeats).at_least(zero),
    inspectors: between_inspectors.sub(interaction).over(parts * repeats).at_least(zero),
    interaction: interaction.sub(within_cells).over(repeats).at_least(zero),
    repetition: within_cells,
  }
}
