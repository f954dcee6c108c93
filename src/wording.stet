// The sentences that describe a study, wherever they're shown.
import printf
import ./analysis { Analysis, Findings, Shortfall }
import ./anova { Source }
import ./fraction
import ./margin { Margin }
import ./shares
import ./struggles { Struggle }
import ./study { Study, fewest_to_compare }
import ./verdict {
  acceptable_percent, acceptable_tolerance_percent, judge_error, marginal_percent,
  marginal_tolerance_percent,
}

pub const title = "Where the variation comes from"

pub fn size(study: Study) -> Text {
  parts = study.parts.size.with_noun("part", "parts")
  inspectors = study.inspectors.size.with_noun("inspector", "inspectors")
  readings = study.reading_count.with_noun("reading", "readings")
  "{parts}, {inspectors}, {readings}"
}

const trust_clear_calls = "Unacceptable: fix the measuring, and trust only the clear calls."

pub fn headline(analysis: Analysis) -> Str {
  // Nobody is told to trust calls that go by less than a reading can be off.
  claim if result == trust_clear_calls
      and analysis is :complete(found)
      and found.calls is some(calls)
      and found.limits.guard_band is some(band) {
    calls.margin.is_cleared_by(band.value.exact())
  }

  :complete(found) = analysis else return "Incomplete: this study can't judge the gauge yet."
  match found.verdict {
    :acceptable if found.limits.tolerance() is not none =>
      "Acceptable: the measuring can tell good parts from bad."
    :acceptable => "Acceptable: the measuring can tell these parts apart."
    :marginal => "Marginal: don't rely on the measuring for close calls."
    :unacceptable if is_guard_band_below_margin(found) =>
      "Unacceptable: fix the measuring. The guard band doesn't cover its error."
    :unacceptable if not found.limits.is_empty() => trust_clear_calls
    :unacceptable => "Unacceptable: fix the measuring before rejecting any parts."
    :too_coarse => "Too coarse: the gauge's repeatability is unknown."
  }
}

fn is_guard_band_below_margin(found: Findings) -> Bool {
  found.limits.guard_band is some(band)
    and found.calls is some(calls)
    and not calls.margin.fits_between(fraction.zero, band.value)
}

pub fn explanation(study: Study, analysis: Analysis) -> Text {
  match analysis {
    :complete(found) => reason_for_verdict(study, found)
    :incomplete(shortfall) => what_is_lacking(study, shortfall)
  }
}

fn reason_for_verdict(study: Study, found: Findings) -> Text {
  percents = found.shares
    else return "Every reading is the same, so there is no variation to divide. Use a finer gauge."
  if found.verdict == :too_coarse { return why_too_coarse(study, found) }

  measuring = shares.hundred - percents[Int(Source.parts)]
  of_deviation = found.variances.measuring().div(found.variances.total()).sqrt().times(100)
  of_variance = "Measuring accounts for {measuring}% of the variance (gauge R&R is "
    + "{of_deviation.to_fixed(1)}% of the standard deviation)."
  if found.limits.tolerance() is some(tolerance) {
    taken = Margin.of(found.variances).percent_of(tolerance)
    return "Gauge R&R takes {taken.to_fixed(1)}% of the tolerance. Up to "
      + "{acceptable_tolerance_percent}% is acceptable, and up to {marginal_tolerance_percent}% is "
      + "marginal. {of_variance}"
  }

  "{of_variance} Up to {acceptable_percent}% of the variance is acceptable, and up to "
    + "{marginal_percent}% is marginal."
}

// Returns none if there are no limits.
pub fn limits_line(found: Findings) -> Text? {
  limits = match (found.limits.lower, found.limits.upper) {
    (some(lower), some(upper)) => "Limits: {lower.written} to {upper.written}."
    (some(lower), none) => "Limit: at least {lower.written}."
    (none, some(upper)) => "Limit: at most {upper.written}."
    (none, none) => return none
  }

  calls = found.calls else return "{limits} The gauge is too coarse to call any part."
  line = "{limits} A reading can be off by {calls.margin.shown()}."
  band = found.limits.guard_band else return line
  "{line} The calls use a guard band of {band.written}."
}

// A coarse gauge's share for repetition is near zero, and mustn't be left to speak for itself.
pub fn meaning(source: Source, found: Findings) -> Str {
  is_hidden = source == :repetition and found.verdict == :too_coarse
  if is_hidden { "hidden by the coarse gauge" } else { source.meaning }
}

pub const no_struggles = "No inspector stands out on any particular part."

// A name with a line break or an escape in it could forge a line of the report.
fn shown(name: Str) -> Text { printf.replace_control_chars(name) }

pub fn unvarying_sentence(study: Study, inspector: Size) -> Text {
  "{shown(study.inspectors[inspector])}'s repeats are identical on every part, so repetition may "
    + "be understated."
}

pub fn struggle_sentence(study: Study, struggle: Struggle) -> Text {
  inspector = shown(study.inspectors[struggle.inspector])
  part = shown(study.parts[struggle.part])
  amount = struggle.amount.abs().to_fixed(struggle.amount.places_for(3)).without_trailing_zeros()
  (here, usually) = if struggle.amount.exceeds(fraction.zero) {
    ("higher", "lower")
  } else {
    ("lower", "higher")
  }

  whom = if struggle.kind == :disagrees { "a colleague" } else { "the others" }
  reads = "{inspector} reads part {part} {here} than {whom}, by {amount} beyond any usual bias."
  match struggle.kind {
    :scatters => "{inspector}'s repeats on part {part} scatter widely, over a range of {amount}."
    :strays | :disagrees if struggle.is_closer =>
      "{inspector} usually reads {usually} than {whom}, but is closer on part {part}."
    :strays => reads
    :disagrees => "{reads} Either may be right."
  }
}

fn why_too_coarse(study: Study, found: Findings) -> Text {
  var text = "The repeats are identical in {found.flat_cells} of {study.cell_count()} "
    + "combinations of part and inspector, so the gauge's steps hide its noise. Use a finer gauge, "
    + "or record more digits."
  if judge_error(found.variances, found.limits) == :unacceptable {
    text.add(" The measuring error that does show is already unacceptable.")
  }

  text
}

fn what_is_lacking(study: Study, shortfall: Shortfall) -> Text {
  var sentences = List<Text>()
  if study.parts.size < fewest_to_compare { sentences.push("It needs a second part.") }
  if study.inspectors.size < fewest_to_compare { sentences.push("It needs a second inspector.") }

  gaps = shortfall.gaps.size
  if gaps > 0 {
    sentences.push("Every inspector should measure every part {shortfall.repeats} times.")
    sentences.push(
      "That isn't so for {gaps.with_noun("combination", "combinations")} of {study.cell_count()}."
    )
  }

  sentences.join(" ")
}
