// The printed report.
import unicode
import unicode/wrapping
import ./analysis { Analysis, Findings, Shortfall }
import ./anova { Source }
import ./calls { Calls }
import ./shares { Percent }
import ./study { Study }
import ./wording

const columns = 80.0

pub fn write(study: Study, analysis: Analysis) -> Text {
  var sections: List<Text> = [paragraph("{wording.title}: {wording.size(study)}")]
  sections.push(paragraph("{wording.headline(analysis)}\n{wording.explanation(study, analysis)}"))
  match analysis {
    :complete(found) => {
      if found.shares is some(percents) { sections.push(share_table(found, percents)) }
      sections.push(struggle_list(study, found))
      if wording.limits_line(found) is some(line) { sections.push(paragraph(line)) }
      if found.calls is some(calls) { sections.push(call_table(study, calls)) }
    }
    :incomplete(shortfall) => if not shortfall.gaps.is_empty() {
      sections.push(gap_table(study, shortfall))
    }
  }

  sections.join("\n")
}

fn paragraph(text: Str) -> Text {
  lines = wrapping.at_spaces(text, columns, word => F64(unicode.display_width(word)))
  lines.map(line => "{line}\n").join("")
}

fn share_table(found: Findings, percents: [Percent]) -> Text {
  total_deviation = found.variances.total().sqrt()
  places = total_deviation.places_for(4)
  var rows: List<List<Text>> = [["Source", "Share", "Std dev"]]
  for at, source in Source.all {
    deviation = found.variances.of(source).sqrt().to_fixed(places)
    rows.push([source.label, "{percents[at]}%", deviation, wording.meaning(source, found)])
  }

  rows.push(["Total", "{percents.sum(percent => percent)}%", total_deviation.to_fixed(places)])
  unicode.format_table(rows, [:left, :right, :right])
}

fn struggle_list(study: Study, found: Findings) -> Text {
  var sentences = found.unvarying.map(inspector => wording.unvarying_sentence(study, inspector))
  if found.struggles.is_empty() { sentences.push(wording.no_struggles) }
  sentences.append(found.struggles.map(struggle => wording.struggle_sentence(study, struggle)))
  sentences.map(sentence => paragraph(sentence)).join("")
}

fn call_table(study: Study, calls: Calls) -> Text {
  places = calls.margin.places()
  var rows: List<List<Text>> = [["Part", "Average", "Call"]]
  for at, part in calls.parts {
    rows.push([study.parts[at], part.average.to_fixed(places), part.call.label])
  }

  unicode.format_table(rows, [:left, :right])
}

fn gap_table(study: Study, shortfall: Shortfall) -> Text {
  repeats = shortfall.repeats
  var rows: List<List<Text>> = [["Part", "Inspector", "Readings"]]
  for gap in shortfall.gaps {
    problem = if gap.found < repeats { "missing" } else { "too many" }
    rows.push([
      study.parts[gap.part],
      study.inspectors[gap.inspector],
      "{gap.found} of {repeats}",
      "{(gap.found - repeats).abs()} {problem}",
    ])
  }

  unicode.format_table(rows, [])
}
