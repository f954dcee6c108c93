// Finds the inspectors who have trouble with particular parts, because their repeats scatter or
// their average strays.
import ./fraction { Fraction }
import ./scatter { Scatter }
import ./statistics { range }
import ./strays
import ./study { Study }

pub type Kind =
  | scatters   // The repeats are far more spread out than the colleagues' repeats.
  | strays     // The average is far from the colleagues', allowing for everyone's usual bias.
  | disagrees  // The same, but the inspectors are evenly split, so either side may be right.

// The amount is the range of the repeats that scatter, or else how far the average is too high.
pub data Struggle {
  part: Size,
  inspector: Size,
  kind: Kind,
  amount: Fraction,
  is_closer: Bool = false,  // The average only stands out by being closer to the others than usual.
}

// The struggles are in order of part and inspector. A cell can both scatter and be far from the
// colleagues, and then its scatter comes first.
pub fn find(study: Study) -> List<Struggle> {
  require study.is_complete()

  scatter = Scatter.of(study)
  var found = List<Struggle>()
  for (part, inspector) in scatter.cells {
    amount = range(study.values(part, inspector))
    found.push(Struggle { part, inspector, kind: :scatters, amount })
  }

  for stray in strays.find(study, scatter) {
    found.push(Struggle {
      part: stray.part,
      inspector: stray.inspector,
      kind: if stray.is_even_split { :disagrees } else { :strays },
      amount: stray.amount,
      is_closer: stray.is_closer,
    })
  }

  found.sorted_by(struggle => (struggle.part, struggle.inspector))
}
