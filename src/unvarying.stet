// Finds the inspectors whose repeats never vary although their colleagues' do. They may be copying
// their first reading, or rounding.
import ./study { Study, all_agree, is_flat }

// Returns their positions, in order.
pub fn find(study: Study) -> List<Size> {
  inspectors = study.inspectors.size
  varying = List.filled_by(inspectors, inspector => count_varying(study, inspector))

  // All of the cells that vary are the colleagues', for an inspector who has none.
  if 2 * varying.sum() <= study.parts.size * (inspectors - 1) { return [] }
  List.filled_by(inspectors, at => Size(at)).filter(inspector => varying[inspector] == 0)
}

fn count_varying(study: Study, inspector: Size) -> Size {
  var count = 0
  for part in 0..study.parts.size {
    if not is_flat(study.cell(part, inspector)) { count += 1 }
  }

  count
}
