// Finds the inspectors whose repeats never vary although their colleagues' do. They may be copying
// their first reading, or rounding.
import ./study { Study, all_agree, is_flat }

// Returns their positions, in order.
pub fn find(study: Study) -> List<Size> {
  claim every inspector in 0..study.inspectors.size {
    result.has(inspector) == is_unvarying(study, inspector)
  }

  claim every at, inspector in result {
    inspector < study.inspectors.size and every earlier in result[..at] { earlier < inspector }
  }

  inspectors = study.inspectors.size
  varying = List.filled_by(inspectors, inspector => count_varying(study, inspector))

  // All of the cells that vary are the colleagues', for an inspector who has none.
  if 2 * varying.sum() <= study.parts.size * (inspectors - 1) { return [] }
  List.filled_by(inspectors, at => Size(at)).filter(inspector => varying[inspector] == 0)
}

spec fn is_unvarying(study: Study, inspector: Int) -> Bool {
  (parts, inspectors) = (study.parts.size, study.inspectors.size)
  of_everyone = range_list(0, inspectors).sum(anyone => varying_cells(study, anyone, parts))
  of_others = of_everyone - varying_cells(study, inspector, parts)
  2 * of_others > parts * (inspectors - 1)
    and every part in 0..parts { all_agree(study.readings_at(part, inspector)) }
}

spec fn varying_cells(study: Study, inspector: Int, parts: Int) -> Int {
  range_list(0, parts).count(part => not all_agree(study.readings_at(part, inspector)))
}

fn count_varying(study: Study, inspector: Size) -> Size {
  claim result == varying_cells(study, inspector, study.parts.size)
  claim (result == 0)
    == every part in 0..study.parts.size { all_agree(study.readings_at(part, inspector)) }

  var count = 0
  for part in 0..study.parts.size {
    if not is_flat(study.cell(part, inspector)) { count += 1 }
  }

  count
}
