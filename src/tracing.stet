// Traces each course on an applicant's transcripts back to where it was really taught.
import sql { Row }
import ./courses { Class, Line }
import ./trails { Approval }

// A college accepted one line, and recorded it as another. A line may have several sources, as
// when a lecture and its lab became one course.
pub data Transfer is Row { from_course_id: Int, to_course_id: Int }

// The lines that didn't arrive by transfer. Only these are valued, at the credits that they earned.
pub fn originals(lines: [Line], transfers: [Transfer]) -> List<Class> {
  claim every class in result {
    (every transfer in transfers { transfer.to_course_id != class.id })
      and (any line in lines { class == line.as_class() })
  }

  claim every line in lines {
    transfers.any(transfer => transfer.to_course_id == line.id) or result.has(line.as_class())
  }

  lines
    .filter(line => transfers.all(transfer => transfer.to_course_id != line.id))
    .map(Line.as_class)
}

// The originals that may be in a trail.
pub fn passed_originals(lines: [Line], transfers: [Transfer]) -> List<Class> {
  claim every class in result {
    originals(lines, transfers).has(class) and class.grade is not some(:f | :w)
  }

  claim every class in originals(lines, transfers) {
    class.grade is some(:f | :w) or result.has(class)
  }

  claim result.sum(Class.thirds) == thirds_earned(lines, transfers)

  originals(lines, transfers).filter(Class.has_passed)
}

// In thirds of a hundredth of a credit, since a quarter credit is two thirds of one.
pub spec fn thirds_earned(lines: [Line], transfers: [Transfer]) -> Int {
  lines.sum(line => {
    if line.grade is some(:f | :w) or transfers.any(transfer => transfer.to_course_id == line.id) {
      0
    } else {
      line.credits.units * if line.system is some(:quarter) { 2 } else { 3 }
    }
  })
}

// Twins are an applicant's lines for the same course. New ones are refused, but lines that were
// entered under two spellings became twins when those came to match (respell_colleges.sql).
//
// Twins are one class, so this returns the entered transfers, and one more into each twin that
// would otherwise be a second original. Those aren't stored, since a grade or an approval can
// change which twin is the original.
pub fn link_twins(lines: [Line], entered: [Transfer], approvals: [Approval]) -> List<Transfer> {
  var all = copy entered
  for _, twins in lines.group_by(line => line.course) {
    if twins.size == 1 { continue }
    history = History(all)
    copies = twins.map(line => line.id).filter(id => not history.sources_of(id).is_empty())

    // The one that stays an original is the latest to be approved, or else is worth the most.
    taught = passed_originals(twins, all).sorted_by(class => {
      approved_at = approvals.find_where(each => each.class_ids.has(class.id)) else approvals.size
      (approved_at, -class.thirds())
    })

    // But none does if the course arrived by transfer from another.
    source = copies.first_where(id => taught.all(class => not history.would_loop(id, class.id)))
      else taught.first()?.id
      else continue
    for class in taught {
      if class.id != source {
        all.push(Transfer { from_course_id: source, to_course_id: class.id })
      }
    }
  }

  all
}

// The transfers, arranged to be followed backward.
pub type History { sources: Map<Int, List<Int>> }

pub fn History.new(transfers: [Transfer]) -> History {
  var sources = Map<Int, List<Int>>()
  for transfer in transfers {
    sources.get_or_insert(transfer.to_course_id, []).push(transfer.from_course_id)
  }

  History { sources }
}

// The lines that this one was transferred from directly.
pub fn History.sources_of(self, line_id: Int) -> [Int] { @sources.get(line_id) else [] }

// The original classes behind a line. An original has just itself.
pub fn History.originals_of(self, line_id: Int) -> List<Int> {
  @lineage(line_id).filter(id => not @sources.has(id)).sorted()
}

// A line that came from itself would have no original.
pub fn History.would_loop(self, from_id: Int, to_id: Int) -> Bool { @lineage(from_id).has(to_id) }

// A line, and every line that it came from.
fn History.lineage(self, line_id: Int) -> List<Int> {
  var seen = Set.of([line_id]), waiting: List<Int> = [line_id]
  while waiting.pop() is some(id) {
    for source in @sources_of(id) {
      if seen.add(source) { waiting.push(source) }
    }
  }

  seen.keys()
}
