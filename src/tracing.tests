import random
import ./model
import ./samples { class, course }

fn transfers(links: [(Int, Int)]) -> List<Transfer> {
  links.map(((from, to)) => Transfer { from_course_id: from, to_course_id: to })
}

test "a class on three transcripts is one original, at its first credits" {
  lines = [
    Line { id: 1, course: course("C"), title: "Analysis", credits: 5 },
    Line { id: 2, course: course("A"), title: "Calculus", credits: 3 },
    Line { id: 3, course: course("B"), title: "Math I", credits: 4 },
  ]

  expect originals(lines, transfers([(3, 1), (2, 3)])) == [class(2, "A", 3)]
}

test "a line is traced through splits and merges" {
  history = History(transfers([(1, 3), (1, 4), (2, 4), (3, 5), (4, 5)]))
  expect history.originals_of(1) == [1] and history.originals_of(3) == [1]
  expect history.originals_of(5) == [1, 2]
  expect history.would_loop(5, 1) and history.would_loop(2, 2) and not history.would_loop(3, 2)
}

// Each line is a course's name and its credits, and the ids count from 0.
fn lines_of(entered: [(Int, Int)]) -> List<Line> {
  List.filled_by(entered.size, id => Line {
    id,
    course: course("C{entered[id].0}"),
    title: "Art",
    credits: model.credits(entered[id].1),
  })
}

test "a course that arrived by transfer isn't an original under another spelling" {
  lines = lines_of([(1, 300), (2, 400), (2, 400)])
  transfers = link_twins(lines, [Transfer { from_course_id: 0, to_course_id: 2 }], [])
  expect originals(lines, transfers).map(class => class.id) == [0]
}

test "no course is two originals, and no line is left without one" {
  var rng = random.new(1)
  for _ in 0..2_000 {
    lines = lines_of(List.filled_by(7, _ => (rng.below(3), model.random_credits(edit rng))))
    var entered = List<Transfer>()
    for _ in 0..rng.below(5) {
      (from_course_id, to_course_id) = (rng.below(7), rng.below(7))
      if History(entered).would_loop(from_course_id, to_course_id) { continue }
      entered.push(Transfer { from_course_id, to_course_id })
    }

    transfers = link_twins(lines, entered, [])
    taught = originals(lines, transfers)
    expect Set.of(taught.map(class => class.course)).size == taught.size
    expect lines.all(line => not History(transfers).originals_of(line.id).is_empty())
  }
}
