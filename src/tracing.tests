import ./samples { class, course }

fn transfers(links: [(Int, Int)]) -> List<Transfer> {
  links.map(((from, to)) => Transfer { id: 0, from_course_id: from, to_course_id: to })
}

test "a class on three transcripts is one original, at its first credits" {
  lines = [
    Line { id: 1, course: course("C"), title: "Analysis", credits: 5 },
    Line { id: 2, course: course("A"), title: "Calculus", credits: 3 },
    Line { id: 3, course: course("B"), title: "Math I", credits: 4 },
  ]

  expect originals(lines, transfers([(3, 1), (2, 3)])) == [class(2, "A", 3)]
}

test "a line is traced through splits and merges" {
  history = History(transfers([(1, 3), (1, 4), (2, 4), (3, 5), (4, 5)]))
  expect history.originals_of(1) == [1] and history.originals_of(3) == [1]
  expect history.originals_of(5) == [1, 2]
  expect history.would_loop(5, 1) and history.would_loop(2, 2) and not history.would_loop(3, 2)
}
