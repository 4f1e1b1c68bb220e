import ./samples { classes, rules }

// Describes each trail that reaches the catalog by its classes and its equivalents.
fn arrivals(found: Found) -> List<Text> {
  found.trails.filter_map(trail => {
    :catalog(code) = trail.end else return none
    "{code}: {trail.class_ids()} by {trail.steps.map(step => step.id)}"
  })
}

test "a loop of equivalents is followed once, by the shortest way" {
  found = find_trails(classes("A"), rules("A>B B>A B>C A>C C>U1"))
  expect arrivals(found) == ["U1: [1] by [4, 5]"] and found.stopped_at is none
}

test "a pair waits for both halves, whichever arrives first" {
  table = rules("A>B B+C>D D>U1")
  expect arrivals(find_trails(classes(each("A C", "C A")), table)) == ["U1: [1, 2] by [1, 2, 3]"]
  expect arrivals(find_trails(classes(each("A", "C", "A B")), table)).is_empty()
}

test "one class doesn't supply both halves of a pair" {
  expect arrivals(find_trails(classes("A"), rules("A>B A>C B+C>U1"))).is_empty()
  expect arrivals(find_trails(classes("A B"), rules("A>X A>Y B>Z X+Y>U1"))).is_empty()
}

test "a longer way is kept if it avoids a refused course" {
  found = find_trails(classes("A"), rules("A>B B>E A>C C>D D>E E>U1", "B>U1"))
  expect arrivals(found) == ["U1: [1] by [1, 2, 6]", "U1: [1] by [3, 4, 5, 6]"]
}

test "a search that runs out says how far it got" {
  found = find_trails(
    classes("A"),
    rules("A>U1 A>B B>C C>U2"),
    each(Budget { tries: 3 }, Budget { steps: 3 }),
  )

  expect arrivals(found) == ["U1: [1] by [1]"] and found.stopped_at == 2
}
