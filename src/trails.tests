import ./samples { class, classes, code, equivalent, refusals }

fn trail(id: Int, name: Str, steps: Str = "") -> Trail {
  var built = Trail.start(class(id, name))
  for step in steps.words() {
    built = built.follow(equivalent(step)) else panic("it applies")
  }

  built
}

test "a trail only follows an equivalent of the course that it ends at" {
  expect trail(1, "A", "A>B B>U1").length == 2
  expect trail(1, "A", "A>B").follow(equivalent(each("A>C", "C>B", "B+C>D"))) is none
}

test "a pair needs both of its courses, from different classes" {
  pair = equivalent("B+C>U1")
  joined = trail(2, "A", "A>B").join(trail(1, "C"), pair) else panic("it applies")
  expect joined.class_ids() == [1, 2] and joined.length == 2 and joined.steps.size == 2
  expect trail(1, "B").join(trail(2, "D"), pair) is none
  expect trail(1, "A", "A>B").join(trail(1, "A", "A>C"), pair) is none
}

test "a trail is retraced only from all of its classes and steps, in their order" {
  (taken, steps) = (classes("C A"), "A>B B+C>D D>U1".words().map(text => equivalent(text)))
  expect Trail.retrace(taken, steps)?.steps == steps
  expect Trail.retrace(classes(each("A", "C", "C A B")), steps) is none
  expect Trail.retrace(taken, each(steps[1..], steps.reversed()[..], steps[..0])) is none
}

test "a trail is retraced in order when a class and a branch supply the same course" {
  texts = each("A>Q P+Q>R Q+R>U1", "A>Q P>S S+Q>R Q+R>U1", "A>Q Q+P>R R+Q>U1", "Q+P>R A>Q R+Q>U1")
  steps = texts.words().map(text => equivalent(text))
  expect Trail.retrace(classes("A P Q"), steps)?.steps == steps
}

test "a refusal covers each course on a trail, for one catalog course" {
  joined = trail(1, "A", "A>B").join(trail(2, "C"), equivalent("B+C>U1")) else panic("it applies")
  expect joined.is_refused(code("U1"), refusals(each("A>U1", "B>U1", "C>U1")))
  expect not joined.is_refused(code("U1"), refusals("A>U2 D>U1"))
}
