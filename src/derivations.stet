// What it means for classes to lead to a course. Only claims use this, so it's never built.
import ./courses { Class, Code, Course }
import ./trails { Equivalent, Refusal, Target }

// A tree with a class at each leaf. A branch feeds exactly one equivalent, so nothing in it can be
// used twice or lead nowhere.
pub spec type Derivation =
  | taught(Class)
  | followed(Derivation, Frozen<Equivalent>)
  | joined(Derivation, Derivation, Frozen<Equivalent>)

// Each equivalent needs just the courses that its branches end at.
pub spec fn Derivation.joins_up(self) -> Bool {
  match self {
    :taught(_) => true
    :followed(from, step) => from.joins_up() and from.ends_at(step.first) and step.second is none
    :joined(left, right, step) => left.joins_up()
      and left.ends_at(step.first)
      and right.joins_up()
      and step.second is some(second)
      and right.ends_at(second)
  }
}

pub spec fn Derivation.end(self) -> Target {
  match self {
    :taught(class) => :course(class.course)
    :followed(_, step) | :joined(_, _, step) => step.to
  }
}

spec fn Derivation.ends_at(self, course: Course) -> Bool { @end() == :course(course) }

pub spec fn Derivation.classes(self) -> [Class] {
  match self {
    :taught(class) => [class]
    :followed(from, _) => from.classes()
    :joined(left, right, _) => left.classes() + right.classes()
  }
}

pub spec fn Derivation.steps(self) -> [Frozen<Equivalent>] {
  match self {
    :taught(_) => []
    :followed(from, step) => from.steps() + [step]
    :joined(left, right, step) => left.steps() + right.steps() + [step]
  }
}

// The most equivalents between any one class and the end.
pub spec fn Derivation.length(self) -> Int {
  claim result >= 0

  match self {
    :taught(_) => 0
    :followed(from, _) => from.length() + 1
    :joined(left, right, _) => max(left.length(), right.length()) + 1
  }
}

pub spec fn Derivation.spends(self, class_id: Int) -> Bool {
  any class in @classes() { class.id == class_id }
}

pub spec fn Derivation.overlaps(self, other: Derivation) -> Bool {
  any class in @classes() { other.spends(class.id) }
}

// Each equivalent's years include the year of every class that leads into it, however far back.
pub spec fn Derivation.is_timely(self) -> Bool {
  match self {
    :taught(_) => true
    :followed(from, step) => from.is_timely() and applies_to_all(step, from.classes())
    :joined(left, right, step) => left.is_timely()
      and right.is_timely()
      and applies_to_all(step, left.classes() + right.classes())
  }
}

pub spec fn applies_to_all(step: Equivalent, classes: [Class]) -> Bool {
  every class in classes {
    (if step.from_year is some(first) { class.year is some(year) and first <= year })
      and (if step.to_year is some(last) { class.year is some(year) and year <= last })
  }
}

// These classes and equivalents permit it, whether or not a search ever finds it.
pub spec fn Derivation.is_possible(self, classes: [Class], table: [Frozen<Equivalent>]) -> Bool {
  claim if result {
    every class in @classes() { classes.has(class) }
  }

  match self {
    :taught(class) => classes.has(class)
    :followed(from, step) =>
      from.is_possible(classes, table) and table.has(step) and can_follow(from, step)
    :joined(left, right, step) => left.is_possible(classes, table)
      and right.is_possible(classes, table)
      and table.has(step)
      and can_join(left, right, step)
  }
}

pub spec fn can_follow(from: Derivation, step: Equivalent) -> Bool {
  from.ends_at(step.first) and step.second is none
}

pub spec fn can_join(left: Derivation, right: Derivation, step: Equivalent) -> Bool {
  left.ends_at(step.first)
    and step.second is some(second)
    and right.ends_at(second)
    and not left.overlaps(right)
}

// Faculty have refused `catalog` to a course that one of its equivalents needs.
pub spec fn Derivation.is_refused(self, catalog: Code, refusals: Set<Refusal>) -> Bool {
  any step in @steps() { needs_refused(step, catalog, refusals) }
}

spec fn needs_refused(step: Equivalent, catalog: Code, refusals: Set<Refusal>) -> Bool {
  refusals.has(Refusal { course: step.first, catalog })
    or (step.second is some(course) and refusals.has(Refusal { course, catalog }))
}

// It takes the same classes to the same course, is no longer, and meets no other refusal.
pub spec fn Derivation.is_as_good_as(self, other: Derivation, refusals: Set<Refusal>) -> Bool {
  @end() == other.end()
    and @length() <= other.length()
    and (every id: Int { @spends(id) == other.spends(id) })
    and every catalog: Code {
      if @is_refused(catalog, refusals) { other.is_refused(catalog, refusals) }
    }
}
