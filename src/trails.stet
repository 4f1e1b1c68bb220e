// A trail leads from original classes, through equivalents, to another course. It can only be built
// here, one equivalent at a time, so the claims on the type hold of every trail in the program.
import json { Json }
import sql { Row }
import ./courses { Class, Code, Course, Year }
import ./derivations { Derivation, applies_to_all, can_follow, can_join }

pub type Target = course(Course) | catalog(Code)
pub Target is Json

// Admissions accept `first`, together with `second` if there is one, as `to`. Both years are
// inclusive.
pub data Equivalent is Json {
  id: Int,
  first: Course,
  second: Course?,
  to: Target,
  from_year: Year? = none,
  to_year: Year? = none,
}

pub fn Equivalent.has_years(self) -> Bool { @from_year is not none or @to_year is not none }

// Faculty have ruled that `course` doesn't count toward this catalog course.
pub data Refusal is Row { course: Course, catalog: Code }

// Faculty have approved one trail of one applicant. The classes' ids are in ascending order, and
// the steps' are in the trail's.
pub data Approval is Row { catalog: Code, class_ids: List<Int>, step_ids: List<Int> }

// These classes lead into this step, and its years don't include theirs.
pub data Miss { step_id: Int, class_ids: List<Int> }

pub type Trail {
  pub readonly classes: List<Class>,
  pub readonly steps: List<Frozen<Equivalent>>,
  pub readonly end: Target,
  pub readonly length: Int,  // The most equivalents that any one class passes through.
  pub readonly misses: List<Frozen<Miss>>,  // In the order of the steps.
  pub readonly derivation: ProofOnly<Derivation>,
}
  // The classes and steps are exactly those of one tree, in which all of them lead to the end.
  claim @derivation.joins_up() and @end == @derivation.end()
  claim @classes == @derivation.classes() and @steps == @derivation.steps()
  claim @length == @derivation.length()
  claim @misses.is_empty() == @derivation.is_timely()

  // A length can't hide steps or make them up. With one class, it's the number of steps.
  claim @length <= @steps.size <= @length * @classes.size

  // A course is used just as often as it's supplied, so none counts twice and none is left over.
  claim every course: Course {
    times_supplied(@classes, @steps, course)
      == times_needed(@steps, course) + if @end == :course(course) { 1 } else { 0 }
  }

  // Each step has all of the courses that it needs, from the classes or from earlier steps.
  claim every at, step in @steps { has_all_it_needs(step, @classes, @steps[..at]) }

  // Each pair brings in one more class, and no class is at two of the tree's leaves.
  claim @classes.size == 1 + @steps.count(step => step.second is not none)
  claim @classes.all_distinct(class => class.id)

  // No class is carried along unused.
  claim every class in @classes {
    @steps.is_empty()
      or any step in @steps { step.first == class.course or step.second == class.course }
  }

  claim match @steps.last() {
    some(step) => step.to == @end
    none => @end is :course(course) and course == @classes[0].course
  }

spec fn has_all_it_needs(
  step: Equivalent,
  classes: [Class],
  earlier: [Frozen<Equivalent>],
) -> Bool {
  supplies(classes, earlier, step.first)
    and if step.second is some(second) { supplies(classes, earlier, second) }
}

spec fn supplies(classes: [Class], steps: [Frozen<Equivalent>], course: Course) -> Bool {
  (any class in classes { class.course == course })
    or (any step in steps { step.to is :course(reached) and reached == course })
}

spec fn times_supplied(classes: [Class], steps: [Frozen<Equivalent>], course: Course) -> Int {
  classes.count(class => class.course == course) + steps.count(step => step.to == :course(course))
}

spec fn times_needed(steps: [Frozen<Equivalent>], course: Course) -> Int {
  steps.count(step => step.first == course) + steps.count(step => step.second == course)
}

// The trail makes up no class and no equivalent.
pub spec fn is_drawn_from(trail: Trail, classes: [Class], table: [Frozen<Equivalent>]) -> Bool {
  (every class in trail.classes { classes.has(class) })
    and (every step in trail.steps { table.has(step) })
}

spec fn are_usable(trails: [Trail], classes: [Class], table: [Frozen<Equivalent>]) -> Bool {
  every trail in trails { is_drawn_from(trail, classes, table) and trail.is_timely() }
}

pub fn Trail.start(class: Class) -> Trail {
  Trail {
    classes: [class],
    steps: [],
    end: :course(class.course),
    length: 0,
    misses: [],
    derivation: proof_only(:taught(class)),
  }
}

// Returns none unless `step` needs just the course that this trail ends at.
pub fn Trail.follow(self, step: Frozen<Equivalent>) -> Trail? {
  claim (result is not none) == can_follow(@derivation, step)
  claim if result is some(longer) { longer.derivation == :followed(@derivation, step) }

  if step.second is not none or not @ends_at(step.first) { return none }
  Trail {
    classes: @classes,
    steps: @steps + [step],
    end: step.to,
    length: @length + 1,
    misses: @misses + misses_at(step, @classes),
    derivation: proof_only(:followed(@derivation, step)),
  }
}

// Returns none unless `step` needs the two courses that these trails end at, and they share no
// class.
pub fn Trail.join(self, other: Trail, step: Frozen<Equivalent>) -> Trail? {
  claim (result is not none) == can_join(@derivation, other.derivation, step)
  claim if result is some(longer) {
    longer.derivation == :joined(@derivation, other.derivation, step)
  }

  if not @ends_at(step.first) or not other.ends_at(try step.second) { return none }
  if @classes.any(class => other.spends(class.id)) { return none }

  classes = @classes + other.classes
  misses = @misses + other.misses + misses_at(step, classes)
  Trail {
    classes,
    steps: @steps + other.steps + [step],
    end: step.to,
    length: max(@length, other.length) + 1,
    misses,
    derivation: proof_only(:joined(@derivation, other.derivation, step)),
  }
}

fn misses_at(step: Equivalent, classes: [Class]) -> List<Frozen<Miss>> {
  claim result.is_empty() == applies_to_all(step, classes)

  if not step.has_years() { return [] }
  missed = classes.filter(class => not courses.is_within(class.year, step.from_year, step.to_year))
  if missed.is_empty() { return [] }
  [Frozen.of(Miss { step_id: step.id, class_ids: missed.map(class => class.id) })]
}

// Each step's years include those of the classes that lead into it.
pub fn Trail.is_timely(self) -> Bool { @misses.is_empty() }

// Rebuilds a timely trail from its classes and its steps. Returns none if there isn't one.
//
// If a class and a branch supply the same course, they may be able to change places, and the years
// may only allow one way. So this tries both.
pub fn Trail.retrace(classes: [Class], steps: [Frozen<Equivalent>]) -> Trail? {
  claim if result is some(trail) { is_drawn_from(trail, classes, steps) and trail.is_timely() }

  starts = classes.map(Trail.start)
  prove are_usable(starts, classes, steps)

  // A step comes straight after its branches. `ending[at]` has those that step `at` can follow.
  var ending: List<List<Trail>> = [[]]
  for at, step in steps {
    invariant every branches in ending { are_usable(branches, classes, steps) }

    var made = List<Trail>()
    for last in suppliers(ending[at], starts, step.second else step.first) {
      invariant are_usable(made, classes, steps)

      prove is_drawn_from(last, classes, steps)
      keep_branch(edit made, last.follow(step))
      if step.second is none { continue }
      for first in suppliers(ending[at - last.steps.size], starts, step.first) {
        invariant are_usable(made, classes, steps)

        prove is_drawn_from(first, classes, steps)
        keep_branch(edit made, first.join(last, step))
      }
    }

    ending.push(made)
  }

  ending[steps.size].first_where(
    trail => trail.steps.size == steps.size and trail.classes.size == classes.size
  )
}

fn suppliers(branches: [Trail], starts: [Trail], course: Course) -> List<Trail> {
  claim every trail in result { branches.has(trail) or starts.has(trail) }

  branches.filter(trail => trail.ends_at(course)) + starts.filter(trail => trail.ends_at(course))
}

// Branches that have the same run of steps need the same classes, so one of them will do.
fn keep_branch(edit made: List<Trail>, take branch: Trail?) {
  trail = branch else return
  if trail.is_timely() and made.all(each => each.steps.size != trail.steps.size) {
    made.push(trail)
  }
}

fn Trail.ends_at(self, course: Course) -> Bool { @end is :course(end) and end == course }

pub fn Trail.spends(self, class_id: Int) -> Bool { @classes.any(class => class.id == class_id) }

pub fn Trail.class_ids(self) -> List<Int> { @classes.map(class => class.id).sorted() }

pub fn Trail.step_ids(self) -> List<Int> { @steps.map(step => step.id) }

// Faculty haven't refused `catalog` to any course that the trail starts at or passes through.
pub spec fn avoids_refusals(trail: Trail, catalog: Code, refusals: Set<Refusal>) -> Bool {
  (every class in trail.classes { not refusals.has(Refusal { course: class.course, catalog }) })
    and (every step in trail.steps {
      not refusals.has(Refusal { course: step.first, catalog })
        and if step.second is some(course) { not refusals.has(Refusal { course, catalog }) }
    })
}

pub fn Trail.is_refused(self, catalog: Code, refusals: Set<Refusal>) -> Bool {
  claim if @end is :catalog(_) { result == not avoids_refusals(self, catalog, refusals) }

  @steps.any(step => {
    refusals.has(Refusal { course: step.first, catalog })
      or (step.second is some(course) and refusals.has(Refusal { course, catalog }))
  })
}
