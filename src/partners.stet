// Finds the missing halves of pairs that would be worth taking. Nothing here changes an award.
import ./courses { Class, Course, Year }
import ./grades { Grade }
import ./search { Budget, Rules }
import ./trails { Target, Trail }

pub data Advice {
  partners: Map<Int, List<Course>> = Map(),
  unfinished: Set<Int> = Set(),  // The ids of the classes for which the budget ran out.
}

// For each of these classes that has any, the courses that it lacks for a pair through which it
// could reach the catalog unrefused, with its own grade and year. The applicant may have to take
// other courses as well, and all but the class itself are assumed to qualify.
pub fn worth_taking(
  classes: [Class],
  found: [Trail],
  rules: Rules,
  budget: Budget = Budget {},
) -> Advice {
  var advice = Advice {}
  if classes.is_empty() or rules.equivalents.all(step => step.second is none) { return advice }
  network = Network(rules)
  (missing, goals) = (network.missing_halves(found), network.goals(rules))
  var inquiries = classes.filter_map(class => Inquiry {
    class_id: class.id,
    grade: class.grade,
    year: class.year,
    start: try network.targets.position(:course(class.course)),
    unconfirmed: try missing.get(class.id),
    tries: budget.tries / classes.size,
  })

  var allowance = Allowance(budget.looks, classes)
  from = network.hops_by_source()
  for edit inquiry in inquiries {
    allowance.charge_share(inquiry.class_id, inquiry.screen_goals(goals, from))
  }

  into = network.hops.group_by(hop => hop.to)
  for at, goal in goals {
    var shared_routes: Routes? = none
    for edit inquiry in inquiries {
      if not inquiry.may_reach[at] or inquiry.unconfirmed.is_empty() { continue }
      if not allowance.has_room(inquiry.class_id) {
        advice.unfinished.add(inquiry.class_id)
        continue
      }

      // A goal's routes are worked out once, and the first class to need them pays. Some class has
      // to, or once the pool was empty nothing would limit how many goals were worked out.
      var looks = 0
      if shared_routes is none { shared_routes = Routes(goal, into, edit looks) }
      if shared_routes is some(routes) { inquiry.confirm_pairs(routes, edit looks) }
      allowance.charge(inquiry.class_id, looks)
    }
  }

  for inquiry in inquiries {
    id = inquiry.class_id
    if advice.unfinished.has(id) { continue }
    useful = missing[id].difference(inquiry.unconfirmed).filter_map(hop => hop.partner)
    if not useful.is_empty() {
      advice.partners[id] = Set.of(useful).map(at => network.course(at))
    }
  }

  advice
}

// ## The limit on looks

// The looks that are left. Any class may go on while the pool lasts. Each also has an equal share
// of its own, so that hard ones which empty the pool don't leave an easy one unfinished. The
// functions below only count their looks, and `worth_taking` charges them here.
type Allowance { pool: Int, shares: Map<Int, Int> }

fn Allowance.new(looks: Int, classes: [Class]) -> Allowance {
  Allowance { pool: looks, shares: Map.of(classes, class => (class.id, looks / classes.size)) }
}

fn Allowance.has_room(self, class_id: Int) -> Bool { @pool > 0 or @shares[class_id] > 0 }

fn Allowance.charge(edit self, class_id: Int, looks: Int) {
  @pool -= looks
  @charge_share(class_id, looks)
}

// For work that every class does once, however little is left. That leaves the pool for the goals.
fn Allowance.charge_share(edit self, class_id: Int, looks: Int) { @shares[class_id] -= looks }

// ## The table as a graph

// An equivalent, as it's entered from one of its courses. A pair has a hop from each.
data Hop { from: Int, partner: Int?, to: Int, from_year: Year?, to_year: Year? }

fn Hop.admits(self, year: Year?) -> Bool { courses.is_within(year, @from_year, @to_year) }

// In this module, a course is known by its position in `targets`.
type Network { targets: Set<Target> = Set(), hops: List<Hop> = [] }

fn Network.new(rules: Rules) -> Network {
  var network = Network {}
  for step in rules.equivalents {
    (from, to) = (network.number(:course(step.first)), network.number(step.to))
    partner = step.second.map(second => network.number(:course(second)))
    hop = Hop { from, partner, to, from_year: step.from_year, to_year: step.to_year }
    network.hops.push(hop)
    if partner is some(second) {
      network.hops.push(Hop { ..hop, from: second, partner: from })
    }
  }

  network
}

fn Network.number(edit self, target: Target) -> Int {
  @targets.add(target)
  @targets.position(target) else panic("it was just added")
}

fn Network.course(self, at: Int) -> Course {
  :course(course) = @targets.key_at(at) else panic("a pair needs other colleges' courses")
  course
}

fn Network.hops_by_source(self) -> List<List<Hop>> {
  var from = List.filled(@targets.size, List<Hop>())
  for hop in @hops { from[hop.from].push(hop) }
  from
}

// For each class with a trail to one half of a pair, the hops whose partner no trail from the
// remaining classes reaches. The search has tried each of these pairings, so its budget limits
// them.
fn Network.missing_halves(self, found: [Trail]) -> Map<Int, Set<Hop>> {
  var reached_by = Map<Int, List<List<Int>>>()
  for trail in found {
    reached_by.get_or_insert(@targets.position(trail.end) else continue, []).push(trail.class_ids())
  }

  var missing = Map<Int, Set<Hop>>()
  for hop in @hops {
    partners = reached_by.get(hop.partner else continue) else []
    for ids in reached_by.get(hop.from) else continue {
      if partners.any(partner => partner.all(id => not ids.has(id))) { continue }
      for id in ids { missing.get_or_insert(id, Set()).add(hop) }
    }
  }

  missing
}

// Some catalog courses, the courses that faculty have refused for each, and the grade that each
// needs.
data Goal { ends: List<Int>, refused: Set<Int>, min_grade: Grade? }

// Catalog courses with the same refusals and minimum share a goal, so most tables have few.
fn Network.goals(self, rules: Rules) -> List<Goal> {
  refusals = rules.refusals.keys().group_by(refusal => refusal.catalog)
  var ends = Map<(List<Int>, Grade?), List<Int>>()
  for end in 0..@targets.size {
    :catalog(code) = @targets.key_at(end) else continue
    refused =
      (refusals.get(code) else []).filter_map(each => @targets.position(:course(each.course)))
    listed =
      rules.catalog.get(code) else panic("an equivalent only names a course that's in the catalog")
    ends.get_or_insert((refused.sorted(), listed.min_grade), []).push(end)
  }

  ends.map((key, alike) => Goal { ends: alike, refused: Set.of(key.0), min_grade: key.1 })
}

// ## The ways to one goal

// The hops that lead on to a goal, and need no course that's refused for it.
type Routes {
  ends: Set<Int>,
  pairs: Set<Hop>,
  from: Map<Int, List<Hop>>,
  into: Map<Int, List<Hop>>,
}

fn Routes.new(goal: Goal, all_into: Map<Int, List<Hop>>, edit looks: Int) -> Routes {
  var kept = List<Hop>(), reached = Set.of(goal.ends), next = 0
  while next < reached.size {
    for hop in all_into.get(reached.key_at(next)) else [] {
      looks += 1
      if goal.refused.has(hop.from) or (hop.partner is some(other) and goal.refused.has(other)) {
        continue
      }

      kept.push(hop)
      reached.add(hop.from)
    }

    next += 1
  }

  Routes {
    ends: Set.of(goal.ends),
    pairs: Set.of(kept.filter(hop => hop.partner is not none)),
    from: kept.group_by(hop => hop.from),
    into: kept.group_by(hop => hop.to),
  }
}

// The pairs that a class of this year would come to on its way, if it always had a partner.
fn Routes.pairs_from(self, start: Int, year: Year?, edit looks: Int) -> List<Hop> {
  var hops = List<Hop>(), reached = Set.of([start]), next = 0, was_stopped = false
  while next < reached.size {
    for hop in @from.get(reached.key_at(next)) else [] {
      looks += 1
      if hop.admits(year) {
        hops.push(hop)
        reached.add(hop.to)
      } else {
        was_stopped = true
      }
    }

    next += 1
  }

  if was_stopped {
    // Some of these may now lead nowhere.
    ends = reached.intersection(@ends).keys()
    onward = Routes(
      Goal { ends, refused: Set(), min_grade: none },
      hops.group_by(hop => hop.to),
      edit looks,
    )
    hops.retain(hop => onward.into.has(hop.to))
  }

  hops.filter(hop => hop.partner is not none)
}

// ## Which pairs would help one class

// The search on behalf of one class that reaches half of some pairs.
type Inquiry {
  class_id: Int,
  grade: Grade?,
  year: Year?,
  start: Int,
  unconfirmed: Set<Hop>,       // Those pairs, less the ones that have been found to help it.
  may_reach: List<Bool> = [],  // For each goal, whether it could get there if nothing were refused.
  tries: Int,                  // What's left for checking that no course is needed twice.
}

// Fills in `may_reach`, and returns the looks that it took. A table can have a goal for each
// catalog course. But refusals only take ways away, so one walk that ignores them rules out each
// goal that the class's year or grade keeps it from.
fn Inquiry.screen_goals(edit self, goals: [Goal], from: [List<Hop>]) -> Int {
  var is_reached = List.filled(from.size, false), waiting: List<Int> = [@start], looks = 0
  is_reached[@start] = true
  while waiting.pop() is some(at) {
    looks += from[at].size
    for hop in from[at] {
      if is_reached[hop.to] or not hop.admits(@year) { continue }
      is_reached[hop.to] = true
      waiting.push(hop.to)
    }
  }

  @may_reach = goals.map(
    goal => grades.meets(@grade, goal.min_grade) and goal.ends.any(end => is_reached[end])
  )

  looks
}

// Takes out of `unconfirmed` each pair through which these routes lead the class to their goal.
fn Inquiry.confirm_pairs(edit self, routes: Routes, edit looks: Int) {
  if not routes.from.has(@start) { return }
  looks += min(@unconfirmed.size, routes.pairs.size)
  if not @unconfirmed.has_any(routes.pairs) { return }
  for pair in routes.pairs_from(@start, @year, edit looks) {
    if not @unconfirmed.has(pair) { continue }

    // There's a way, so it only remains to see if each would need some course twice. That can take
    // exponential time, and is so rarely true that the half is named if the tries run out.
    is_useful = @can_finish(routes, pair) catch OutOfTries {} { true }
    if is_useful { @unconfirmed.swap_remove(pair) }
  }
}

// ## Each course can be taken once

type OutOfTries {}

// How far a class has got, and the courses that it has spent on the way.
data Plan { at: Int, is_past_pair: Bool, taken: Set<Int> }

// Looks for a way through `pair` to the goal. It drops a plan if an earlier one got as far on less.
fn Inquiry.can_finish(edit self, routes: Routes, pair: Hop) -> Bool {
  var plans = Deque.of([Plan { at: @start, is_past_pair: false, taken: Set.of([@start]) }])
  var tried = Map<(Int, Bool), List<Set<Int>>>()
  while plans.pop_front() is some(plan) {
    edit earlier = tried.get_or_insert((plan.at, plan.is_past_pair), [])
    @tries -= earlier.size
    if earlier.any(taken => plan.taken.has_all(taken)) { continue }
    earlier.push(plan.taken)

    for hop in routes.from.get(plan.at) else [] {
      if not hop.admits(@year) { continue }
      is_past_pair = plan.is_past_pair or hop == pair
      for taken in @supply(routes, hop.partner, plan.taken) {
        if is_past_pair and routes.ends.has(hop.to) { return true }
        plans.push_back(Plan { at: hop.to, is_past_pair, taken })
      }
    }
  }

  false
}

// What has been spent after each way to get this course, if one is needed. One that's already spent
// has to come from an equivalent, and `sought` has those that are on their way from one.
fn Inquiry.supply(
  edit self,
  routes: Routes,
  needed: Int?,
  take taken: Set<Int>,
  sought: [Int] = [],
) -> List<Set<Int>> {
  @tries -= taken.size
  if @tries < 0 { fail OutOfTries {} }
  course = needed else return [taken]
  if taken.add(course) { return [taken] }
  if sought.has(course) { return [] }

  also_sought = sought + [course]
  var ways = List<Set<Int>>()
  for hop in routes.into.get(course) else [] {
    // A pair has two hops, and one will do.
    if hop.partner is some(other) and other < hop.from { continue }

    // allow(may-not-terminate): Each call spends a try for each course in `taken`, which has all of
    // `sought`, so it's at most 1,000 deep.
    for with_first in take @supply(routes, hop.from, copy taken, also_sought) {
      ways.append(@supply(routes, hop.partner, with_first, also_sought))
    }
  }

  ways
}
