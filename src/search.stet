// Follows equivalents forward from an applicant's original classes, shortest trails first.
import ./courses { Class, Code, Course, Listing }
import ./derivations { Derivation, applies_to_all, can_follow, can_join }
import ./trails { Approval, Equivalent, Refusal, Trail, is_drawn_from }

part proofs/search

// What admissions and faculty have decided, as far as it bears on one applicant.
pub data Rules {
  catalog: Map<Code, Listing>,
  equivalents: List<Frozen<Equivalent>>,
  refusals: Set<Refusal>,
  approvals: List<Approval> = [],  // The latest is first, and wins if two want the same class.
}

// Pairs that feed other pairs can combine in exponentially many ways, so a search has a budget. It
// counts work and not time, so that the same records always get the same estimate.
pub data Budget {
  tries: Int = 500_000,     // Attempts to apply an equivalent.
  steps: Int = 200_000,     // The steps in all of the trails that are made.
  looks: Int = 20_000_000,  // Looks at an equivalent or a refusal, in explaining an outcome.
}

// A search for awards heeds years: it ends a trail at a step whose years rule it out, so that the
// trail can't displace a longer one or use up the budget. A search for explanations goes on, to
// find what the years ruled out.
//
// Only that one counts looks. If it runs out, a class goes without its explanation, but the same
// limit on the other would take awards away.
pub table Purpose | heeds_years: Bool | counts_looks: Bool {
  awards          | true              | false
  explanations    | false             | true
}

// A refusal that's kept for a trail takes memory too, so it counts as this many more looks.
const looks_to_keep = 8

pub data Found {
  trails: List<Trail>,  // The shortest first, and then those that faculty have approved.
  // Set if the budget ran out. Only the trails of up to this length were all found.
  stopped_at: Int? = none,
}

pub spec fn Found.covers_length(self, length: Int) -> Bool { length <= (@stopped_at else length) }

type Search {
  classes: List<Class>,
  table: List<Frozen<Equivalent>>,
  refusals: ProofOnly<Set<Refusal>>,
  refused_to: Map<Course, List<Code>>,
  purpose: Purpose,
  left: Budget,
  trails: List<Trail> = [],
  // The positions of the trails that have had their turn, by the course that they end at. A pair is
  // tried when the later of its two trails has its turn.
  arrived: Map<Course, List<Int>> = Map(),
  // For each end and set of classes, the catalog courses that are refused to each kept trail.
  kept_refusals: Map<(trails.Target, List<Int>), List<Set<Code>>> = Map(),
}
  claim every trail in @trails { is_drawn_from(trail, @classes, @table) }
  claim if @purpose.heeds_years { are_timely(@trails) }
  claim lists_refusals(@refused_to, @refusals)
  claim is_shortest_first(@trails)
  claim describes_kept(@kept_refusals, @trails, @refusals)

// One of these trails is as good as `way`.
pub spec fn has_match(trails: [Trail], way: Derivation, refusals: Set<Refusal>) -> Bool {
  any trail in trails { trail.derivation.is_as_good_as(way, refusals) }
}

pub fn find_trails(
  classes: [Class],
  rules: Rules,
  budget: Budget = Budget {},
  purpose: Purpose = :awards,
) -> Found {
  require every j in 0..classes.size {
    every i in 0..j { classes[i].id != classes[j].id }
  }

  claim every trail in result.trails { is_drawn_from(trail, classes, rules.equivalents) }

  claim if purpose.heeds_years { are_timely(result.trails) }

  // No timely way is missed, unless it's longer than a search that ran out says that it got.
  claim every way: Derivation {
    if purpose.heeds_years
        and way.is_possible(classes, rules.equivalents)
        and way.is_timely()
        and result.covers_length(way.length()) {
      has_match(result.trails, way, rules.refusals)
    }
  }

  var search = Search {
    classes,
    table: rules.equivalents,
    refusals: proof_only(rules.refusals),
    refused_to: index_by_course(rules.refusals),
    purpose,
    left: budget,
  }

  for class in classes { search.keep_if_new(Trail.start(class)) }
  stopped_at = search.run()
  var found = search.trails
  found.append(approved_trails(classes, rules))
  Found { trails: found, stopped_at }
}

// A search drops a trail if it has one as good, but an approval is of just its own. This leaves out
// those that have lost a class or an equivalent, or are out of their years.
fn approved_trails(classes: [Class], rules: Rules) -> List<Trail> {
  claim every trail in result { is_drawn_from(trail, classes, rules.equivalents) }
  claim are_timely(result)

  named = Set.of(rules.approvals.flat_map(approval => approval.step_ids))
  by_id = Map.of(rules.equivalents.filter(step => named.has(step.id)), step => (step.id, step))
  var approved = List<Trail>()
  for approval in rules.approvals {
    steps = approval.step_ids.filter_map(id => by_id.get(id))
    if steps.size < approval.step_ids.size { continue }
    spent = classes.filter(class => approval.class_ids.has(class.id))
    approved.push(Trail.retrace(spent, steps) else continue)
  }

  approved
}

// Gives each trail its turn. If the budget runs out, returns the length that it had got to.
fn Search.run(edit self) -> Int? {
  proved require @classes.all_distinct(class => class.id)
  proved require has_starts(@trails, @classes, @refusals) and @arrived.is_empty()
  proved require every trail in @trails { trail.length == 0 }
  claim every way: Derivation {
    if @purpose.heeds_years
        and way.is_possible(@classes, @table)
        and way.is_timely()
        and way.length() <= (result else way.length()) {
      has_match(@trails, way, @refusals)
    }
  }

  steps_from = index_by_source(@table)
  var next = 0
  while next < @trails.size {
    invariant lists_arrivals(@arrived, @trails, next)
    invariant next == @trails.size
      or every kept in @trails { kept.length <= @trails[next].length + 1 }
    invariant have_had_turns(@trails, next, @table, @refusals)

    trail = @trails[next]
    spec before = @trails
    if trail.end is :course(end) {
      positions = steps_from.get(end) else []
      for done, at in positions {
        invariant every k in 0..done { is_extended(@trails, next, @table[positions[k]], @refusals) }

        has_budget = @extend(trail, proof_only(next), end, @table[at])
        proof growing_loses_nothing(before, @trails, next, @classes, @table, @refusals)

        if not has_budget {
          proof misses_nothing(@trails, next, @classes, @table, @refusals)
          return trail.length
        }
      }

      @arrived.get_or_insert(end, []).push(next)
    }

    prove every step in @table { is_extended(@trails, next, step, @refusals) }
    next += 1
  }

  proof misses_nothing(@trails, next, @classes, @table, @refusals)
  none
}

// Applies `step` to a trail that ends at `end`, in every way. Returns false if the budget runs out.
fn Search.extend(
  edit self,
  trail: Trail,
  turn: ProofOnly<Int>,
  end: Course,
  step: Frozen<Equivalent>,
) -> Bool {
  proved require is_drawn_from(trail, @classes, @table) and @table.has(step)
  proved require 0 <= turn < @trails.size and @trails[turn] == trail and trail.end == :course(end)
  proved require lists_arrivals(@arrived, @trails, turn)
  proved require every kept in @trails { kept.length <= trail.length + 1 }
  claim (old @trails).is_prefix_of(@trails)
  claim every kept in @trails { kept.length <= trail.length + 1 }
  claim if result { is_extended(@trails, turn, step, @refusals) }

  if not @spend_try() { return false }
  second = step.second else {
    if trail.follow(step) is some(longer) { @keep_if_new(longer) }
    return true
  }

  is_first = step.first == end
  partners = copy (@arrived.get(if is_first { second } else { step.first }) else [])
  for done, at in partners {
    invariant every kept in @trails { kept.length <= trail.length + 1 }
    invariant every k in 0..done {
      is_joined(@trails, trail.derivation, @trails[partners[k]].derivation, step, @refusals)
    }

    if not @spend_try() { return false }
    joined = if is_first { trail.join(@trails[at], step) } else { @trails[at].join(trail, step) }
    if joined is some(longer) { @keep_if_new(longer) }
    proof joins_either_way(trail.derivation, @trails[at].derivation, step, @trails, @refusals)
    prove is_joined(@trails, trail.derivation, @trails[at].derivation, step, @refusals)
  }

  true
}

fn Search.spend_try(edit self) -> Bool {
  @left.tries -= 1
  @left.tries >= 0 and @left.steps >= 0 and @left.looks >= 0
}

// Drops a trail if an earlier one takes the same classes to the same course, and can go on to all
// that this one can. So a loop of equivalents ends, but a detour around a refused course is kept.
fn Search.keep_if_new(edit self, take trail: Trail) {
  proved require is_drawn_from(trail, @classes, @table)
  proved require every kept in @trails { kept.length <= trail.length }
  claim @trails == old @trails or @trails == old @trails + [old trail]
  claim is_covered(@trails, (old trail).derivation, @refusals)

  if @purpose.heeds_years and not trail.is_timely() { return }
  refused = refused_codes(trail, @refused_to)
  if @purpose.counts_looks { @left.looks -= trail.steps.size + refused.size }
  prove describes(trail.end, trail.class_ids(), refused, trail.derivation, @refusals)
  edit earlier = @kept_refusals.get_or_insert((trail.end, trail.class_ids()), [])
  @left.tries -= earlier.size
  if earlier.any(codes => refused.has_all(codes)) {
    prove every codes in earlier {
      if refused.has_all(codes) { has_match(@trails, trail.derivation, @refusals) }
    } by {
      is_a_match(trail.class_ids(), codes, refused, trail.derivation, @trails, @refusals)
    }

    return
  }

  if @purpose.counts_looks { @left.looks -= looks_to_keep * refused.size }
  earlier.push(refused)
  @left.steps -= trail.steps.size
  @trails.push(trail)
}

// The catalog courses that faculty have refused to any course along the trail.
fn refused_codes(trail: Trail, refused_to: Map<Course, List<Code>>) -> Set<Code> {
  claim every code: Code {
    result.has(code) == any step in trail.steps {
      has_code(refused_to, step.first, code)
        or (step.second is some(second) and has_code(refused_to, second, code))
    }
  }

  var codes = Set<Code>()
  for step in trail.steps {
    codes.extend(refused_to.get(step.first) else [])
    if step.second is some(second) { codes.extend(refused_to.get(second) else []) }
  }

  codes
}

fn index_by_source(equivalents: [Frozen<Equivalent>]) -> Map<Course, List<Int>> {
  claim every _, positions in result {
    every at in positions { 0 <= at < equivalents.size }
  }

  claim every at, step in equivalents {
    has_position(result, step.first, at)
      and if step.second is some(second) { has_position(result, second, at) }
  }

  var index = Map<Course, List<Int>>()
  for at, step in equivalents {
    index.get_or_insert(step.first, []).push(at)
    if step.second is some(second) { index.get_or_insert(second, []).push(at) }
  }

  index
}

fn index_by_course(refusals: Set<Refusal>) -> Map<Course, List<Code>> {
  claim lists_refusals(result, refusals)

  var index = Map<Course, List<Code>>()
  for refusal in refusals {
    index.get_or_insert(refusal.course, []).push(refusal.catalog)
  }

  index
}
