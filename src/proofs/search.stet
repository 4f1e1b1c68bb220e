// Why a search misses nothing. Once a trail has had its turn, each equivalent that applies to it
// has a match among the kept trails. Trails take their turns shortest first, so by induction every
// way that's short enough has a match too.
part of search

// ## What the search's indexes hold

spec fn has_code(index: Map<Course, List<Code>>, course: Course, code: Code) -> Bool {
  index.get(course) is some(codes) and codes.has(code)
}

spec fn has_position(index: Map<Course, List<Int>>, course: Course, at: Int) -> Bool {
  index.get(course) is some(positions) and positions.has(at)
}

spec fn lists_refusals(index: Map<Course, List<Code>>, refusals: Set<Refusal>) -> Bool {
  every refusal: Refusal {
    has_code(index, refusal.course, refusal.catalog) == refusals.has(refusal)
  }
}

spec fn lists_arrivals(arrived: Map<Course, List<Int>>, kept: [Trail], turns: Int) -> Bool {
  0 <= turns <= kept.size
    and (every _, positions in arrived {
      every at in positions { 0 <= at < turns }
    })
    and every at in 0..turns {
      if kept[at].end is :course(end) { has_position(arrived, end, at) }
    }
}

spec fn describes_kept(
  kept_refusals: Map<(trails.Target, List<Int>), List<Set<Code>>>,
  kept: [Trail],
  refusals: Set<Refusal>,
) -> Bool {
  every key, sets in kept_refusals {
    every codes in sets {
      any trail in kept { describes(key.0, key.1, codes, trail.derivation, refusals) }
    }
  }
}

spec fn describes(
  end: trails.Target,
  ids: [Int],
  codes: Set<Code>,
  way: Derivation,
  refusals: Set<Refusal>,
) -> Bool {
  way.end() == end
    and (every id: Int { way.spends(id) == ids.has(id) })
    and every code: Code { way.is_refused(code, refusals) == codes.has(code) }
}

// ## How far it has got

spec fn is_shortest_first(kept: [Trail]) -> Bool {
  every j in 0..kept.size {
    every i in 0..j { kept[i].length <= kept[j].length }
  }
}

spec fn are_timely(kept: [Trail]) -> Bool {
  every trail in kept { trail.derivation.is_timely() }
}

spec fn has_starts(kept: [Trail], classes: [Class], refusals: Set<Refusal>) -> Bool {
  every class in classes { has_match(kept, :taught(class), refusals) }
}

// A way that's out of its years needs no match.
spec fn is_covered(kept: [Trail], way: Derivation, refusals: Set<Refusal>) -> Bool {
  if way.is_timely() { has_match(kept, way, refusals) }
}

// If `step` pairs these two, in either order, the result is covered.
spec fn is_joined(
  kept: [Trail],
  a: Derivation,
  b: Derivation,
  step: Frozen<Equivalent>,
  refusals: Set<Refusal>,
) -> Bool {
  (if can_join(a, b, step) { is_covered(kept, :joined(a, b, step), refusals) })
    and (if can_join(b, a, step) { is_covered(kept, :joined(b, a, step), refusals) })
}

// `step` has been applied to the trail at `turn`, alone and with each trail before it.
spec fn is_extended(
  kept: [Trail],
  turn: Int,
  step: Frozen<Equivalent>,
  refusals: Set<Refusal>,
) -> Bool {
  0 <= turn < kept.size
    and (if can_follow(kept[turn].derivation, step) {
      is_covered(kept, :followed(kept[turn].derivation, step), refusals)
    })
    and every at in 0..turn {
      is_joined(kept, kept[turn].derivation, kept[at].derivation, step, refusals)
    }
}

spec fn have_had_turns(
  kept: [Trail],
  turns: Int,
  table: [Frozen<Equivalent>],
  refusals: Set<Refusal>,
) -> Bool {
  every turn in 0..turns {
    every step in table { is_extended(kept, turn, step, refusals) }
  }
}

// ## Keeping more trails undoes none of that

proof fn stays_matched(kept: [Trail], more: [Trail], refusals: Set<Refusal>) {
  require kept.is_prefix_of(more)
  claim every way: Derivation {
    if has_match(kept, way, refusals) { has_match(more, way, refusals) }
  }
}

proof fn growing_loses_nothing(
  kept: [Trail],
  more: [Trail],
  turns: Int,
  classes: [Class],
  table: [Frozen<Equivalent>],
  refusals: Set<Refusal>,
) {
  require kept.is_prefix_of(more),
    has_starts(kept, classes, refusals),
    have_had_turns(kept, turns, table, refusals)
  claim has_starts(more, classes, refusals) and have_had_turns(more, turns, table, refusals)

  stays_matched(kept, more, refusals)
}

// ## One trail can stand for another

// Trails are matched by their classes' ids, so they have the same grades and years too.
pub proof fn has_same_classes(
  trail: Trail,
  way: Derivation,
  classes: [Class],
  table: [Frozen<Equivalent>],
) {
  require classes.all_distinct(class => class.id)
  require is_drawn_from(trail, classes, table), way.is_possible(classes, table)
  require every id: Int { trail.derivation.spends(id) == way.spends(id) }
  claim every class in trail.classes { way.classes().has(class) }

  prove every class in trail.classes { way.spends(class.id) }
}

proof fn is_a_match(
  ids: [Int],
  codes: Set<Code>,
  refused: Set<Code>,
  way: Derivation,
  kept: [Trail],
  refusals: Set<Refusal>,
) {
  require describes(way.end(), ids, refused, way, refusals), refused.has_all(codes)
  require any trail in kept { describes(way.end(), ids, codes, trail.derivation, refusals) }
  require every trail in kept { trail.derivation.length() <= way.length() }
  claim has_match(kept, way, refusals)

  if kept.first_where(trail => describes(way.end(), ids, codes, trail.derivation, refusals))
      is some(trail) {
    prove trail.derivation.is_as_good_as(way, refusals)
  }
}

// If a pair has the same course twice, the search only tries one order.
proof fn joins_either_way(
  a: Derivation,
  b: Derivation,
  step: Frozen<Equivalent>,
  kept: [Trail],
  refusals: Set<Refusal>,
) {
  claim a.overlaps(b) == b.overlaps(a)
  claim if is_covered(kept, :joined(a, b, step), refusals) {
    is_covered(kept, :joined(b, a, step), refusals)
  }

  prove Derivation.joined(a, b, step).is_as_good_as(:joined(b, a, step), refusals)
}

// ## The induction

proof fn misses_nothing(
  kept: [Trail],
  turns: Int,
  classes: [Class],
  table: [Frozen<Equivalent>],
  refusals: Set<Refusal>,
) {
  require 0 <= turns <= kept.size, is_shortest_first(kept)
  require has_starts(kept, classes, refusals), have_had_turns(kept, turns, table, refusals)
  require classes.all_distinct(class => class.id)
  require every trail in kept { is_drawn_from(trail, classes, table) }
  claim every way: Derivation {
    if are_timely(kept)
        and way.is_possible(classes, table)
        and way.is_timely()
        and (turns == kept.size or way.length() <= kept[turns].length) {
      has_match(kept, way, refusals)
    }
  } by {
    finds(way, kept, turns, classes, table, refusals)
  }
}

proof fn finds(
  way: Derivation,
  kept: [Trail],
  turns: Int,
  classes: [Class],
  table: [Frozen<Equivalent>],
  refusals: Set<Refusal>,
) {
  require 0 <= turns <= kept.size, is_shortest_first(kept)
  require has_starts(kept, classes, refusals), have_had_turns(kept, turns, table, refusals)
  require classes.all_distinct(class => class.id), are_timely(kept), way.is_timely()
  require every trail in kept { is_drawn_from(trail, classes, table) }
  require way.is_possible(classes, table), turns == kept.size or way.length() <= kept[turns].length
  claim has_match(kept, way, refusals)

  match way {
    :taught(_) => {}
    :followed(from, step) => {
      finds(from, kept, turns, classes, table, refusals)
      i = position_of_match(kept, from, refusals)
      prove i < turns and is_extended(kept, i, step, refusals)
      has_same_classes(kept[i], from, classes, table)
      follows_as_well(kept[i].derivation, from, step, refusals)
      passes_on_match(kept, :followed(kept[i].derivation, step), way, refusals)
    }
    :joined(left, right, step) => {
      finds(left, kept, turns, classes, table, refusals)
      finds(right, kept, turns, classes, table, refusals)
      (i, j) = (position_of_match(kept, left, refusals), position_of_match(kept, right, refusals))
      has_same_classes(kept[i], left, classes, table)
      has_same_classes(kept[j], right, classes, table)
      joins_as_well(kept[i].derivation, kept[j].derivation, left, right, step, refusals)
      prove applies_to_all(step, kept[i].classes) and applies_to_all(step, kept[j].classes)
      prove Derivation.joined(kept[i].derivation, kept[j].derivation, step).is_timely()
      prove i != j
      prove max(i, j) < turns and is_extended(kept, max(i, j), step, refusals)
      passes_on_match(kept, :joined(kept[i].derivation, kept[j].derivation, step), way, refusals)
    }
  }
}

spec fn position_of_match(kept: [Trail], way: Derivation, refusals: Set<Refusal>) -> Int {
  require has_match(kept, way, refusals)
  claim 0 <= result < kept.size and kept[result].derivation.is_as_good_as(way, refusals)

  kept.find_where(trail => trail.derivation.is_as_good_as(way, refusals)) else 0
}

proof fn passes_on_match(
  kept: [Trail],
  better: Derivation,
  way: Derivation,
  refusals: Set<Refusal>,
) {
  require has_match(kept, better, refusals), better.is_as_good_as(way, refusals)
  claim has_match(kept, way, refusals)
}

proof fn follows_as_well(
  better: Derivation,
  from: Derivation,
  step: Frozen<Equivalent>,
  refusals: Set<Refusal>,
) {
  require better.is_as_good_as(from, refusals), can_follow(from, step)
  claim can_follow(better, step)
  claim Derivation.followed(better, step).is_as_good_as(:followed(from, step), refusals)
}

proof fn joins_as_well(
  a: Derivation,
  b: Derivation,
  left: Derivation,
  right: Derivation,
  step: Frozen<Equivalent>,
  refusals: Set<Refusal>,
) {
  require a.is_as_good_as(left, refusals),
    b.is_as_good_as(right, refusals),
    can_join(left, right, step)
  claim can_join(a, b, step)
  claim Derivation.joined(a, b, step).is_as_good_as(:joined(left, right, step), refusals)
}
