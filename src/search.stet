// Follows equivalents forward from an applicant's original classes, shortest trails first.
import ./courses { Class, Code, Course, Credits }
import ./trails { Approval, Equivalent, Refusal, Trail, is_drawn_from }

// What admissions and faculty have decided, as far as it bears on one applicant.
pub data Rules {
  catalog: Map<Code, Credits>,
  equivalents: List<Frozen<Equivalent>>,
  refusals: Set<Refusal>,
  approvals: List<Approval> = [],  // The latest is first, and wins if two want the same class.
}

// Pairs that feed other pairs can combine in exponentially many ways, so a search has a budget. It
// counts work and not time, so that the same records always get the same estimate.
pub data Budget {
  tries: Int = 500_000,  // Attempts to apply an equivalent.
  steps: Int = 200_000,  // The steps in all of the trails that are made.
}

pub data Found {
  trails: List<Trail>,
  // Set if the budget ran out. Only the trails of up to this length were all found.
  stopped_at: Int? = none,
}

type Search {
  classes: List<Class>,
  table: List<Frozen<Equivalent>>,
  refused_to: Map<Course, List<Code>>,
  left: Budget,
  trails: List<Trail> = [],
  // The positions of the trails that have had their turn, by the course that they end at. A pair is
  // tried when the later of its two trails has its turn.
  arrived: Map<Course, List<Int>> = Map(),
  // For each end and set of classes, the catalog courses that each kept trail is barred from.
  barred: Map<(trails.Target, List<Int>), List<Set<Code>>> = Map(),
}
  claim every trail in @trails { is_drawn_from(trail, @classes, @table) }

pub fn find_trails(classes: [Class], rules: Rules, budget: Budget = Budget {}) -> Found {
  claim every trail in result.trails { is_drawn_from(trail, classes, rules.equivalents) }

  var search = Search {
    classes,
    table: rules.equivalents,
    refused_to: index_by_course(rules.refusals),
    left: budget,
  }

  for class in classes { search.keep_if_new(Trail.start(class)) }
  stopped_at = search.run()
  Found { trails: search.trails, stopped_at }
}

// Gives each trail its turn. If the budget runs out, returns the length that it had got to.
fn Search.run(edit self) -> Int? {
  steps_from = index_by_source(@table)
  var next = 0
  while next < @trails.size {
    trail = @trails[next]
    if trail.end is :course(end) {
      for at in steps_from.get(end) else [] {
        if not @extend(trail, end, @table[at]) { return trail.length }
      }

      @arrived.get_or_insert(end, []).push(next)
    }

    next += 1
  }

  none
}

// Applies `step` to a trail that ends at `end`, in every way. Returns false if the budget runs out.
fn Search.extend(edit self, trail: Trail, end: Course, step: Frozen<Equivalent>) -> Bool {
  proved require is_drawn_from(trail, @classes, @table) and @table.has(step)

  if not @spend_try() { return false }
  second = step.second else {
    if trail.follow(step) is some(longer) { @keep_if_new(longer) }
    return true
  }

  is_first = step.first == end
  partners = copy (@arrived.get(if is_first { second } else { step.first }) else [])
  for at in partners {
    if not @spend_try() { return false }
    joined = if is_first { trail.join(@trails[at], step) } else { @trails[at].join(trail, step) }
    if joined is some(longer) { @keep_if_new(longer) }
  }

  true
}

fn Search.spend_try(edit self) -> Bool {
  @left.tries -= 1
  @left.tries >= 0 and @left.steps >= 0
}

// Drops a trail if an earlier one takes the same classes to the same course, and can go on to all
// that this one can. So a loop of equivalents ends, but a detour around a refused course is kept.
fn Search.keep_if_new(edit self, take trail: Trail) {
  proved require is_drawn_from(trail, @classes, @table)

  barred = barred_from(trail, @refused_to)
  edit earlier = @barred.get_or_insert((trail.end, trail.class_ids()), [])
  @left.tries -= earlier.size
  if earlier.any(codes => barred.has_all(codes)) { return }

  earlier.push(barred)
  @left.steps -= trail.steps.size
  @trails.push(trail)
}

fn barred_from(trail: Trail, refused_to: Map<Course, List<Code>>) -> Set<Code> {
  var codes = Set<Code>()
  for step in trail.steps {
    codes.extend(refused_to.get(step.first) else [])
    if step.second is some(second) { codes.extend(refused_to.get(second) else []) }
  }

  codes
}

fn index_by_source(equivalents: [Frozen<Equivalent>]) -> Map<Course, List<Int>> {
  var index = Map<Course, List<Int>>()
  for at, step in equivalents {
    index.get_or_insert(step.first, []).push(at)
    if step.second is some(second) { index.get_or_insert(second, []).push(at) }
  }

  index
}

fn index_by_course(refusals: Set<Refusal>) -> Map<Course, List<Code>> {
  var index = Map<Course, List<Code>>()
  for refusal in refusals {
    index.get_or_insert(refusal.course, []).push(refusal.catalog)
  }

  index
}
