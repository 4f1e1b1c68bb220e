// Compares estimates with a slow model, which tries every way through a small world. It's written
// from README.md's rules, and uses none of the program's searching or deciding.
import random
import ./courses { Credits }
import ./samples

// Courses are numbers. The first `outside` are other colleges', and the next three are the catalog.
const outside = 9
const listed_credits = 4

data Link { first: Int, second: Int?, to: Int }

data World {
  credits: List<Int>,  // Line i is course i.
  transfers: List<(Int, Int)>,
  links: List<Link>,
  refusals: List<(Int, Int)>,
  approvals: List<(List<Int>, Int)>,
}

data Way { end: Int, classes: List<Int>, passed: List<Int> }

fn united(a: [Int], b: [Int]) -> List<Int> { Set.of(a + b).keys().sorted() }

// Each way that can be made, with its least length.
fn all_ways(world: World) -> Map<Way, Int> {
  var ways = Map<Way, Int>()
  for line in 0..world.credits.size {
    if world.transfers.any(((_, to)) => to == line) { continue }
    ways[Way { end: line, classes: [line], passed: [line] }] = 0
  }

  var length = 0
  loop {
    length += 1
    known = ways.keys()
    for link in world.links {
      for a in known.filter(way => way.end == link.first) {
        alone = Way { end: link.to, classes: a.classes, passed: united(a.passed, [link.to]) }
        if link.second is none { _ = ways.get_or_insert(alone, length) }
        for b in known.filter(way => link.second == way.end) {
          if a.classes.any(id => b.classes.has(id)) { continue }
          (classes, passed) = (united(a.classes, b.classes), united(alone.passed, b.passed))
          _ = ways.get_or_insert(Way { end: link.to, classes, passed }, length)
        }
      }
    }

    if ways.size == known.size { return ways }
  }
}

data Option { end: Int, classes: List<Int>, credits: Int, length: Int }

fn options(world: World) -> List<Option> {
  var found = List<Option>()
  for way, length in all_ways(world) {
    if way.end < outside or way.passed.any(each => world.refusals.has((each, way.end))) { continue }
    credits = min(way.classes.sum(id => world.credits[id]), listed_credits)
    found.push(Option { end: way.end, classes: way.classes, credits, length })
  }

  found.sorted_by(each => (-each.credits, each.classes.size, each.length, each.classes))
}

fn Option.overlaps(self, other: Option) -> Bool { @classes.any(id => other.classes.has(id)) }

fn Option.fits(self, awards: [Option]) -> Bool {
  awards.all(award => award.end != @end and not @overlaps(award))
}

// Returns the awards, and the options that are referred.
fn model(world: World) -> (List<Option>, List<Option>) {
  possible = options(world)
  var awards = List<Option>(), referred = List<Option>()
  for (classes, end) in world.approvals {
    for option in possible {
      if option.classes == classes and option.end == end and option.fits(awards) {
        awards.push(option)
      }
    }
  }

  short = possible.filter(option => option.length <= 3 and option.fits(awards))
  for option in short {
    if short.any(rival => rival.end != option.end and rival.overlaps(option)) {
      referred.push(option)
    } else if option.fits(awards) {
      awards.push(option)
    }
  }

  (awards, referred + possible.filter(option => option.length > 3 and option.fits(awards)))
}

fn name(course: Int) -> Text {
  if course < outside { "C{course}" } else { "U{course - outside + 1}" }
}

fn facts_of(world: World) -> Facts {
  links = world.links.map(link => {
    "{name(link.first)}{link.second.map(each => "+{name(each)}") else ""}>{name(link.to)}"
  })

  refused = world.refusals.map(((from, to)) => "{name(from)}>{name(to)}")
  var rules = samples.rules(links.join(" "), refused.join(" "))
  rules.approvals = world.approvals.map(((class_ids, to)) => trails.Approval {
    catalog: samples.code(name(to)),
    class_ids,
  })

  lines = List.filled_by(world.credits.size, id => Line {
    id,
    course: samples.course(name(id)),
    title: "Art",
    credits: Credits(Amount.units(world.credits[id] * 100)),
  })

  transfers =
    world.transfers.map(((from, to)) => Transfer { id: 0, from_course_id: from, to_course_id: to })
  Facts { lines, transfers, rules }
}

// Most links go a little way forward, so that long trails are common. The rest go anywhere.
fn random_world(edit rng: random.Rng) -> World {
  credits = List.filled_by(2 + rng.below(3), _ => 1 + rng.below(5))
  transfers = List.filled_by(rng.below(2), _ => (0, 1 + rng.below(credits.size - 1)))
  links = List.filled_by(6 + rng.below(12), _ => {
    first = rng.below(outside)
    second = if rng.below(4) == 0 { some(rng.below(outside)) } else { none }
    Link {
      first,
      second,
      to: if rng.below(3) == 0 { rng.below(outside + 3) } else { first + 1 + rng.below(3) },
    }
  })

  refusals = List.filled_by(rng.below(4), _ => (rng.below(outside), outside + rng.below(3)))
  approvals = List.filled_by(rng.below(3), _ => {
    (united([rng.below(credits.size)], [rng.below(credits.size)]), outside + rng.below(3))
  })

  World { credits, transfers, links, refusals, approvals }
}

// Returns what happened in this world, so that a test can tell that it tried each kind of case.
fn compare(world: World) -> List<Text> {
  (awards, referred) = model(world)
  estimate = Estimate.of(facts_of(world))
  expect estimate.credits.units == awards.sum(award => award.credits) * 100
  expect Set.of(
    estimate.awards.map(each => ("{each.catalog}", each.classes.map(class => class.id).sorted()))
  ) == Set.of(awards.map(each => (name(each.end), each.classes)))

  valuations = estimate.referrals.map(each => each.valuation.value)
  expect Set.of(
    valuations.flat_map(each => each.classes.map(class => (class.id, "{each.catalog}")))
  ) == Set.of(referred.flat_map(each => each.classes.map(id => (id, name(each.end)))))

  for traced in estimate.courses {
    is_copy = world.transfers.any(((_, to)) => to == traced.line.value.id)
    expect is_copy == (traced.outcome == :copy_of_original)
  }

  estimate.courses.map(each => copy each.outcome.name)
    + estimate.referrals.map(each => copy each.reason.name)
    + awards.filter(each => each.length > 3).map(_ => "approved_long")
    + awards.filter(each => each.classes.size > 1).map(_ => "pair")
}

test "an estimate agrees with the model" (seed: u32) {
  var rng = random.new(seed)
  _ = compare(random_world(edit rng))
}

test "the model's worlds reach every kind of case" {
  set_time_limit(120s)
  var rng = random.new(1), seen = Set<Text>()
  for _ in 0..3_000 { seen.extend(compare(random_world(edit rng))) }

  kinds = "awarded already_awarded partner_spent refused needs_partner no_equivalent copy_of_original conflicting long approved_long pair"
  for kind in kinds.words() { expect seen.has(kind) }
}
