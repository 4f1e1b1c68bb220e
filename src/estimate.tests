// Compares estimates with the slow model in model.tests.
import random
import ./model { Entry, World, outside }
import ./samples
import ./trails { Approval, Refusal }

fn facts_of(world: World) -> Facts {
  rules = Rules {
    catalog: Map.of([0, 1, 2], at => (model.code(outside + at), world.listing(at))),
    equivalents: world.links.map(link => Frozen.of(link.equivalent())),
    refusals: Set.of(world.refusals.map(((from, to)) => Refusal {
      course: model.course(from),
      catalog: model.code(to),
    })),
    approvals: world.approvals.map(ruling => Approval {
      catalog: model.code(ruling.end),
      class_ids: ruling.classes,
      step_ids: ruling.links,
    }),
  }

  transfers =
    world.transfers.map(((from, to)) => Transfer { from_course_id: from, to_course_id: to })
  Facts { lines: world.lines.map(Entry.line), transfers, rules }
}

fn compare(world: World) -> List<Text> { model.compare(world, Estimate.of(facts_of(world))) }

test "an estimate agrees with the model" (seed: u32) {
  var rng = random.new(seed)
  world = model.random_world(edit rng)
  _ = compare(world)
  _ = compare(world.with_random_details(edit rng))
}

test "the model's worlds reach every kind of case" {
  set_time_limit(120s)
  var rng = random.new(1), seen = Set<Text>()
  for _ in 0..3_000 { seen.extend(compare(model.random_world(edit rng))) }

  for kind in model.kinds.words() { expect seen.has(kind) }

  // These are too rare for the server's few worlds, so scenes/ has cases of them.
  for kind in ["larger_long", "shared_elective", "long_elective"] { expect seen.has(kind) }
}

// Half of the equivalents are pairs, so that pairs often feed others.
fn world_of_pairs(edit rng: random.Rng) -> World {
  var world = model.random_world(edit rng)
  for edit link in world.links {
    if rng.below(3) == 0 { link.second = rng.below(outside) }
  }

  world
}

test "an estimate agrees with the model where pairs feed pairs" {
  set_time_limit(120s)
  var rng = random.new(1)
  for _ in 0..2_000 {
    _ = compare(World { ..world_of_pairs(edit rng), approvals: [] })
  }
}

test "an estimate agrees with the model where records have details" {
  set_time_limit(120s)
  var rng = random.new(1), seen = Set<Text>()
  for round in 0..3_000 {
    var world = model.random_world(edit rng)
    if round % 3 == 0 {
      // Its own approvals are of the links as they were before they became pairs.
      world = world_of_pairs(edit rng)
      world.approvals = copy model.random_rulings(edit rng, world.lines, world.links).last_items(2)
    }

    seen.extend(compare(world.with_random_details(edit rng)))
  }

  expect "{model.kinds} {model.detailed_kinds}".words().filter(kind => not seen.has(kind)) == []
}

// Every class is an original and most trails end at one course, so many are declined.
test "an estimate agrees with the model where classes compete for elective credit" {
  set_time_limit(120s)
  var rng = random.new(1), seen = Set<Text>()
  for _ in 0..2_000 {
    var world = World { ..model.random_world(edit rng), transfers: [] }
    for edit link in world.links {
      if link.to > outside and rng.below(4) > 0 { link.to = outside }
    }

    world.approvals =
      copy model.random_rulings(edit rng, world.lines, world.links).last_items(rng.below(6))
    seen.extend(compare(world))
  }

  for kind in "whole shared long approved".words() { expect seen.has("{kind}_elective") }
}

test "any trail that's approved is awarded by just its steps" {
  set_time_limit(120s)
  var rng = random.new(1)
  for _ in 0..1_000 {
    world = World { ..world_of_pairs(edit rng), transfers: [], refusals: [] }
    for ruling in model.random_rulings(edit rng, world.lines, world.links) {
      awards = Estimate.of(facts_of(World { ..world, approvals: [ruling] })).awards
      expect awards[0].steps.map(step => step.id) == ruling.links
    }
  }
}

test "an approved trail is awarded just if it qualifies" {
  set_time_limit(120s)
  var rng = random.new(1)
  for _ in 0..2_000 {
    world = World { ..world_of_pairs(edit rng), transfers: [], refusals: [] }.with_random_details(
      edit rng
    )
    passed = world.lines.filter(line => not line.is_failed())
    for ruling in model.random_rulings(edit rng, passed, world.links) {
      awards = Estimate.of(facts_of(World { ..world, approvals: [ruling] })).awards
      trails = awards.map(
        award => (award.classes.map(class => class.id).sorted(), award.steps.map(step => step.id))
      )
      expect trails.has((ruling.classes, ruling.links)) == world.upholds(ruling)
    }
  }
}

test "an estimate is the same without the approvals that have lapsed" {
  set_time_limit(120s)
  var rng = random.new(1)
  for round in 0..2_000 {
    var world = model.random_world(edit rng)
    if round >= 1_000 { world = world.with_random_details(edit rng) }
    standing = World { ..world, approvals: world.approvals.filter(each => world.upholds(each)) }
    expect Estimate.of(facts_of(world)) == Estimate.of(facts_of(standing))
  }
}

fn outcomes_in(world: World) -> List<Outcome> {
  Estimate.of(facts_of(world)).courses.map(each => each.outcome)
}

// This doesn't use the model.
test "a class with no equivalent earns nothing whatever other course is entered" {
  set_time_limit(120s)
  var rng = random.new(1)
  for _ in 0..1_000 {
    world = world_of_pairs(edit rng)
    before = outcomes_in(world)
    for course in world.lines.size..outside {
      added = Entry { id: course, course, credits: 300 }
      after = outcomes_in(World { ..world, lines: world.lines + [added] })
      for at, outcome in before {
        if outcome == :no_equivalent { expect after[at] is :no_equivalent | :refused }
      }
    }
  }
}

// Nor does this.
test "a class with no equivalent is never awarded or referred, whatever is entered beside it" {
  set_time_limit(120s)
  var rng = random.new(1)
  for _ in 0..1_000 {
    world = world_of_pairs(edit rng).with_random_details(edit rng)
    before = outcomes_in(world)
    for course in world.lines.size..outside {
      added = Entry { id: course, course, credits: 300, grade: "A+", year: 2020 }
      after = outcomes_in(World { ..world, lines: world.lines + [added] })
      for at, outcome in before {
        if outcome == :no_equivalent {
          expect after[at] is :no_equivalent | :not_qualified | :refused
        }
      }
    }
  }
}

fn estimate_of(names: Str, equivalents: Str) -> Estimate {
  lines = samples.classes(names)
    .map(class => Line { id: class.id, course: class.course, title: "Art", credits: class.credits })

  Estimate.of(Facts { lines, transfers: [], rules: samples.rules(equivalents) })
}

test "forty classes are searched to the end, where fifty colleges all accept each other's course" {
  set_time_limit(120s)
  names = List.filled_by(50, n => "C{n}")
  table = names.flat_map(from => names.filter(to => to != from).map(to => "{from}>{to}"))
  worked_out = estimate_of(names[..40].join(" "), "{table.join(" ")} C49>U1")
  expect worked_out.credits == 3 and worked_out.waiting_ids().is_empty()
}

test "classes wait for faculty if the search gives up, even with no referral to show" {
  set_time_limit(120s)
  names = List.filled_by(10, n => "C{n}")
  halves = List.filled_by(10, n => "C{n}>{if n < 5 { "L" } else { "R" }}")
  worked_out = estimate_of(names.join(" "), "{halves.join(" ")} L+R>B B>L B>R B>U1")
  expect worked_out.credits == 4 and worked_out.referrals.is_empty()
  expect worked_out.waiting_ids() == [2, 3, 4, 5, 7, 8, 9, 10]
}
