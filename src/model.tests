// A slow model of an estimate, which tries every way through a small world. It's written from
// README.md's rules, and uses none of the program's searching or deciding.
import random
import ./courses { Amount, Code, College, Course, Credits, Line, Listing, System, Year }
import ./estimate { Estimate, Explained, Valuation }
import ./grades { Grade, Minimum }
import ./outcomes { Outcome, Unmet }
import ./samples
import ./trails { Equivalent }

// Courses are numbers. The first `outside` are other colleges', and the next three are the catalog.
pub const outside = 9

// Credits are in hundredths.
pub data Entry {
  id: Int,
  course: Int,
  credits: Int,
  grade: Text? = none,
  year: Year? = none,
  system: System? = none,
}

pub data Link {
  id: Int,
  first: Int,
  second: Int?,
  to: Int,
  from_year: Year? = none,
  to_year: Year? = none,
}

// Faculty were shown a trail of these classes and links, and approved it.
pub data Ruling { end: Int, classes: List<Int>, links: List<Int> }

pub data World {
  listed: List<Int> = [],  // The credits of each catalog course.
  minimums: List<Text?> = [none, none, none],
  lines: List<Entry> = [],
  transfers: List<(Int, Int)> = [],
  links: List<Link> = [],
  refusals: List<(Int, Int)> = [],
  approvals: List<Ruling> = [],  // The latest is first.
}

pub fn Link.needs(self) -> List<Int> { united([@first], [@second else @first]) }

// ## The model

data Way { end: Int, classes: List<Int>, passed: List<Int>, is_timely: Bool = true }

fn united(a: [Int], b: [Int]) -> List<Int> { Set.of(a + b).keys().sorted() }

fn sources(world: World, id: Int) -> List<Int> {
  world.transfers.filter(((_, to)) => to == id).map(((from, _)) => from)
}

fn originals(world: World, id: Int) -> List<Int> {
  from = sources(world, id)
  if from.is_empty() { [id] } else { united([], from.flat_map(each => originals(world, each))) }
}

pub fn Entry.is_failed(self) -> Bool { @grade is some(grade) and (grade == "F" or grade == "W") }

// The best is first.
const letters: Str = "A+ A A- B+ B B- C+ C C- D+ D D-"

fn World.has_grade_for(self, id: Int, end: Int) -> Bool {
  minimum = @minimums[end - outside] else return true
  earned = @line(id).grade else return false
  for letter in letters.words() {
    if letter == earned or (letter == "C" and earned == "P") { return true }
    if letter == minimum { break }
  }

  false
}

fn World.line(self, id: Int) -> Entry { @lines.filter(line => line.id == id)[0] }

// Those of these classes whose years the link doesn't include.
fn World.missed_by(self, link: Link, classes: [Int]) -> List<Int> {
  if link.from_year is none and link.to_year is none { return [] }
  classes.filter(id => {
    year = @line(id).year else return true
    year < (link.from_year else 1900) or year > (link.to_year else 2100)
  })
}

// A tree made of the links from `rest` on. Each miss is a class's id and a link's.
data Reading { rest: Int, classes: List<Int>, length: Int = 0, misses: List<(Int, Int)> = [] }

// Every way to supply a course from one of these classes, or from the last of these links.
fn World.supplies(self, course: Int, classes: [Int], links: [Link]) -> List<Reading> {
  var all = classes
    .filter(id => @line(id).course == course)
    .map(id => Reading { rest: links.size, classes: [id] })
  link = links.last() else return all
  if link.to != course { return all }
  for b in @supplies(link.second else link.first, classes, links[..links.size - 1]) {
    firsts = if link.second is none {
      [Reading { rest: b.rest, classes: [] }]
    } else {
      @supplies(link.first, classes.filter(id => not b.classes.has(id)), links[..b.rest])
    }

    for a in firsts {
      both = a.classes + b.classes
      misses = a.misses + b.misses + @missed_by(link, both).map(id => (id, link.id))
      length = max(a.length, b.length) + 1
      all.push(Reading { rest: a.rest, classes: both, length, misses })
    }
  }

  all
}

// The trees that have just these classes and links.
fn World.readings(self, end: Int, classes: [Int], link_ids: [Int]) -> List<Reading> {
  links = link_ids.flat_map(id => @links.filter(link => link.id == id))
  @supplies(end, classes, links)
    .filter(each => each.rest == 0 and each.classes.size == classes.size)
}

// Each way that can be made, with its least length.
fn all_ways(world: World) -> Map<Way, Int> {
  var ways = Map<Way, Int>()
  for line in world.lines {
    if line.is_failed() or not sources(world, line.id).is_empty() { continue }
    ways[Way { end: line.course, classes: [line.id], passed: [line.course] }] = 0
  }

  var length = 0
  loop {
    length += 1
    known = ways.keys()
    for link in world.links {
      for a in known.filter(way => way.end == link.first) {
        alone = Way {
          end: link.to,
          classes: a.classes,
          passed: united(a.passed, [link.to]),
          is_timely: a.is_timely and world.missed_by(link, a.classes).is_empty(),
        }

        if link.second is none { _ = ways.get_or_insert(alone, length) }
        for b in known.filter(way => link.second == way.end) {
          if a.classes.any(id => b.classes.has(id)) { continue }
          (classes, passed) = (united(a.classes, b.classes), united(alone.passed, b.passed))
          is_timely =
            alone.is_timely and b.is_timely and world.missed_by(link, b.classes).is_empty()
          _ = ways.get_or_insert(Way { end: link.to, classes, passed, is_timely }, length)
        }
      }
    }

    if ways.size == known.size { return ways }
  }
}

pub data Option {
  end: Int,
  classes: List<Int>,
  credits: Int,
  length: Int,
  is_refused: Bool,
  qualifies: Bool,
}

fn World.earned(self, classes: [Int]) -> Int {
  lines = @lines.filter(line => classes.has(line.id))
  quarter = lines.filter(line => line.system == System.quarter).sum(line => line.credits)
  lines.sum(line => line.credits) - quarter + quarter * 2 / 3
}

// The best comes first.
fn options(world: World, ways: Map<Way, Int>) -> List<Option> {
  var found = List<Option>()
  for way, length in ways {
    if way.end < outside { continue }
    found.push(Option {
      end: way.end,
      classes: way.classes,
      credits: min(world.earned(way.classes), world.listed[way.end - outside]),
      length,
      is_refused: way.passed.any(each => world.refusals.has((each, way.end))),
      qualifies: way.is_timely and way.classes.all(id => world.has_grade_for(id, way.end)),
    })
  }

  found.sorted_by(Option.rank)
}

fn Option.rank(self) -> (Int, Int, Int, List<Int>) { (-@credits, @classes.size, @length, @classes) }

fn Option.overlaps(self, other: Option) -> Bool { @classes.any(id => other.classes.has(id)) }

fn Option.fits(self, awards: [Option]) -> Bool {
  awards.all(award => award.end != @end and not @overlaps(award))
}

// Each of its links is still in the table and needs no course that's refused, and it qualifies.
pub fn World.upholds(self, ruling: Ruling) -> Bool {
  kept = ruling.links.filter_map(id => @links.first_where(link => link.id == id))
  0 < kept.size == ruling.links.size
    and kept.flat_map(Link.needs).all(each => not @refusals.has((each, ruling.end)))
    and ruling.classes.all(
      id => @lines.any(line => line.id == id) and @has_grade_for(id, ruling.end)
    )
    and @readings(ruling.end, ruling.classes, ruling.links).any(each => each.misses.is_empty())
}

pub data Expected {
  ways: List<Way>,
  options: List<Option>,
  awards: List<Option>,
  approved: List<Ruling>,  // Those that the awards rest on.
  referrals: List<(Text, Option)>,
  electives: List<Option>,  // The declined options that give elective credit.
}

// The options that can earn elective credit, with the best first. An approved one is as long as the
// trail that faculty saw.
fn World.can_earn(self, all: [Option], awards: [Option]) -> List<Option> {
  second = all.filter(
    each => each.qualifies and not each.is_refused and awards.any(award => award.end == each.end)
  )

  var able = second.filter(each => each.length <= 3)
  for ruling in @approvals.filter(each => @upholds(each)) {
    option = second.first_where(each => each.end == ruling.end and each.classes == ruling.classes)
      else continue
    timely =
      @readings(ruling.end, ruling.classes, ruling.links).filter(each => each.misses.is_empty())
    able.push(Option { ..option, length: timely[0].length })
  }

  able.sorted_by(Option.rank)
}

pub fn World.expected(self) -> Expected {
  ways = all_ways(self)
  all = options(self, ways)
  possible = all.filter(option => option.qualifies and not option.is_refused)
  var awards = List<Option>(), approved = List<Ruling>(), referred = List<(Text, Option)>()
  for ruling in @approvals.filter(each => @upholds(each)) {
    for option in possible {
      if option.classes == ruling.classes and option.end == ruling.end and option.fits(awards) {
        awards.push(option)
        approved.push(ruling)
      }
    }
  }

  open = possible.filter(option => option.fits(awards))
  short = open.filter(option => option.length <= 3)
  for option in short {
    if short.any(rival => rival.end != option.end and rival.overlaps(option)) {
      referred.push(("conflicting", option))
    } else if option.fits(awards) {
      awards.push(option)
    }
  }

  // No approval has an open option's course, so a smaller award of it doesn't stand in the way.
  for option in open {
    others = awards.filter(award => award.end != option.end or award.credits >= option.credits)
    if option.length > 3 and option.fits(others) { referred.push(("long", option)) }
  }

  // Trails from the same classes to the same course are one referral.
  var referrals = List<(Text, Option)>()
  for (reason, option) in referred {
    if referrals.all(((_, each)) => each.end != option.end or each.classes != option.classes) {
      referrals.push((reason, option))
    }
  }

  var electives = List<Option>()
  for option in @can_earn(all, awards) {
    others = awards + referrals.map(((_, each)) => each) + electives
    if not others.any(other => other.overlaps(option)) { electives.push(option) }
  }

  Expected { ways: ways.keys(), options: all, awards, approved, referrals, electives }
}

const declining: List<Text> = ["already_awarded", "partner_spent", "not_qualified", "refused"]

// The options that this class is in, and that earn nothing for this reason.
fn Expected.declined(self, id: Int, reason: Str) -> List<Option> {
  @options.filter(option => {
    is_taken = @awards.any(award => award.end == option.end)
    why = if option.is_refused {
      "refused"
    } else if not option.qualifies {
      "not_qualified"
    } else if is_taken {
      "already_awarded"
    } else {
      "partner_spent"
    }

    option.classes.has(id) and why == reason
  })
}

// A way for someone who has taken every course once. `taken` has a bit for each that it spends.
data Hope { end: Int, taken: Int, has_class: Bool = false, has_pair: Bool = false }

// With every course to draw on, some unrefused way takes this class to `half`, through `pair` and
// on to this catalog course. Only that class has to qualify.
fn World.could_earn(self, id: Int, half: Int, pair: Link, end: Int) -> Bool {
  if not @has_grade_for(id, end) { return false }
  start = @line(id).course
  links = @links.filter(link => link.needs().all(each => not @refusals.has((each, end))))
  var hopes =
    Set.of(List.filled_by(outside, n => Hope { end: n, taken: 1 << n, has_class: n == start }))
  loop {
    known = hopes.keys()
    for link in links {
      is_closed = not @missed_by(link, [id]).is_empty()
      seconds = match link.second {
        some(second) => known.filter(each => each.end == second)
        none => [Hope { end: -1, taken: 0 }]
      }

      for a in known.filter(each => each.end == link.first) {
        for b in seconds.filter(each => (each.taken & a.taken) == 0) {
          if (a.has_class or b.has_class) and is_closed { continue }
          enters = link == pair and [a, b].any(each => each.has_class and each.end == half)
          hopes.add(Hope {
            end: link.to,
            taken: a.taken | b.taken,
            has_class: a.has_class or b.has_class,
            has_pair: a.has_pair or b.has_pair or enters,
          })
        }
      }
    }

    if hopes.any(each => each.end == end and each.has_pair) { return true }
    if hopes.size == known.size { return false }
  }
}

// Where this class reaches half of a pair, the other half, unless the classes left over reach that
// or it couldn't help.
fn Expected.missing_halves(self, world: World, id: Int) -> List<Int> {
  var missing = List<Int>()
  for link in world.links {
    second = link.second else continue
    for (half, other) in [(link.first, second), (second, link.first)] {
      is_missing = @ways.filter(each => each.end == half and each.classes.has(id)).any(way => {
        left_over = @ways.filter(each => each.classes.all(class => not way.classes.has(class)))
        left_over.all(each => each.end != other)
      })

      if is_missing and [0, 1, 2].any(at => world.could_earn(id, half, link, outside + at)) {
        missing.push(other)
      }
    }
  }

  missing
}

fn Expected.outcome(self, world: World, id: Int) -> Text {
  if not sources(world, id).is_empty() { return "copy_of_original" }
  if world.line(id).is_failed() { return "not_passed" }
  if @awards.any(award => award.classes.has(id)) { return "awarded" }
  if @referrals.any(((_, option)) => option.classes.has(id)) { return "referred" }
  for reason in declining {
    if not @declined(id, reason).is_empty() { return reason }
  }

  if @missing_halves(world, id).is_empty() { "no_equivalent" } else { "needs_partner" }
}

// ## The same things in the program's terms

// Three colleges and the catalog all use the same three codes, so none can be told by code alone.
pub fn code(course: Int) -> Code { samples.code("C{course % 3}") }

pub fn course(number: Int) -> Course {
  college = College.read(["Ash", "Elm", "Oak"][number / 3]) else panic("that's a name")
  Course { college, code: code(number) }
}

pub fn credits(hundredths: Int) -> Credits { Credits(Amount.units(hundredths)) }

pub fn grade(letter: Str) -> Grade { Grade.read(letter) else panic("that's a grade") }

pub fn World.listing(self, at: Int) -> Listing {
  Listing {
    credits: credits(@listed[at]),
    min_grade: @minimums[at].map(letter => Minimum(grade(letter))),
  }
}

pub fn Entry.line(self) -> Line {
  Line {
    id: @id,
    course: course(@course),
    title: "Art",
    credits: credits(@credits),
    grade: @grade.map(letter => grade(letter)),
    year: @year,
    system: @system,
  }
}

pub fn Link.equivalent(self) -> Equivalent {
  Equivalent {
    id: @id,
    first: course(@first),
    second: @second.map(each => course(each)),
    to: if @to < outside { :course(course(@to)) } else { :catalog(code(@to)) },
    from_year: @from_year,
    to_year: @to_year,
  }
}

// ## Comparing them

fn Option.summary(self) -> Text { "{code(@end)} {credits(@credits)} {@classes}" }

fn summary(valuation: Valuation) -> Text {
  "{valuation.catalog} {valuation.credits} {valuation.classes.map(class => class.id).sorted()}"
}

fn end_of(valuation: Valuation) -> Int {
  [outside, outside + 1, outside + 2].filter(end => code(end) == valuation.catalog)[0]
}

// The trees that have the trail's classes in the order that it shows them.
fn readings_of(world: World, trail: Valuation) -> List<Reading> {
  ids = trail.classes.map(class => class.id)
  world.readings(end_of(trail), ids, trail.steps.map(step => step.id))
    .filter(each => each.classes == ids)
}

// Returns what happened in this world, so that a test can tell that it tried each kind of case.
pub fn compare(world: World, estimate: Estimate) -> List<Text> {
  expected = world.expected()
  expect estimate.credits.units == expected.awards.sum(award => award.credits)
  expect estimate.awards.map(summary).sorted() == expected.awards.map(Option.summary).sorted()
  expect estimate.referrals
      .map(each => "{each.reason.name} {summary(each.valuation.value)}")
      .sorted()
    == expected.referrals.map(((reason, option)) => "{reason} {option.summary()}").sorted()

  routes = estimate.awards.map(award => (award.catalog, award.steps.map(step => step.id)))
  for ruling in expected.approved { expect routes.has((code(ruling.end), ruling.links)) }

  table = world.links.map(Link.equivalent)
  shown = estimate.awards
    + estimate.referrals.map(each => each.valuation.value)
    + estimate.declined.map(each => each.valuation.value)
  expect shown.all(each => each.steps.all(step => table.has(step.value)))
  expect shown.all(each => each.min_grade == world.listing(end_of(each) - outside).min_grade)
  for each in estimate.awards + estimate.referrals.map(each => each.valuation.value) {
    expect readings_of(world, each).any(reading => reading.misses.is_empty())
  }

  entered = world.lines.map(line => line.line().as_class())
  expect shown.all(each => each.classes.all(class => entered.has(class)))

  compare_courses(world, expected, estimate)
  compare_declined(world, expected, estimate)
  for each in estimate.declined { compare_unmet(world, each) }

  compare_electives(world, expected, estimate)
    + estimate.courses.map(each => copy each.outcome.name)
    + estimate.referrals.map(each => copy each.reason.name)
    + estimate.declined.flat_map(
      each => (each.unmet else []).map(entry => copy entry.condition.name)
    )
    + expected.awards.filter(each => each.length > 3).map(_ => "approved_long")
    + expected.referrals
      .filter(((_, each)) => each.length > 3 and not each.fits(expected.awards))
      .map(_ => "larger_long")
    + world.approvals.filter(each => not world.upholds(each)).map(_ => "lapsed")
    + expected.awards.filter(each => each.classes.size > 1).map(_ => "pair")
    + expected.awards.map(each => if each.credits < world.listed[each.end - outside] {
      "in_part"
    } else {
      "in_full"
    })
}

pub const kinds: Str = """
  awarded referred already_awarded partner_spent refused needs_partner no_equivalent
  copy_of_original conflicting long approved_long lapsed pair in_part in_full whole_elective
  """

// These only come up where records have details.
pub const detailed_kinds: Str = "not_passed not_qualified grade year"

fn compare_courses(world: World, expected: Expected, estimate: Estimate) {
  expect estimate.courses.map(each => each.line.value) == world.lines.map(Entry.line)

  for traced in estimate.courses {
    id = traced.line.value.id
    expect traced.transferred_from == sources(world, id)
      and traced.originals == originals(world, id)
    expect traced.outcome.name == expected.outcome(world, id)
    if traced.outcome == :needs_partner {
      expect Set.of(traced.needs_one_of else [])
        == Set.of(expected.missing_halves(world, id).map(course))
    } else {
      expect traced.needs_one_of is none
    }
  }
}

fn ids_of(trail: Valuation) -> List<Int> { trail.classes.map(class => class.id).sorted() }

fn gives_elective(trail: Valuation) -> Bool { (trail.elective_credits else 0) > 0 }

// A class that's turned down is shown the trail that gives it elective credit, or else the best
// that has its outcome. No other is shown.
fn compare_declined(world: World, expected: Expected, estimate: Estimate) {
  var needed = Set<Int>()
  trails = estimate.declined.map(each => each.valuation.value)
  for traced in estimate.courses {
    (id, reason) = (traced.line.value.id, traced.outcome.name)
    if not declining.has(reason) { continue }
    at = trails.find_where(each => ids_of(each).has(id) and gives_elective(each))
      else trails.find_where(each => ids_of(each).has(id))
      else panic("a class that's turned down has a trail")
    needed.add(at)

    // Trails from the same classes to different courses can be equally good.
    earning = expected.electives.filter(each => each.classes.has(id))
    all = if earning.is_empty() {
      expected.declined(id, reason)
    } else {
      world.can_earn(expected.options, expected.awards)
        .filter(each => each.classes == earning[0].classes)
    }

    best = all.filter(each => each.rank() == all[0].rank())
    expect estimate.declined[at].reason.name == reason
    expect best.map(Option.summary).has(summary(estimate.declined[at].valuation.value))
  }

  expect needed.size == estimate.declined.size
}

fn compare_unmet(world: World, declined: Explained<Outcome>) {
  expect (declined.unmet is not none) == (declined.reason == :not_qualified)
  unmet = declined.unmet else return
  trail = declined.valuation.value
  expect not unmet.is_empty() and readings_of(world, trail).any(reading => {
    var entries = List<Unmet>()
    for class_id in reading.classes.sorted() {
      if not world.has_grade_for(class_id, end_of(trail)) {
        entries.push(Unmet { class_id, condition: :grade })
      }

      for (id, step_id) in reading.misses {
        if id == class_id {
          entries.push_unique(Unmet { class_id, condition: :year, step_id })
        }
      }
    }

    entries == unmet
  })
}

// The trails themselves have been compared already. Returns the kinds of case that came up.
fn compare_electives(world: World, expected: Expected, estimate: Estimate) -> List<Text> {
  var total = 0, seen = List<Text>()
  for award in estimate.awards {
    earned = world.earned(award.classes.map(class => class.id))
    beyond = max(earned - world.listed[end_of(award) - outside], 0)
    expect award.elective_credits == Amount.units(beyond)
    total += beyond
  }

  var giving = List<List<Int>>()
  for each in estimate.declined {
    trail = each.valuation.value
    expect (trail.elective_credits is not none) == (each.reason == :already_awarded)
    shown = trail.elective_credits else continue
    ids = ids_of(trail)
    ruling = Ruling { end: end_of(trail), classes: ids, links: trail.steps.map(step => step.id) }
    is_long = readings_of(world, trail).all(reading => reading.length > 3)
    if shown == 0 {
      seen.push(if is_long { "long_elective" } else { "shared_elective" })
      continue
    }

    expect not is_long or world.approvals.has(ruling)
    expect shown.units == world.earned(ids)
    seen.push(if is_long { "approved_elective" } else { "whole_elective" })
    giving.push(ids)
    total += shown.units
  }

  expect giving == expected.electives.map(each => each.classes)

  // Whichever trails were taken, none has a class that's spent elsewhere or waiting for faculty,
  // and none that can earn is left with all of its classes free.
  busy = estimate.awards.flat_map(ids_of)
    + estimate.referrals.flat_map(each => ids_of(each.valuation.value))
  spent = giving.flat_map(ids => ids)
  expect spent.all(id => not busy.has(id) and spent.count(each => each == id) == 1)
  for option in world.can_earn(expected.options, expected.awards) {
    expect option.classes.any(id => busy.has(id) or spent.has(id))
  }

  expect estimate.referrals.all(each => each.valuation.value.elective_credits is none)
  expect estimate.elective_credits.units == total
  expect estimate.total_credits.units == estimate.credits.units + total

  taught = world.lines.filter(line => not line.is_failed() and sources(world, line.id).is_empty())
  expect estimate.total_credits.units <= world.earned(taught.map(line => line.id))
  seen
}

// ## Random worlds

// There are few amounts, so that trails often tie.
pub fn random_credits(edit rng: random.Rng) -> Int {
  [100, 200, 250, 300, 400, 500, 825][rng.below(7)]
}

// Most links go a little way forward, so that long trails are common. The rest go anywhere.
pub fn random_link(edit rng: random.Rng, id: Int) -> Link {
  first = rng.below(outside)
  second = if rng.below(4) == 0 { some(rng.below(outside)) } else { none }
  to = if rng.below(3) == 0 { rng.below(outside + 3) } else { first + 1 + rng.below(3) }
  Link { id, first, second, to }
}

// Trails to the catalog that wander at random, so they may take a detour or go around a loop.
pub fn random_rulings(edit rng: random.Rng, lines: [Entry], links: [Link]) -> List<Ruling> {
  var made = lines.map(line => Ruling { end: line.course, classes: [line.id], links: [] })
  for _ in 0..40 {
    link = rng.choice(links) else break
    var next = copy (rng.choice(made.filter(each => each.end == link.first)) else continue)
    if link.second is some(second) {
      free = made.filter(each => each.classes.all(id => not next.classes.has(id)))
      other = copy (rng.choice(free.filter(each => each.end == second)) else continue)
      next.classes = united(next.classes, other.classes)
      next.links += other.links
    }

    made.push(Ruling { end: link.to, classes: next.classes, links: next.links + [link.id] })
  }

  made.filter(each => each.end >= outside)
}

pub fn random_world(edit rng: random.Rng) -> World {
  listed = List.filled_by(3, _ => random_credits(edit rng))
  lines = List.filled_by(2 + rng.below(4), id => Entry {
    id,
    course: id,
    credits: random_credits(edit rng),
  })

  transfers = List.filled_by(rng.below(max(2, lines.size - 1)), _ => {
    to = 1 + rng.below(lines.size - 1)
    (rng.below(to), to)
  })

  var links = List.filled_by(6 + rng.below(12), id => random_link(edit rng, id))
  refusals = List.filled_by(rng.below(4), _ => (rng.below(outside), outside + rng.below(3)))
  var approvals = random_rulings(edit rng, lines, links)
  rng.shuffle(edit approvals)
  approvals.truncate(rng.below(3))

  // Since those were approved, a link may have been removed, or removed and entered again.
  if rng.below(3) == 0 { _ = links.remove(rng.below(links.size)) }
  if rng.below(3) == 0 { links[rng.below(links.size)].id = 99 }

  World { listed, lines, transfers, links, refusals, approvals }
}

pub fn Entry.with_random_details(self, edit rng: random.Rng) -> Entry {
  systems: List<System?> = [none, :semester, :quarter, :quarter]
  grades = "{letters} F W P P".words().map(letter => copy letter)
  grade: Text? = grades.get(rng.below(grades.size + 2))
  Entry { ..self, grade, year: random_year(edit rng, 6), system: systems[rng.below(systems.size)] }
}

// There are five years, so a larger `choices` makes none more likely.
fn random_year(edit rng: random.Rng, choices: Int) -> Year? {
  n = rng.below(choices)
  if n < 5 { Year(2018 + n) } else { none }
}

pub fn Link.with_random_years(self, edit rng: random.Rng) -> Link {
  (a, b) = (random_year(edit rng, 20), random_year(edit rng, 20))
  is_backward = a is some(first) and b is some(last) and first > last
  if is_backward {
    Link { ..self, from_year: b, to_year: a }
  } else {
    Link { ..self, from_year: a, to_year: b }
  }
}

pub fn random_minimum(edit rng: random.Rng) -> Text? {
  all = letters.words().map(letter => copy letter)
  all.get(rng.below(all.size * 2))
}

// The same world, with the fields that are optional.
pub fn World.with_random_details(self, edit rng: random.Rng) -> World {
  World {
    ..self,
    minimums: @minimums.map(_ => random_minimum(edit rng)),
    lines: @lines.map(line => line.with_random_details(edit rng)),
    links: @links.map(link => link.with_random_years(edit rng)),
  }
}
