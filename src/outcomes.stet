// Says what became of each original class, and why. Nothing here changes an award.
import json { Json }
import ./assessment { Assessment }
import ./courses { Amount, Class, Course, hundredths_earned }
import ./grades
import ./ledger { Offer }
import ./partners
import ./search { Budget, Found, Rules }

// A class gets the first of these that applies.
pub type Outcome =
  | copy_of_original
  | not_passed
  | awarded
  | referred
  | unfinished       // The search ran out of budget, so faculty have to look.
  | already_awarded  // Its catalog course was awarded for other classes.
  | partner_spent    // Its pair's other class went to another award.
  | not_qualified    // Each of its unrefused trails asks for another grade or year.
  | refused
  | needs_partner
  | no_equivalent

pub Outcome is Json

// A trail that reached the catalog, and wasn't awarded or referred.
pub data Declined { offer: Offer, outcome: Outcome, gives_elective: Bool = false }

fn Declined.for_elective(offer: Offer) -> Declined {
  Declined { offer, outcome: :already_awarded, gives_elective: true }
}

// A trail gives all that its classes are worth, or nothing. Only one whose course was already
// awarded has the figure at all.
pub fn Declined.elective_credits(self) -> Amount? {
  claim (result else 0).units == @elective_hundredths()

  if @gives_elective { return courses.worth(@offer.trail.classes) }
  if @outcome == :already_awarded { 0 } else { none }
}

pub spec fn Declined.elective_hundredths(self) -> Int {
  if @gives_elective { hundredths_earned(@offer.trail.classes) } else { 0 }
}

// In the order of the outcomes, and then with the best first.
fn Declined.rank(self) -> (Int, (Int, Int, Int, List<Int>)) { (Int(@outcome), @offer.rank()) }

pub type Condition = grade | year
pub Condition is Json

// One reason that a trail doesn't qualify.
pub data Unmet is Json { class_id: Int, condition: Condition, step_id: Int? = none }

// What the applicant would have to correct, if that's why the trail was declined.
pub fn Declined.unmet(self) -> List<Unmet>? {
  if @outcome != :not_qualified { return none }
  var unmet = @offer.trail.classes
    .filter(class => not grades.meets(class.grade, @offer.min_grade))
    .map(class => Unmet { class_id: class.id, condition: :grade })

  for miss in @offer.trail.misses {
    unmet.append(miss.class_ids.map(class_id => Unmet {
      class_id,
      condition: :year,
      step_id: miss.step_id,
    }))
  }

  // A trail that loops can take a class through one step twice.
  Set.of(unmet).keys().sorted_by(each => each.class_id)
}

pub data Outcomes {
  by_class: Map<Int, Outcome> = Map(),
  declined: List<Declined> = [],
  // For a class that needs a partner, the courses of which any one would complete a useful pair.
  partners: Map<Int, List<Course>> = Map(),
}

// `elective` has the trails that give elective credit, as `electives.choose` returns them.
pub fn explain(
  classes: [Class],
  assessed: Assessment,
  elective: [Offer],
  rules: Rules,
  budget: Budget = Budget {},
) -> Outcomes {
  // Just those trails give any, and each gives it once.
  claim every offer in elective { result.declined.has(Declined.for_elective(offer)) }
  claim every each in result.declined {
    if each.gives_elective {
      each.outcome == :already_awarded and elective.has(each.offer)
    }
  }

  claim result.declined.sum(Declined.elective_hundredths)
    == elective.sum(offer => hundredths_earned(offer.trail.classes))

  var outcomes = Outcomes { declined: elective.map(Declined.for_elective) }
  outcomes.explain_all(classes, assessed, rules, budget)
  outcomes.declined.sort_by(Declined.rank)
  outcomes
}

// Goes through the outcomes in order, so that each class keeps the first that applies.
fn Outcomes.explain_all(
  edit self,
  classes: [Class],
  assessed: Assessment,
  rules: Rules,
  budget: Budget,
) {
  claim adds_no_elective(old @declined, @declined)

  _ = @mark(classes.filter(class => not class.has_passed()), :not_passed)
  for award in assessed.awards { _ = @mark(award.trail.classes, :awarded) }
  for referral in assessed.referrals { _ = @mark(referral.offer.trail.classes, :referred) }
  if assessed.found.stopped_at is not none {
    _ = @mark(classes, :unfinished)
    return
  }

  // So far, only the trails that give elective credit are declined. Their classes need no other.
  _ = @mark(@declined.flat_map(each => each.offer.trail.classes), :already_awarded)
  awarded = Set.of(assessed.awards.map(award => award.catalog))
  for offer in assessed.allowed {
    if awarded.has(offer.catalog) { @decline(offer, :already_awarded) }
  }

  for offer in assessed.allowed { @decline(offer, :partner_spent) }
  left = @unmarked(classes)
  if left.is_empty() { return }
  if rules.equivalents.any(step => step.has_years()) {
    // The first search stopped short of the trails that years rule out.
    found = search.find_trails(classes.filter(Class.has_passed), rules, budget, :explanations)
    @explain_rest(left, found, assessment.ranked_offers(found.trails, rules.catalog), rules, budget)
  } else {
    @explain_rest(left, assessed.found, assessed.disallowed, rules, budget)
  }
}

// These classes are in no allowed trail, so each offer that has one is refused or doesn't qualify.
fn Outcomes.explain_rest(
  edit self,
  classes: [Class],
  found: Found,
  offers: [Offer],
  rules: Rules,
  budget: Budget,
) {
  claim adds_no_elective(old @declined, @declined)

  for offer in offers {
    if not offer.trail.is_refused(offer.catalog, rules.refusals) { @decline(offer, :not_qualified) }
  }

  if found.stopped_at is not none {
    _ = @mark(classes, :unfinished)
    return
  }

  for offer in offers { @decline(offer, :refused) }
  advice = partners.worth_taking(@unmarked(classes), found.trails, rules, budget)
  @partners = advice.partners
  _ = @mark(classes.filter(class => advice.unfinished.has(class.id)), :unfinished)
  _ = @mark(classes.filter(class => @partners.has(class.id)), :needs_partner)
  _ = @mark(classes, :no_equivalent)
}

fn Outcomes.unmarked(self, classes: [Class]) -> List<Class> {
  classes.filter(class => not @by_class.has(class.id))
}

// Gives this outcome to each class that has none yet, and returns whether there was one.
fn Outcomes.mark(edit self, classes: [Class], outcome: Outcome) -> Bool {
  before = @by_class.size
  for class in classes { _ = @by_class.get_or_insert(class.id, outcome) }
  @by_class.size > before
}

fn Outcomes.decline(edit self, offer: Offer, outcome: Outcome) {
  claim adds_no_elective(old @declined, @declined)

  if @mark(offer.trail.classes, outcome) { @declined.push(Declined { offer, outcome }) }
}

spec fn adds_no_elective(before: [Declined], after: [Declined]) -> Bool {
  after.filter(each => each.gives_elective) == before.filter(each => each.gives_elective)
    and after.sum(Declined.elective_hundredths) == before.sum(Declined.elective_hundredths)
}
