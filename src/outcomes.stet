// Says what became of each original class, and why. Nothing here changes an award.
import json { Json }
import ./assessment { Assessment }
import ./courses { Class, Course }
import ./ledger { Offer }
import ./trails { Equivalent, Trail }

// A class gets the first of these that applies.
pub type Outcome =
  | copy_of_original
  | awarded
  | referred
  | unfinished       // The search ran out of budget, so faculty have to look.
  | already_awarded  // Its catalog course was awarded for other classes.
  | partner_spent    // Its pair's other class went to another award.
  | refused
  | needs_partner
  | no_equivalent

pub Outcome is Json

// A trail that reached the catalog and earned nothing.
pub data Declined { offer: Offer, outcome: Outcome }

pub data Outcomes {
  by_class: Map<Int, Outcome> = Map(),
  declined: List<Declined> = [],
  // For a class that needs a partner, the courses of which any one would complete a pair.
  partners: Map<Int, Set<Course>> = Map(),
}

pub fn explain(classes: [Class], assessed: Assessment, table: [Frozen<Equivalent>]) -> Outcomes {
  var outcomes = Outcomes {}
  for award in assessed.awards { _ = outcomes.mark(award.trail.classes, :awarded) }
  for referral in assessed.referrals { _ = outcomes.mark(referral.offer.trail.classes, :referred) }
  if assessed.found.stopped_at is not none {
    _ = outcomes.mark(classes, :unfinished)
    return outcomes
  }

  awarded = Set.of(assessed.awards.map(award => award.catalog))
  for offer in assessed.allowed {
    if awarded.has(offer.catalog) { outcomes.decline(offer, :already_awarded) }
  }

  for offer in assessed.allowed { outcomes.decline(offer, :partner_spent) }
  for offer in assessed.refused { outcomes.decline(offer, :refused) }

  outcomes.partners = missing_partners(assessed.found.trails, table)
  outcomes.partners.retain((id, _) => not outcomes.by_class.has(id))
  _ = outcomes.mark(classes.filter(class => outcomes.partners.has(class.id)), :needs_partner)
  _ = outcomes.mark(classes, :no_equivalent)
  outcomes
}

// Gives this outcome to each class that has none yet, and returns whether there was one.
fn Outcomes.mark(edit self, classes: [Class], outcome: Outcome) -> Bool {
  before = @by_class.size
  for class in classes { _ = @by_class.get_or_insert(class.id, outcome) }
  @by_class.size > before
}

fn Outcomes.decline(edit self, offer: Offer, outcome: Outcome) {
  if @mark(offer.trail.classes, outcome) { @declined.push(Declined { offer, outcome }) }
}

// For each class with a trail to one half of a pair, the other halves that no trail from the
// remaining classes reaches. The search has tried each of these pairings, so its budget limits
// them.
fn missing_partners(found: [Trail], table: [Frozen<Equivalent>]) -> Map<Int, Set<Course>> {
  var reached_by = Map<Course, List<List<Int>>>()
  for trail in found {
    :course(end) = trail.end else continue
    reached_by.get_or_insert(end, []).push(trail.class_ids())
  }

  var missing = Map<Int, Set<Course>>()
  for step in table {
    second = step.second else continue
    for (half, other) in [(step.first, second), (second, step.first)] {
      partners = reached_by.get(other) else []
      for ids in reached_by.get(half) else continue {
        if partners.any(partner => partner.all(id => not ids.has(id))) { continue }
        for id in ids { missing.get_or_insert(id, Set()).add(other) }
      }
    }
  }

  missing
}
