// Chooses the trails that give elective credit, among those whose course was awarded for other
// classes. Nothing here changes an award or a referral.
import ./assessment { Assessment }
import ./courses { Class }
import ./ledger { Offer, spent_on }
import ./trails { Approval }

// Takes the best first. Each spends all of its classes, since a pair needs both.
pub fn choose(assessed: Assessment, approvals: [Approval]) -> List<Offer> {
  proved require spent_on(assessed.awards).all_distinct(class => class.id)
  claim every offer in result {
    assessed.allowed.has(offer) and can_earn(offer, assessed.awards, approvals)
  }

  // No class is spent twice, or while it waits for faculty.
  claim (spent_on(assessed.awards) + spent_on(result)).all_distinct(class => class.id)
  claim every class in spent_on(result) { not has_id(waiting(assessed), class.id) }

  // A trail that can earn is only passed over for a class that's spent or waiting.
  claim if assessed.found.stopped_at is none {
    every offer in assessed.allowed {
      if can_earn(offer, assessed.awards, approvals) {
        any class in offer.trail.classes { has_id(in_use(assessed, result), class.id) }
      }
    }
  }

  // Each class that isn't awarded or referred is then unfinished, and waits for faculty too.
  if assessed.found.stopped_at is not none { return [] }

  awarded = Set.of(assessed.awards.map(award => award.catalog))
  held = assessed.awards.flat_map(award => award.trail.classes)
    + assessed.referrals.flat_map(referral => referral.offer.trail.classes)
  var used = Set.of(held.map(class => class.id)), chosen = List<Offer>()
  for at, offer in assessed.allowed {
    invariant every id: Int { used.has(id) == has_id(in_use(assessed, chosen), id) }
    invariant (spent_on(assessed.awards) + spent_on(chosen)).all_distinct(class => class.id)
    invariant every class in spent_on(chosen) { not has_id(waiting(assessed), class.id) }
    invariant every done in assessed.allowed[..at] {
      if can_earn(done, assessed.awards, approvals) {
        any class in done.trail.classes { used.has(class.id) }
      }
    }

    if not awarded.has(offer.catalog) or offer.trail.classes.any(class => used.has(class.id)) {
      continue
    }

    if assessment.is_short_or_approved(offer, approvals) {
      used.extend(offer.trail.classes.map(class => class.id))
      chosen.push(offer)
    }
  }

  chosen
}

// Of an offer that qualifies and isn't refused.
pub spec fn can_earn(offer: Offer, awards: [Offer], approvals: [Approval]) -> Bool {
  (any award in awards { award.catalog == offer.catalog })
    and (offer.trail.length <= 3 or assessment.is_approved(offer, approvals))
}

spec fn waiting(assessed: Assessment) -> [Class] {
  assessed.referrals.flat_map(referral => referral.offer.trail.classes)
}

spec fn in_use(assessed: Assessment, chosen: [Offer]) -> [Class] {
  spent_on(assessed.awards) + waiting(assessed) + spent_on(chosen)
}

spec fn has_id(classes: [Class], id: Int) -> Bool {
  any class in classes { class.id == id }
}

// Awards and elective credit from some classes never add up to more than those classes earned.
pub proof fn never_exceeds(awards: [Offer], chosen: [Offer], classes: [Class]) {
  require (spent_on(awards) + spent_on(chosen)).all_distinct(class => class.id)
  require every offer in awards + chosen {
    every class in offer.trail.classes { classes.has(class) }
  }

  claim 3 * awards.sum(award => award.trail.classes.sum(Class.thirds) / 3)
      + 3 * chosen.sum(offer => offer.trail.classes.sum(Class.thirds) / 3)
    <= classes.sum(Class.thirds)

  ledger.part_is_worth_no_more(spent_on(awards) + spent_on(chosen), classes)
  rounds_down(awards)
  rounds_down(chosen)
}

proof fn rounds_down(offers: [Offer]) {
  claim 3 * offers.sum(offer => offer.trail.classes.sum(Class.thirds) / 3)
    <= spent_on(offers).sum(Class.thirds)

  if not offers.is_empty() { rounds_down(offers[..offers.size - 1]) }
}
