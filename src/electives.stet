// Chooses the trails that give elective credit, among those whose course was awarded for other
// classes. Nothing here changes an award or a referral.
import ./assessment { Assessment }
import ./courses { Class, hundredths_earned }
import ./derivations { Derivation }
import ./ledger { Offer, spent_on }
import ./trails { Approval }

// Takes the best first. Each spends all of its classes, since a pair needs both.
pub fn choose(assessed: Assessment, approvals: [Approval]) -> List<Offer> {
  proved require spent_on(assessed.awards).all_distinct(class => class.id)
  claim every offer in result {
    assessed.allowed.has(offer) and can_earn(offer, assessed.awards, approvals)
  }

  // No class is spent twice, or while it waits for faculty.
  claim (spent_on(assessed.awards) + spent_on(result)).all_distinct(class => class.id)
  claim every offer in result { is_free(offer, assessed) }

  // A trail that can earn is only passed over for a class that's spent or waiting.
  claim if assessed.found.stopped_at is none {
    every offer in assessed.allowed {
      if can_earn(offer, assessed.awards, approvals) {
        any class in offer.trail.classes { is_used(class.id, assessed, result) }
      }
    }
  }

  // Each class that isn't awarded or referred is then unfinished, and waits for faculty too.
  if assessed.found.stopped_at is not none { return [] }

  awarded = Set.of(assessed.awards.map(award => award.catalog))
  able = assessed.allowed.filter(
    offer => awarded.has(offer.catalog) and assessment.is_short_or_approved(offer, approvals)
  )
  prove every offer in assessed.allowed {
    if can_earn(offer, assessed.awards, approvals) { able.has(offer) }
  }

  elective = take_free(able, awarded_or_referred_ids(assessed))
  prove every offer in able {
    any class in offer.trail.classes { is_used(class.id, assessed, elective) }
  }

  elective
}

fn awarded_or_referred_ids(assessed: Assessment) -> Set<Int> {
  claim every id: Int { result.has(id) == is_awarded_or_referred(id, assessed) }

  var ids = Set<Int>()
  for award in assessed.awards { ids.extend(award.trail.classes.map(class => class.id)) }
  for each in assessed.referrals { ids.extend(each.offer.trail.classes.map(class => class.id)) }
  ids
}

// Passes over each offer that has an unavailable class, or one of an offer that's been taken.
fn take_free(offers: [Offer], unavailable: Set<Int>) -> List<Offer> {
  claim every offer in result { offers.has(offer) }
  claim spent_on(result).all_distinct(class => class.id)
  claim every class in spent_on(result) { not unavailable.has(class.id) }
  claim every offer in offers {
    any class in offer.trail.classes {
      unavailable.has(class.id) or has_id(spent_on(result), class.id)
    }
  }

  var used = copy unavailable, taken = List<Offer>()
  for at, offer in offers {
    invariant every id: Int {
      used.has(id) == (unavailable.has(id) or has_id(spent_on(taken), id))
    }

    invariant spent_on(taken).all_distinct(class => class.id)
    invariant every class in spent_on(taken) { not unavailable.has(class.id) }
    invariant every done in offers[..at] {
      any class in done.trail.classes { used.has(class.id) }
    }

    if offer.trail.classes.any(class => used.has(class.id)) { continue }
    spec after = spent_on(taken) + offer.trail.classes
    prove after.all_distinct(class => class.id)
    used.extend(offer.trail.classes.map(class => class.id))
    taken.push(offer)
    prove spent_on(taken) == after
  }

  taken
}

// Of an offer that qualifies and isn't refused.
pub spec fn can_earn(offer: Offer, awards: [Offer], approvals: [Approval]) -> Bool {
  (any award in awards { award.catalog == offer.catalog })
    and (offer.trail.length <= 3 or assessment.is_approved(offer, approvals))
}

spec fn is_awarded_or_referred(id: Int, assessed: Assessment) -> Bool {
  (any award in assessed.awards { has_id(award.trail.classes, id) })
    or (any each in assessed.referrals { has_id(each.offer.trail.classes, id) })
}

pub spec fn is_free(offer: Offer, assessed: Assessment) -> Bool {
  every class in offer.trail.classes { not is_awarded_or_referred(class.id, assessed) }
}

pub spec fn is_used(id: Int, assessed: Assessment, elective: [Offer]) -> Bool {
  is_awarded_or_referred(id, assessed) or has_id(spent_on(elective), id)
}

spec fn has_id(classes: [Class], id: Int) -> Bool {
  any class in classes { class.id == id }
}

// What `choose` says of each offer holds of each short way that one stands for.
pub proof fn leaves_no_way(
  way: Derivation,
  assessed: Assessment,
  elective: [Offer],
  approvals: [Approval],
) {
  require assessment.is_offered(way, assessed.allowed), way.length() <= 3
  require any award in assessed.awards { award.trail.end == way.end() }
  require every offer in assessed.allowed {
    if can_earn(offer, assessed.awards, approvals) {
      any class in offer.trail.classes { is_used(class.id, assessed, elective) }
    }
  }

  claim any class in way.classes() { is_used(class.id, assessed, elective) }

  offer = assessed.allowed.first_where(each => assessment.stands_for(each, way)) else return
  prove can_earn(offer, assessed.awards, approvals)
  prove every class in offer.trail.classes { way.spends(class.id) }
}

// Awards and elective credit from some classes never add up to more than those classes earned.
pub proof fn never_exceeds(awards: [Offer], elective: [Offer], classes: [Class]) {
  require (spent_on(awards) + spent_on(elective)).all_distinct(class => class.id)
  require every offer in awards + elective {
    every class in offer.trail.classes { classes.has(class) }
  }

  claim 3 * awards.sum(award => hundredths_earned(award.trail.classes))
      + 3 * elective.sum(offer => hundredths_earned(offer.trail.classes))
    <= classes.sum(Class.thirds)

  ledger.part_is_worth_no_more(spent_on(awards) + spent_on(elective), classes)
  rounds_down(awards)
  rounds_down(elective)  // Each trail's worth is rounded down by itself, as an award's is.
}

proof fn rounds_down(offers: [Offer]) {
  claim 3 * offers.sum(offer => hundredths_earned(offer.trail.classes))
    <= spent_on(offers).sum(Class.thirds)

  if not offers.is_empty() { rounds_down(offers[..offers.size - 1]) }
}
