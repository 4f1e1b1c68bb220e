// The terms in which the claims of `assess` are written. They restate the rules apart from the
// code, which never calls them. A way is any Derivation, whether or not a search found it.
part of assessment

// ## What may be offered

// Each of its classes is within its steps' years, and has the grade that its course asks for.
spec fn qualifies(way: Derivation, catalog: Map<Code, Listing>) -> Bool {
  way.is_timely()
    and if way.end() is :catalog(code)
        and catalog.get(code) is some(listed)
        and listed.min_grade is some(needed) {
          every class in way.classes() { class.grade is some(grade) and grade.rank >= needed.rank }
        }
}

// The classes and equivalents lead this way to a catalog course, it qualifies, and faculty haven't
// refused it.
pub spec fn is_permitted(way: Derivation, classes: [Class], rules: Rules) -> Bool {
  way.is_possible(classes, rules.equivalents)
    and way.end() is :catalog(code)
    and qualifies(way, rules.catalog)
    and not way.is_refused(code, rules.refusals)
}

// The offer is worth what its classes earned, up to what the catalog lists.
spec fn is_in_full(offer: Offer, catalog: Map<Code, Listing>) -> Bool {
  catalog.get(offer.catalog) is some(listed)
    and offer.min_grade == listed.min_grade
    and offer.credits.units == min(hundredths_earned(offer.trail.classes), listed.credits.units)
}

pub spec fn is_offered(way: Derivation, offers: [Offer]) -> Bool {
  any offer in offers { stands_for(offer, way) }
}

// The offer takes the same classes to the same course, and is no longer.
pub spec fn stands_for(offer: Offer, way: Derivation) -> Bool {
  spends_alike(offer, way) and offer.trail.length <= way.length()
}

// The offer takes just this way's classes to its course.
spec fn spends_alike(offer: Offer, way: Derivation) -> Bool {
  offer.trail.end == way.end()
    and every id: Int { offer.trail.derivation.spends(id) == way.spends(id) }
}

// ## Approvals and conflicts

// Faculty approved just these classes and steps, for this course.
pub spec fn is_approved(offer: Offer, approvals: [Approval]) -> Bool {
  any approval in approvals {
    approval.catalog == offer.catalog
      and approval.class_ids == offer.trail.class_ids()
      and approval.step_ids == offer.trail.steps.map(step => step.id)
  }
}

// Each approved offer is awarded, unless another approved award has its course or a class.
spec fn honors(awards: [Offer], approvals: [Approval], offers: [Offer]) -> Bool {
  every offer in offers {
    if is_approved(offer, approvals) {
      any award in awards {
        is_approved(award, approvals) and rules_out(award, offer.trail.derivation)
      }
    }
  }
}

// The award has this way's catalog course, or one of its classes.
spec fn rules_out(award: Offer, way: Derivation) -> Bool {
  award.trail.end == way.end() or award.trail.derivation.overlaps(way)
}

// No short trail that faculty's approvals leave open would spend one of its classes elsewhere.
spec fn is_unrivaled(award: Offer, offers: [Offer], approved: Ledger) -> Bool {
  every rival in offers {
    if rival.trail.length <= 3 and approved.can_grant(rival) and rival.catalog != award.catalog {
      every class in award.trail.classes { not rival.trail.spends(class.id) }
    }
  }
}

// Either an approval rules this way out, or none of its classes is spent on another course.
spec fn is_left_to_faculty(way: Derivation, awards: [Offer], approvals: [Approval]) -> Bool {
  (any award in awards { is_approved(award, approvals) and rules_out(award, way) })
    or every award in awards {
      award.trail.end == way.end() or not award.trail.derivation.overlaps(way)
    }
}

// ## What is referred

// An award makes it pointless to refer this way.
spec fn is_settled(
  way: Derivation,
  awards: [Offer],
  approvals: [Approval],
  offers: [Offer],
) -> Bool {
  any offer in offers {
    spends_alike(offer, way) and any award in awards { outweighs(award, offer, approvals) }
  }
}

// The award spends one of the offer's classes on another course, or has the offer's course by an
// approval or for as much.
spec fn outweighs(award: Offer, offer: Offer, approvals: [Approval]) -> Bool {
  if award.catalog == offer.catalog {
    is_approved(award, approvals) or award.credits >= offer.credits
  } else {
    award.trail.derivation.overlaps(offer.trail.derivation)
  }
}

// One referral takes just these classes to that course, so faculty can approve it.
spec fn is_referred_together(way: Derivation, referrals: [Referral]) -> Bool {
  any referral in referrals { spends_alike(referral.offer, way) }
}

// Each of the way's classes is referred for its course, though perhaps with other classes.
spec fn is_each_class_referred(way: Derivation, referrals: [Referral]) -> Bool {
  way.end() is :catalog(code) and every class in way.classes() { refers(referrals, class.id, code) }
}

spec fn refers(referrals: [Referral], class_id: Int, catalog: Code) -> Bool {
  any referral in referrals {
    referral.offer.catalog == catalog and referral.offer.trail.derivation.spends(class_id)
  }
}

// The referral's reason is true.
spec fn is_warranted(referral: Referral, offers: [Offer], has_all_short: Bool) -> Bool {
  offer = referral.offer
  match referral.reason {
    :long => offer.trail.length > 3
    :unfinished => not has_all_short
    :conflicting => offer.trail.length <= 3 and any rival in offers {
      rival.trail.length <= 3
        and rival.catalog != offer.catalog
        and rival.trail.derivation.overlaps(offer.trail.derivation)
    }
  }
}
