// The lemmas behind the claims of `assess`, and the terms that only its helpers use.
part of assessment

// ## Conflicts among offers

spec fn is_noted(
  classes: [Class],
  catalog: Code,
  wanted_for: Map<Int, Code>,
  contested: Set<Int>,
) -> Bool {
  every class in classes {
    contested.has(class.id) or wanted_for.get(class.id) == catalog
  }
}

spec fn is_wanted(class_id: Int, catalog: Code, offers: [Offer]) -> Bool {
  any offer in offers {
    offer.catalog == catalog and offer.trail.derivation.spends(class_id)
  }
}

spec fn is_contested(class_id: Int, offers: [Offer]) -> Bool {
  any a in offers {
    a.trail.derivation.spends(class_id) and any b in offers {
      b.catalog != a.catalog and b.trail.derivation.spends(class_id)
    }
  }
}

spec fn has_rival(offer: Offer, offers: [Offer]) -> Bool {
  any rival in offers {
    rival.catalog != offer.catalog and rival.trail.derivation.overlaps(offer.trail.derivation)
  }
}

// ## What becomes of each offer

// It's one of the short offers, and has a true reason to wait for faculty.
spec fn has_cause_to_wait(referral: Referral, short: [Offer], has_all_short: Bool) -> Bool {
  short.has(referral.offer) and match referral.reason {
    :conflicting => has_rival(referral.offer, short)
    :unfinished => not has_all_short
    :long => false
  }
}

spec fn is_largest_first(offers: [Offer]) -> Bool {
  every j in 0..offers.size {
    every i in 0..j { offers[i].credits >= offers[j].credits }
  }
}

spec fn is_handled(
  offer: Offer,
  awards: [Offer],
  approvals: [Approval],
  referrals: [Referral],
) -> Bool {
  (any award in awards { outweighs(award, offer, approvals) })
    or (any referral in referrals { referral.offer == offer })
}

spec fn shows(referrals: [Referral], offer: Offer) -> Bool {
  every class in offer.trail.classes { refers(referrals, class.id, offer.catalog) }
}

spec fn lists(referrals: [Referral], choice: (Code, List<Int>)) -> Bool {
  any referral in referrals { choice_of(referral.offer) == choice }
}

proof fn blocked_is_ruled_out(offer: Offer, granted: Ledger) {
  claim granted.can_grant(offer)
    or any award in granted.awards { rules_out(award, offer.trail.derivation) }
}

// ## Approvals take effect

spec fn is_served(approval: Approval, offers: [Offer], awards: [Offer]) -> Bool {
  every offer in offers {
    if covers(approval, offer) {
      any award in awards { rules_out(award, offer.trail.derivation) }
    }
  }
}

proof fn serves(approval: Approval, first: Offer, offers: [Offer], awards: [Offer]) {
  require covers(approval, first), any award in awards { rules_out(award, first.trail.derivation) }
  claim is_served(approval, offers, awards)

  prove every offer in offers {
    every id: Int {
      offer.trail.derivation.spends(id) == offer.trail.class_ids().has(id)
    }
  }

  prove every id: Int {
    first.trail.derivation.spends(id) == first.trail.class_ids().has(id)
  }
}

proof fn honors_all(approved: [Offer], awards: [Offer], approvals: [Approval], offers: [Offer]) {
  require approved.is_prefix_of(awards), every award in approved { is_approved(award, approvals) }
  require every approval in approvals { is_served(approval, offers, approved) }
  claim honors(awards, approvals, offers)
}

// ## From offers to the ways that they stand for

proof fn offers_permitted(
  way: Derivation,
  classes: [Class],
  rules: Rules,
  found: [Trail],
  allowed: [Offer],
) {
  require is_permitted(way, classes, rules), search.has_match(found, way, rules.refusals)
  require classes.all_distinct(class => class.id)
  require every trail in found {
    is_drawn_from(trail, classes, rules.equivalents) and trail.derivation.is_timely()
  }

  require every trail in found {
    if trail.end is :catalog(code)
        and avoids_refusals(trail, code, rules.refusals)
        and qualifies(trail.derivation, rules.catalog) {
      any offer in allowed { offer.trail == trail }
    }
  }

  claim is_offered(way, allowed)

  trail = found.first_where(each => each.derivation.is_as_good_as(way, rules.refusals)) else return
  search.has_same_classes(trail, way, classes, rules.equivalents)
  prove qualifies(trail.derivation, rules.catalog)
  prove trail.end is :catalog(code) and avoids_refusals(trail, code, rules.refusals)
}

proof fn leaves_to_faculty(
  way: Derivation,
  offers: [Offer],
  approvals: [Approval],
  approved: Ledger,
  awards: [Offer],
) {
  require way.length() <= 3, approved.awards.is_prefix_of(awards)
  require every award in approved.awards { is_approved(award, approvals) }
  require every award in awards {
    is_approved(award, approvals)
      or (is_offered(way, offers) and is_unrivaled(award, offers, approved))
  }

  claim is_left_to_faculty(way, awards, approvals)

  rival = offers.first_where(offer => stands_for(offer, way)) else return
  prove every award in awards {
    award.trail.derivation.overlaps(way)
      == award.trail.classes.any(class => rival.trail.spends(class.id))
  }

  prove approved.can_grant(rival) or any award in approved.awards { rules_out(award, way) }
}

// Holds however long the list of referrals is.
proof fn settles_or_refers_each_class(
  way: Derivation,
  offers: [Offer],
  awards: [Offer],
  approvals: [Approval],
  referrals: [Referral],
  shown: [Referral],
) {
  require is_offered(way, offers),
    every offer in offers { is_handled(offer, awards, approvals, referrals) }
  require every referral in referrals { shows(shown, referral.offer) }
  claim is_settled(way, awards, approvals, offers) or is_each_class_referred(way, shown)

  offer = offers.first_where(each => stands_for(each, way)) else return
  prove every class in way.classes() { offer.trail.derivation.spends(class.id) }
}

// Says more, but only holds of a list that has every choice, so not of a crowded one.
proof fn settles_or_refers_together(
  way: Derivation,
  offers: [Offer],
  awards: [Offer],
  approvals: [Approval],
  referrals: [Referral],
  shown: [Referral],
) {
  require is_offered(way, offers),
    every offer in offers { is_handled(offer, awards, approvals, referrals) }
  require every referral in referrals { lists(shown, choice_of(referral.offer)) }
  claim is_settled(way, awards, approvals, offers) or is_referred_together(way, shown)

  offer = offers.first_where(each => stands_for(each, way)) else return
  listed = shown.first_where(each => choice_of(each.offer) == choice_of(offer)) else return
  prove every id: Int {
    offer.trail.derivation.spends(id) == offer.trail.class_ids().has(id)
  }

  prove every id: Int {
    listed.offer.trail.derivation.spends(id) == listed.offer.trail.class_ids().has(id)
  }

  prove spends_alike(listed.offer, way)
}
