// Decides which trails are awarded, and which are referred to faculty. assessment_terms.stet
// defines the terms in which the claims of `assess` are written, and proofs/assessment.stet has the
// lemmas.
import json { Json }
import ./courses { Class, Code, Listing, hundredths_earned }
import ./derivations { Derivation }
import ./ledger { Ledger, Offer, spent_on }
import ./search { Budget, Found, Rules }
import ./trails { Approval, Trail, avoids_refusals, is_drawn_from }

part assessment_terms, proofs/assessment

// The claims of `assess` say 3 and 1,000, as README.md does, and don't name these two constants. So
// a slip in one of them can't change the claims along with the code.

// A trail of more equivalents than this is long.
const max_short_length = 3

// Pairs can combine in far more ways than faculty could read, so a longer list is abridged.
const max_referrals_in_full = 1_000

pub type Reason = conflicting | long | unfinished
pub Reason is Json

pub data Referral { offer: Offer, reason: Reason }

pub data Assessment {
  awards: List<Offer>,
  referrals: List<Referral>,
  // All that was considered, with the best offer first.
  allowed: List<Offer>,
  disallowed: List<Offer>,  // These are refused, or don't qualify.
  found: Found,
}

pub fn assess(classes: [Class], rules: Rules, budget: Budget = Budget {}) -> Assessment {
  // An original class is spent at most once, and a catalog course is awarded at most once.
  claim spent_on(result.awards).all_distinct(class => class.id)
  claim result.awards.all_distinct(award => award.catalog)

  // The credits awarded never exceed those originally earned. Offer says the same of each award.
  claim 3 * result.awards.sum(award => award.credits).units <= classes.sum(Class.thirds)

  // Only the applicant's classes and the staff's equivalents are used. Trail says that they join
  // up, and that a pair has both of its courses.
  claim every award in result.awards { is_drawn_from(award.trail, classes, rules.equivalents) }

  // No chain gets around a refusal, of an original class or of any course along the way.
  claim every award in result.awards { avoids_refusals(award.trail, award.catalog, rules.refusals) }

  // No class earns credit that its own grade or year rules out, and no such trail is referred.
  claim every award in result.awards { qualifies(award.trail.derivation, rules.catalog) }
  claim every referral in result.referrals {
    qualifies(referral.offer.trail.derivation, rules.catalog)
  }

  // A long trail earns nothing unless faculty have approved that very trail.
  claim every award in result.awards {
    award.trail.length <= 3 or is_approved(award, rules.approvals)
  }

  // Nor does a conflicting one.
  claim every award in result.awards {
    is_approved(award, rules.approvals)
      or is_unrivaled(award, result.allowed, grant_approved(result.allowed, rules.approvals))
  }

  // `allowed` has every trail to the catalog that was found, qualifies and isn't refused.
  claim every trail in result.found.trails {
    if trail.end is :catalog(code)
        and avoids_refusals(trail, code, rules.refusals)
        and qualifies(trail.derivation, rules.catalog) {
      any offer in result.allowed { offer.trail == trail }
    }
  }

  // So as far as the search got, it takes each way's classes to its course by a trail that's no
  // longer.
  claim every way: Derivation {
    if is_permitted(way, classes, rules) and result.found.covers_length(way.length()) {
      is_offered(way, result.allowed)
    }
  }

  // The approvals that rule a rival out are really awarded.
  claim grant_approved(result.allowed, rules.approvals).awards.is_prefix_of(result.awards)

  // So even if the search gave up, it takes an approval to spend a class on one course when it has
  // a short way to another.
  claim every way: Derivation {
    if is_permitted(way, classes, rules) and way.length() <= 3 {
      is_left_to_faculty(way, result.awards, rules.approvals)
    }
  }

  // No approval is ignored. Only another approved award can take its course or one of its classes.
  claim honors(result.awards, rules.approvals, result.allowed)

  // No credit is lost in silence. As far as the search got, a way's course is awarded for as much
  // or by an approval, or one of its classes is spent on another, or all of them are referred for
  // that course. So a smaller award that needed no approval never hides it.
  claim every way: Derivation {
    if is_permitted(way, classes, rules) and result.found.covers_length(way.length()) {
      is_settled(way, result.awards, rules.approvals, result.allowed)
        or is_each_class_referred(way, result.referrals)
    }
  }

  // Faculty can only approve what they're shown, so another trail's referral won't do, unless there
  // are too many to show.
  claim every way: Derivation {
    if is_permitted(way, classes, rules)
        and result.found.covers_length(way.length())
        and result.referrals.size < 1_000 {
      is_settled(way, result.awards, rules.approvals, result.allowed)
        or is_referred_together(way, result.referrals)
    }
  }

  // Nor is credit held up without cause.
  claim every referral in result.referrals {
    result.allowed.has(referral.offer)
      and is_warranted(referral, result.allowed, result.found.covers_length(3))
  }

  // What's allowed is real, unrefused and qualified, and is worth what it earned, up to what the
  // catalog lists.
  claim every award in result.awards { result.allowed.has(award) }
  claim every offer in result.allowed {
    is_drawn_from(offer.trail, classes, rules.equivalents)
      and avoids_refusals(offer.trail, offer.catalog, rules.refusals)
      and qualifies(offer.trail.derivation, rules.catalog)
      and is_in_full(offer, rules.catalog)
  }

  found = search.find_trails(classes, rules, budget)
  offers = ranked_offers(found.trails, rules.catalog)
  prove every offer in offers { is_drawn_from(offer.trail, classes, rules.equivalents) }
  allowed = offers.filter(offer => is_allowed(offer, rules))
  disallowed = offers.filter(offer => not is_allowed(offer, rules))

  prove every offer in allowed { qualifies(offer.trail.derivation, rules.catalog) }

  // A conflict can only be ruled out if every short trail was found.
  has_all_short = not (found.stopped_at is some(length) and length < max_short_length)
  (granted, referrals) = settle(allowed, rules.approvals, has_all_short)
  proof ledger.never_exceeds(granted, classes)
  prove every way: Derivation {
    if is_permitted(way, classes, rules) and found.covers_length(way.length()) {
      is_offered(way, allowed)
    }
  } by {
    offers_permitted(way, classes, rules, found.trails, allowed)
  }

  Assessment { awards: granted.awards, referrals, allowed, disallowed, found }
}

fn is_allowed(offer: Offer, rules: Rules) -> Bool {
  claim if is_in_full(offer, rules.catalog) {
    result
      == (qualifies(offer.trail.derivation, rules.catalog)
        and avoids_refusals(offer.trail, offer.catalog, rules.refusals))
  }

  offer.qualifies() and not offer.trail.is_refused(offer.catalog, rules.refusals)
}

pub fn ranked_offers(found: [Trail], catalog: Map<Code, Listing>) -> List<Offer> {
  claim every offer in result { found.has(offer.trail) and is_in_full(offer, catalog) }
  claim is_largest_first(result)
  claim every trail in found {
    if trail.end is :catalog(_) {
      any offer in result { offer.trail == trail }
    }
  }

  found.filter_map(trail => Offer.of(trail, catalog)).sorted_by(Offer.rank)
}

fn is_short(offer: Offer) -> Bool { offer.trail.length <= max_short_length }

pub fn is_short_or_approved(offer: Offer, approvals: [Approval]) -> Bool {
  claim result == (offer.trail.length <= 3 or is_approved(offer, approvals))

  is_short(offer) or approvals.any(approval => covers(approval, offer))
}

fn covers(approval: Approval, offer: Offer) -> Bool {
  // An approval is never stretched to another course, or to more or other classes.
  claim if result {
    approval.catalog == offer.catalog
      and is_permutation(approval.class_ids, offer.trail.classes.map(class => class.id))
  }

  approval.catalog == offer.catalog
    and approval.class_ids == offer.trail.class_ids()
    and approval.step_ids == offer.trail.step_ids()
}

// `offers` has the best first.
fn settle(offers: [Offer], approvals: [Approval], has_all_short: Bool) -> (Ledger, List<Referral>) {
  proved require is_largest_first(offers)
  claim every award in result.0.awards {
    offers.has(award) and (is_short(award) or is_approved(award, approvals))
  }

  claim every award in result.0.awards {
    is_approved(award, approvals) or is_unrivaled(award, offers, grant_approved(offers, approvals))
  }

  claim grant_approved(offers, approvals).awards.is_prefix_of(result.0.awards)
  claim honors(result.0.awards, approvals, offers)
  claim every way: Derivation {
    if way.length() <= 3 and (is_offered(way, offers) or not has_all_short) {
      is_left_to_faculty(way, result.0.awards, approvals)
    }
  }

  claim every way: Derivation {
    if is_offered(way, offers) {
      is_settled(way, result.0.awards, approvals, offers) or is_each_class_referred(way, result.1)
    }
  }

  claim every way: Derivation {
    if is_offered(way, offers) and result.1.size < max_referrals_in_full {
      is_settled(way, result.0.awards, approvals, offers) or is_referred_together(way, result.1)
    }
  }

  claim every referral in result.1 {
    offers.has(referral.offer) and is_warranted(referral, offers, has_all_short)
  }

  ruled = grant_approved(offers, approvals)
  var granted = ruled
  short = offers.filter(offer => is_short(offer) and granted.can_grant(offer))
  short_referrals = grant_uncontested(edit granted, short, has_all_short)
  long_referrals = offers
    .filter(offer => not is_short(offer) and ruled.can_grant(offer) and would_add(offer, granted))
    .map(offer => Referral { offer, reason: :long })
  waiting = short_referrals + long_referrals
  referrals = abridged(waiting)

  proof honors_all(ruled.awards, granted.awards, approvals, offers)
  prove every award in granted.awards {
    is_approved(award, approvals) or is_unrivaled(award, offers, ruled)
  }

  prove every way: Derivation {
    if way.length() <= 3 and (is_offered(way, offers) or not has_all_short) {
      is_left_to_faculty(way, granted.awards, approvals)
    }
  } by {
    leaves_to_faculty(way, offers, approvals, ruled, granted.awards)
  }

  prove every offer in offers { is_handled(offer, granted.awards, approvals, waiting) } by {
    blocked_is_ruled_out(offer, ruled)
    prove if not ruled.can_grant(offer) {
      any award in granted.awards { outweighs(award, offer, approvals) }
    }

    prove if short.has(offer) { is_handled(offer, granted.awards, approvals, waiting) }
    prove if not is_short(offer) and ruled.can_grant(offer) {
      is_handled(offer, granted.awards, approvals, waiting)
    }
  }

  prove every way: Derivation {
    if is_offered(way, offers) {
      is_settled(way, granted.awards, approvals, offers) or is_each_class_referred(way, referrals)
    }
  } by {
    settles_or_refers_each_class(way, offers, granted.awards, approvals, waiting, referrals)
  }

  prove every way: Derivation {
    if is_offered(way, offers) and referrals.size < max_referrals_in_full {
      is_settled(way, granted.awards, approvals, offers) or is_referred_together(way, referrals)
    }
  } by {
    settles_or_refers_together(way, offers, granted.awards, approvals, waiting, referrals)
  }

  (granted, referrals)
}

// Approving this offer would raise its course's credits, and take no class from another course.
fn would_add(offer: Offer, granted: Ledger) -> Bool {
  claim result or any award in granted.awards { outweighs(award, offer, []) }

  granted.awards.all(award => {
    if award.catalog == offer.catalog {
      award.credits < offer.credits
    } else {
      not award.trail.classes.any(class => offer.trail.spends(class.id))
    }
  })
}

// Returns the offers that have to wait for faculty.
fn grant_uncontested(edit granted: Ledger, short: [Offer], has_all_short: Bool) -> List<Referral> {
  proved require is_largest_first(short) and every offer in short { granted.can_grant(offer) }
  claim (old granted.awards).is_prefix_of(granted.awards)
  claim every award in granted.awards {
    (old granted.awards).has(award)
      or (has_all_short and short.has(award) and not has_rival(award, short))
  }

  claim every offer in short { is_handled(offer, granted.awards, [], result) }
  claim every referral in result { has_cause_to_wait(referral, short, has_all_short) }

  contested = contested_classes(short)
  var referrals = List<Referral>()
  for at, offer in short {
    invariant (old granted.awards).is_prefix_of(granted.awards)
    invariant every award in granted.awards {
      (old granted.awards).has(award)
        or (has_all_short and short.has(award) and not has_rival(award, short))
    }

    invariant every award in granted.awards {
      (old granted.awards).has(award) or short[..at].has(award)
    }

    invariant every done in short[..at] { is_handled(done, granted.awards, [], referrals) }
    invariant every referral in referrals { has_cause_to_wait(referral, short, has_all_short) }

    prove has_rival(offer, short) == offer.trail.classes.any(class => contested.has(class.id))
    proof blocked_is_ruled_out(offer, granted)
    if offer.trail.classes.any(class => contested.has(class.id)) {
      referrals.push(Referral { offer, reason: :conflicting })
    } else if has_all_short {
      granted.grant(offer)
    } else {
      referrals.push(Referral { offer, reason: :unfinished })
    }
  }

  referrals
}

// An approval only chooses among the offers, so it lapses with its trail.
fn grant_approved(offers: [Offer], approvals: [Approval]) -> Ledger {
  claim every award in result.awards { offers.has(award) and is_approved(award, approvals) }
  claim every approval in approvals { is_served(approval, offers, result.awards) }

  var granted = Ledger()
  for at, approval in approvals {
    invariant every done in approvals[..at] { is_served(done, offers, granted.awards) }

    spec before = granted
    if offers.first_where(offer => covers(approval, offer)) is some(offer) {
      granted.grant(offer)
      proof blocked_is_ruled_out(offer, before)
      proof serves(approval, offer, offers, granted.awards)
    }
  }

  granted
}

// The ids of the classes that these offers would spend on more than one catalog course.
fn contested_classes(offers: [Offer]) -> Set<Int> {
  claim every a in offers {
    every b in offers {
      every class in a.trail.classes {
        if a.catalog != b.catalog and b.trail.spends(class.id) { result.has(class.id) }
      }
    }
  }

  claim every id in result { is_contested(id, offers) }

  var wanted_for = Map<Int, Code>(), contested = Set<Int>()
  for at, offer in offers {
    invariant every id, catalog in wanted_for { is_wanted(id, catalog, offers) }
    invariant every id in contested { is_contested(id, offers) }
    invariant every done in offers[..at] {
      is_noted(done.trail.classes, done.catalog, wanted_for, contested)
    }

    for next, class in offer.trail.classes {
      invariant every id, catalog in wanted_for { is_wanted(id, catalog, offers) }
      invariant every id in contested { is_contested(id, offers) }
      invariant every done in offers[..at] {
        is_noted(done.trail.classes, done.catalog, wanted_for, contested)
      }

      invariant is_noted(offer.trail.classes[..next], offer.catalog, wanted_for, contested)

      if wanted_for.get_or_insert(class.id, offer.catalog) != offer.catalog {
        contested.add(class.id)
      }
    }
  }

  contested
}

// Keeps the first referral of the same classes to the same course. Once the list is crowded, it
// only adds those that take a class to a course for the first time.
fn abridged(referrals: [Referral]) -> List<Referral> {
  claim every referral in result { referrals.has(referral) }
  claim every referral in referrals { shows(result, referral.offer) }
  claim if result.size < max_referrals_in_full {
    every referral in referrals { lists(result, choice_of(referral.offer)) }
  }

  var shown = Set<(Int, Code)>(), listed = Set<(Code, List<Int>)>(), kept = List<Referral>()
  for at, referral in referrals {
    invariant every way in shown { refers(kept, way.0, way.1) }
    invariant every done in referrals[..at] { shows(kept, done.offer) }
    invariant every choice in listed { lists(kept, choice) }
    invariant if kept.size < max_referrals_in_full {
      every done in referrals[..at] { listed.has(choice_of(done.offer)) }
    }

    ways = referral.offer.trail.classes.map(class => (class.id, referral.offer.catalog))
    is_new_choice = kept.size < max_referrals_in_full and listed.add(choice_of(referral.offer))
    if is_new_choice or ways.any(way => not shown.has(way)) { kept.push(referral) }
    shown.extend(ways)
  }

  kept
}

// What faculty name when they approve this offer's referral.
fn choice_of(offer: Offer) -> (Code, List<Int>) { (offer.catalog, offer.trail.class_ids()) }
