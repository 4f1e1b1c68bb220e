// An applicant's estimated award, worked out from their transcripts and today's rules.
import format
import json { Json }
import ./assessment { Reason }
import ./courses { Amount, Class, Code, Course, Line, hundredths_earned }
import ./derivations { Derivation }
import ./electives
import ./grades { Minimum }
import ./ledger { Offer }
import ./outcomes { Declined, Outcome, Unmet }
import ./search { Rules }
import ./tracing { History, Transfer }
import ./trails { Equivalent }

// All that an estimate depends on.
pub data Facts { lines: List<Line>, transfers: List<Transfer>, rules: Rules }

pub data Estimate is Json {
  credits: Amount,
  elective_credits: Amount,
  total_credits: Amount,
  awards: List<Valuation>,
  referrals: List<Explained<Reason>>,
  declined: List<Explained<Outcome>>,
  courses: List<TracedLine>,
}

// A catalog course, and the trail to it. Each step comes after those that it builds on.
pub data Valuation is Json {
  catalog: Code,
  min_grade: Minimum?,
  credits: Amount,
  elective_credits: Amount? = none,
  classes: List<Class>,
  steps: List<Frozen<Equivalent>>,
}

fn Valuation.of(offer: Offer) -> Valuation {
  claim result.catalog == offer.catalog and result.credits == offer.credits
  claim result.min_grade == offer.min_grade
  claim result.classes == offer.trail.classes and result.steps == offer.trail.steps

  Valuation {
    catalog: offer.catalog,
    min_grade: offer.min_grade,
    credits: offer.credits,
    classes: offer.trail.classes,
    steps: offer.trail.steps,
  }
}

fn Valuation.of_award(offer: Offer) -> Valuation {
  Valuation { ..Valuation.of(offer), elective_credits: offer.leftover() }
}

pub data Explained<R> { reason: R, valuation: format.Flat<Valuation>, unmet: List<Unmet>? = none }
pub Explained<R: Json> is Json

fn explained<R: Plain>(offer: Offer, reason: R) -> Explained<R> {
  claim identical(result.reason, reason) and result.valuation.value == Valuation.of(offer)

  Explained { reason, valuation: format.Flat(Valuation.of(offer)) }
}

fn explained_declined(declined: Declined) -> Explained<Outcome> {
  claim (result.valuation.value.elective_credits else 0).units == declined.elective_hundredths()
  claim if declined.gives_elective { shows_as_elective(result, declined.offer) }

  valuation = Valuation {
    ..Valuation.of(declined.offer),
    elective_credits: declined.elective_credits(),
  }

  Explained { reason: declined.outcome, valuation: format.Flat(valuation), unmet: declined.unmet() }
}

spec fn gives_elective(each: Explained<Outcome>) -> Bool {
  each.valuation.value.elective_credits is some(credits) and credits != 0
}

// It shows this offer, with all that its classes are worth as elective credit.
spec fn shows_as_elective(each: Explained<Outcome>, offer: Offer) -> Bool {
  each.valuation.value.elective_credits is some(credits)
    and credits.units == hundredths_earned(offer.trail.classes)
    and each.valuation.value == Valuation { ..Valuation.of(offer), elective_credits: credits }
}

proof fn shows_each_elective(declined: [Declined], offer: Offer) {
  require every each in declined { explained_declined(each) returns _ }
  require any each in declined { each.gives_elective and each.offer == offer }
  claim any each in declined.map(explained_declined) { shows_as_elective(each, offer) }
}

pub data TracedLine is Json {
  line: format.Flat<Line>,
  transferred_from: List<Int>,
  originals: List<Int>,
  outcome: Outcome,
  needs_one_of: List<Course>?,
}

pub fn Estimate.of(facts: Facts) -> Estimate {
  // Claims can't see the body's locals, so these name the same values as the body does.
  spec taught = tracing.passed_originals(facts.lines, facts.transfers)
  spec originals = tracing.originals(facts.lines, facts.transfers)
  spec assessed = assessment.assess(taught, facts.rules)
  spec elective = electives.choose(assessed, facts.rules.approvals)
  spec fates = outcomes.explain(originals, assessed, elective, facts.rules)

  // The reply has just the awards and referrals that the passed originals get, so the claims of
  // `assess` cover it.
  claim result.awards == assessed.awards.map(Valuation.of_award)
  claim result.referrals == assessed.referrals.map(each => explained(each.offer, each.reason))

  // Likewise, the claims of `choose` cover the declined trails that give elective credit.
  claim result.declined == fates.declined.map(explained_declined)
  claim every offer in elective {
    any each in result.declined { shows_as_elective(each, offer) }
  } by {
    shows_each_elective(fates.declined, offer)
  }

  claim every each in result.declined {
    if gives_elective(each) {
      any offer in elective { shows_as_elective(each, offer) }
    }
  }

  claim result.declined.sum(each => each.valuation.value.elective_credits else 0).units
    == elective.sum(offer => hundredths_earned(offer.trail.classes))

  // Whatever its copies say, a class that was failed or dropped earns nothing.
  claim every award in result.awards {
    every class in award.classes { class.grade is not some(:f | :w) }
  }

  claim result.credits == result.awards.sum(award => award.credits)
  claim 3 * result.credits.units <= tracing.thirds_earned(facts.lines, facts.transfers)

  // An award's elective credits are the rest of what its classes are worth.
  claim every award in result.awards {
    award.elective_credits is some(rest)
      and 0 <= rest
      and award.credits.units + rest.units == hundredths_earned(award.classes)
  }

  // The only other trails that have any are those whose course was already awarded.
  claim every each in result.referrals { each.valuation.value.elective_credits is none }
  claim every each in result.declined {
    (each.valuation.value.elective_credits is not none) == (each.reason == :already_awarded)
  }

  // Each elective credit is shown on a trail, and even with them nobody gets more than they earned.
  claim result.elective_credits
    == result.awards.sum(award => award.elective_credits else 0)
      + result.declined.sum(each => each.valuation.value.elective_credits else 0)
  claim result.total_credits == result.credits + result.elective_credits
  claim 3 * result.total_credits.units <= tracing.thirds_earned(facts.lines, facts.transfers) by {
    electives.never_exceeds(assessed.awards, elective, taught)
    prove result.credits.units + result.awards.sum(award => award.elective_credits else 0).units
      == assessed.awards.sum(award => hundredths_earned(award.trail.classes))
  }

  // Elective credit doesn't get around a refusal, a grade, a year or the review of a long trail.
  // A trail that gives any gives all that its classes are worth, and none of them is in an award or
  // is waiting for faculty.
  claim every each in result.declined {
    if gives_elective(each) {
      any offer in assessed.allowed {
        shows_as_elective(each, offer)
          and electives.can_earn(offer, assessed.awards, facts.rules.approvals)
          and electives.is_free(offer, assessed)
      }
    }
  }

  // Unless the search gave up, no short way to an awarded course has all of its classes free.
  claim every way: Derivation {
    if assessed.found.stopped_at is none
        and assessment.is_permitted(way, taught, facts.rules)
        and way.length() <= 3
        and any award in assessed.awards { award.trail.end == way.end() } {
      any class in way.classes() { electives.is_used(class.id, assessed, elective) }
    }
  } by {
    electives.leaves_no_way(way, assessed, elective, facts.rules.approvals)
  }

  taught = tracing.passed_originals(facts.lines, facts.transfers)
  originals = tracing.originals(facts.lines, facts.transfers)
  assessed = assessment.assess(taught, facts.rules)
  elective = electives.choose(assessed, facts.rules.approvals)
  fates = outcomes.explain(originals, assessed, elective, facts.rules)
  history = History(facts.transfers)
  traced = facts.lines.map(line => TracedLine {
    line: format.Flat(line),
    transferred_from: history.sources_of(line.id),
    originals: history.originals_of(line.id),
    outcome: fates.by_class.get(line.id) else :copy_of_original,
    needs_one_of: fates.partners.get(line.id),
  })

  awards = assessed.awards.map(Valuation.of_award)
  declined = fates.declined.map(explained_declined)
  credits = assessed.awards.sum(award => award.credits)
  elective_credits = awards.sum(award => award.elective_credits else 0)
    + declined.sum(each => each.valuation.value.elective_credits else 0)

  Estimate {
    credits,
    elective_credits,
    total_credits: credits + elective_credits,
    awards,
    referrals: assessed.referrals.map(each => explained(each.offer, each.reason)),
    declined,
    courses: traced,
  }
}

// The classes that faculty have yet to rule on.
pub fn Estimate.waiting_ids(self) -> List<Int> {
  @courses.filter(each => each.outcome is :referred | :unfinished).map(each => each.line.value.id)
}

// The ids of the steps that the referral of these classes shows, if there is one. `class_ids` is in
// ascending order.
pub fn Estimate.referred_steps(self, catalog: Code, class_ids: [Int]) -> List<Int>? {
  referral = try @referrals.first_where(each => {
    referred = each.valuation.value
    referred.catalog == catalog and referred.classes.map(class => class.id).sorted() == class_ids
  })

  referral.valuation.value.steps.map(step => step.id)
}
