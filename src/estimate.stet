// An applicant's estimated award, worked out from their transcripts and today's rules.
import format
import json { Json }
import ./assessment { Reason }
import ./courses { Amount, Class, Code, Course, Line, hundredths_earned }
import ./derivations { Derivation }
import ./electives
import ./grades { Minimum }
import ./ledger { Offer }
import ./outcomes { Declined, Outcome, Unmet }
import ./search { Rules }
import ./tracing { History, Transfer }
import ./trails { Equivalent }

// All that an estimate depends on.
pub data Facts { lines: List<Line>, transfers: List<Transfer>, rules: Rules }

pub data Estimate is Json {
  credits: Amount,
  elective_credits: Amount,
  total_credits: Amount,
  awards: List<Valuation>,
  referrals: List<Explained<Reason>>,
  declined: List<Explained<Outcome>>,
  courses: List<TracedLine>,
}

// A catalog course, and the trail to it. Each step comes after those that it builds on.
pub data Valuation is Json {
  catalog: Code,
  min_grade: Minimum?,
  credits: Amount,
  elective_credits: Amount? = none,
  classes: List<Class>,
  steps: List<Frozen<Equivalent>>,
}

fn Valuation.of(offer: Offer) -> Valuation {
  claim result.catalog == offer.catalog and result.credits == offer.credits
  claim result.min_grade == offer.min_grade
  claim result.classes == offer.trail.classes and result.steps == offer.trail.steps

  Valuation {
    catalog: offer.catalog,
    min_grade: offer.min_grade,
    credits: offer.credits,
    classes: offer.trail.classes,
    steps: offer.trail.steps,
  }
}

fn Valuation.of_award(offer: Offer) -> Valuation {
  Valuation { ..Valuation.of(offer), elective_credits: offer.leftover() }
}

pub data Explained<R> { reason: R, valuation: format.Flat<Valuation>, unmet: List<Unmet>? = none }
pub Explained<R: Json> is Json

fn explained<R: Plain>(offer: Offer, reason: R) -> Explained<R> {
  claim identical(result.reason, reason) and result.valuation.value == Valuation.of(offer)

  Explained { reason, valuation: format.Flat(Valuation.of(offer)) }
}

fn Valuation.of_elective(offer: Offer) -> Valuation {
  Valuation { ..Valuation.of(offer), elective_credits: courses.worth(offer.trail.classes) }
}

// A declined trail, and whether it gives all that its classes are worth or nothing.
data Share { declined: Declined, earns: Bool }

spec fn Share.hundredths(self) -> Int {
  if @earns { hundredths_earned(@declined.offer.trail.classes) } else { 0 }
}

fn Share.explained(self) -> Explained<Outcome> {
  claim (result.valuation.value.elective_credits else 0).units == @hundredths()

  valuation = if @earns {
    Valuation.of_elective(@declined.offer)
  } else if @declined.outcome == :already_awarded {
    Valuation { ..Valuation.of(@declined.offer), elective_credits: 0 }
  } else {
    Valuation.of(@declined.offer)
  }

  Explained {
    reason: @declined.outcome,
    valuation: format.Flat(valuation),
    unmet: @declined.unmet(),
  }
}

fn list_declined(earning: [Offer], others: [Declined]) -> List<Explained<Outcome>> {
  claim every each in result {
    (each.valuation.value.elective_credits is not none) == (each.reason == :already_awarded)
  }

  claim every each in result {
    if gives_elective(each) {
      any offer in earning { each.valuation.value == Valuation.of_elective(offer) }
    }
  }

  claim every offer in earning {
    any each in result { each.valuation.value == Valuation.of_elective(offer) }
  }

  claim result.sum(each => each.valuation.value.elective_credits else 0).units
    == earning.sum(offer => hundredths_earned(offer.trail.classes))

  shares = earning.map(offer => Share {
    declined: Declined { offer, outcome: :already_awarded },
    earns: true,
  }) + others.map(declined => Share { declined, earns: false })

  prove shares.sum(Share.hundredths) == earning.sum(offer => hundredths_earned(offer.trail.classes))
  ranked = shares.sorted_by(share => share.declined.rank())
  prove ranked.sum(Share.hundredths) == earning.sum(offer => hundredths_earned(offer.trail.classes))
  ranked.map(Share.explained)
}

spec fn gives_elective(each: Explained<Outcome>) -> Bool {
  each.valuation.value.elective_credits is some(credits) and credits != 0
}

pub data TracedLine is Json {
  line: format.Flat<Line>,
  transferred_from: List<Int>,
  originals: List<Int>,
  outcome: Outcome,
  needs_one_of: List<Course>?,
}

pub fn Estimate.of(facts: Facts) -> Estimate {
  // The reply has just the awards and referrals that the passed originals get, so the claims of
  // `assess` cover it.
  spec taught = tracing.passed_originals(facts.lines, facts.transfers)
  claim result.awards == assessment.assess(taught, facts.rules).awards.map(Valuation.of_award)
  claim result.referrals == assessment.assess(taught, facts.rules).referrals
    .map(each => explained(each.offer, each.reason))

  // Likewise, the claims of `choose` cover the declined trails that give elective credit.
  spec decided = assessment.assess(taught, facts.rules)
  spec chosen = electives.choose(decided, facts.rules.approvals)
  claim result.declined == list_declined(
    chosen,
    outcomes.explain(
      tracing.originals(facts.lines, facts.transfers),
      decided,
      chosen,
      facts.rules,
    ).declined,
  )

  // Whatever its copies say, a class that was failed or dropped earns nothing.
  claim every award in result.awards {
    every class in award.classes { class.grade is not some(:f | :w) }
  }

  claim result.credits == result.awards.sum(award => award.credits)
  claim 3 * result.credits.units <= tracing.thirds_earned(facts.lines, facts.transfers)

  // An award's elective credits are the rest of what its classes are worth.
  claim every award in result.awards {
    award.elective_credits is some(rest)
      and 0 <= rest
      and award.credits.units + rest.units == hundredths_earned(award.classes)
  }

  // The only other trails that have any are those whose course was already awarded.
  claim every each in result.referrals { each.valuation.value.elective_credits is none }
  claim every each in result.declined {
    (each.valuation.value.elective_credits is not none) == (each.reason == :already_awarded)
  }

  // Each elective credit is shown on a trail, and even with them nobody gets more than they earned.
  claim result.elective_credits
    == result.awards.sum(award => award.elective_credits else 0)
      + result.declined.sum(each => each.valuation.value.elective_credits else 0)
  claim result.total_credits == result.credits + result.elective_credits
  claim 3 * result.total_credits.units <= tracing.thirds_earned(facts.lines, facts.transfers)

  // Elective credit doesn't get around a refusal, a grade, a year or the review of a long trail.
  // A trail that gives any gives all that its classes are worth, and none of them is in an award or
  // is waiting for faculty.
  claim every each in result.declined {
    if gives_elective(each) {
      any offer in decided.allowed {
        each.valuation.value == Valuation.of_elective(offer)
          and electives.can_earn(offer, decided.awards, facts.rules.approvals)
          and electives.is_free(offer, decided)
      }
    }
  }

  // Unless the search gave up, no short way to an awarded course has all of its classes free.
  claim every way: Derivation {
    if decided.found.stopped_at is none
        and assessment.is_permitted(way, taught, facts.rules)
        and way.length() <= 3
        and any award in decided.awards { award.trail.end == way.end() } {
      any class in way.classes() { electives.is_used(class.id, decided, chosen) }
    }
  } by {
    electives.leaves_no_way(way, decided, chosen, facts.rules.approvals)
  }

  assessed = assessment.assess(tracing.passed_originals(facts.lines, facts.transfers), facts.rules)
  earning = electives.choose(assessed, facts.rules.approvals)
  fates = outcomes.explain(
    tracing.originals(facts.lines, facts.transfers),
    assessed,
    earning,
    facts.rules,
  )
  history = History(facts.transfers)
  traced = facts.lines.map(line => TracedLine {
    line: format.Flat(line),
    transferred_from: history.sources_of(line.id),
    originals: history.originals_of(line.id),
    outcome: fates.by_class.get(line.id) else :copy_of_original,
    needs_one_of: fates.partners.get(line.id),
  })

  (awards, declined) =
    (assessed.awards.map(Valuation.of_award), list_declined(earning, fates.declined))
  credits = assessed.awards.sum(award => award.credits)
  elective_credits = awards.sum(award => award.elective_credits else 0)
    + declined.sum(each => each.valuation.value.elective_credits else 0)

  proof electives.never_exceeds(assessed.awards, earning, taught)
  prove credits.units + awards.sum(award => award.elective_credits else 0).units
    == assessed.awards.sum(award => hundredths_earned(award.trail.classes))

  Estimate {
    credits,
    elective_credits,
    total_credits: credits + elective_credits,
    awards,
    referrals: assessed.referrals.map(each => explained(each.offer, each.reason)),
    declined,
    courses: traced,
  }
}

// The classes that faculty have yet to rule on.
pub fn Estimate.waiting_ids(self) -> List<Int> {
  @courses.filter(each => each.outcome is :referred | :unfinished).map(each => each.line.value.id)
}

// The ids of the steps that the referral of these classes shows, if there is one. `class_ids` is in
// ascending order.
pub fn Estimate.referred_steps(self, catalog: Code, class_ids: [Int]) -> List<Int>? {
  referral = try @referrals.first_where(each => {
    referred = each.valuation.value
    referred.catalog == catalog and referred.classes.map(class => class.id).sorted() == class_ids
  })

  referral.valuation.value.steps.map(step => step.id)
}
