// Gives elective credit for the trails whose course was awarded for other classes. Nothing here
// changes an award or an outcome.
import ./assessment
import ./courses { Amount, Class }
import ./ledger { Offer, spent_on }
import ./outcomes { Declined }
import ./trails { Approval }

// A declined trail, and those of its classes that it spends on elective credit.
pub data Share { declined: Declined, classes: List<Class> }

pub fn Share.credits(self) -> Amount? {
  if @declined.outcome == :already_awarded { courses.worth(@classes) } else { none }
}

// A declined pair can have a class that's in an award or in another declined trail. The award keeps
// it, or else the first of those trails that can earn.
pub fn share_out(declined: [Declined], awards: [Offer], approvals: [Approval]) -> List<Share> {
  proved require spent_on(awards).all_distinct(class => class.id)
  claim result.map(share => share.declined) == declined

  // A trail only gives its own classes, and a long one gives none unless faculty approved it.
  claim every share in result {
    every class in share.classes {
      share.declined.offer.trail.classes.has(class) and can_earn(share.declined, approvals)
    }
  }

  // No class is spent twice.
  claim all_spent(awards, result).all_distinct(class => class.id)

  // A trail that can earn only leaves out a class that's spent elsewhere.
  claim every each in declined {
    if can_earn(each, approvals) {
      every class in each.offer.trail.classes { has_id(all_spent(awards, result), class.id) }
    }
  }

  var spent = Set.of(awards.flat_map(award => award.trail.classes).map(class => class.id))
  var shares = List<Share>()
  for at, each in declined {
    invariant every id: Int { spent.has(id) == has_id(all_spent(awards, shares), id) }
    invariant all_spent(awards, shares).all_distinct(class => class.id)
    invariant every done in declined[..at] {
      if can_earn(done, approvals) {
        every class in done.offer.trail.classes { spent.has(class.id) }
      }
    }

    earns =
      each.outcome == :already_awarded and assessment.is_short_or_approved(each.offer, approvals)
    classes = each.offer.trail.classes.filter(class => earns and not spent.has(class.id))
    prove classes.all_distinct(class => class.id)
    spec after = all_spent(awards, shares) + classes
    prove after.all_distinct(class => class.id)
    spent.extend(classes.map(class => class.id))
    shares.push(Share { declined: each, classes })
    prove all_spent(awards, shares) == after
  }

  shares
}

pub spec fn can_earn(declined: Declined, approvals: [Approval]) -> Bool {
  declined.outcome == :already_awarded
    and (declined.offer.trail.length <= 3 or assessment.is_approved(declined.offer, approvals))
}

spec fn all_spent(awards: [Offer], shares: [Share]) -> [Class] {
  spent_on(awards) + shares.flat_map(share => share.classes)
}

spec fn has_id(classes: [Class], id: Int) -> Bool {
  any class in classes { class.id == id }
}

// Awards and elective credit from some classes never add up to more than those classes earned.
pub proof fn never_exceeds(awards: [Offer], shares: [Share], classes: [Class]) {
  require all_spent(awards, shares).all_distinct(class => class.id)
  require every award in awards {
    every class in award.trail.classes { classes.has(class) }
  }

  require every share in shares {
    every class in share.classes { classes.has(class) }
  }

  claim 3 * awards.sum(award => award.trail.classes.sum(Class.thirds) / 3)
      + 3 * shares.sum(share => share.classes.sum(Class.thirds) / 3)
    <= classes.sum(Class.thirds)

  ledger.part_is_worth_no_more(all_spent(awards, shares), classes)
  awards_round_down(awards)
  shares_round_down(shares)
}

proof fn awards_round_down(awards: [Offer]) {
  claim 3 * awards.sum(award => award.trail.classes.sum(Class.thirds) / 3)
    <= spent_on(awards).sum(Class.thirds)

  if not awards.is_empty() { awards_round_down(awards[..awards.size - 1]) }
}

proof fn shares_round_down(shares: [Share]) {
  claim 3 * shares.sum(share => share.classes.sum(Class.thirds) / 3)
    <= shares.flat_map(share => share.classes).sum(Class.thirds)

  if not shares.is_empty() { shares_round_down(shares[..shares.size - 1]) }
}
