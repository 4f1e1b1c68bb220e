// Gives elective credit for the trails whose course was awarded for other classes. Nothing here
// changes an award or an outcome.
import ./assessment
import ./courses { Amount, Class }
import ./ledger { Offer }
import ./outcomes { Declined }
import ./trails { Approval }

// A declined trail, and those of its classes that it spends on elective credit.
pub data Share { declined: Declined, classes: List<Class> }

pub fn Share.credits(self) -> Amount? {
  if @declined.outcome == :already_awarded { courses.worth(@classes) } else { none }
}

// A declined pair can have a class that's in an award or in another declined trail. The award keeps
// it, or else the first of those trails that can earn.
pub fn share_out(declined: [Declined], awards: [Offer], approvals: [Approval]) -> List<Share> {
  var spent = Set.of(awards.flat_map(award => award.trail.classes.map(class => class.id)))
  var shares = List<Share>()
  for each in declined {
    can_earn =
      each.outcome == :already_awarded and assessment.is_short_or_approved(each.offer, approvals)
    classes = each.offer.trail.classes.filter(class => can_earn and not spent.has(class.id))
    spent.extend(classes.map(class => class.id))
    shares.push(Share { declined: each, classes })
  }

  shares
}
