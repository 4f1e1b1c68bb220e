// What a trail is worth, and the ledger that spends original classes on catalog courses.
import ./courses { Amount, Class, Code, Listing, hundredths_earned }
import ./grades { Minimum }
import ./trails { Trail }

// A trail that reaches the catalog, and what it would earn there.
pub type Offer {
  pub readonly catalog: Code,
  pub readonly min_grade: Minimum?,
  pub readonly credits: Amount,
  pub readonly trail: Trail,
}
  claim @trail.end is :catalog(code) and code == @catalog
  claim 0 < @credits and 3 * @credits.units <= @trail.classes.sum(Class.thirds)

// Returns none if the trail ends at another college's course.
pub fn Offer.of(trail: Trail, catalog: Map<Code, Listing>) -> Offer? {
  claim (result is not none) == (trail.end is :catalog(_))
  claim if result is some(offer) {
    offer.trail == trail
      and offer.min_grade == catalog[offer.catalog].min_grade
      and offer.credits.units
        == min(hundredths_earned(trail.classes), catalog[offer.catalog].credits.units)
  }

  :catalog(code) = trail.end else return none
  listed = catalog.get(code) else panic("an equivalent only names a course that's in the catalog")
  credits = min(courses.worth(trail.classes), listed.credits)
  Offer { catalog: code, min_grade: listed.min_grade, credits, trail }
}

// What its classes are worth beyond the credits that the catalog lists.
pub fn Offer.leftover(self) -> Amount {
  claim 0 <= result and (@credits + result).units == hundredths_earned(@trail.classes)

  courses.worth(@trail.classes) - @credits
}

// Sorts the best first: the most credits, then the fewest classes, then the shortest trail, then
// the classes that were entered first. Awards, referrals and declined trails all go by this.
pub fn Offer.rank(self) -> (Int, Int, Int, List<Int>) {
  (-@credits.units, @trail.classes.size, @trail.length, @trail.class_ids())
}

pub fn Offer.qualifies(self) -> Bool {
  @trail.is_timely() and @trail.classes.all(class => grades.meets(class.grade, @min_grade))
}

pub type Ledger { pub readonly awards: List<Offer> = [], spent: List<Class> = [] }
  claim @spent == spent_on(@awards)
  claim @spent.all_distinct(class => class.id)
  claim @awards.all_distinct(award => award.catalog)
  claim 3 * @awards.sum(award => award.credits).units <= @spent.sum(Class.thirds)

pub spec fn spent_on(awards: [Offer]) -> [Class] { awards.flat_map(award => award.trail.classes) }

pub fn Ledger.new() -> Ledger { Ledger {} }

pub fn Ledger.has_awarded(self, catalog: Code) -> Bool {
  @awards.any(award => award.catalog == catalog)
}

pub fn Ledger.can_grant(self, offer: Offer) -> Bool {
  claim result == every award in @awards {
    award.catalog != offer.catalog and every spent in award.trail.classes {
      offer.trail.classes.all(class => class.id != spent.id)
    }
  }

  not @has_awarded(offer.catalog) and not @spent.any(class => offer.trail.spends(class.id))
}

// Does nothing if the offer's course has been awarded, or one of its classes has been spent.
pub fn Ledger.grant(edit self, offer: Offer) {
  claim @awards == if (old self).can_grant(offer) { old @awards + [offer] } else { old @awards }

  if not @can_grant(offer) { return }
  @awards.push(offer)
  @spent.extend(offer.trail.classes)
}

// Awards that are made from some classes never add up to more than those classes earned.
pub proof fn never_exceeds(ledger: Ledger, classes: [Class]) {
  require every award in ledger.awards {
    every class in award.trail.classes { classes.has(class) }
  }

  claim 3 * ledger.awards.sum(award => award.credits).units <= classes.sum(Class.thirds)

  part_is_worth_no_more(ledger.spent, classes)
}

pub proof fn part_is_worth_no_more(part: [Class], whole: [Class]) {
  require part.all_distinct(class => class.id), every class in part { whole.has(class) }
  claim part.sum(Class.thirds) <= whole.sum(Class.thirds)

  last = part.last() else return
  at = whole.find(last) else return
  part_is_worth_no_more(part[..part.size - 1], whole.without(at))
}
