import ./courses { Credits }
import ./samples { class, code, equivalent }
import ./trails { Equivalent, Target }

fn catalog() -> Map<Code, Listing> { samples.rules("").catalog }

fn offer(from: Class, step: Str) -> Offer {
  trail = Trail.start(from).follow(equivalent(step)) else panic("it applies")
  Offer.of(trail, catalog()) else panic("it reaches the catalog")
}

test "an offer is the lesser of what was earned and what the catalog lists" {
  expect offer(class(1, "A", 2.5), "A>U1").credits == 2.5
  expect offer(class(1, "A", 5), "A>U1").credits == 4
}

test "quarter credits are added up, then rounded down, then capped" {
  quarter = Class { ..class(1, "A", 5), system: :quarter }
  expect offer(quarter, "A>U1").credits == 3.33
  expect offer(Class { ..quarter, credits: 0.02 }, "A>U1").credits == 0.01
  expect offer(Class { ..quarter, credits: 7 }, "A>U1").credits == 4
  expect courses.worth([quarter, Class { ..quarter, id: 2, credits: 1 }, class(3, "C", 1)]) == 5
}

// Code can't compare a trail's derivation, so this has all of the rest.
fn fields(offer: Offer) -> (Code, Amount, List<Class>, List<Frozen<Equivalent>>, Target, Int) {
  trail = offer.trail
  (offer.catalog, offer.credits, trail.classes, trail.steps, trail.end, trail.length)
}

test "a class is spent once, and a catalog course is awarded once" {
  var ledger = Ledger()
  ledger.grant(offer(class(1, "A"), "A>U1"))
  ledger.grant(offer(class(1, "A"), "A>U2"))
  ledger.grant(offer(class(2, "B"), "B>U1"))
  ledger.grant(offer(class(2, "B"), "B>U2"))
  expect ledger.awards.map(fields)
    == [offer(class(1, "A"), "A>U1"), offer(class(2, "B"), "B>U2")].map(fields)
}
