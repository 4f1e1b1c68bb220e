import ./samples { class, code, equivalent }

fn catalog() -> Map<Code, Credits> { Map.of_pairs([(code("U1"), 4), (code("U2"), 4)]) }

fn offer(from: Class, step: Str) -> Offer {
  trail = Trail.start(from).follow(equivalent(step)) else panic("it applies")
  Offer.of(trail, catalog()) else panic("it reaches the catalog")
}

test "an offer is the lesser of what was earned and what the catalog lists" {
  expect offer(class(1, "A", 2.5), "A>U1").credits == 2.5
  expect offer(class(1, "A", 5), "A>U1").credits == 4
}

test "a class is spent once, and a catalog course is awarded once" {
  var ledger = Ledger()
  ledger.grant(offer(class(1, "A"), "A>U1"))
  ledger.grant(offer(class(1, "A"), "A>U2"))
  ledger.grant(offer(class(2, "B"), "B>U1"))
  ledger.grant(offer(class(2, "B"), "B>U2"))
  expect ledger.awards == [offer(class(1, "A"), "A>U1"), offer(class(2, "B"), "B>U2")]
}
