// Carries what `settle` does with offers over to the ways that those offers stand for.
part of assessment

spec fn is_offered(way: Derivation, offers: [Offer]) -> Bool {
  any offer in offers { stands_for(offer, way) }
}

spec fn stands_for(offer: Offer, way: Derivation) -> Bool {
  offer.trail.end == way.end()
    and offer.trail.length <= way.length()
    and every id: Int { offer.trail.derivation.spends(id) == way.spends(id) }
}

proof fn leaves_to_faculty(
  way: Derivation,
  offers: [Offer],
  approvals: [Approval],
  approved: Ledger,
  awards: [Offer],
) {
  require way.length() <= 3, approved.awards.is_prefix_of(awards)
  require every award in approved.awards { is_approved(award, approvals) }
  require every award in awards {
    is_approved(award, approvals)
      or (is_offered(way, offers) and is_unrivaled(award, offers, approved))
  }

  claim is_left_to_faculty(way, awards, approvals)

  rival = offers.first_where(offer => stands_for(offer, way)) else return
  prove every award in awards {
    award.trail.derivation.overlaps(way)
      == award.trail.classes.any(class => rival.trail.spends(class.id))
  }

  prove approved.can_grant(rival) or any award in approved.awards { rules_out(award, way) }
}
