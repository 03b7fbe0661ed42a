// Gathers a message's deposits and rents into the terms that it offers.
import ./money { Won }
import ./phrases { Meaning, Phrase }

// An amount is none if the message doesn't give it.
pub type Offer = deposit_only(Won?) | monthly(deposit: Won?, rent: Won?)

// Whether a deposit on one side of this phrase can't belong with a rent on the other.
fn divides_offers(meaning: Meaning) -> Bool {
  meaning is :word(:alternative) | :doubt(:amount | :range) | :prices(_) | :amount(:lease, _)
}

// Matches each deposit with the rent after it. A message that begins with a rent goes the other
// way.
fn pair_up(phrases: [Phrase]) -> List<Offer> {
  first = phrases.first_where(phrase => phrase.meaning is :amount(:deposit | :rent, _) | :prices(_))
  rent_leads = first?.meaning is some(:amount(:rent, _))
  var offers = List<Offer>(), is_open = false
  for phrase in phrases {
    open: Offer? = if is_open { offers.last() } else { none }
    match (phrase.meaning, open) {
      (:amount(:rent, rent), some(:monthly(deposit, none))) =>
        offers[offers.size - 1] = :monthly(deposit, rent)
      (:amount(:deposit, deposit), some(:monthly(none, rent))) if rent_leads =>
        offers[offers.size - 1] = :monthly(deposit, rent)
      (:amount(:rent, rent), _) => offers.push(:monthly(none, rent))
      (:amount(:deposit, deposit), _) => offers.push(:monthly(deposit, none))
      (:amount(:lease, deposit), _) => offers.push(:deposit_only(deposit))
      (:prices(prices), _) => offers.push(:monthly(prices.deposit, prices.rent))
      else => {}
    }

    is_open = phrase.meaning is :amount(:deposit | :rent, _)
      or (is_open and not divides_offers(phrase.meaning))
  }

  offers
}

// There's always at least one offer, though nothing may be known of it.
pub fn read(phrases: [Phrase]) -> List<Offer> {
  var offers = pair_up(phrases)
  if offers.is_empty() { offers.push(:monthly(none, none)) }
  offers.dedup()
  offers
}
