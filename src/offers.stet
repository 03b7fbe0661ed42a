// Gathers a message's deposits and rents into the terms that it offers.
import ./money { Won }
import ./phrases { Meaning, Phrase }

// An amount is none if the message doesn't give it.
pub type Offer = deposit_only(Won?) | monthly(deposit: Won?, rent: Won?)

// Every offer's rent is one that a phrase states.
spec fn invents_no_rent(offers: [Offer], phrases: [Phrase]) -> Bool {
  every offer in offers {
    if offer is :monthly(_, some(rent)) {
      any phrase in phrases { phrase.rent() == rent }
    }
  }
}

// Every 전세 deposit is offered by itself, with no rent.
spec fn keeps_leases(offers: [Offer], phrases: [Phrase]) -> Bool {
  every phrase in phrases {
    if phrase.meaning is :amount(:lease, deposit) { offers.has(:deposit_only(deposit)) }
  }
}

// Whether a deposit on one side of this phrase can't belong with a rent on the other.
fn divides_offers(meaning: Meaning) -> Bool {
  meaning is :word(:alternative) | :doubt(:amount | :range) | :prices(_) | :amount(:lease, _)
}

// Matches each deposit with the rent after it. A message that begins with a rent goes the other
// way.
fn pair_up(phrases: [Phrase]) -> List<Offer> {
  claim invents_no_rent(result, phrases)
  claim keeps_leases(result, phrases)

  first = phrases.first_where(phrase => phrase.meaning is :amount(:deposit | :rent, _) | :prices(_))
  rent_leads = first?.meaning is some(:amount(:rent, _))
  var offers = List<Offer>(), is_open = false
  for phrase in phrases {
    open: Offer? = if is_open { offers.last() } else { none }
    match (phrase.meaning, open) {
      (:amount(:rent, rent), some(:monthly(deposit, none))) =>
        offers[offers.size - 1] = :monthly(deposit, rent)
      (:amount(:deposit, deposit), some(:monthly(none, rent))) if rent_leads =>
        offers[offers.size - 1] = :monthly(deposit, rent)
      (:amount(:rent, rent), _) => offers.push(:monthly(none, rent))
      (:amount(:deposit, deposit), _) => offers.push(:monthly(deposit, none))
      (:amount(:lease, deposit), _) => offers.push(:deposit_only(deposit))
      (:prices(prices), _) => offers.push(:monthly(prices.deposit, prices.rent))
      else => {}
    }

    is_open = phrase.meaning is :amount(:deposit | :rent, _)
      or (is_open and not divides_offers(phrase.meaning))
  }

  offers
}

// Beside a 전세, a pair with a smaller deposit than this may be a flat's areas, such as 100/80.
const least_second_deposit = 3_000_000

// Sorts out the offers in a message that says 전세. A rent only stands in a second offer, as in
// 전세 2억 또는 1000/80, where each of the two has a deposit of its own.
fn beside_lease(candidates: [Offer]) -> List<Offer> {
  claim every offer in candidates {
    if offer is :deposit_only(_) { result.has(offer) }
  }

  claim every offer in result {
    if offer is :monthly(deposit, _) {
      candidates.has(offer) and is_second_deposit(deposit, result)
    }
  }

  var lease_deposits = Set<Int>()
  for at, offer in candidates {
    invariant every deposit: Won {
      lease_deposits.has(deposit) == candidates[..at].has(:deposit_only(deposit))
    }

    invariant lease_deposits.is_empty()
      or any earlier in candidates { earlier is :deposit_only(some(_)) }

    if offer is :deposit_only(some(deposit)) { lease_deposits.add(deposit) }
  }

  var offers = List<Offer>()
  for at, offer in candidates {
    invariant every earlier in candidates[..at] {
      if earlier is :deposit_only(_) { offers.has(earlier) }
    }

    invariant lease_deposits.is_empty() or every kept in offers { candidates.has(kept) }
    invariant every kept in offers {
      if kept is :monthly(held, _) {
        held is some(won) and not lease_deposits.has(won) and not lease_deposits.is_empty()
      }
    }

    match offer {
      :deposit_only(_) => offers.push(offer)
      :monthly(none, _) => {}
      :monthly(some(deposit), rent) => if lease_deposits.is_empty() {
        if rent is none | some(0) { offers.push(:deposit_only(deposit)) }
      } else if deposit >= least_second_deposit and not lease_deposits.has(deposit) {
        offers.push(offer)
      }
    }
  }

  offers
}

spec fn is_second_deposit(deposit: Won?, offers: [Offer]) -> Bool {
  deposit is not none
    and not offers.has(:deposit_only(deposit))
    and any offer in offers { offer is :deposit_only(some(_)) }
}

fn says_lease(phrases: [Phrase]) -> Bool {
  phrases.any(phrase => phrase.meaning is :word(:label(:lease)))
}

// Beside a 전세, a pair that only looks like prices may count anything, as in 세대수 1200/15.
pub fn flag_bare_pairs(edit phrases: List<Phrase>) {
  if not says_lease(phrases) { return }
  for edit phrase in phrases {
    if phrase.meaning is :prices(prices) and not prices.is_announced {
      phrase.meaning = :doubt(:rent_in_lease)
    }
  }
}

// There's always at least one offer, though nothing may be known of it.
pub fn read(phrases: [Phrase]) -> List<Offer> {
  claim invents_no_rent(result, phrases)

  claim keeps_leases(result, phrases)

  // Where a message says 전세, a rent needs a deposit of its own beside the 전세's.
  claim if says_lease(phrases) {
    every offer in result {
      if offer is :monthly(deposit, _) { is_second_deposit(deposit, result) }
    }
  }

  is_lease = says_lease(phrases)
  var offers = pair_up(phrases)
  if is_lease { offers = beside_lease(offers) }
  if offers.is_empty() {
    offers.push(if is_lease { :deposit_only(none) } else { :monthly(none, none) })
  }

  offers.dedup()
  offers
}

spec fn offers_rent(offers: [Offer], rent: Int) -> Bool {
  any offer in offers { offer is :monthly(_, some(offered)) and offered == rent }
}

// Flags each rent that no offer has, so that the rewritten message doesn't state it either.
pub fn flag_stray_rents(edit phrases: List<Phrase>, offers: [Offer]) {
  claim every phrase in phrases {
    if phrase.rent() is some(rent) and rent > 0 { offers_rent(offers, rent) }
  }

  var rents = Set.of([0])
  for offer in offers {
    invariant every rent in rents { rent == 0 or offers_rent(offers, rent) }

    if offer is :monthly(_, some(rent)) { rents.add(rent) }
  }

  for edit phrase in phrases {
    if phrase.rent() is some(rent) and not rents.has(rent) {
      phrase.meaning = :doubt(:rent_in_lease)
    }
  }
}
