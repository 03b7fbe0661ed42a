// Gathers a message's deposits and rents into the terms that it offers.
import ./money { Won }
import ./phrases { Meaning, Phrase }

// An amount is none if the message doesn't give it.
pub type Offer = deposit_only(Won?) | monthly(deposit: Won?, rent: Won?)

pub fn Offer.deposit(self) -> Won? {
  match self {
    :deposit_only(deposit) | :monthly(deposit, _) => deposit
  }
}

// Every offer's rent is one that a phrase states.
pub spec fn invents_no_rent(offers: [Offer], phrases: [Phrase]) -> Bool {
  every offer in offers {
    if offer is :monthly(_, some(rent)) {
      any phrase in phrases { phrase.rent() == rent }
    }
  }
}

// Every 전세 deposit is offered by itself, with no rent.
pub spec fn keeps_leases(offers: [Offer], phrases: [Phrase]) -> Bool {
  every phrase in phrases {
    if phrase.meaning is :amount(:lease, deposit) { offers.has(:deposit_only(deposit)) }
  }
}

// Every 전세 deposit is one that a phrase labels as that.
pub spec fn invents_no_lease(offers: [Offer], phrases: [Phrase]) -> Bool {
  every offer in offers {
    if offer is :deposit_only(some(deposit)) {
      any phrase in phrases { phrase.meaning == :amount(:lease, deposit) }
    }
  }
}

// Every offer's deposit is one that a phrase states.
pub spec fn invents_no_deposit(offers: [Offer], phrases: [Phrase]) -> Bool {
  every offer in offers {
    if offer is :deposit_only(some(deposit)) | :monthly(some(deposit), _) {
      any phrase in phrases { phrase.states_deposit(deposit) }
    }
  }
}

// Every rent is offered, and one in a pair of prices is offered with that pair's deposit.
pub spec fn keeps_rents(offers: [Offer], phrases: [Phrase]) -> Bool {
  every phrase in phrases {
    (if phrase.meaning is :prices(prices) { offers.has(:monthly(prices.deposit, prices.rent)) })
      and (if phrase.meaning is :amount(:rent, rent) { offers_rent(offers, rent) })
  }
}

// Whether a deposit on one side of this phrase can't belong with a rent on the other.
fn divides_offers(meaning: Meaning) -> Bool {
  if meaning is :doubt(doubt) { return doubt.divides }
  meaning is :word(:alternative) | :prices(_) | :amount(:lease, _)
}

// Whether this phrase, as a message's first price, shows whether its deposits or its rents lead.
fn sets_order(phrase: Phrase) -> Bool {
  if phrase.meaning is :doubt(doubt) { return doubt.leads }
  phrase.meaning is :amount(:deposit | :rent, _) | :prices(_)
}

// Matches each deposit with the rent after it. A message that begins with a rent goes the other
// way.
fn pair_up(phrases: [Phrase]) -> List<Offer> {
  claim invents_no_rent(result, phrases)
  claim invents_no_deposit(result, phrases)
  claim invents_no_lease(result, phrases)
  claim keeps_leases(result, phrases)
  claim keeps_rents(result, phrases)

  rent_leads = phrases.first_where(sets_order)?.meaning is some(:amount(:rent, _))
  var offers = List<Offer>(), is_open = false
  for phrase in phrases {
    open: Offer? = if is_open { offers.last() } else { none }
    match (phrase.meaning, open) {
      (:amount(:rent, rent), some(:monthly(deposit, none))) =>
        offers[offers.size - 1] = :monthly(deposit, rent)
      (:amount(:deposit, deposit), some(:monthly(none, rent))) if rent_leads =>
        offers[offers.size - 1] = :monthly(deposit, rent)
      (:amount(:rent, rent), _) => offers.push(:monthly(none, rent))
      (:amount(:deposit, deposit), _) => offers.push(:monthly(deposit, none))
      (:amount(:lease, deposit), _) => offers.push(:deposit_only(deposit))
      (:prices(prices), _) => offers.push(:monthly(prices.deposit, prices.rent))
      else => {}
    }

    is_open = phrase.meaning is :amount(:deposit | :rent, _)
      or (is_open and not divides_offers(phrase.meaning))
  }

  offers
}

// Whether a message shows any sign of a rent: one that's unread, one that was flagged beside a
// 전세, or one above zero.
pub fn hints_at_rent(phrases: [Phrase]) -> Bool {
  phrases.any(phrase => {
    phrase.is_unread_rent or phrase.meaning is :doubt(:rent_in_lease) or phrase.rent() is some(1..)
  })
}

// The deposits that are labelled 전세.
fn lease_deposits(candidates: [Offer]) -> Set<Int> {
  claim every deposit: Won {
    result.has(deposit) == candidates.has(:deposit_only(deposit))
  }

  claim result.is_empty() or any offer in candidates { offer is :deposit_only(some(_)) }

  var deposits = Set<Int>()
  for offer in candidates {
    if offer is :deposit_only(some(deposit)) { deposits.add(deposit) }
  }

  deposits
}

// Beside a 전세, a pair with a smaller deposit than this may be a flat's areas, such as 100/80.
const least_second_deposit = 3_000_000

// Where an amount is labelled 전세, a rent only stands in a second offer that has a deposit of its
// own, as in 전세 2억 또는 1000/80.
fn beside_labelled_lease(candidates: [Offer], labelled: Set<Int>) -> List<Offer> {
  candidates.filter(offer => match offer {
    :deposit_only(_) => true
    :monthly(some(deposit), _) => deposit >= least_second_deposit and not labelled.has(deposit)
    :monthly(none, _) => false
  })
}

// Where no amount is labelled 전세, no rent stands. A lone deposit is taken for the 전세's, unless
// the message hints at a rent that may be its own.
fn as_unlabelled_lease(offer: Offer, hints_at_rent: Bool) -> Offer? {
  match offer {
    :deposit_only(_) => offer
    :monthly(some(_), none) if hints_at_rent => offer
    :monthly(some(deposit), none | some(0)) => :deposit_only(deposit)
    :monthly(_, _) => none
  }
}

// Sorts out the offers in a message that says 전세.
fn beside_lease(candidates: [Offer], hints_at_rent: Bool) -> List<Offer> {
  claim every offer in candidates {
    if offer is :deposit_only(_) { result.has(offer) }
  }

  claim every offer in result {
    if offer is :monthly(deposit, rent) {
      candidates.has(offer)
        and (is_second_deposit(deposit, result) or (rent is none and hints_at_rent))
    }
  }

  claim every offer in result {
    if offer is :deposit_only(deposit) and hints_at_rent {
      candidates.has(offer) or candidates.has(:monthly(deposit, 0))
    }
  }

  claim every offer in result {
    if offer is :deposit_only(some(deposit)) { holds_deposit(candidates, deposit) }
  }

  labelled = lease_deposits(candidates)
  if labelled.is_empty() {
    candidates.filter_map(offer => as_unlabelled_lease(offer, hints_at_rent))
  } else {
    beside_labelled_lease(candidates, labelled)
  }
}

spec fn holds_deposit(offers: [Offer], deposit: Won) -> Bool {
  any offer in offers {
    offer is :deposit_only(some(held)) | :monthly(some(held), _) and held == deposit
  }
}

pub spec fn is_second_deposit(deposit: Won?, offers: [Offer]) -> Bool {
  deposit is not none
    and not offers.has(:deposit_only(deposit))
    and any offer in offers { offer is :deposit_only(some(_)) }
}

pub fn says_lease(phrases: [Phrase]) -> Bool {
  phrases.any(phrase => phrase.meaning is :word(:label(:lease)))
}

// Whether the only change is that some phrases with a rent have been flagged.
pub spec fn only_flags_rents(before: [Phrase], after: [Phrase]) -> Bool {
  after.size == before.size and every at in 0..before.size {
    after[at].gap == before[at].gap
      and after[at].written == before[at].written
      and after[at].is_unread_rent == before[at].is_unread_rent
      and (after[at].meaning == before[at].meaning
        or (before[at].rent() is not none and after[at].meaning == :doubt(:rent_in_lease)))
  }
}

// Beside a 전세, a pair that only looks like prices may count anything, as in 세대수 1200/15.
pub fn flag_bare_pairs(edit phrases: List<Phrase>) {
  claim only_flags_rents(old phrases, phrases)
  claim if not says_lease(old phrases) { phrases == old phrases }
  claim if says_lease(old phrases) {
    every phrase in phrases {
      if phrase.meaning is :prices(prices) { prices.is_announced }
    }
  }

  if not says_lease(phrases) { return }
  for edit phrase in phrases {
    if phrase.meaning is :prices(prices) and not prices.is_announced {
      phrase.meaning = :doubt(:rent_in_lease)
    }
  }
}

// There's always at least one offer, though nothing may be known of it.
pub fn read(phrases: [Phrase]) -> List<Offer> {
  claim result.size > 0
  claim invents_no_rent(result, phrases)
  claim invents_no_deposit(result, phrases)
  claim keeps_leases(result, phrases)
  claim if not says_lease(phrases) { keeps_rents(result, phrases) }

  // Where a message says 전세, a rent needs a deposit of its own beside the 전세's.
  claim if says_lease(phrases) {
    every offer in result {
      if offer is :monthly(deposit, rent) {
        is_second_deposit(deposit, result) or (rent is none and hints_at_rent(phrases))
      }
    }
  }

  // Where a rent is hinted at, a deposit is only a 전세's by its label or by a rent of zero.
  claim if hints_at_rent(phrases) {
    invents_no_lease(result, phrases) or any phrase in phrases { phrase.rent() == 0 }
  }

  is_lease = says_lease(phrases)
  var offers = pair_up(phrases)
  if is_lease { offers = beside_lease(offers, hints_at_rent(phrases)) }
  if offers.is_empty() {
    offers.push(if is_lease { :deposit_only(none) } else { :monthly(none, none) })
  }

  offers.dedup()
  offers
}

pub spec fn offers_rent(offers: [Offer], rent: Int) -> Bool {
  any offer in offers { offer is :monthly(_, some(offered)) and offered == rent }
}

// Flags each rent that no offer has, so that the rewritten message doesn't state it either.
pub fn flag_stray_rents(edit phrases: List<Phrase>, offers: [Offer]) {
  claim every phrase in phrases {
    if phrase.rent() is some(rent) and rent > 0 { offers_rent(offers, rent) }
  }

  claim only_flags_rents(old phrases, phrases)
  claim every at, phrase in old phrases {
    if phrase.rent() is some(rent) and (rent == 0 or offers_rent(offers, rent)) {
      phrases[at] == phrase
    }
  }

  var rents = Set.of([0])
  for at, offer in offers {
    invariant every earlier in offers[..at] {
      if earlier is :monthly(_, some(rent)) { rents.has(rent) }
    }

    invariant rents.has(0) and every rent in rents { rent == 0 or offers_rent(offers, rent) }

    if offer is :monthly(_, some(rent)) { rents.add(rent) }
  }

  for edit phrase in phrases {
    if phrase.rent() is some(rent) and not rents.has(rent) {
      phrase.meaning = :doubt(:rent_in_lease)
    }
  }
}
