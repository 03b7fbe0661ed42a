// Turns an offer into one monthly figure, so that listings can be compared.
import ./fees { Fee }
import ./money { Won }
import ./offers { Offer }

pub type Percent = Decimal(4)

// The share of a deposit that it's reckoned to cost in a year.
pub type Rate = Percent where 0 <= it <= 100, "must be a percentage from 0 to 100"

// If the fee isn't known, `won` leaves it out.
pub data Cost { won: Int, has_fee: Bool }

// What a deposit costs in a month, to the nearest won.
pub fn converted(deposit: Won, rate: Rate) -> Won {
  // A rate's units are millionths, so the exact share is deposit × units ÷ 12,000,000.
  claim -6_000_000 < result * 12_000_000 - deposit * rate.units <= 6_000_000

  months = 12
  deposit.mul_div(rate.units, months * Percent(100).units, :half_up) else never
}

// What's paid on top of the rent, if that's known. A fee can't be part of a rent that isn't there.
fn fee_on_top(offer: Offer, fee: Fee) -> Won? {
  match fee {
    :charged(won) => won
    :in_rent(_) => if offer is :monthly(_, some(rent)) and rent > 0 { 0 } else { none }
    :unknown | :unclear | :separate => none
  }
}

// Returns none if the deposit or the rent isn't known.
pub fn monthly(offer: Offer, fee: Fee, rate: Rate) -> Cost? {
  claim (result is not none) == (offer is :deposit_only(some(_)) | :monthly(some(_), some(_)))

  // Each part counts once, and a deposit-only lease pays no rent.
  spec charged = if fee is :charged(won) { won } else { 0 }
  claim if result is some(cost) and offer is :monthly(some(held), some(paid)) {
    cost.won == converted(held, rate) + paid + charged
  }

  claim if result is some(cost) and offer is :deposit_only(some(held)) {
    cost.won == converted(held, rate) + charged
  }

  // A listing that doesn't give its fee never looks as if its cost were complete.
  claim if result is some(cost) and fee is :unknown | :unclear | :separate { not cost.has_fee }

  // One that does give it is never marked as lacking it, but a 전세 has no rent to hold a fee.
  claim if result is some(cost) and fee is :charged(_) { cost.has_fee }
  claim if result is some(cost) and fee is :in_rent(_) {
    cost.has_fee == (offer is :monthly(_, some(paid)) and paid > 0)
  }

  (deposit, rent): (Won, Won) = match offer {
    :deposit_only(deposit) => (try deposit, 0)
    :monthly(deposit, rent) => (try deposit, try rent)
  }

  without_fee = converted(deposit, rate) + rent
  extra = fee_on_top(offer, fee) else return Cost { won: without_fee, has_fee: false }
  Cost { won: without_fee + extra, has_fee: true }
}

// Of two listings, the one that asks no more in any part never looks dearer.
pub proof fn compares_fairly(
  deposit: Won,
  rent: Won,
  fee: Won,
  higher_deposit: Won,
  higher_rent: Won,
  higher_fee: Won,
  rate: Rate,
) {
  require deposit <= higher_deposit, rent <= higher_rent, fee <= higher_fee

  claim monthly(:monthly(deposit, rent), :charged(fee), rate) is some(cheaper)
    and monthly(:monthly(higher_deposit, higher_rent), :charged(higher_fee), rate) is some(dearer)
    and cheaper.won <= dearer.won
}

pub fn describe(offer: Offer, fee: Fee, rate: Rate) -> Text {
  // What's shown is that cost, and it says so if it lacks the fee.
  claim match monthly(offer, fee, rate) {
    none => result == "미상"
    some(cost) => if cost.has_fee {
      result.starts_with("{money.show(cost.won)} (")
    } else {
      result.starts_with("{money.show(cost.won)} + 관리비 미상 (")
    }
  }

  cost = monthly(offer, fee, rate) else return "미상"
  remainder = if cost.has_fee { "" } else { " + 관리비 미상" }
  "{money.show(cost.won)}{remainder} (전환율 연 {rate.text().without_trailing_zeros()}%)"
}
