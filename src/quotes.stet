// Works out the rent that an offer would have at the client's own deposit.
import ./cost { Rate }
import ./money { Won }
import ./offers { Offer }

// A rent isn't a Won, since it may come to more than a listing can state.
type Quote = rent(Int) | impossible | unknown

fn quote(offer: Offer, deposit: Won, rate: Rate) -> Quote {
  without_fee = cost.monthly(offer, :unknown, rate) else return :unknown
  rent = without_fee.won - cost.converted(deposit, rate)

  // A deposit-only lease never acquires a rent, so it can't make up for a lower deposit.
  if rent < 0 or (rent > 0 and offer is :deposit_only(_)) { :impossible } else { :rent(rent) }
}

pub fn describe(offer: Offer, deposit: Won, rate: Rate) -> Text {
  match quote(offer, deposit, rate) {
    :rent(rent) => "보증금 {money.show(deposit)}, 월세 {money.show(rent)}"
    :impossible => "불가"
    :unknown => "미상"
  }
}
