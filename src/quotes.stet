// Works out the rent that an offer would have at the client's own deposit.
import ./cost { Rate }
import ./fees { Fee }
import ./money { Won }
import ./offers { Offer }

// A rent isn't a Won, since it may come to more than a listing can state.
type Quote = rent(Int) | impossible | unknown

fn quote(offer: Offer, deposit: Won, rate: Rate) -> Quote {
  // Whatever the fee is, a quote costs just what its offer does.
  claim every fee: Fee {
    charged = if fee is :charged(won) { won } else { 0 }
    match (result, cost.monthly(offer, fee, rate)) {
      (:rent(paid), some(total)) => cost.converted(deposit, rate) + paid + charged == total.won
      (:impossible, some(_)) | (:unknown, none) => true
      else => false
    }
  }

  // No landlord pays the tenant, and no offer without a rent is quoted one, whatever it's called.
  claim if result is :rent(paid) {
    paid == 0 or (paid > 0 and offer is :monthly(_, some(asked)) and asked > 0)
  }

  // Nothing else keeps an offer from being quoted.
  claim if result == :impossible {
    match offer {
      :deposit_only(some(held)) | :monthly(some(held), some(0)) =>
        cost.converted(deposit, rate) != cost.converted(held, rate)
      :monthly(some(held), some(paid)) =>
        cost.converted(deposit, rate) > cost.converted(held, rate) + paid
      else => false
    }
  }

  without_fee = cost.monthly(offer, :unknown, rate) else return :unknown
  rent = without_fee.won - cost.converted(deposit, rate)

  // A deposit-only lease never acquires a rent, so it can't make up for a lower deposit.
  is_deposit_only = offer is :deposit_only(_) | :monthly(_, some(0))
  if rent < 0 or (rent > 0 and is_deposit_only) { :impossible } else { :rent(rent) }
}

pub fn describe(offer: Offer, deposit: Won, rate: Rate) -> Text {
  claim match quote(offer, deposit, rate) {
    :rent(rent) => result == "보증금 " + money.in_won(deposit) + ", 월세 " + money.in_won(rent)
    :impossible => result == "불가"
    :unknown => result == "미상"
  }

  match quote(offer, deposit, rate) {
    :rent(rent) => "보증금 {money.show(deposit)}, 월세 {money.show(rent)}"
    :impossible => "불가"
    :unknown => "미상"
  }
}
