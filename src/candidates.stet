// Judges a listing's offers for a client, and picks the one that it's shortlisted by.
import ./areas { Area }
import ./cost { Cost, Rate }
import ./fees { Fee }
import ./limits { Limits }
import ./listing { Listing }
import ./money { Won }
import ./offers { Offer }
import ./rooms

pub type Check = met | broken | unknown

// The areas that say how large the home itself is.
fn living_areas(listing: Listing) -> List<Area> {
  stated = listing.areas()
  exclusive = stated.filter(area => area.basis == :exclusive)
  if exclusive.is_empty() { stated.filter(area => area.basis == :unstated) } else { exclusive }
}

// A 전용 area counts, and so does an unlabelled one if there's no 전용.
spec fn counts(area: Area, stated: [Area]) -> Bool {
  area.basis == :exclusive
    or (area.basis == :unstated and every other in stated { other.basis != :exclusive })
}

// With no limit, any area meets it.
fn check_area(listing: Listing, limit: Area?) -> Check {
  spec stated = listing.areas()
  claim if limit is some(wanted) {
    any_meets = any area in stated {
      counts(area, stated) and area.in_square_centimeters() >= wanted.in_square_centimeters()
    }

    any_breaks = any area in stated {
      counts(area, stated) and area.in_square_centimeters() < wanted.in_square_centimeters()
    }

    is_one_home = not rooms.are_offered_apart(listing.phrases, listing.offers)
    (result == :met) == (is_one_home and any_meets and not any_breaks)
      and (result == :broken) == (is_one_home and any_breaks and not any_meets)
  } else {
    result == :met
  }

  least = limit?.in_square_centimeters() else return :met
  found = living_areas(listing)
  if found.is_empty() or rooms.are_offered_apart(listing.phrases, listing.offers) {
    return :unknown
  }

  if found.all(area => area.in_square_centimeters() >= least) { return :met }
  if found.all(area => area.in_square_centimeters() < least) { :broken } else { :unknown }
}

// The figures that an offer is judged by. It has a `number` if the report gives it one.
pub data Candidate { number: Int?, cost: Cost?, deposit: Won?, area: Check }
  where cost is none or deposit is not none

// Of the offers that aren't out, those that don't fit need checking.
pub fn Candidate.fits(self) -> Bool { @cost is some(cost) and cost.has_fee and @area == :met }

// The lowest key comes first, and equal ones stay in the order of the input.
pub fn Candidate.sort_key(self) -> (Int, Int, Int) {
  (some(cost), some(deposit)) = (@cost, @deposit) else return (2, 0, 0)
  (if @fits() { 0 } else { 1 }, cost.won, deposit)
}

// An unknown figure breaks no limit.
fn exceeds(figure: Int?, limit: Won?) -> Bool {
  figure is some(won) and limit is some(most) and won > most
}

fn Candidate.is_out(self, limits: Limits) -> Bool {
  exceeds(@cost?.won, limits.max_cost) or exceeds(@deposit, limits.max_deposit) or @area == :broken
}

// A pair or a rent that was flagged beside a 전세 may be a monthly offer that suits, so it counts
// as one more candidate. No other flag does, and nor does a rent that's only to be asked for.
fn has_rent_in_lease_flag(listing: Listing) -> Bool {
  listing.phrases.any(phrase => phrase.meaning is :doubt(:rent_in_lease))
}

// Whether a candidate has the number and the prices of the listing's offer at this position.
spec fn Candidate.stands_for(self, listing: Listing, index: Int, rate: Rate) -> Bool {
  listing.offers.get(index) is some(offer)
    and (if listing.offers.size == 1 {
      @number is none
    } else {
      @number is some(number) and number == index + 1
    })
    and @cost == cost.monthly(offer, listing.fee, rate)
    and @deposit == offer.deposit()
}

fn all_of(listing: Listing, limits: Limits, rate: Rate) -> List<Candidate> {
  claim result.size == listing.offers.size + if has_rent_in_lease_flag(listing) { 1 } else { 0 }
  claim every candidate in result { candidate.area == check_area(listing, limits.min_area) }
  claim every index, candidate in result {
    if index < listing.offers.size {
      candidate.stands_for(listing, index, rate)
    } else {
      candidate.number is none and candidate.cost is none and candidate.deposit is none
    }
  }

  area = check_area(listing, limits.min_area)
  var found = List<Candidate>()
  for index, offer in listing.offers {
    found.push(Candidate {
      number: if listing.offers.size > 1 { index + 1 } else { none },
      cost: cost.monthly(offer, listing.fee, rate),
      deposit: offer.deposit(),
      area,
    })
  }

  if has_rent_in_lease_flag(listing) {
    found.push(Candidate { number: none, cost: none, deposit: none, area })
  }

  found
}

// Whether no price that's known is above its limit.
spec fn is_within(offer: Offer, fee: Fee, limits: Limits, rate: Rate) -> Bool {
  (if limits.max_cost is some(most) and cost.monthly(offer, fee, rate) is some(total) {
    total.won <= most
  })
    and (if limits.max_deposit is some(most)
        and offer is :deposit_only(some(held)) | :monthly(some(held), _) {
          held <= most
        })
}

// The listing's first offer in the shortlist's order, or none if they're all out.
pub fn best(listing: Listing, limits: Limits, rate: Rate) -> Candidate? {
  spec area = check_area(listing, limits.min_area)

  // A listing only fits if one and the same offer has a complete cost and meets every limit.
  claim if result is some(chosen) and chosen.fits() {
    area == :met and any index, offer in listing.offers {
      chosen.stands_for(listing, index, rate)
        and cost.monthly(offer, listing.fee, rate) is some(total)
        and total.has_fee
        and is_within(offer, listing.fee, limits, rate)
    }
  }

  // If it has such an offer it does fit, and at no higher a cost.
  claim every offer in listing.offers {
    if cost.monthly(offer, listing.fee, rate) is some(total)
        and total.has_fee
        and is_within(offer, listing.fee, limits, rate)
        and area == :met {
      result is some(chosen)
        and chosen.fits()
        and chosen.cost is some(least)
        and least.won <= total.won
    }
  }

  // Only what's known leaves it out: its area, or a price in each offer with none hidden.
  claim (result is none)
    == (area == :broken
      or ((every offer in listing.offers { not is_within(offer, listing.fee, limits, rate) })
        and every phrase in listing.phrases { phrase.meaning is not :doubt(:rent_in_lease) }))

  all_of(listing, limits, rate)
    .filter(offer => not offer.is_out(limits))
    .min_by(offer => offer.sort_key())
}
