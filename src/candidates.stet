// Judges a listing's offers for a client, and picks the one that it's shortlisted by.
import ./areas { Area }
import ./cost { Cost, Rate }
import ./limits { Limits }
import ./listing { Listing }
import ./money { Won }
import ./rooms

pub type Check = met | broken | unknown

// The areas that say how large the home itself is.
fn living_areas(listing: Listing) -> List<Area> {
  stated = listing.areas()
  exclusive = stated.filter(area => area.basis == :exclusive)
  if exclusive.is_empty() { stated.filter(area => area.basis == :unstated) } else { exclusive }
}

// With no limit, any area meets it.
fn check_area(listing: Listing, limit: Area?) -> Check {
  least = limit?.in_square_centimeters() else return :met
  found = living_areas(listing)
  if found.is_empty() or rooms.are_offered_apart(listing.phrases, listing.offers) {
    return :unknown
  }

  if found.all(area => area.in_square_centimeters() >= least) { return :met }
  if found.all(area => area.in_square_centimeters() < least) { :broken } else { :unknown }
}

// The figures that an offer is judged by. It has a `number` if the report gives it one.
pub data Candidate { number: Int?, cost: Cost?, deposit: Won?, area: Check }

// Of the offers that aren't out, those that don't fit need checking.
pub fn Candidate.fits(self) -> Bool { @cost is some(cost) and cost.has_fee and @area == :met }

// The lowest key comes first, and equal ones stay in the order of the input.
pub fn Candidate.sort_key(self) -> (Int, Int, Int) {
  (some(cost), some(deposit)) = (@cost, @deposit) else return (2, 0, 0)
  (if @fits() { 0 } else { 1 }, cost.won, deposit)
}

// An unknown figure breaks no limit.
fn exceeds(figure: Int?, limit: Won?) -> Bool {
  figure is some(won) and limit is some(most) and won > most
}

fn Candidate.is_out(self, limits: Limits) -> Bool {
  exceeds(@cost?.won, limits.max_cost) or exceeds(@deposit, limits.max_deposit) or @area == :broken
}

// A pair or a rent that was flagged beside a 전세 may be a monthly offer that suits.
fn may_hide_offer(listing: Listing) -> Bool {
  listing.phrases.any(phrase => phrase.meaning is :doubt(:rent_in_lease))
}

fn all_of(listing: Listing, limits: Limits, rate: Rate) -> List<Candidate> {
  area = check_area(listing, limits.min_area)
  var found = List<Candidate>()
  for index, offer in listing.offers {
    found.push(Candidate {
      number: if listing.offers.size > 1 { index + 1 } else { none },
      cost: cost.monthly(offer, listing.fee, rate),
      deposit: offer.deposit(),
      area,
    })
  }

  if may_hide_offer(listing) {
    found.push(Candidate { number: none, cost: none, deposit: none, area })
  }

  found
}

// The listing's first offer in the shortlist's order, or none if they're all out.
pub fn best(listing: Listing, limits: Limits, rate: Rate) -> Candidate? {
  all_of(listing, limits, rate)
    .filter(offer => not offer.is_out(limits))
    .min_by(offer => offer.sort_key())
}
