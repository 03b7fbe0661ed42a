// Judges a listing's offers for a client, and picks the one that it's shortlisted by.
import ./cost { Cost, Rate }
import ./listing { Listing }
import ./money { Won }

// An offer that isn't out. It has a `number` if the report gives it one.
pub data Candidate { number: Int?, cost: Cost?, deposit: Won? }

// One that doesn't fit needs checking.
pub fn Candidate.fits(self) -> Bool { @cost is some(cost) and cost.has_fee }

// The lowest key comes first, and equal ones stay in the order of the input.
pub fn Candidate.sort_key(self) -> (Int, Int, Int) {
  (some(cost), some(deposit)) = (@cost, @deposit) else return (2, 0, 0)
  (if @fits() { 0 } else { 1 }, cost.won, deposit)
}

// The listing's first offer in the shortlist's order.
pub fn best(listing: Listing, rate: Rate) -> Candidate? {
  var found = List<Candidate>()
  for index, offer in listing.offers {
    found.push(Candidate {
      number: if listing.offers.size > 1 { index + 1 } else { none },
      cost: cost.monthly(offer, listing.fee, rate),
      deposit: offer.deposit(),
    })
  }

  found.min_by(candidate => candidate.sort_key())
}
