// Puts the listings that may suit a client in order, and gives each a heading.
import ./candidates { Candidate }
import ./cost { Rate }
import ./limits { Limits }
import ./listing { Listing }
import ./money { Won }

// A message, with the line where it begins and the offer that places it.
data Entry { line_number: Int, offer: Candidate, report: Text }

pub type Shortlist {
  limits: Limits,
  rate: Rate,
  at_deposit: Won?,
  entries: List<Entry> = [],
  left_out: Int = 0,
}

pub fn Shortlist.new(limits: Limits, rate: Rate, at_deposit: Won? = none) -> Shortlist {
  Shortlist { limits, rate, at_deposit }
}

pub fn Shortlist.add(edit self, line_number: Int, listing: Listing) {
  // The message is counted once, and if it's listed, that's with its usual report.
  claim if candidates.best(listing, @limits, @rate) is some(offer) {
    @entries
        == old @entries + [Entry { line_number, offer, report: listing.report(@rate, @at_deposit) }]
      and @left_out == old @left_out
  } else {
    @entries == old @entries and @left_out == old @left_out + 1
  }

  claim @limits == old @limits and @rate == old @rate and @at_deposit == old @at_deposit

  if candidates.best(listing, @limits, @rate) is some(offer) {
    @entries.push(Entry { line_number, offer, report: listing.report(@rate, @at_deposit) })
  } else {
    @left_out += 1
  }
}

fn reasons_to_check(offer: Candidate, limits: Limits) -> List<Text> {
  var reasons = List<Text>()
  if offer.cost is none { reasons.push("가격 미상") }
  if offer.cost is some(cost) and not cost.has_fee {
    margin = if limits.max_cost is some(most) {
      " (여유 {money.show(most - cost.won)})"
    } else {
      ""
    }

    reasons.push("관리비 미상{margin}")
  }

  if offer.area == :unknown { reasons.push("면적 미상") }
  reasons
}

fn Entry.source(self) -> Text {
  if @offer.number is some(number) { "{@line_number}행, 조건 {number}" } else { "{@line_number}행" }
}

fn Entry.heading(self, place: Int, limits: Limits) -> Text {
  // Only an offer that fits gets a place.
  claim if not @offer.fits() { result.starts_with("확인 필요 (") }
  claim if @offer.fits() {
    @offer.cost is some(cost) and result == "{place}위 ({@source()}): {money.show(cost.won)}"
  }

  if @offer.fits() and @offer.cost is some(cost) {
    "{place}위 ({@source()}): {money.show(cost.won)}"
  } else {
    "확인 필요 ({@source()}): {reasons_to_check(@offer, limits).join(", ")}"
  }
}

// Whether one offer may be listed above another.
spec fn may_precede(upper: Candidate, lower: Candidate) -> Bool {
  if upper.fits() != lower.fits() { return upper.fits() }
  if lower.cost is some(dearer) { upper.cost is some(cheaper) and cheaper.won <= dearer.won }
}

fn Shortlist.in_order(self) -> List<Entry> {
  claim is_permutation(result, @entries)
  claim every lower in 0..result.size {
    every upper in 0..lower { may_precede(result[upper].offer, result[lower].offer) }
  }

  @entries.sorted_by(entry => entry.offer.sort_key())
}

fn Shortlist.summary(self) -> Text {
  spec placed = @entries.count(entry => entry.offer.fits())
  spec unplaced = @entries.count(entry => not entry.offer.fits())
  claim result
    == "전체 {placed + unplaced + @left_out}건: 적합 {placed}, 확인 필요 {unplaced}, 제외 {@left_out}"

  fitting = @entries.count(entry => entry.offer.fits())
  to_check = @entries.size - fitting
  "전체 {@entries.size + @left_out}건: 적합 {fitting}, 확인 필요 {to_check}, 제외 {@left_out}"
}

// Each message's heading and report, and then the counts.
pub fn Shortlist.sections(self) -> List<Text> {
  claim result.size == @entries.size + 1 and result[@entries.size] == @summary()
  claim every index, entry in @in_order() {
    result[index] == "{entry.heading(index + 1, @limits)}\n{entry.report}\n"
  }

  var sections = List<Text>()
  for index, entry in @in_order() {
    sections.push("{entry.heading(index + 1, @limits)}\n{entry.report}\n")
  }

  sections.push(@summary())
  sections
}
