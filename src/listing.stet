// Reads a whole message, and reports it in the same form as every other.
import ./areas { Area }
import ./containing
import ./cost { Rate }
import ./fees { Fee }
import ./glossary { Glossary }
import ./money { Won }
import ./offers { Offer }
import ./phrases { Phrase }
import ./quotes
import ./reading
import ./rooms
import ./tokens
import ./utilities { Utilities }

pub data Listing { phrases: List<Phrase>, offers: List<Offer>, fee: Fee, utilities: Utilities }

// The 5 in 1000/65/5 is a fee, though it has no label.
spec fn has_third_price(found: [Phrase]) -> Bool {
  any phrase in found { phrase.meaning is :prices(prices) and prices.fee is not none }
}

pub fn read(text: Str, glossary: Glossary) -> Listing {
  // The phrases are the ones that were read, though a rent may have been flagged beside a 전세.
  spec message = glossary.expand(text)
  spec as_read = reading.read(message)
  claim offers.only_flags_rents(as_read, result.phrases)
  claim if not offers.says_lease(as_read) { result.phrases == as_read }

  // They hold the whole message, and each amount in them is what its own tokens say.
  claim phrases.spelled(result.phrases) == tokens.spelled(message.tokens)
  claim every phrase in result.phrases {
    phrase.meaning is :doubt(_) or reading.is_read_from(phrase, message)
  }

  // A pair that could be floors or prices is left as it was, in doubt.
  claim every at in 0..message.tokens.size {
    if reading.is_floors_or_prices(message, at) {
      any phrase in result.phrases { reading.is_flagged_pair(phrase, message, at) }
    }
  }

  // The terms are those that the phrases give, and the message states no rent that they lack.
  claim result.offers.size > 0
  claim offers.invents_no_rent(result.offers, result.phrases)
  claim offers.invents_no_deposit(result.offers, as_read)
  claim offers.keeps_leases(result.offers, result.phrases)
  claim if not offers.says_lease(result.phrases) {
    offers.keeps_rents(result.offers, result.phrases)
  }

  claim every phrase in result.phrases {
    if phrase.rent() is some(rent) and rent > 0 { offers.offers_rent(result.offers, rent) }
  }

  // No 전세 is overlooked.
  claim every at in 0..message.tokens.size {
    if reading.is_lease_label(message, at) { offers.says_lease(result.phrases) }
  }

  // Beside a 전세, a rent needs a second deposit, and is never taken from a bare pair.
  claim if offers.says_lease(result.phrases) {
    (every offer in result.offers {
      if offer is :monthly(deposit, rent) {
        offers.is_second_deposit(deposit, result.offers)
          or (rent is none and offers.hints_at_rent(result.phrases))
      }
    })
      and every phrase in result.phrases {
        if phrase.meaning is :prices(prices) { prices.is_announced }
      }
  }

  // No deposit is priced as a 전세 just because the rent is to be asked for, or was flagged.
  claim if offers.hints_at_rent(result.phrases) {
    offers.invents_no_lease(result.offers, result.phrases)
      or any phrase in result.phrases { phrase.rent() == 0 }
  }

  // The fee is unknown unless it's mentioned, and one that's charged is the only one stated.
  claim if fees.is_unmentioned(result.phrases) { result.fee == :unknown }
  claim if not reading.has_fee_label(message) and not has_third_price(result.phrases) {
    result.fee == :unknown
  }

  claim if result.fee == :unknown {
    every phrase in result.phrases { phrase.fee() is none }
  }

  claim if result.fee is :charged(won) { fees.is_only_fee(won, result.phrases) }
  claim if result.fee is :in_rent(_) {
    fees.says_included(result.phrases) and fees.includes_each_fee(result.phrases)
  }

  // The offers of two numbered rooms share no fee, and those of any other message do.
  claim if result.offers.size > 1 and rooms.has_two_numbers(result.phrases) {
    result.fee is :unknown | :unclear
  }

  claim if not rooms.has_two_numbers(result.phrases) { result.fee == fees.read(result.phrases) }

  var found = reading.read(glossary.expand(text))
  offers.flag_bare_pairs(edit found)
  terms = offers.read(found)
  offers.flag_stray_rents(edit found, terms)
  may_be_borrowed = rooms.are_offered_apart(found, terms) and fees.is_mentioned(found)
  fee: Fee = if may_be_borrowed { :unclear } else { fees.read(found) }
  Listing { offers: terms, fee, utilities: utilities.read(found), phrases: found }
}

pub fn Listing.areas(self) -> List<Area> {
  var found = List<Area>()
  for phrase in @phrases {
    if phrase.meaning is :areas(list) { found.extend(list) }
  }

  found
}

fn show_or_unknown(amount: Won?) -> Text {
  if amount is some(won) { money.show(won) } else { "미상" }
}

spec fn won_or_unknown(amount: Won?) -> [u8] {
  if amount is some(won) { money.in_won(won) } else { "미상" }
}

// A 전세 is shown with its deposit and nothing else.
spec fn terms_of(offer: Offer) -> [u8] {
  match offer {
    :deposit_only(deposit) => "전세 보증금 " + won_or_unknown(deposit)
    :monthly(deposit, rent) =>
      "보증금 " + won_or_unknown(deposit) + ", 월세 " + won_or_unknown(rent)
  }
}

fn describe_offer(offer: Offer) -> Text {
  claim result == terms_of(offer)

  match offer {
    :deposit_only(deposit) => "전세 보증금 {show_or_unknown(deposit)}"
    :monthly(deposit, rent) => "보증금 {show_or_unknown(deposit)}, 월세 {show_or_unknown(rent)}"
  }
}

// The line for one of `count` items under a heading.
spec fn numbered(heading: [u8], index: Int, count: Int, item: [u8]) -> [u8] {
  if count == 1 {
    heading + ": " + item
  } else {
    heading + " " + signed_decimal(index + 1) + ": " + item
  }
}

fn add_numbered(edit lines: List<Text>, heading: Str, items: [Text]) {
  claim lines.size == (old lines).size + items.size and (old lines).is_prefix_of(lines)
  claim every index, item in items {
    lines[(old lines).size + index] == numbered(heading, index, items.size, item)
  }

  for index, item in items {
    lines.push(if items.size == 1 { "{heading}: {item}" } else { "{heading} {index + 1}: {item}" })
  }
}

fn add_list(edit lines: List<Text>, heading: Str, items: [Text]) {
  if not items.is_empty() { lines.push("{heading}: {items.join(", ")}") }
}

// The rewritten message, and then a line for each fact.
fn Listing.lines(self, rate: Rate, at_deposit: Won?) -> List<Text> {
  claim result.size >= 2 + 2 * @offers.size
  claim result[0] == phrases.pieces(@phrases).join("")
  claim every index, offer in @offers {
    result[1 + index] == numbered("조건", index, @offers.size, terms_of(offer))
  }

  claim result[1 + @offers.size] == "관리비: " + @fee.describe()

  // Each offer's cost has that offer's number, and is worked out with this fee and this rate.
  claim every index, offer in @offers {
    any line in result {
      line == numbered("환산 월비용", index, @offers.size, cost.describe(offer, @fee, rate))
    }
  }

  // So does its quote, which is at the client's deposit.
  claim if at_deposit is some(deposit) {
    every index, offer in @offers {
      any line in result {
        line == numbered("조정 조건", index, @offers.size, quotes.describe(offer, deposit, rate))
      }
    }
  }

  claim every phrase in @phrases {
    if phrase.meaning is :doubt(doubt) {
      result.has("확인: {phrase.written} ({doubt.reason.text})")
    }
  }

  var lines: List<Text> = [phrases.rewrite(@phrases)]
  add_numbered(edit lines, "조건", @offers.map(describe_offer))

  lines.push("관리비: {@fee.describe()}")
  add_list(edit lines, "포함 항목", @utilities.included.map(utility => Text(utility.korean)))
  add_list(edit lines, "별도 항목", @utilities.separate.map(utility => Text(utility.korean)))
  add_list(edit lines, "면적", @areas().map(area => area.describe()))
  add_numbered(edit lines, "환산 월비용", @offers.map(offer => cost.describe(offer, @fee, rate)))
  if at_deposit is some(deposit) {
    add_numbered(
      edit lines,
      "조정 조건",
      @offers.map(offer => quotes.describe(offer, deposit, rate)),
    )
  }

  for phrase in @phrases {
    if phrase.meaning is :doubt(doubt) {
      lines.push("확인: {phrase.written} ({doubt.reason.text})")
    }
  }

  lines
}

// With `at_deposit`, each offer is also quoted at that deposit.
pub fn Listing.report(self, rate: Rate, at_deposit: Won? = none) -> Text {
  claim result == @lines(rate, at_deposit).join("\n  ")

  // Whatever is in doubt is printed as it was written, with the flag.
  claim every phrase in @phrases {
    if phrase.meaning is :doubt(_) { result.bytes.contains(phrase.written.bytes + "[확인]") }
  }

  lines = @lines(rate, at_deposit)
  spec pieces = phrases.pieces(@phrases)
  prove every at, phrase in @phrases {
    if phrase.meaning is :doubt(_) {
      lines.join("\n  ").bytes.contains(phrase.written.bytes + "[확인]")
    }
  } by {
    flagged = phrase.written.bytes + "[확인]"
    containing.kept_by_joining(pieces, "", at, flagged)
  }

  lines.join("\n  ")
}
