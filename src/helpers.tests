// Reads a message as the program does, for the tests of every subject.
import ./cost
import ./fees { Fee }
import ./glossary { Glossary }
import ./listing { Listing }
import ./money { Role, Won }
import ./offers { Offer }

pub const built_in = Glossary()

pub fn listing_of(text: Str) -> Listing { listing.read(text, built_in) }

// The report's first line, which is the message rewritten in place.
pub fn rewritten(text: Str, glossary: Glossary = built_in) -> Text {
  listing.read(text, glossary).report(5).lines()[0]
}

// Expects the figure to be flagged, and the words around it to stay as they are.
pub fn expect_flagged(before: Str, figure: Str, after: Str) {
  expect rewritten(before + figure + after) == "{before}{figure}[확인]{after}"
}

pub fn fee_in(text: Str) -> Fee { listing_of(text).fee }

pub fn offers_in(text: Str) -> List<Offer> { listing_of(text).offers }

pub fn monthly(deposit_in_man: Int?, rent_in_man: Int?) -> Offer {
  :monthly(deposit_in_man.map(man => Won(man * 10_000)), rent_in_man.map(man => Won(man * 10_000)))
}

pub fn is_flagged(text: Str) -> Bool { listing_of(text).report(5).contains("확인") }

// The monthly cost at a rate of zero, if it's shown as complete.
pub fn full_cost(text: Str) -> Int? {
  found = listing_of(text)
  total = try cost.monthly(found.offers[0], found.fee, 0)
  if total.has_fee { total.won } else { none }
}

pub fn roles(text: Str) -> List<Role> {
  listing_of(text).phrases.filter_map(phrase => {
    if phrase.meaning is :amount(role, _) { role } else { none }
  })
}

pub const lease_of_2_eok: Offer = :deposit_only(200_000_000)
