// Finds whether a message has offers for more than one numbered room.
import ./offers { Offer }
import ./phrases { Phrase }

// The digits of the room whose 호 is at this position. 호선 is a word of its own.
fn number_at(phrases: [Phrase], at: Int) -> Text? {
  if phrases[at].written != "호" { return none }
  before = try phrases.get(at - 1)
  if before.meaning is not (:text | :doubt(_)) { return none }
  from = (before.written.bytes.find_last_where(c => not c.is_digit()) else -1) + 1
  if from < before.written.size { Text(before.written[from..]) } else { none }
}

pub spec fn has_two_numbers(phrases: [Phrase]) -> Bool {
  any first in 0..phrases.size {
    any second in 0..phrases.size {
      number_at(phrases, first) is some(one)
        and number_at(phrases, second) is some(other)
        and one != other
    }
  }
}

fn numbers_differ(phrases: [Phrase]) -> Bool {
  claim result == has_two_numbers(phrases)

  var seen: Text? = none
  for at in 0..phrases.size {
    invariant every earlier in 0..at {
      number_at(phrases, earlier) is none or number_at(phrases, earlier) == seen
    }

    invariant seen is none or any earlier in 0..at { number_at(phrases, earlier) == seen }

    number = number_at(phrases, at) else continue
    if seen is some(other) and other != number { return true }
    seen = number
  }

  false
}

fn may_be_price(phrase: Phrase) -> Bool {
  match phrase.meaning {
    :amount(:deposit | :lease | :rent, _) | :prices(_) => true
    :doubt(doubt) => doubt.is_price
    else => false
  }
}

// Prices on both sides of a room's number are two offers, even if only one is listed because
// they're equal or the other is flagged.
fn has_room_between_prices(phrases: [Phrase]) -> Bool {
  first = phrases.find_where(may_be_price) else return false
  last = phrases.find_last_where(may_be_price) else return false
  for at in first..last {
    if number_at(phrases, at) is not none { return true }
  }

  false
}

pub fn are_offered_apart(phrases: [Phrase], terms: [Offer]) -> Bool {
  (terms.size > 1 or has_room_between_prices(phrases)) and numbers_differ(phrases)
}
