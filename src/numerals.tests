import ./spelling { Style, spell }

type Spellable = Int where 1 <= it <= 999_999_999_999

fn whole(text: Str) -> Int? { (try read(text)).whole() }

test "digits, words and a mix of the two" {
  expect whole("0") == 0
  expect whole("03") == 3
  expect whole("1,000") == 1000
  expect whole("천오백") == 1500
  expect whole("1천500") == 1500
  expect whole("1.5천") == 1500
  expect whole("만오천") == 15_000
  expect whole("2억5천만") == 250_000_000
  expect whole("1억2,500만") == 125_000_000
  expect whole("1.23456789억") == 123_456_789
  expect whole("6.5") is none
}

test "what follows the last group is kept apart" {
  expect read("2억5천")
    == Numeral { head: 200_000_000 * one, last_group: :eok, tail: 5000 * one, has_words: true }
  expect read("1천5")?.ends_short == true
  expect read(each("천백", "천오십", "1005"))?.ends_short == false
}

test "a malformed number isn't read" {
  expect read(each("", "1,00", "1000,000", "1.", ".5", "1.2.3", "010", "이사", "5오")) is none
  expect read(each("백천", "천천", "1만2억", "억억", "20백", "1천2000", "1만20000", "0억")) is none
  expect read(each("1.5억3천", "1.5천3", "1억20000만")) is none
}

test "a number that can't be held exactly isn't read" {
  expect whole("1000000000000000000") == max_whole
  expect read(each("1000000000000000001", "99999999999억", "0.123456789")) is none
  expect read("9".repeat(50)) is none
}

test "any number reads back, however it's spelled" (number: Spellable, style: Style) {
  expect whole(spell(number, style)) == number
  expect whole(number.with_commas()) == number
}

test "every number up to 20,000 reads back" {
  style = each(Style.all)
  for number in 1..=20_000 { expect whole(spell(number, style)) == number }
}

// Adds up a numeral from left to right, as a person would, without asking if it's well formed.
fn model_value(text: Str) -> F64 {
  var total = 0.0, section = 0.0, digits = ""
  for c in text.chars {
    pending = digits.replace(",", "").to_float()
    match c {
      '십' | '백' | '천' => {
        section += (pending else 1.0)
          * if c == '십' { 10.0 } else if c == '백' { 100.0 } else { 1000.0 }
        digits = ""
      }
      '만' | '억' => {
        count = if section == 0.0 { pending else 1.0 } else { section + (pending else 0.0) }
        total += count * if c == '만' { 10_000.0 } else { 100_000_000.0 }
        section = 0.0
        digits = ""
      }
      '이' => digits.add("2")
      else => digits.push_char(c)
    }
  }

  total + section + (digits.replace(",", "").to_float() else 0.0)
}

fn expect_model_value(text: Str) {
  numeral = read(text) else return

  // With four pieces, a value has at most five decimal places.
  expect (text, F64(numeral.face_value() / 1000)) == (text, (model_value(text) * 100_000.0).round())
}

const pieces: List<Text> = ["0", "5", "12", ",500", ".", "이", "십", "백", "천", "만", "억"]

test "whatever is read has the value that it spells, for all texts of four pieces" {
  first = each(pieces)
  for second in pieces {
    for third in pieces {
      for fourth in pieces { expect_model_value(first + second + third + fourth) }
    }
  }
}
