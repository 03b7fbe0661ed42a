// Reads numbers that are written in digits, in Korean number words or in a mix, such as 2억5천.
import ./endings

// Values are counted in hundred-millionths, so that even 1.23456789억 is exact.
pub const one: i128 = 100_000_000
const decimal_places = 8

// With this limit, a deposit, a rent and a fee add up to something that fits an Int.
pub const max_whole = 1_000_000_000_000_000_000

pub type Exact = i128 where 0 <= it <= i128(max_whole) * one

// Korean groups its digits in fours, with a word for each group.
pub table Group | word: Char | size: Int {
  man           | '만'       | 10_000
  eok           | '억'       | 100_000_000
}

// What follows the last 만 or 억 is kept apart, because its unit may have been left out.
// 2억5천 has a `head` of 200,000,000, a `last_group` of 억 and a `tail` of 5,000.
pub data Numeral {
  head: Exact = 0,
  last_group: Group? = none,
  tail: Exact = 0,
  has_words: Bool = false,
  ends_short: Bool = false,       // A lone digit follows 천, so 1천5 may mean 1,005 or 1,500.
  may_have_ending: Bool = false,  // 오백이 may be 502, or 500 and a particle.
}

pub table digit_word(c: Char) -> Int? {
  '일' => 1
  '이' => 2
  '삼' => 3
  '사' => 4
  '오' => 5
  '육' => 6
  '칠' => 7
  '팔' => 8
  '구' => 9
  else => none
}

table place_word(c: Char) -> Int? {
  '십' => 10
  '백' => 100
  '천' => 1000
  else => none
}

// Whether this is one of 십, 백, 천, 만 and 억.
pub fn is_unit_word(c: Char) -> Bool {
  place_word(c) is not none or Group.all.any(group => group.word == c)
}

spec fn is_plain(text: [u8]) -> Bool {
  text.size > 0 and every c in text { c is '0'..='9' }
}

// Reads digits such as 1,250.5.
fn read_digits(text: Str) -> Exact? {
  claim if result is some(value) and is_plain(text) {
    text.parse_digits(10) is some(whole) and value == whole * one
  }

  (whole_text, fraction_text) = text.cut('.')
  thousands = whole_text.split(',').list()
  if thousands.size > 1 {
    if not (1 <= thousands[0].size <= 3 and thousands[1..].all(part => part.size == 3)) {
      return none
    }
  }

  // A leading zero belongs to a code or a phone number, apart from a month's or a day's.
  // 00 stands for an amount that has yet to be filled in.
  if whole_text.starts_with("00") or (whole_text.size > 2 and whole_text.starts_with("0")) {
    return none
  }

  whole = try whole_text.replace(",", "").parse_digits(10)
  decimals = fraction_text else "0"
  if not (1 <= decimals.size <= decimal_places) { return none }

  // The point in 650.000 is likely a slip for a comma.
  if decimals.size == 3 and decimals.ends_with("0") { return none }
  fraction = try decimals.pad_end(decimal_places, '0').parse_digits(10)
  prove if is_plain(text) { whole_text == text and fraction_text is none }
  prove if is_plain(text) { fraction == 0 }
  Exact.of(i128(whole) * one + i128(fraction))
}

// Reads what stands before a unit, or at the end: digits, or one digit word.
fn read_count(text: Str) -> Exact? {
  claim if result is some(value) and is_plain(text) {
    text.parse_digits(10) is some(whole) and value == whole * one
  }

  if text.char_list() is [c] and digit_word(c) is some(digit) { return i128(digit) * one }
  read_digits(text)
}

// Reads the part of a numeral that has no 만 or 억, such as 3천5백 or 3500.
fn read_section(text: Str) -> Exact? {
  claim if result is some(value) and is_plain(text) {
    text.parse_digits(10) is some(whole) and value == whole * one
  }

  var rest = text, total: i128 = 0, room: i128? = none
  for word in ['천', '백', '십'] {
    invariant if is_plain(text) { rest == text and total == 0 }

    (before, some(after)) = rest.cut_text("{word}") else continue
    place = i128(try place_word(word))
    count = if before.is_empty() { one } else { try read_count(before) }
    if count == 0 or count >= 10 * one { return none }
    if room is some(limit) and count * place >= limit { return none }
    total += count * place
    room = if count % one == 0 { place * one } else { 0 }  // Nothing can follow 1.5천.
    rest = after
  }

  if rest.is_empty() { return Exact.of(total) }
  units = try read_count(rest)
  if room is some(limit) and units >= limit { return none }
  Exact.of(total + units)
}

// Returns none if the text isn't one well-formed number, or is too large or too precise to hold.
pub fn read(text: Str) -> Numeral? {
  // Plain digits have their own value, and no unit.
  claim if result is some(numeral) and is_plain(text) {
    text.parse_digits(10) is some(whole)
      and numeral.tail == whole * one
      and numeral.head == 0
      and numeral.last_group is none
      and not numeral.has_words
  }

  if text.is_empty() { return none }
  var rest = text, head: i128 = 0, last_group: Group? = none, room: i128? = none
  for group in [Group.eok, Group.man] {
    invariant if is_plain(text) { rest == text and head == 0 and last_group is none }

    (before, some(after)) = rest.cut_text("{group.word}") else continue
    count = if before.is_empty() { one } else { try read_section(before) }
    value = count * i128(group.size)
    if count == 0 or (room is some(limit) and value >= limit) { return none }
    head += value
    room = if count % one == 0 { i128(group.size) * one } else { 0 }
    last_group = group
    rest = after
  }

  tail = try read_section(rest)
  if not rest.is_empty() and room is some(limit) and tail >= limit { return none }
  Numeral {
    head: try Exact.of(head),
    last_group,
    tail,
    has_words: not text.is_ascii(),
    ends_short: rest.cut_text("천") is (_, some(last))
      and last.char_count() == 1
      and not last.chars.any(is_unit_word),
    may_have_ending: endings.may_remain_in(text),
  }
}

// The number at face value, with no unit filled in.
pub fn Numeral.face_value(self) -> i128 { @head + @tail }

// The face value, if it's a whole number.
pub fn Numeral.whole(self) -> Int? {
  if @face_value() % one != 0 { return none }
  Int.of(@face_value() / one)
}
