// Tells a word's ending from the last syllable of a number, so that none is added to an amount.
//
// A last 일 or 이 straight after 백, 천, 만 or 억 may be an ending, and so may a 만 straight after
// 억.
// - An 이 after 천, 만 or 억 is always one.
// - The others are split off if the amount has digits, as in 1억일 때, 5백이 and 2억만.
// - One that stays in its number, as in 오백이 and 1만일원, keeps that from being read as money.
import ./tokens { Kind, Message }

fn may_be_ending(before: Char, c: Char) -> Bool {
  (before, c) is ('백' | '천' | '만' | '억', '일' | '이') | ('억', '만')
}

// After an ending, 시 means "if", as in 1억일시, and doesn't count hours.
fn means_if(word: Str) -> Bool { word == "시" }

// Whether this digit word, which no unit follows, is an ending however its number is written.
pub fn is_always_one(before: Char, c: Char) -> Bool { c == '이' and before is '천' | '만' | '억' }

// Whether the number word `c` is split off an amount that has digits. It isn't if more of the
// number, 원 or a counter follows. `next` is the kind of the known piece that begins with `after`.
pub fn is_split_off(before: Char, c: Char, after: Char, next: Kind?) -> Bool {
  if not may_be_ending(before, c) or after.is_digit() { return false }
  next is not some(:number(_) | :word(:won | :counter(_))) or means_if("{after}")
}

// Whether the token here is the 만 of 2억만, which was split off and isn't to be joined on again.
pub fn is_split_man(message: Message, at: Int) -> Bool {
  message.text(at) == "만" and message.is_attached(at) and message.text(at - 1).ends_with("억")
}

// Whether the token here was split off, but would be its number's last digit if a counter came
// next, as in 구천이 세대.
pub fn may_be_last_digit(message: Message, at: Int) -> Bool {
  message.text(at) is "일" | "이" and not means_if(message.text(at + 1))
}

const bytes_in_syllable = 3  // A Hangul syllable's size in UTF-8

// Whether a number's text may still have an ending in it.
pub fn may_remain_in(number: Str) -> Bool {
  if number.is_ascii() { return false }
  last_two = number.last_bytes(2 * bytes_in_syllable).char_list()
  number.contains("억만") or (last_two is [before, c] and may_be_ending(before, c))
}

// Whether the token here is the "if" after an ending that may have stayed in its number, as in
// 일억일시.
pub fn is_if_after_number(message: Message, at: Int) -> Bool {
  message.kind(at - 1) is :number(some(numeral))
    and numeral.may_have_ending
    and means_if(message.text(at))
}
