// Tells whether a number may be only part of what was meant, or may have taken in part of a word.
import ./labels
import ./money { Role }
import ./numerals
import ./qualifiers
import ./runs { Part }
import ./tokens { Message }

// Whether the number here is the end of something longer, as in 1,2억 and .5억.
pub fn is_fragment(message: Message, at: Int) -> Bool {
  if not message.is_attached(at) { return false }
  match message.text(at - 1) {
    "," => message.is_attached(at - 1) and message.kind(at - 2) is :number(_)
    "." => not message.is_attached(at - 1)
    else => false
  }
}

// Whether this token and the one before it could be one number, as in 3천 500 and 육십 오.
pub fn may_be_one_number(message: Message, at: Int) -> Bool {
  before = message.text(at - 1)
  message.kind(at - 1) is :number(_)
    and message.kind(at) is not :mark
    and not message.is_attached(at)
    and before.char_list().last() is some(last)
    and numerals.is_unit_word(last)
    and numerals.read(before + message.text(at)) is not none
}

// Whether the number here could finish the amount before it, as in 1억 300/50 and 1천 500/50. One
// that ends in 만 is likely whole, as in 관리비 5만 1000/65.
pub fn may_finish_amount(message: Message, at: Int) -> Bool {
  may_be_one_number(message, at) and not message.text(at - 1).ends_with("만")
}

// Whether the number here may be just the end of an area, as in 십 팔평, .5평 and 7,8평. It isn't
// after a price, as in 5천 18평 and 1000/65,7평.
pub fn may_finish_area(message: Message, at: Int) -> Bool {
  if is_fragment(message, at) {
    return message.text(at - 1) == "."
      or (runs.count_at(message, at - 2) is some(0..100)
        and message.text(at - 3) is not "/" | "에" | "+"
        and labels.label_of_single(message, at - 2) is none)
  }

  not message.text(at).is_ascii()
    and ["십", "백"].any(place => message.text(at - 1).ends_with(place))
    and may_be_one_number(message, at)
}

// Whether the unknown word that's attached here may be part of the amount before it.
pub fn may_be_unit(message: Message, at: Int) -> Bool {
  word = message.text(at)
  word.is_ascii()
    or word.chars.any(numerals.is_unit_word)
    or qualifiers.other_currencies.any(start => word.starts_with(start))
}

// Whether the number that ends here may have taken its last digit from a word, as in 2억구로.
pub fn may_borrow_digit(message: Message, end: Int) -> Bool {
  message.is_attached(end)
    and message.kind(end) is :word(:particle)
    and message.text(end - 1).char_list().last_items(2) is ['백' | '천' | '만' | '억', last]
    and numerals.digit_word(last) is not none
}

// Whether another number follows that may be the rest of this amount, as in 2억 5 or 10,00.
pub fn may_continue(message: Message, end: Int) -> Bool {
  is_comma = message.text(end) == "," and message.is_attached(end + 1)
  next = if is_comma { end + 1 } else { end }
  runs.is_bare_number(message, next)
}

// Whether what follows is spelled like the rest of this number, as in 육십 오, 65만 5000원 and
// 5,60.
pub fn may_be_cut(message: Message, part: Part) -> Bool {
  if message.text(part.end) == "," {
    return not part.is_written_as_money() and may_continue(message, part.end)
  }

  may_be_one_number(message, part.end)
    and (message.kind(part.end) is not :number(_) or runs.is_bare_number(message, part.end))
}

// Whether the part's 원 may begin a word, as in 500/40원효로, and the amount depends on that.
pub fn may_borrow_won(message: Message, part: Part, role: Role) -> Bool {
  part.says_won
    and role is not :other_sum | :other_charge
    and message.is_attached(part.end)
    and message.kind(part.end) is :unknown | :word(:filler | :counter(_))
    and part.won(role) != Part { ..part, says_won: false }.won(role)
}
