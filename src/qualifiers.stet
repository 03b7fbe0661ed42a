// Finds what makes a figure something other than an exact sum in won, such as a bound or a rate.
import ./tokens { Message }

// Whether the 동 at this position may begin a direction, and not end a building's number.
pub fn may_begin_direction(message: Message, at: Int) -> Bool {
  message.text(at) == "동"
    and message.is_attached(at + 1)
    and ["향", "남향", "북향", "서향"].any(rest => message.text(at + 1).starts_with(rest))
}

// Whether the amount that ends here is only a bound or a guess, as in 2억 초반 and 50만원대.
pub fn is_inexact(message: Message, end: Int) -> Bool {
  word = message.text(end)
  is_open_ending =
    word is "~" | "∼" | "〜" or (word.starts_with("대") and not word.starts_with("대출"))
  (is_open_ending and message.is_attached(end))
    or word is "대" | "여" | "여원" | "부터" | "까지"
    or ["초반", "중반", "후반", "초중반", "중후반", "이하", "이상", "이내", "미만", "초과"].any(
      start => word.starts_with(start)
    )
}

pub const other_currencies: List<Text> = ["$", "usd", "달러", "불", "엔", "위안", "유로"]

// Whether the amount that ends here isn't in won.
pub fn is_foreign(message: Message, end: Int) -> Bool {
  other_currencies.any(name => message.text(end).equals_no_case_ascii(name))
}

// Whether the amount that ends here is for each of something, as in 1만원/평 and 1/n.
pub fn is_per_unit(message: Message, end: Int) -> Bool {
  message.text(end) == "/"
    and (message.kind(end + 1) is :word(:counter(_)) or message.text(end + 1) is "n" | "N")
    and message.text(end + 2) != ":"
}

pub fn has_minus_sign(message: Message, at: Int) -> Bool {
  message.text(at - 1) == "-" and message.is_attached(at) and not message.is_attached(at - 1)
}

// Whether these tokens are the name of a city that's spelled like a number, as in 이천 전세.
pub fn may_be_city(message: Message, from: Int, end: Int) -> Bool {
  end == from + 1 and message.text(from) is "이천" | "사천"
}
