// Tells whether a zero, or a word for one such as 없음, may not mean that nothing is ever paid.
import ./denials
import ./labels
import ./runs
import ./tokens { Message }

fn is_months(message: Message, at: Int) -> Bool {
  message.text(at) is "개월" | "달" | "한달" | "두달" | "첫달"
}

// Whether the zero in these tokens may only last some months, as in 3개월 관리비 없음 and
// 관리비 0원(3개월).
pub fn may_be_waiver(message: Message, from: Int, end: Int) -> Bool {
  is_months(message, labels.word_before(message, from) - 1)
    or (message.text(end) == "(" and [1, 2, 3].any(step => is_months(message, end + step)))
}

// Whether this 무료 may be about something else (무료 주차), or only last a while (3개월 관리비
// 무료).
fn may_be_perk(message: Message, at: Int) -> Bool {
  label_at = labels.word_before(message, at)
  message.kind(label_at) is not :word(:label(_))
    or message.kind(at + 1) is :word(:utility(_))
    or is_months(message, label_at - 1)
    or is_months(message, labels.word_from(message, at + 1))
    or is_months(message, labels.word_from(message, at + 1) + 1)
}

// Whether the 없음, 무료 or X at this position may not mean that its label's amount is zero.
pub fn is_in_doubt(message: Message, at: Int) -> Bool {
  is_taken_back = denials.is_zero_denied(message, at)
  match message.text(at) {
    "무료" => is_taken_back or may_be_perk(message, at)
    "x" | "X" => is_taken_back or runs.is_bare_number(message, at + 1)  // It's also a times sign.
    else => is_taken_back
  }
}
