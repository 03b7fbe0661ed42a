// Tells whether the words after a 포함, a 별도 or a zero take it back.
import ./labels
import ./tokens { Message }

// Whether the 포함 or 별도 at this position is denied, or only asked about or offered, as in 포함
// 안 됨, 포함 여부 and 포함 가능.
pub fn is_inclusion_denied(message: Message, at: Int) -> Bool {
  next = message.text(labels.word_from(message, at + 1)).lower_ascii()
  next is "안" | "하지" | "시" | "시에" | "시는"
    or [
      "안되", "안된", "안됨", "안됩", "안돼", "안하", "안한", "안함", "안합", "안해", "않", "아니",
      "아닌", "아님", "있지", "되지", "되진", "하지않", "불가", "가능", "여부", "유무", "x", "?",
    ].any(start => next.starts_with(start))
}

// Whether the word for zero at this position is denied or asked about, as in 무료 아님 and 없음?.
pub fn is_zero_denied(message: Message, at: Int) -> Bool {
  next = message.text(at + 1)
  next == "안"
    or ["?", "여부", "아니", "아닌", "아님", "안됨", "안돼"].any(start => next.starts_with(start))
}
