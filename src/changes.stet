// Tells a change to the price, as in 월세 5만 할인 and 1000에 5 차감, from a price that's on offer.
import ./labels
import ./money { Role, Won }
import ./runs
import ./tokens { Message }

// The position and the text of the word after the amount that ends here, past any particles that a
// change may have, as in 5만원씩 더 할인. The last of those may run into the word.
fn word_past_particles(message: Message, end: Int) -> (Int, Str) {
  for at in end..end + 2 {
    var word = message.text(at)
    for particle in ["씩", "만큼", "만", "정도", "을", "를", "이", "가", "더"] {
      word = word.trim_prefix(particle)
    }

    if not word.is_empty() { return (at, word) }
  }

  (end + 2, message.text(end + 2))
}

// Whether a word for a change follows the amount that ends here, as in 월세 5만 할인. A place isn't
// one (월세 65 인하대), and nor is a word that's denied (월세 65 추가 비용 없음). Only a deposit or
// a rent may have a particle first, since 관리비 5만원이 추가 gives the fee itself.
pub fn has_change_word(message: Message, end: Int, role: Role) -> Bool {
  (at, word) = if role is :deposit | :lease | :rent {
    word_past_particles(message, end)
  } else {
    (end, message.text(end))
  }

  if ["올림픽", "인하대", "인하공전", "할인마트", "할인매장", "할인점", "증가로"].any(
    place => word.starts_with(place)
  ) {
    return false
  }

  next = if message.text(at + 1) is "비용" | "요금" { at + 2 } else { at + 1 }
  if message.text(next).starts_with("없") or message.text(next).starts_with("불가") { return false }
  [
    "추가", "인상", "인하", "차감", "할인", "증액", "감액", "증가", "감소", "상향", "하향", "올리",
    "올릴", "올림", "내리", "내림", "올려주", "내려", "늘리", "줄이", "낮추", "깎",
  ].any(start => word.starts_with(start))
}

// Whether the deposit and the rent in these tokens say how one moves with the other, as in 1000에 5
// 차감. Other words for a change also follow true offers, as in 2000/60 할인 가능, so before them
// the figures have to be too small for one.
pub fn is_pair(message: Message, from: Int, end: Int, deposit: Won, rent: Won) -> Bool {
  if rent == 0 or not has_change_word(message, end, :rent) { return false }
  if word_past_particles(message, end).1.starts_with("차감") { return true }
  var before = labels.word_before(message, from)
  if message.kind(before) is :word(:label(:deposit | :rent)) {
    before = labels.word_before(message, before)
  }

  deposit < 50_000_000
    and rent < 200_000
    and message.kind(before) is not :word(:alternative | :lease_with_rent)
}

// Whether the deposit in these tokens begins a change whose rent has its own label, as in
// 1000에 월세 5 차감.
fn begins_pair(message: Message, from: Int, end: Int, deposit: Won) -> Bool {
  message.text(end) is "에" | "/" | "당" | "마다"
    and message.kind(end + 1) is :word(:label(:rent) | :month)
    and runs.read_part(message, labels.word_from(message, end + 2)) is some(part)
    and part.won(:rent) is some(rent)
    and is_pair(message, from, part.end, deposit, rent)
}

// Whether the one amount in these tokens is a change.
pub fn is_single(message: Message, from: Int, end: Int, role: Role, won: Won) -> Bool {
  has_change_word(message, end, role) or (role == :deposit and begins_pair(message, from, end, won))
}
