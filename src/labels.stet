// Finds the label that a number belongs to, and so what the number is for.
import ./areas { Basis }
import ./money { Role }
import ./runs
import ./tokens { Message }

// Whether the token may stand between a label and its number.
fn is_filler(message: Message, at: Int) -> Bool {
  message.kind(at) is :word(:particle | :at | :filler)
    or message.text(at) is ":" | "=" | "-" | "(" | "[" | "]" | "₩"
}

// The position of the nearest token before this one that isn't filler.
pub fn word_before(message: Message, at: Int) -> Int {
  var before = at - 1
  while is_filler(message, before) { before -= 1 }
  before
}

// The position of the first token from this one on that isn't filler.
pub fn word_from(message: Message, at: Int) -> Int {
  var next = at
  while is_filler(message, next) { next += 1 }
  next
}

// Whether a word names a charge, as 주차비 and 사용료 do.
fn names_charge(message: Message, at: Int) -> Bool {
  message.kind(at) is :unknown | :word(:utility(_))
    and ["비", "료", "금", "세", "이자", "수익"].any(ending => message.text(at).ends_with(ending))
}

// What the label before the number at this position says that it's for.
pub fn label(message: Message, at: Int) -> Role? {
  before = word_before(message, at)
  if message.kind(before) is :word(:label(role)) { return role }
  if message.kind(before) is :word(:price_heading) { return :deposit }

  // 주차 1 counts cars, and TV 55 inches.
  if message.kind(before) is :word(:utility(_)) {
    is_money = names_charge(message, before) or message.text(at).contains("만")
    return if is_money { :other_charge } else { none }
  }

  if message.kind(before) is not :word(:month) or runs.ends_month(message, before) { return none }

  // 월 65 is a rent, unless the word before it names something else that's paid by the month.
  subject = word_before(message, before)
  match message.kind(subject) {
    :word(:label(:fee)) => :fee
    :word(:label(:other_sum | :other_charge) | :utility(_)) => :other_charge
    else => if names_charge(message, subject) { :other_charge } else { :rent }
  }
}

// As `label`, for a number that stands alone. A fee's label may then be further back, as in
// 관리비 별도 5 and 관리비(수도 포함) 5. But 관리비 포함 70 is a rent that includes the fee.
pub fn label_of_single(message: Message, at: Int) -> Role? {
  if label(message, at) is some(role) { return role }
  last = word_before(message, at)
  var before = last, names_utility = false
  while message.kind(before) is :word(:utility(_) | :inclusion(_))
      or message.text(before) is "," | "/" | "·" | ")" {
    if message.kind(before) is :word(:utility(_)) { names_utility = true }
    before = word_before(message, before)
  }

  if message.kind(before) is not :word(:label(:fee)) { return none }
  is_closed = message.text(last) == ")"
  match message.kind(if is_closed { last - 1 } else { last }) {
    :word(:inclusion(:included)) => if names_utility { :fee } else { :rent }
    :word(:inclusion(:separate)) if not names_utility and not is_closed => :fee
    else => none
  }
}

// Whether one of the last few words names a charge that still lacks its amount, as in 주차 1대 and
// 관리비 평균.
fn follows_open_charge(message: Message, at: Int) -> Bool {
  var before = at
  for _ in 0..4 {
    before = word_before(message, before)
    match message.kind(before) {
      :word(:label(:fee | :other_charge) | :utility(_)) => return true
      :unknown | :word(:inclusion(:separate) | :counter(_)) => {}
      :number(_) if runs.suffix(message, before + 1) is :counter(_) => {}
      else => return false
    }
  }

  false
}

// Whether the number here follows a 월 that may not stand for 월세. It may be another monthly
// charge (관리비 별도 월 5), a time on Monday (월 10:00) or a day (3 월 15).
pub fn month_is_in_doubt(message: Message, at: Int) -> Bool {
  month = word_before(message, at)
  if message.kind(month) is not :word(:month) { return false }
  is_time = message.text(at + 1) == ":" and message.kind(at + 2) is :number(_)
  is_day = runs.count_at(message, month - 1) is some(1..=12)
    and runs.count_at(message, at) is some(1..=31)
    and label_of_single(message, month - 1) is none
  is_time
    or is_day
    or label_of_single(message, month) == :fee
    or follows_open_charge(message, month)
}

// Whether the word at this position says to ask for the rent, as in 월세 문의 and 월세문의.
pub fn asks_for_rent(message: Message, at: Int) -> Bool {
  word = message.text(at)
  if word.contains("월세문의") or word.contains("월세는문의") { return true }
  word.starts_with("문의")
    and (label(message, at) == :rent or message.text(at - 1).ends_with("월세"))
}

// Whether a word makes the label before this position that of some other sum, as in 미납 관리비.
pub fn label_is_qualified(message: Message, at: Int) -> Bool {
  label_at = word_before(message, at)
  word = message.text(label_at - 1)
  message.kind(label_at) is :word(:label(:deposit | :rent | :fee))
    and word is "미납" | "밀린" | "체납" | "연체" | "선수" | "추가" | "연" | "연간" | "평당"
      | "인당" | "당"
}

// What the words after an unlabelled number say that it's for, as in 1000/월65 and 2억 전세.
pub fn label_after(message: Message, end: Int) -> Role? {
  if (message.text(end) == "/" or message.kind(end) is :word(:at))
      and message.kind(end + 1) is :word(:label(:rent) | :month)
      and message.kind(end + 2) is :number(_) {
    // 65만원/월 3층 is a sum for each month.
    is_monthly = message.kind(end - 1) is :word(:won)
      and message.kind(end + 1) is :word(:month)
      and not (message.is_attached(end + 2) or may_be_amount(message, end + 2))
    return if is_monthly { none } else { :deposit }
  }

  if message.kind(end) is not :word(:label(:lease)) { return none }
  if may_be_amount(message, word_from(message, end + 1)) { none } else { :lease }
}

// Whether a number stands here that a label before it would take, as in 전세 2억/3층.
fn may_be_amount(message: Message, at: Int) -> Bool {
  part = runs.read_part(message, at) else return false
  (part.is_round() and runs.suffix(message, part.end) is not :counter(_))
    or runs.is_bare_number(message, at)
}

// What the label before one area or two says that they measure.
pub fn bases(message: Message, at: Int, count: Int) -> List<Basis> {
  match message.kind(word_before(message, at)) {
    :word(:area_label(basis)) if count == 1 => [basis]
    :word(:area_heading(first, second)) if count == 2 => [first, second]
    else => List.filled(count, Basis.unstated)
  }
}
