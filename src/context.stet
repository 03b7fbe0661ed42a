// What the words beside a number say about it.
import ./money { Role }
import ./runs
import ./tokens { Message }

// Whether the token may stand between a label and its number.
fn is_filler(message: Message, at: Int) -> Bool {
  message.kind(at) is :word(:particle | :at | :filler)
    or message.text(at) is ":" | "=" | "-" | "(" | "[" | "]" | "₩"
}

// The position of the nearest token before this one that isn't filler.
pub fn word_before(message: Message, at: Int) -> Int {
  var before = at - 1
  while is_filler(message, before) { before -= 1 }
  before
}

// Whether an unknown word names a charge, as 경비비 and 사용료 do.
fn names_charge(message: Message, at: Int) -> Bool {
  message.kind(at) is :unknown
    and ["비", "료", "금", "세", "이자", "수익"].any(ending => message.text(at).ends_with(ending))
}

// What the label before the number at this position says that it's for.
pub fn label(message: Message, at: Int) -> Role? {
  before = word_before(message, at)
  if message.kind(before) is :word(:label(role)) { return role }
  if message.kind(before) is not :word(:month) or runs.ends_month(message, before) { return none }

  // 월 65 is a rent, unless the word before it names something else that's paid by the month.
  subject = word_before(message, before)
  match message.kind(subject) {
    :word(:label(:fee)) => :fee
    :word(:label(:other_sum | :other_charge)) => :other_charge
    else => if names_charge(message, subject) { :other_charge } else { :rent }
  }
}

// What the words after an unlabelled number say that it's for, as in 1000/월65 and 2억 전세.
pub fn label_after(message: Message, end: Int) -> Role? {
  if (message.text(end) == "/" or message.kind(end) is :word(:at))
      and message.kind(end + 1) is :word(:label(:rent) | :month)
      and message.kind(end + 2) is :number(_) {
    return :deposit
  }

  if message.kind(end) is not :word(:label(:lease)) { return none }
  var next = end + 1
  while is_filler(message, next) { next += 1 }
  if is_bare_number(message, next) { none } else { :lease }
}

// Whether a number stands here with nothing after it to say what it counts.
pub fn is_bare_number(message: Message, at: Int) -> Bool {
  run = runs.read(message, at) else return false
  run.parts.size == 1 and runs.suffix(message, run.end()) == :nothing
}

// Whether the amount that ends here is a change to a price, as in 월세 5만 할인.
pub fn is_adjustment(message: Message, end: Int) -> Bool {
  [
    "추가", "인상", "인하", "차감", "할인", "증액", "감액", "올리", "올릴", "올림", "내리", "내림",
  ].any(start => message.text(end).starts_with(start))
}
