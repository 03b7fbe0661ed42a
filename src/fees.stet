// Finds what a listing says about its maintenance fee.
//
// Each 관리비 has one `Remark`, and `is_believed` says when the rest of the message lets that
// stand. The fee is unclear if any remark doesn't, or if two amounts differ.
import ./money { Won }
import ./numerals
import ./phrases { Phrase, inclusion_at, is_unknown_word, written_at }
import ./utilities

pub type Fee =
  | unknown
  | unclear   // It's in doubt, or the message says two different things.
  | separate  // There is one, but its amount isn't given.
  | charged(Won)
  | in_rent(Won?)

// What the words after one fee label say, past its amount if it has one.
type Remark =
  | nothing
  | doubtful        // 관리비 5~7, or 관리비 포함 총 70
  | separate        // 관리비 별도
  | amount_in_rent  // 관리비 5 포함
  | in_rent         // 관리비 포함, with no amount of its own
  | lists_contents  // 관리비 포함: 수도, with no amount of its own

// The rule for 포함. It isn't believed if the fee may also be paid on top of the rent. One with no
// amount of its own may be about another offer, a total or a utility, so it isn't believed beside
// an amount elsewhere either. The other columns are about the whole message.
table is_believed(remark: Remark, has_amount: Bool, says_separate: Bool, is_on_top: Bool) -> Bool {
  :nothing or :separate | _     | _     | _     => true
  :amount_in_rent       | _     | false | false => true
  :in_rent              | false | false | false => true
  :lists_contents       | false | _     | false => true
  _                     | _     | _     | _     => false
}

// Whether a sum stands here that's the rent and the fee together. In 1000/65 관리비 포함 총 70,
// it's the 70 that includes the fee, and not the 65.
fn is_total(phrases: [Phrase], from: Int, rent_count: Int) -> Bool {
  first = phrases.get(from) else return false
  at = if first.written is "총" | "합계" | "월" { from + 1 } else { from }
  sum = phrases.get(at) else return false
  match sum.meaning {
    :amount(:rent, _) => rent_count > 1
    :amount(:other_sum, _) => true
    :text => numerals.read(sum.written) is not none
      and phrases.get(at + 1)?.meaning is not some(:word(:counter(_) | :month))
    else => false
  }
}

// Whether the 포함 at this position may be about what the fee covers, and not about the rent, as in
// 관리비 10 포함(정수기, 수도) and 관리비 10 (수도 관리비 포함).
fn may_list_contents(phrases: [Phrase], label_at: Int, at: Int) -> Bool {
  has_particle = phrases.get(label_at - 1)?.meaning is some(:word(:particle))
  subject = if has_particle { label_at - 2 } else { label_at - 1 }
  next = written_at(phrases, at + 1)
  phrases.get(subject)?.meaning is some(:word(:utility(_)))
    or next is "(" | "[" | "-" | "=" | "→"
    or (next != "총" and is_unknown_word(phrases, at + 1))
}

// Whether the rent's label at this position begins 월세에 포함 or 월세 포함.
fn says_in_rent(phrases: [Phrase], at: Int) -> Bool {
  next = if phrases.get(at + 1)?.meaning is some(:word(:at)) { at + 2 } else { at + 1 }
  phrases.get(next)?.meaning is some(:word(:inclusion(:included)))
}

// The position of what's said of the fee whose label or amount is here, as 포함 is in 관리비는 월 5
// (월세에 포함). That has to be sure, so beside connectives it only steps over the fee's own amount
// and the 월세에 of such a 포함.
fn remark_at(phrases: [Phrase], fee_at: Int) -> Int {
  require 0 <= fee_at < phrases.size
  claim fee_at < result <= phrases.size and stays_on_fee(phrases, fee_at, result)

  for at in fee_at + 1..phrases.size {
    if phrases[at].is_connective() { continue }
    match phrases[at].meaning {
      :amount(:fee, _) => {}
      :word(:label(:rent)) if says_in_rent(phrases, at) => {}
      :word(:at) if phrases[at - 1].meaning is :word(:label(:rent)) => {}
      else => return at
    }
  }

  phrases.size
}

// What the 포함 at this position says of the fee whose label is before it.
fn read_inclusion(phrases: [Phrase], label_at: Int, at: Int, rent_count: Int) -> Remark {
  // 관리비 포함 항목 is only a heading.
  if utilities.is_list_noun(phrases, at + 1) { return :nothing }
  has_own_amount = phrases[label_at..at].any(phrase => phrase.fee() is not none)
  if utilities.heads_list(phrases, at) {
    return if has_own_amount { :nothing } else { :lists_contents }
  }

  if is_total(phrases, at + 1, rent_count) { return :doubtful }
  if not has_own_amount { return :in_rent }
  if may_list_contents(phrases, label_at, at) { :doubtful } else { :amount_in_rent }
}

fn read_remark(phrases: [Phrase], label_at: Int, rent_count: Int) -> Remark {
  claim if result is :amount_in_rent | :in_rent { says_included(phrases) }

  at = remark_at(phrases, label_at)
  said = phrases.get(at) else return :nothing
  match said.meaning {
    :doubt(doubt) if doubt.is_fee => :doubtful
    :word(:inclusion(:separate)) if not utilities.heads_list(phrases, at) => :separate
    :word(:inclusion(:included)) => read_inclusion(phrases, label_at, at, rent_count)
    else => :nothing
  }
}

// Whether the words near this label give it a 별도, or a sum that wasn't read as the fee, as in
// 별도 관리비, 관리비는 월세와 별도 and 관리비 평균 5만원. A hint can only make the fee unknown, so
// this looks further than `remark_at` does, past 월세 and unknown words, but for just a few words.
fn hints_at_charge(phrases: [Phrase], label_at: Int) -> Bool {
  if inclusion_at(phrases, label_at - 1) == :separate
      and inclusion_at(phrases, remark_at(phrases, label_at)) != :included {
    return true
  }

  for at in label_at + 1..min(label_at + 5, phrases.size) {
    if phrases[at].is_connective() { continue }
    word = phrases[at].written
    match phrases[at].meaning {
      :word(:inclusion(:separate)) => return not utilities.is_list_noun(phrases, at + 1)
      :amount(:other_sum, _) => return true
      :doubt(doubt) if doubt.is_fee => return true
      _ if phrases[at].is_side_charge() => return true
      :text if word.contains("별도") or numerals.read(word) is not none => return true
      :text if is_unknown_word(phrases, at) => {}
      :word(:label(:rent)) => {}
      else => break
    }
  }

  false
}

// Whether a fee is stated anywhere with no 포함 of its own, and so may be paid on top of the rent.
fn may_be_on_top(phrases: [Phrase]) -> Bool {
  claim result or includes_each_fee(phrases)

  for at, phrase in phrases {
    if phrase.meaning is :word(:label(:fee)) and hints_at_charge(phrases, at) { return true }
    if phrase.fee() is none { continue }
    if inclusion_at(phrases, remark_at(phrases, at)) != :included { return true }
  }

  false
}

pub spec fn is_unmentioned(phrases: [Phrase]) -> Bool {
  every phrase in phrases {
    phrase.meaning is not :word(:label(:fee)) and phrase.fee() is none
  }
}

pub fn is_mentioned(phrases: [Phrase]) -> Bool {
  phrases.any(phrase => phrase.meaning is :word(:label(:fee)) or phrase.fee() is not none)
}

pub spec fn says_included(phrases: [Phrase]) -> Bool {
  any phrase in phrases { phrase.meaning is :word(:inclusion(:included)) }
}

// Whether each amount that's given for the fee has a 포함 of its own, with no other 관리비, price
// or utility between them.
pub spec fn includes_each_fee(phrases: [Phrase]) -> Bool {
  every at in 0..phrases.size {
    if phrases[at].fee() is not none { has_own_inclusion(phrases, at) }
  }
}

spec fn has_own_inclusion(phrases: [Phrase], at: Int) -> Bool {
  any later in at + 1..phrases.size {
    phrases[later].meaning is :word(:inclusion(:included)) and stays_on_fee(phrases, at, later)
  }
}

spec fn stays_on_fee(phrases: [Phrase], from: Int, to: Int) -> Bool {
  every between in from + 1..to {
    phrases[between].meaning is not (:word(:label(:fee) | :utility(_)) | :prices(_))
  }
}

pub spec fn is_only_fee(won: Won, phrases: [Phrase]) -> Bool {
  (any phrase in phrases { phrase.fee() == won })
    and (every phrase in phrases { phrase.fee() is none or phrase.fee() == won })
}

pub fn read(phrases: [Phrase]) -> Fee {
  // A fee that isn't mentioned is unknown.
  claim if is_unmentioned(phrases) { result == :unknown }

  claim if result == :unknown {
    every phrase in phrases { phrase.fee() is none }
  }

  // A fee that's charged was stated, even if it's zero, and no other amount was.
  claim if result is :charged(won) { is_only_fee(won, phrases) }

  // No fee is left out of the cost as part of the rent unless the message says 포함.
  claim if result is :in_rent(_) { says_included(phrases) }

  // A fee that was stated never drops out because 포함 is said somewhere else.
  claim if result is :in_rent(_) { includes_each_fee(phrases) }

  rent_count = phrases.count(phrase => phrase.rent() is not none)
  var amount: Won? = none, remarks = List<Remark>()
  for at, phrase in phrases {
    invariant every earlier in phrases[..at] { earlier.fee() is none or earlier.fee() == amount }
    invariant amount is none or any earlier in phrases { earlier.fee() == amount }
    invariant remarks.is_empty() or not is_unmentioned(phrases)
    invariant every remark in remarks {
      if remark is :amount_in_rent | :in_rent { says_included(phrases) }
    }

    if phrase.fee() is some(won) {
      if amount is some(earlier) and earlier != won { return :unclear }
      amount = won
    }

    if phrase.meaning is :word(:label(:fee)) {
      _ = remarks.push_unique(read_remark(phrases, at, rent_count))
    }
  }

  says_separate = remarks.has(:separate)
  is_in_rent = remarks.has(:amount_in_rent) or remarks.has(:in_rent)

  // Only a 포함 needs this search.
  is_on_top = (is_in_rent or remarks.has(:lists_contents)) and may_be_on_top(phrases)
  if not remarks.all(remark => is_believed(remark, amount is not none, says_separate, is_on_top)) {
    return :unclear
  }

  if is_in_rent { return :in_rent(amount) }
  if amount is some(won) { return :charged(won) }
  if says_separate { :separate } else { :unknown }
}

pub fn Fee.describe(self) -> Text {
  claim if self == :unknown { result == "미상" }
  claim if self is :charged(won) { result == money.show(won) }
  claim if self is :unclear | :separate { result.contains("미상") }

  match self {
    :unknown => "미상"
    :unclear => "미상 (원문 확인)"
    :separate => "별도, 금액 미상"
    :charged(won) => money.show(won)
    :in_rent(none) => "포함"
    :in_rent(some(won)) => "포함 ({money.show(won)})"
  }
}
