// Finds which utilities a listing includes, and which are charged separately.
import ./phrases { Phrase, inclusion_at, is_unknown_word, written_at }
import ./vocabulary { Inclusion, Utility }

pub data Utilities { included: List<Utility> = [], separate: List<Utility> = [] }

fn is_utility(phrase: Phrase) -> Bool { phrase.meaning is :word(:utility(_)) }

// A slash with a space before it ends a list.
fn continues_list(phrase: Phrase) -> Bool {
  phrase.meaning is :word(:utility(_) | :particle)
    or phrase.is_side_charge()
    or phrase.written is "," | "·" | "ㆍ" | "+" | "&" | "및"
    or (phrase.written == "/" and phrase.gap.is_empty())
}

// Whether something else is said of the utility at this position, as in 주차 불가 and 주차 1대.
fn has_own_remark(phrases: [Phrase], at: Int) -> Bool {
  next = if phrases.get(at + 1)?.meaning is some(:word(:particle)) { at + 2 } else { at + 1 }
  word = written_at(phrases, next)
  written_at(phrases, next + 1) == "대"
    or word is "x" | "X" | "안"
    or ["가능", "불가", "있", "없", "안됨", "협의"].any(start => word.starts_with(start))
}

fn has_price(phrases: [Phrase], at: Int) -> Bool {
  phrases.get(at + 1) is some(next) and next.is_side_charge()
}

// A list stops short of a utility with a remark of its own, and of the 수도 in 주차비 3, 수도 포함.
fn list_end(phrases: [Phrase], from: Int) -> Int {
  var end = from, is_priced = false
  while end < phrases.size and continues_list(phrases[end]) {
    if is_utility(phrases[end]) {
      if has_own_remark(phrases, end) or (is_priced and not has_price(phrases, end)) { break }
      is_priced = has_price(phrases, end)
    }

    end += 1
  }

  end
}

// What the word after a list says of it, unless that word heads a list of its own.
fn closing_word(phrases: [Phrase], end: Int) -> Inclusion? {
  if written_at(phrases, end + 1) == ":" { none } else { inclusion_at(phrases, end) }
}

// Whether this is the second word of a heading such as 포함 항목.
pub fn is_list_noun(phrases: [Phrase], at: Int) -> Bool {
  written_at(phrases, at) is "항목" | "내역" | "사항"
}

// Whether the 포함 or 별도 at this position is about what follows it, as in 포함: 수도.
pub fn heads_list(phrases: [Phrase], at: Int) -> Bool {
  if written_at(phrases, at + 1) == ":" or is_list_noun(phrases, at + 1) { return true }
  from = if written_at(phrases, at + 1) == "(" { at + 2 } else { at + 1 }
  from < phrases.size
    and is_utility(phrases[from])
    and not has_own_remark(phrases, from)
    and closing_word(phrases, list_end(phrases, from)) is none
}

// Whether the word at this position is a 별도 that's said of the fee. A fee of zero has none.
fn sets_fee_apart(phrases: [Phrase], at: Int) -> Bool {
  if inclusion_at(phrases, at) != :separate { return false }
  for before in reverse 0..at {
    phrase = phrases[before]
    if phrase.fee() is some(fee) { return fee > 0 }
    if phrase.meaning is :word(:label(:fee)) { return true }

    // The 별도 is the fee's even if its amount was flagged, as in 관리비 5~7 별도.
    is_flagged_fee = phrase.meaning is :doubt(doubt) and doubt.is_fee
    if not (phrase.is_connective() or is_flagged_fee) { break }
  }

  false
}

// Whether the bracket whose contents begin here says that they're extra, even inside a longer word.
fn bracket_says_extra(phrases: [Phrase], from: Int) -> Bool {
  var depth = 1
  for at in from..phrases.size {
    word = written_at(phrases, at)
    if inclusion_at(phrases, at) is some(inclusion) { return inclusion == :separate }

    // A 포함 that's no inclusion has been denied.
    if word == "포함" or ["별도", "미포함", "불포함", "포함안"].any(part => word.contains(part)) {
      return true
    }

    if word == "(" { depth += 1 }
    if word == ")" { depth -= 1 }
    if depth == 0 { break }
  }

  false
}

fn list_inclusion(phrases: [Phrase], from: Int, end: Int) -> Inclusion? {
  opener = written_at(phrases, from - 1)
  before = if opener is ":" | "(" { from - 2 } else { from - 1 }
  heading_at = if is_list_noun(phrases, before) { before - 1 } else { before }
  heading = inclusion_at(phrases, heading_at)
  if closing_word(phrases, end) is some(closing) {
    // In 포함: 수도, 전기 별도 there's no telling where one list ends and the next begins.
    return if opener == ":" and heading is some(other) and other != closing {
      none
    } else {
      closing
    }
  }

  // In 관리비 포함 전기세 본인 부담, the 포함 is no heading.
  if inclusion_at(phrases, from - 1) is not none and is_unknown_word(phrases, end) { return none }

  // 관리비 5 별도(수도, 인터넷) may list what the fee covers, or what's extra.
  if opener == "(" and sets_fee_apart(phrases, from - 2) and not bracket_says_extra(phrases, from) {
    return none
  }

  // In 관리비 별도 수도 관리비 포함, the list goes with the second 관리비.
  if phrases.get(end)?.meaning is some(:word(:label(:fee))) and sets_fee_apart(phrases, before) {
    return none
  }

  // 관리비 5(수도, 인터넷) lists what the fee covers.
  follows_fee = phrases.get(heading_at)?.meaning is some(:amount(:fee, _))
  if follows_fee and opener == "(" and written_at(phrases, end) == ")" {
    :included
  } else {
    heading
  }
}

pub fn read(phrases: [Phrase]) -> Utilities {
  var found = Utilities {}, at = 0
  while at < phrases.size {
    if not is_utility(phrases[at]) or has_own_remark(phrases, at) {
      at += 1
      continue
    }

    end = list_end(phrases, at)
    if list_inclusion(phrases, at, end) is some(inclusion) {
      edit list = if inclusion == :included { found.included } else { found.separate }
      for phrase in phrases[at..end] {
        if phrase.meaning is :word(:utility(utility)) { _ = list.push_unique(utility) }
      }
    }

    at = end
  }

  found
}
