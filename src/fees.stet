// Finds what a listing says about its maintenance fee.
import ./money { Won }
import ./phrases { Phrase }
import ./utilities
import ./vocabulary { Inclusion }

pub type Fee =
  | unknown
  | unclear   // It's in doubt, or the message says two different things.
  | separate  // There is one, but its amount isn't given.
  | charged(Won)
  | in_rent(Won?)

// What the words after one fee label say, past its amount if it has one.
type Remark = nothing | doubtful | says(Inclusion)

fn remark(phrases: [Phrase], label_at: Int, rent_count: Int) -> Remark {
  for at in label_at + 1..phrases.size {
    match phrases[at].meaning {
      :word(:particle | :filler | :month) | :amount(:fee, _) => {}
      :text if phrases[at].written is ":" | "(" => {}
      :doubt(:amount | :range) => return :doubtful
      :word(:inclusion(:separate)) if not utilities.heads_list(phrases, at) =>
        return :says(:separate)
      :word(:inclusion(:included)) if not utilities.heads_list(phrases, at) => {
        // In 1000/65 관리비 포함 70, it's the 70 that includes the fee, and not the 65.
        is_total = phrases.get(at + 1)?.meaning is some(:amount(:rent, _)) and rent_count > 1
        return if is_total { :doubtful } else { :says(:included) }
      }
      else => break
    }
  }

  :nothing
}

pub spec fn is_unmentioned(phrases: [Phrase]) -> Bool {
  every phrase in phrases {
    phrase.meaning is not :word(:label(:fee)) and phrase.fee() is none
  }
}

pub spec fn is_only_fee(won: Won, phrases: [Phrase]) -> Bool {
  (any phrase in phrases { phrase.fee() == won })
    and (every phrase in phrases { phrase.fee() is none or phrase.fee() == won })
}

pub fn read(phrases: [Phrase]) -> Fee {
  // A fee that isn't mentioned is unknown.
  claim if is_unmentioned(phrases) { result == :unknown }

  claim if result == :unknown {
    every phrase in phrases { phrase.fee() is none }
  }

  // A fee that's charged was stated, even if it's zero, and no other amount was.
  claim if result is :charged(won) { is_only_fee(won, phrases) }

  rent_count = phrases.count(phrase => phrase.rent() is not none)
  var amount: Won? = none, inclusion: Inclusion? = none
  for at, phrase in phrases {
    invariant every earlier in phrases[..at] { earlier.fee() is none or earlier.fee() == amount }

    if phrase.fee() is some(won) {
      if amount is some(earlier) and earlier != won { return :unclear }
      amount = won
    }

    if phrase.meaning is not :word(:label(:fee)) { continue }
    match remark(phrases, at, rent_count) {
      :nothing => {}
      :doubtful => return :unclear
      :says(said) => {
        if inclusion is some(earlier) and earlier != said { return :unclear }
        inclusion = said
      }
    }
  }

  match (inclusion, amount) {
    (some(:included), _) => :in_rent(amount)
    (_, some(won)) => :charged(won)
    (some(:separate), none) => :separate
    (none, none) => :unknown
  }
}

pub fn Fee.describe(self) -> Text {
  claim if self == :unknown { result == "미상" }
  claim if self is :charged(won) { result == money.show(won) }
  claim if self is :unclear | :separate { result.contains("미상") }

  match self {
    :unknown => "미상"
    :unclear => "미상 (원문 확인)"
    :separate => "별도, 금액 미상"
    :charged(won) => money.show(won)
    :in_rent(none) => "포함"
    :in_rent(some(won)) => "포함 ({money.show(won)})"
  }
}
