// Helps to rule out wrong answers that look right. A message's terms are known before it's written,
// so these checks share no rule with the code that reads it.
import ./helpers { is_flagged, listing_of }

// Ranges for generated figures. Money is in 만원, unless the name gives its unit.
pub type EokDigit = Int where 0 <= it <= 9
pub type DepositInTens = Int where 50 <= it <= 999
pub type Rent = Int where 13 <= it <= 299
pub type Count = Int where 1 <= it <= 9999

// In 만원. A 전세 has no rent, and a fee that isn't mentioned is none.
pub data Terms { deposit: Int, rent: Int? = none, fee: Int? = none }

// Each one ends in an amount.
pub const samples: List<(Text, Terms)> = [
  ("1000/65", Terms { deposit: 1000, rent: 65 }),
  ("1000에 65만", Terms { deposit: 1000, rent: 65 }),
  ("1000/65만원", Terms { deposit: 1000, rent: 65 }),
  ("1000/65/5", Terms { deposit: 1000, rent: 65, fee: 5 }),
  ("1000/65 관리비 5만원", Terms { deposit: 1000, rent: 65, fee: 5 }),
  ("보1000 월65", Terms { deposit: 1000, rent: 65 }),
  ("월세 65 보증금 3천 5백", Terms { deposit: 3500, rent: 65 }),
  ("전세 9000", Terms { deposit: 9000 }),
  ("전세 2억", Terms { deposit: 20_000 }),
  ("전세 2억 5천", Terms { deposit: 25_000 }),
  ("전세 2억 오천", Terms { deposit: 25_000 }),
  ("전세 2억 5000", Terms { deposit: 25_000 }),
]

// These begin with syllables that are also number words, counters, 원 or particles.
pub const ordinary_words: List<Text> = [
  "원룸임대", "원투룸", "원효로", "원상복구", "대출가능", "대로변", "주차불가", "주인거주", "동향",
  "세탁기", "개별난방", "시청역", "실입주", "인근", "호수공원", "분리형", "회기역", "번화가",
  "일산", "이대역", "삼성역", "사당", "오목교", "오이도", "구로", "남향", "급매", "가락동",
  "도봉구",
]

fn is_unknown_or(won: Int?, man: Int?) -> Bool { won is none or won == man.map(n => n * 10_000) }

// Whether each amount that's reported is the true one. Some may be unknown.
fn says_nothing_false(text: Str, terms: Terms) -> Bool {
  found = listing_of(text)
  fee_is_true = match found.fee {
    :charged(won) => is_unknown_or(won, terms.fee)
    :in_rent(_) => false
    :unknown | :unclear | :separate => true
  }

  fee_is_true and found.offers.all(offer => match offer {
    :deposit_only(deposit) => terms.rent is none and is_unknown_or(deposit, terms.deposit)
    :monthly(deposit, rent) =>
      is_unknown_or(deposit, terms.deposit) and is_unknown_or(rent, terms.rent)
  })
}

// A failure shows the text.
pub fn expect_nothing_false(text: Str, terms: Terms) {
  misread = if says_nothing_false(text, terms) { "" } else { text }
  expect misread == ""
}

// Whether all of the terms are reported, and nothing is flagged.
pub fn is_read_in_full(text: Str, terms: Terms) -> Bool {
  found = listing_of(text)
  says_nothing_false(text, terms)
    and found.offers is [:deposit_only(some(_)) | :monthly(some(_), some(_))]
    and (terms.fee is none or found.fee is :charged(_))
    and not is_flagged(text)
}
