// Rules out each kind of wrong answer that looks right. A message's facts are known before it's
// written, so these tests share no rule with the code that reads it.
import ./helpers { is_flagged, listing_of }
import ./spelling { Style, spell_section, with_spaces }
import ./terms {
  Count, DepositInTens, EokDigit, Rent, Terms, expect_nothing_false, is_read_in_full,
  ordinary_words, samples,
}

test "a word that's attached to an amount never changes it" {
  (text, terms) = each(samples)
  for word in ordinary_words { expect_nothing_false(text + word, terms) }
}

test "wherever an amount has spaces, it's read whole or flagged" (
  eok: EokDigit,
  tens: DepositInTens,
  rent: Rent,
  style: Style,
  bits: u8,
) {
  deposit = eok * 10_000 + tens * 10
  head = if eok == 0 { "" } else { "{eok}억" }
  held = with_spaces(head + spell_section(tens * 10, style), bits)
  paid = with_spaces(spell_section(rent, style), bits >> 4)
  for text in [
    "전세 {held}",
    "{held}만 전세",
    "{held}만원 전세",
    "{held}만/{paid}",
    "{held}만원에 {paid}만원",
    "보증금 {held} 월세 {paid}",
    "{held}만/월세 {paid}",
  ] {
    terms = Terms { deposit, rent: if text.contains("전세") { none } else { rent } }
    expect_nothing_false(text, terms)
    expect is_read_in_full(text, terms) or is_flagged(text)
  }
}

test "an area in number words with spaces is never read in part" {
  for size in 10..200 {
    text = "{with_spaces(spell_section(size, :words), 0xf)}평"
    expect listing_of(text).areas().all(area => area.in_own_unit() == "{size}평")
  }
}

test "an area isn't the rest of the price before it" {
  (price, terms) = each(samples)
  text = "{price}{each(" ", ",")}7평"
  expect is_read_in_full(text, terms) and listing_of(text).report(5).contains("면적: 7평")
}

test "no bound, estimate or foreign sum is given a monthly cost as if it were exact" {
  (price, _) = each(samples)
  for ending in [
    " 이하", " 이상", " 이내", " 미만", " 초반", " 중후반", " 대", "부터", "까지", "~", "$", " USD",
    " 달러",
  ] {
    text = price + ending
    expect is_flagged(text)
    expect listing_of(text)
      .report(5)
      .lines()
      .any(line => line.contains("월비용") and line.contains("미상"))
  }
}

test "no other monthly charge becomes a rent, however it's described" {
  charge = each("관리비", "주차", "주차비", "인터넷", "수도세", "청소비", "수수료")
  for remark in [
    "", " 별도", "는 따로", " 평균", " 약", " 가능", " 1대", " 1대당", " 사용 시", " 별도 부과",
  ] {
    for sum in [" 월 3", " 월 3만원", "(월 3만원)", ": 매월 삼만원"] {
      text = "보증금 1억 {charge}{remark}{sum}"
      expect_nothing_false(text, Terms { deposit: 10_000, fee: 3 })
    }
  }
}

test "월 is still the rent once a charge is settled" {
  charge =
    each("관리비 5", "관리비 5 별도", "관리비 5(전기 별도)", "관5 수도 포함", "관5 주차 가능,")
  expect is_read_in_full("보증금 1000 {charge} 월 30", Terms { deposit: 1000, rent: 30, fee: 5 })
}

test "a sum that isn't the regular one never becomes a term" {
  (price, terms) = each(samples)
  for word in ["미납 ", "밀린 ", "체납", "선수", "추가 ", "연 ", "연간 ", "평당 ", "1인당 "] {
    for sum in ["관리비 없음", "관리비 30", "관리비: 3만원", "월세 없음", "월세 5", "보증금 300"] {
      expect_nothing_false("{price}, {word}{sum}", terms)
    }
  }
}

test "a number between two labels never goes to the wrong one" {
  (price, terms) = each(
    ("9000 전세", Terms { deposit: 9000 }),
    ("2억5천 전세", Terms { deposit: 25_000 }),
    ("전세 9000", Terms { deposit: 9000 }),
    ("전세 2억", Terms { deposit: 20_000 }),
    ("5000/월65", Terms { deposit: 5000, rent: 65 }),
    ("300에 월세 30", Terms { deposit: 300, rent: 30 }),
  )
  for before in ["망원동 1200", "관리비 별도", "관리비(수도 포함)", "남향"] {
    for after in ["", "급매", "/3층", " 3층", " 3/5층", " 3/15 입주"] {
      expect_nothing_false("{before} {price}{after}", terms)
    }
  }
}

test "a sum for each month is never a deposit" {
  for after in ["", " 3층", " 3/5층", " 3/15 입주", " 7평", " 301호"] {
    expect_nothing_false("보증금 1000, 65만원/월{after}", Terms { deposit: 1000, rent: 65 })
  }
}

test "a pair under some other heading is never an offer" (left: Count, right: Count) {
  for heading in ["세대수", "총세대수:", "가구수", "주차대수", "주차 대수", "지번", "매물번호"] {
    expect_nothing_false("1000/65 {heading} {left}/{right}", Terms { deposit: 1000, rent: 65 })
  }
}

test "a rent that comes first never becomes the deposit" (tens: DepositInTens, rent: Rent) {
  deposit = tens * 10
  for text in [
    "월세/보증금 {rent}/{deposit}",
    "월/보 {rent}/{deposit}",
    "월세 {rent}/10 보증금 {deposit}",
  ] {
    expect_nothing_false(text, Terms { deposit, rent, fee: 10 })
  }
}

test "a pair is still an offer beside words that only look like another heading" {
  text = each(
    "원룸/월세/보증금 1000/65",
    "월세 1000/65 보증금 2000 월 60",
    "500세대 1000/65",
    "무료 주차 1000/65",
  )
  expect listing_of(text).offers[0] == :monthly(10_000_000, 650_000)
}

test "no year of this century becomes a price" {
  year = each(2001..=2049)
  for built in ["{year} 신축", "신축 {year}", "{year} 준공", "아파트 {year}"] {
    expect_nothing_false("전세 {built}, 보증금 2억", Terms { deposit: 20_000 })
    expect_nothing_false("월세 {built}, 1000/65", Terms { deposit: 1000, rent: 65 })
  }
}

test "writing 원 after 만 never changes how the rest is read" {
  price = each("1000만/65만", "전세 9000만", "월세 65만", "관리비 5만")
  for separator in ["/", " / ", " ", ", "] {
    for rest in ["5/7층", "5/7평", "3/15일", "3층", "7평", "10/15 남향"] {
      plain = listing_of(price + separator + rest)
      with_won = listing_of(price.replace("만", "만원") + separator + rest)
      expect with_won.phrases.map(phrase => phrase.meaning)
        == plain.phrases.map(phrase => phrase.meaning)
    }
  }
}

// These are clear of the years, which are flagged for another reason.
type Fives = Int where 420 <= it <= 19_999

test "digits alone are a deposit in 만원 just when they're a multiple of 5" (fives: Fives) {
  for deposit in fives * 5..fives * 5 + 5 {
    for pattern in [
      "전세 D", "전세 아파트 D", "보D 월40", "D/40", "보증금 D/40", "D에 40", "D/40/3층",
    ] {
      terms = Terms { deposit, rent: if pattern.contains("전세") { none } else { 40 } }
      for digits in ["{deposit}", deposit.with_commas()] {
        text = pattern.replace("D", digits)
        if deposit == fives * 5 {
          expect is_read_in_full(text, terms)
        } else {
          expect listing_of(text).offers is [:deposit_only(none) | :monthly(none, _)]
          expect listing_of(text).report(5).ends_with("(금액이나 단위가 분명하지 않음)")
        }
      }

      for sum in ["{deposit}만", "{deposit} 만원", "{deposit}0000", "{deposit}0000원"] {
        expect is_read_in_full(pattern.replace("D", sum), terms)
      }
    }
  }
}

test "an odd number is still read where it's no deposit" {
  text = "1000/63 관7 융자 1203 보증금 123 추가시"
  expect is_read_in_full(text, Terms { deposit: 1000, rent: 63, fee: 7 })
}

test "a flagged deposit gives its rent to no other, and leaves the fee alone" {
  expect listing_of("보증금 1203 월세 40 보증금 2000 월세 30").offers
    == [:monthly(none, 400_000), :monthly(20_000_000, 300_000)]
  expect listing_of("월세 40 보증금 1203, 보증금 2000").offers
    == [:monthly(none, 400_000), :monthly(20_000_000, none)]
  expect listing_of("보증금 1203 월세 150/10").offers == [:monthly(none, none)]
  expect listing_of("전세 1203 월세 40 보증금 2000").offers == [:deposit_only(none)]
  expect listing_of("1000/65 관5 302/301").fee == :charged(50_000)
}

type Fifties = Int where 10 <= it <= 199

test "round digits after 억 are the rest of the amount before any ordinary word" (
  fifties: Fifties,
) {
  man = fifties * 50
  for word in ordinary_words + ["역세권", "망원동", "방2", "대단지", "가능", "LH"] {
    expect is_read_in_full("전세 1억 {man} {word}", Terms { deposit: 10_000 + man })
    expect is_read_in_full("월세 65 보증금 2억 {man.with_commas()} {word}", Terms {
      deposit: 20_000 + man,
      rent: 65,
    })

    expect is_flagged("전세 1억 {man + 10} {word}")
  }
}

test "round digits after 억 are flagged before a word that makes them a year or a count" (
  fifties: Fifties,
) {
  for word in [
    "준공", "완공", "준공예정", "완공된", "세대", "세대단지", "여세대", "가구", "년", "년식",
    "년도", "년준공", "호", "호실", "번지일대", "미터거리",
  ] {
    text = "전세 1억 {fifties * 50} {word}"
    expect is_flagged(text) and listing_of(text).offers == [:deposit_only(none)]
  }
}

test "a rent that runs into a direction is flagged, whichever way the home faces" {
  before = each("월세65", "보1000월65", "월세 32.5", "1000/65 월세65")
  expected = listing_of("{before}남향").report(5)
  for direction in ["동향", "서향", "북향", "동남향", "동북향", "남동향", "동향입니다"] {
    expect listing_of(before + direction).report(5) == expected.replace("남향", direction)
  }
}

test "a true count after 월세 isn't flagged" {
  count = each("101동", "101동 남향", "101동앞", "101동301호", "2년계약", "5분거리", "3층동향")
  expect not is_flagged("월세 {count}")
}
