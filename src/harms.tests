// Rules out each kind of wrong answer that looks right. A message's facts are known before it's
// written, so these tests share no rule with the code that reads it.
import ./helpers { is_flagged, listing_of }
import ./spelling { spell_section, with_spaces }
import ./terms { Count, DepositInTens, Rent, Terms, expect_nothing_false, is_read_in_full, samples }

test "an area in number words with spaces is never read in part" {
  for size in 10..200 {
    text = "{with_spaces(spell_section(size, :words), 0xf)}평"
    expect listing_of(text).areas().all(area => area.in_own_unit() == "{size}평")
  }
}

test "an area isn't the rest of the price before it" {
  (price, terms) = each(samples)
  text = "{price}{each(" ", ",")}7평"
  expect is_read_in_full(text, terms) and listing_of(text).report(5).contains("면적: 7평")
}

test "no bound, estimate or foreign sum is given a monthly cost as if it were exact" {
  (price, _) = each(samples)
  for ending in [
    " 이하", " 이상", " 이내", " 미만", " 초반", " 중후반", " 대", "부터", "까지", "~", "$", " USD",
    " 달러",
  ] {
    text = price + ending
    expect is_flagged(text)
    expect listing_of(text)
      .report(5)
      .lines()
      .any(line => line.contains("월비용") and line.contains("미상"))
  }
}

test "a pair under some other heading is never an offer" (left: Count, right: Count) {
  for heading in ["세대수", "총세대수:", "가구수", "주차대수", "주차 대수", "지번", "매물번호"] {
    expect_nothing_false("1000/65 {heading} {left}/{right}", Terms { deposit: 1000, rent: 65 })
  }
}

test "a rent that comes first never becomes the deposit" (tens: DepositInTens, rent: Rent) {
  deposit = tens * 10
  for text in [
    "월세/보증금 {rent}/{deposit}",
    "월/보 {rent}/{deposit}",
    "월세 {rent}/10 보증금 {deposit}",
  ] {
    expect_nothing_false(text, Terms { deposit, rent, fee: 10 })
  }
}

test "a pair is still an offer beside words that only look like another heading" {
  text = each(
    "원룸/월세/보증금 1000/65",
    "월세 1000/65 보증금 2000 월 60",
    "500세대 1000/65",
    "무료 주차 1000/65",
  )
  expect listing_of(text).offers[0] == :monthly(10_000_000, 650_000)
}

test "no year of this century becomes a price" {
  year = each(2001..=2049)
  for built in ["{year} 신축", "신축 {year}", "{year} 준공", "아파트 {year}"] {
    expect_nothing_false("전세 {built}, 보증금 2억", Terms { deposit: 20_000 })
    expect_nothing_false("월세 {built}, 1000/65", Terms { deposit: 1000, rent: 65 })
  }
}

test "writing 원 after 만 never changes how the rest is read" {
  price = each("1000만/65만", "전세 9000만", "월세 65만", "관리비 5만")
  for separator in ["/", " / ", " ", ", "] {
    for rest in ["5/7층", "5/7평", "3/15일", "3층", "7평", "10/15 남향"] {
      plain = listing_of(price + separator + rest)
      with_won = listing_of(price.replace("만", "만원") + separator + rest)
      expect with_won.phrases.map(phrase => phrase.meaning)
        == plain.phrases.map(phrase => phrase.meaning)
    }
  }
}

// These are clear of the years, which are flagged for another reason.
type Fives = Int where 420 <= it <= 19_999

test "digits alone are a deposit in 만원 just when they're a multiple of 5" (fives: Fives) {
  for deposit in fives * 5..fives * 5 + 5 {
    for pattern in [
      "전세 D", "전세 아파트 D", "보D 월40", "D/40", "보증금 D/40", "D에 40", "D/40/3층",
    ] {
      terms = Terms { deposit, rent: if pattern.contains("전세") { none } else { 40 } }
      for digits in ["{deposit}", deposit.with_commas()] {
        text = pattern.replace("D", digits)
        if deposit == fives * 5 {
          expect is_read_in_full(text, terms)
        } else {
          expect listing_of(text).offers is [:deposit_only(none) | :monthly(none, _)]
          expect listing_of(text).report(5).ends_with("(금액이나 단위가 분명하지 않음)")
        }
      }

      for sum in ["{deposit}만", "{deposit} 만원", "{deposit}0000", "{deposit}0000원"] {
        expect is_read_in_full(pattern.replace("D", sum), terms)
      }
    }
  }
}

test "an odd number is still read where it's no deposit" {
  text = "1000/63 관7 융자 1203 보증금 123 추가시"
  expect is_read_in_full(text, Terms { deposit: 1000, rent: 63, fee: 7 })
}

test "a flagged deposit gives its rent to no other, and leaves the fee alone" {
  expect listing_of("보증금 1203 월세 40 보증금 2000 월세 30").offers
    == [:monthly(none, 400_000), :monthly(20_000_000, 300_000)]
  expect listing_of("월세 40 보증금 1203, 보증금 2000").offers
    == [:monthly(none, 400_000), :monthly(20_000_000, none)]
  expect listing_of("보증금 1203 월세 150/10").offers == [:monthly(none, none)]
  expect listing_of("전세 1203 월세 40 보증금 2000").offers == [:deposit_only(none)]
  expect listing_of("1000/65 관5 302/301").fee == :charged(50_000)
}

test "a rent that runs into a direction is flagged, whichever way the home faces" {
  before = each("월세65", "보1000월65", "월세 32.5", "1000/65 월세65")
  expected = listing_of("{before}남향").report(5)
  for direction in ["동향", "서향", "북향", "동남향", "동북향", "남동향", "동향입니다"] {
    expect listing_of(before + direction).report(5) == expected.replace("남향", direction)
  }
}

test "a true count after 월세 isn't flagged" {
  count = each("101동", "101동 남향", "101동앞", "101동301호", "2년계약", "5분거리", "3층동향")
  expect not is_flagged("월세 {count}")
}
