import server/scenarios { CommandResult, run_command }
import ./helpers { expect_flagged, is_flagged, listing_of, rewritten }
import ./main { with_tool }
import ./terms { Terms, expect_nothing_false, is_read_in_full }

test "an amount that isn't clear is flagged" {
  expect rewritten("전세 2.5") == "전세 2.5[확인]"
  expect rewritten("전세 2억 5") == "전세 2억[확인] 5"
  expect rewritten("보증금 10,00") == "보증금 10[확인],00"
  expect rewritten("월세 650.000") == "월세 650.000[확인]"
  expect rewritten("월세 500달러") == "월세 500[확인]달러"
  expect rewritten("월세 60~65") == "월세 60~65[확인]"
  expect rewritten("1000/60~65") == "1000/60~65[확인]"
}

test "numbers that aren't money come through as they were" {
  text = each(
    "천호동 123-4 301호 도보 5분",
    "전세 010-1234-5678",
    "월세 2년 계약, 전세 3월 15일 입주",
    "월세 2~3층 이천 백화점 만 19세",
    "2027.3.15 오후 3:30 조회 1만",
    "https://a.example/1000/65",
  )
  expect rewritten(text) == text
}

test "a count isn't an amount, even with a space before its counter" {
  (before, count, after) =
    each(("월세 ", "2", " 년 계약"), ("관리비 ", "3", " 개월 무료"), ("", "1000/65/2", " 룸"))
  expect_flagged(before, count, after)
}

test "the year that a home was built isn't its price" {
  (before, amount, after) = each(("전세 ", "2024", " 신축"), ("월세 신축 ", "2024", ""))
  expect_flagged(before, amount, after)
}

test "no year of this century becomes a price" {
  year = each(2001..=2049)
  for built in ["{year} 신축", "신축 {year}", "{year} 준공", "아파트 {year}"] {
    expect_nothing_false("전세 {built}, 보증금 2억", Terms { deposit: 20_000 })
    expect_nothing_false("월세 {built}, 1000/65", Terms { deposit: 1000, rent: 65 })
  }
}

test "a city that's spelled like a number isn't taken for a price" {
  expect rewritten("이천 전세") == "이천[확인] 전세"
  expect rewritten("사천 전세") == "사천[확인] 전세"
  expect rewritten("전세 이천") == "전세 20,000,000원"
  expect rewritten("이천만 전세") == "20,000,000원 전세"
}

test "a rent that runs into a direction is flagged, whichever way the home faces" {
  before = each("월세65", "보1000월65", "월세 32.5", "1000/65 월세65")
  expected = listing_of("{before}남향").report(5)
  for direction in ["동향", "서향", "북향", "동남향", "동북향", "남동향", "동향입니다"] {
    expect listing_of(before + direction).report(5) == expected.replace("남향", direction)
  }
}

test "a true count after 월세 isn't flagged" {
  count = each("101동", "101동 남향", "101동앞", "101동301호", "2년계약", "5분거리", "3층동향")
  expect not is_flagged("월세 {count}")
}

// These are clear of the years, which are flagged for another reason.
type Fives = Int where 420 <= it <= 19_999

test "digits alone are a deposit in 만원 just when they're a multiple of 5" (fives: Fives) {
  for deposit in fives * 5..fives * 5 + 5 {
    for pattern in [
      "전세 D", "전세 아파트 D", "보D 월40", "D/40", "보증금 D/40", "D에 40", "D/40/3층",
    ] {
      terms = Terms { deposit, rent: if pattern.contains("전세") { none } else { 40 } }
      for digits in ["{deposit}", deposit.with_commas()] {
        text = pattern.replace("D", digits)
        if deposit == fives * 5 {
          expect is_read_in_full(text, terms)
        } else {
          expect listing_of(text).offers is [:deposit_only(none) | :monthly(none, _)]
          expect listing_of(text).report(5).ends_with("(금액이나 단위가 분명하지 않음)")
        }
      }

      for sum in ["{deposit}만", "{deposit} 만원", "{deposit}0000", "{deposit}0000원"] {
        expect is_read_in_full(pattern.replace("D", sum), terms)
      }
    }
  }
}

test "an odd number is still read where it's no deposit" {
  text = "1000/63 관7 융자 1203 보증금 123 추가시"
  expect is_read_in_full(text, Terms { deposit: 1000, rent: 63, fee: 7 })
}

test "a flagged deposit gives its rent to no other, and leaves the fee alone" {
  expect listing_of("보증금 1203 월세 40 보증금 2000 월세 30").offers
    == [:monthly(none, 400_000), :monthly(20_000_000, 300_000)]
  expect listing_of("월세 40 보증금 1203, 보증금 2000").offers
    == [:monthly(none, 400_000), :monthly(20_000_000, none)]
  expect listing_of("보증금 1203 월세 150/10").offers == [:monthly(none, none)]
  expect listing_of("전세 1203 월세 40 보증금 2000").offers == [:deposit_only(none)]
  expect listing_of("1000/65 관5 302/301").fee == :charged(50_000)
}

test "a room's or a lot's number isn't a deposit" with scenarios {
  with_tool(() => {
    input = """
      전세 아파트 1203
      망원동 123/45
      525/40
      보증금 1203만 월세 40

      """
    output = """
      전세 아파트 1203[확인]
        조건: 전세 보증금 미상
        관리비: 미상
        환산 월비용: 미상
        확인: 1203 (금액이나 단위가 분명하지 않음)

      망원동 123/45[확인]
        조건: 보증금 미상, 월세 미상
        관리비: 미상
        환산 월비용: 미상
        확인: 123/45 (금액이나 단위가 분명하지 않음)

      보증금 5,250,000원 월세 400,000원
        조건: 보증금 5,250,000원, 월세 400,000원
        관리비: 미상
        환산 월비용: 421,875원 + 관리비 미상 (전환율 연 5%)

      보증금 12,030,000원 월세 400,000원
        조건: 보증금 12,030,000원, 월세 400,000원
        관리비: 미상
        환산 월비용: 450,125원 + 관리비 미상 (전환율 연 5%)


      """
    expect run_command("--rate 5", input: input) == CommandResult { stdout: output }
  })
}

test "what only looks like an amount, a rent or a fee isn't printed as one" with scenarios {
  with_tool(() => {
    input = "전세 2억 1500 세대\n전세 10억 300/244\n1000/65 관리비 무관 10/15 김보관 010 1234 5600"
    expect run_command("-r 6", input: input).stdout == """
      전세 2억 1500[확인] 세대
        조건: 전세 보증금 미상
        관리비: 미상
        환산 월비용: 미상
        확인: 2억 1500 (금액이나 단위가 분명하지 않음)

      전세 1,000,000,000원 300/244[확인]
        조건: 전세 보증금 1,000,000,000원
        관리비: 미상
        환산 월비용: 5,000,000원 + 관리비 미상 (전환율 연 6%)
        확인: 300/244 (금액이나 단위가 분명하지 않음)

      보증금 10,000,000원 월세 650,000원 관리비 무관 10/15[확인] 김보관 010 1234 5600
        조건: 보증금 10,000,000원, 월세 650,000원
        관리비: 미상
        환산 월비용: 700,000원 + 관리비 미상 (전환율 연 6%)
        확인: 10/15 (가격인지 층이나 날짜인지 알 수 없음)


      """
  })
}
