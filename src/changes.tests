import server/scenarios { CommandResult, run_command }
import ./fees { Fee }
import ./helpers { full_cost, is_flagged, lease_of_2_eok, listing_of, monthly, offers_in, roles }
import ./main { with_tool }
import ./offers { Offer }
import ./terms { Terms, expect_nothing_false, is_read_in_full, samples }

test "a discount is read as a change to the rent, and as no other amount" {
  text = "1000/65 월세 5만 할인"
  expect listing_of(text).phrases.any(phrase => phrase.meaning == :change(:single(:rent, 50_000)))
  expect roles(text) == []
}

test "a change to a price is never a term" {
  change =
    each("할인", "할인 가능", "할인행사", "인하", "인상 예정", "올림", "추가시", "추가 융자 없음")
  for label in ["보증금 100", "월세 5", "관리비 2"] {
    expect is_read_in_full("1000/65 {label} {change}", Terms { deposit: 1000, rent: 65 })
  }
}

// Beside 1000/65 관5, the change leaves just that offer and that fee.
fn expect_no_second_offer(change: Str) {
  for text in ["1000/65 관5 ({change})", "({change}) 보증금 1000 월세 65 관5"] {
    found = listing_of(text)
    expect (text, found.offers, found.fee)
      == (text, [Offer.monthly(10_000_000, 650_000)], Fee.charged(50_000))
  }
}

test "what the rent changes by for more or less deposit is no offer, whatever its endings" {
  (held, paid) = each(
    ("1000", "5"),
    ("2000만원", "10만원"),
    ("1000만원을", "5만원이"),
    ("천만원씩", "오만원씩"),
    ("1억을", "50만원을"),
    ("500만원만", "3만원만큼"),
    ("1000만원 더", "5만원 정도"),
    ("1000만원씩을", "5만원씩 더"),
  )
  for cause in [
    "올리면", "증가시", "추가 시", "늘리면", "낮추면", "줄이면", "상향시", "올려주시면",
  ] {
    for effect in [
      "인하됩니다", "감소", "할인", "차감 가능", "증가", "하향", "내려갑니다", "깎아드립니다",
    ] {
      expect_no_second_offer("보증금 {held} {cause} 월세 {paid} {effect}")
    }
  }

  expect_no_second_offer("보증금 1000만원을올리면 월세 5만원이인하됩니다")
}

test "a change to the price is no offer when it's written like a pair" {
  pattern = each(
    "D에 R",
    "D/R",
    "보증금 D에 R",
    "D만원에 R만원씩",
    "D에 월세 R",
    "보증금 D에 월 R만원이",
    "보증금 D만원당 월세 R",
    "보증금 D만원마다 월세 R",
  )
  for (deposit, rent) in [("100", "1"), ("500", "3"), ("1000", "5"), ("3000", "15")] {
    for effect in ["차감", "인하", "할인 가능", "감소합니다"] {
      expect_no_second_offer("{pattern.replace("D", deposit).replace("R", rent)} {effect}")
    }
  }

  expect_no_second_offer("{pattern.replace("D", "5000").replace("R", "25")} 차감")
}

test "a true second offer stays, even before a word for a change" {
  (second, deposit, rent) = each(
    ("(보증금 2000으로 올리면 월세 60)", 2000, 60),
    ("(보증금 2000으로 올리면 월세 60으로 인하)", 2000, 60),
    ("또는 2000/60 할인 가능", 2000, 60),
    ("또는 3000/15 할인 가능", 3000, 15),
    ("2000에 60 할인 가능", 2000, 60),
    ("500/30 인상 예정", 500, 30),
    ("1억/10 할인 가능", 10_000, 10),
    ("보증금 2000 월세 60 증가로 근처", 2000, 60),
  )
  expect listing_of("1000/65 관5 {second}").offers
    == [:monthly(10_000_000, 650_000), :monthly(Won(deposit * 10_000), Won(rent * 10_000))]
}

test "a change to the price is no offer, but a true second offer is" with scenarios {
  with_tool(() => {
    input = """
      1000/65 관5 (보증금 1000만원을 올리면 월세 5만원이 인하됩니다)
      1000/65 관5 (보증금 1000 증가시 월세 5 감소)
      1000/65 관5 (보증금 1000만원씩 올리면 월세 5만원씩 할인)
      1000/65 관5 (보증금 2000으로 올리면 월세 60)
      1000/65 관5 또는 2000/60 할인 가능

      """
    output = """
      보증금 10,000,000원 월세 650,000원 관리비 50,000원 (보증금 10,000,000원을 올리면 월세 50,000원이 인하됩니다)
        조건: 보증금 10,000,000원, 월세 650,000원
        관리비: 50,000원
        환산 월비용: 750,000원 (전환율 연 6%)

      보증금 10,000,000원 월세 650,000원 관리비 50,000원 (보증금 10,000,000원 증가시 월세 50,000원 감소)
        조건: 보증금 10,000,000원, 월세 650,000원
        관리비: 50,000원
        환산 월비용: 750,000원 (전환율 연 6%)

      보증금 10,000,000원 월세 650,000원 관리비 50,000원 (보증금 10,000,000원씩 올리면 월세 50,000원씩 할인)
        조건: 보증금 10,000,000원, 월세 650,000원
        관리비: 50,000원
        환산 월비용: 750,000원 (전환율 연 6%)

      보증금 10,000,000원 월세 650,000원 관리비 50,000원 (보증금 20,000,000원으로 올리면 월세 600,000원)
        조건 1: 보증금 10,000,000원, 월세 650,000원
        조건 2: 보증금 20,000,000원, 월세 600,000원
        관리비: 50,000원
        환산 월비용 1: 750,000원 (전환율 연 6%)
        환산 월비용 2: 750,000원 (전환율 연 6%)

      보증금 10,000,000원 월세 650,000원 관리비 50,000원 또는 보증금 20,000,000원 월세 600,000원 할인 가능
        조건 1: 보증금 10,000,000원, 월세 650,000원
        조건 2: 보증금 20,000,000원, 월세 600,000원
        관리비: 50,000원
        환산 월비용 1: 750,000원 (전환율 연 6%)
        환산 월비용 2: 750,000원 (전환율 연 6%)


      """
    expect run_command("--rate 6", input: input) == CommandResult { stdout: output }
  })
}

test "a place's name isn't a change to the price before it" {
  expect offers_in("전세 2억 올림픽공원") == [lease_of_2_eok]
  expect offers_in("보증금 1000 월세 65 {each("인하대 근처", "추가비용 없음")}")
    == [monthly(1000, 65)]
}

test "a remark that changes no price leaves every price in the terms" {
  remark = each(
    "올림픽공원",
    "올림픽대로",
    "인하대",
    "인하공전",
    "할인마트 근처",
    "추가비용 없음",
    "추가 요금 없어요",
    "인상 없음",
    "할인 불가",
  )
  for (price, terms) in samples {
    expect_nothing_false("{price} {remark}", terms)
    expect is_read_in_full("{price} {remark}", terms) or is_flagged("{price} {remark}")
  }
}

test "a fee that's said to be added is still charged" {
  expect full_cost("1000/65 관리비 5만원{each("이", "을", "씩", " 정도")} 추가됩니다") == 700_000
}

test "a change to the rent is flagged just when the message has no other rent" {
  change = each("할인", "할인 가능", "인하", "인상 예정", "올림", "차감", "추가시")
  for label in ["월세", "월세는", "월", "임대료:"] {
    for amount in ["65", "65만원", "육십오"] {
      changed = "관5 {label} {amount} {change}"
      for rest in ["보증금 1000", "전세 2억", "주차비 3", "월세 5 할인"] {
        found = listing_of("{changed}, {rest}")
        expect found.report(5).contains("확인: {amount} (금액이나 단위가 분명하지 않음)")
        expect found.fee == :charged(50_000)
      }

      for price in ["1000/70", "보증금 1000 월세 70"] {
        for text in ["{price} {changed}", "{changed}, {price}"] {
          expect is_read_in_full(text, Terms { deposit: 1000, rent: 70, fee: 5 })
        }
      }
    }
  }

  expect not is_flagged("보증금 100 {change}, 관리비 2 {change}, 주차비 월 1 {change}")
}

test "a change that's written like a pair is flagged if the message has no other rent" {
  text = "{each("", "보증금 1000 월세 문의", "1000/60~65")} (1000에 5 차감)"
  expect listing_of(text).report(5).contains("확인: 1000에 5 (") and full_cost(text) is none
}

test "a rent that's left out of the terms is flagged" with scenarios {
  with_tool(() => {
    input = """
      보증금 1000 월세 65 할인 가능
      보증금1000 월세65동향
      1000/65 월세 5만 할인 가능

      """
    output = """
      보증금 10,000,000원 월세 65[확인] 할인 가능
        조건: 보증금 10,000,000원, 월세 미상
        관리비: 미상
        환산 월비용: 미상
        확인: 65 (금액이나 단위가 분명하지 않음)

      보증금 10,000,000원 월세 65[확인]동향
        조건: 보증금 10,000,000원, 월세 미상
        관리비: 미상
        환산 월비용: 미상
        확인: 65 (금액이나 단위가 분명하지 않음)

      보증금 10,000,000원 월세 650,000원 월세 50,000원 할인 가능
        조건: 보증금 10,000,000원, 월세 650,000원
        관리비: 미상
        환산 월비용: 691,667원 + 관리비 미상 (전환율 연 5%)


      """
    expect run_command("--rate 5", input: input) == CommandResult { stdout: output }
  })
}

test "a lone change is flagged, and neither a fee nor parking is a change" with scenarios {
  with_tool(() => {
    input = """
      300/15 할인 가능
      1000/65 관5 (보증금 1000에 월세 5 차감)
      1000/65 관리비 5만원이 추가됩니다
      보증금 1000 주차비 월 3만원

      """
    output = """
      300/15[확인] 할인 가능
        조건: 보증금 미상, 월세 미상
        관리비: 미상
        환산 월비용: 미상
        확인: 300/15 (금액이나 단위가 분명하지 않음)

      보증금 10,000,000원 월세 650,000원 관리비 50,000원 (보증금 10,000,000원에 월세 50,000원 차감)
        조건: 보증금 10,000,000원, 월세 650,000원
        관리비: 50,000원
        환산 월비용: 750,000원 (전환율 연 6%)

      보증금 10,000,000원 월세 650,000원 관리비 50,000원이 추가됩니다
        조건: 보증금 10,000,000원, 월세 650,000원
        관리비: 50,000원
        환산 월비용: 750,000원 (전환율 연 6%)

      보증금 10,000,000원 주차비 월 30,000원
        조건: 보증금 10,000,000원, 월세 미상
        관리비: 미상
        환산 월비용: 미상


      """
    expect run_command("--rate 6", input: input) == CommandResult { stdout: output }
  })
}
