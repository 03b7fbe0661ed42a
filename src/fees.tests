import server/scenarios { CommandResult, run_command }
import ./cost
import ./helpers { fee_in, full_cost, listing_of }
import ./main { with_tool }
import ./terms { ordinary_words }

test "a fee that isn't mentioned is unknown" {
  text = each("1000/65", "전세 2억", "1000/65 수도 포함", "1000/65 주차비 3", "")
  expect fee_in(text) == :unknown
  expect listing_of(text).report(5).contains("\n  관리비: 미상")
}

test "a fee that's only asked about or described is unknown" {
  text = each(
    "관리비 문의",
    "관리비 포함 여부 문의",
    "관리비 포함 안 됨",
    "관리비 포함 X",
    "관리비에 수도 포함",
    "관리비 포함 항목: 수도",
    "관리비 포함(수도, 인터넷)",
  )
  expect fee_in("1000/65 {text}") == :unknown
}

test "a fee with an amount is charged on top of the rent" {
  text = each(
    "1000/65/5",
    "관리비 5",
    "관리비는 오만원 별도",
    "관리비 별도 5",
    "관리비 5(수도 포함)",
    "관리비 5 포함: 수도",
    "관리비(수도, 인터넷 포함) 5",
    "관리비 수도 포함 5만",
    "1000/65/5 관리비 5만원",
  )
  expect fee_in(text) == :charged(50_000)
}

test "a fee that's 별도 with no amount is separate" {
  expect fee_in(each("관리비 별도", "관리비 미포함", "관리비 별도 1000/65")) == :separate
}

test "a fee that's 포함 is part of the rent" {
  expect fee_in(each("1000/65 관리비 포함", "관리비 포함 전기 별도", "관리비 포함 70"))
    == :in_rent(none)
  expect fee_in("월세 70 (관리비 5 포함)") == :in_rent(50_000)
  expect listing_of("보증금 1000 관리비 포함 70").offers == [:monthly(10_000_000, 700_000)]
}

test "a fee that's told two ways isn't picked from them" {
  text = each(
    "관리비 5 관리비 7",
    "1000/65/5 관리비 7",
    "관리비 5~7",
    "관리비 포함, 관리비 별도",
    "1000/65 관리비 포함 70",
  )
  expect fee_in(text) == :unclear
}

test "arrears, an advance, a rate and a waiver aren't the monthly fee" {
  text = each("미납 관리비 없음", "선수관리비 30만원", "평당 관리비 1만원", "3개월 관리비 없음")
  expect fee_in("1000/65 {text}") == :unclear
}

test "a 포함 that lists what the fee covers, or gives a total, doesn't put it in the rent" {
  text = each(
    "관리비 10만원 (포함 - 수도, 인터넷)",
    "관리비 10 포함(정수기, 수도)",
    "관리비 10 (수도 인터넷 관리비 포함)",
    "관리비 5 포함 총 70만원",
  )
  expect fee_in("1000/65 {text}") == :unclear
  expect fee_in("1000/65 관리비 포함 {each("되지 않음", "불가")}") == :unknown
}

test "a fee that's said to be in the 월세 isn't added to it" {
  expect fee_in("1000/65 관리비 5만원 월세에 포함") == :in_rent(50_000)
}

test "a fee that's 별도 doesn't go into the rent, and what it covers isn't extra" {
  found = listing_of("1000/65 관리비 별도 (수도 관리비 포함)")
  expect found.fee == :unclear and found.utilities.separate.is_empty()
}

test "a fee that's in the rent counts once" {
  fee = each(
    "관포",
    "관리비 5 포함",
    "(관리비 5 포함)",
    "관리비 5만원 월세에 포함",
    "관리비 5(월세 포함)",
  )
  for rest in [
    "", ", 망원동", " 남향", " 3층", " 총 5층", " 7평", " 3/15 입주", " 주차 가능",
    " 010-1234-5678",
  ] {
    expect full_cost("1000/65 {fee}{rest}") == 650_000
  }

  for word in ordinary_words + ["안암역", "안방"] {
    expect full_cost("1000/65 {fee} {word}") is none | some(650_000)
  }
}

test "a cost that's shown as complete never leaves out a fee that's paid on top" {
  contents = each(
    "(정수기, 수도)",
    " [수도]",
    " - 수도",
    " 내용: 수도",
    " 품목: 수도",
    "된 것은 수도",
    ": 정수기",
  )
  for fee in ["관5 포함", "관리비 5만원 (포함", "관리비 5, 관리비 포함"] {
    expect full_cost("1000/65 {fee}{contents}") is none | some(700_000)
  }
}

test "a complete cost never leaves out a fee that's only in a total, or whose 포함 is taken back" {
  ending = each(
    "70",
    "총 70",
    "총 70만원",
    "월 70",
    "합계 칠십",
    "시 70",
    "되지 않음",
    "안 됨",
    "불가",
    "가능",
  )
  for fee in ["관포", "관리비 5 포함", "관리비 월세에 포함"] {
    expect full_cost("1000/65 {fee} {ending}") is none | some(700_000)
  }
}

test "a fee that's stated or 별도 is unknown, wherever else 관리비 포함 is said" {
  stated = each(
    "1000/65 관5",
    "1000/65/5",
    "1000/65 관리비 7만원(수도 포함)",
    "1000/65 관리비(수도 포함) 5",
    "1000/65 관리비 평균 5만원",
    "1000/65 관리비 5만원 추가",
    "1000/65 관리비 5~7",
    "1000/65 관별",
    "1000/65 관리비 별도(수도)",
    "1000/65 관리비 별도부과",
    "1000/65 별도 관리비 있음",
    "1000/65 관리비는 월세와 별도",
  )
  for included in [
    "관포",
    "또는 500/75 관포",
    "또는 500/75 관5 포함",
    "(수도 관리비 포함)",
    "(정수기 관리비 포함)",
    "/ 총 70만원 관리비 포함",
    "관리비는 월세에 포함",
    "관포 인터넷 무료",
    "관리비포함입니다",
  ] {
    for text in ["{stated} {included}", "{included}, {stated}", "{stated} | 남향 | {included}"] {
      found = listing_of(text)
      expect (text, found.fee) == (text, Fee.unclear)
      expect found.offers.all(offer => cost.monthly(offer, found.fee, 6)?.has_fee != true)
    }
  }
}

test "saying what the fee covers changes no cost" {
  (fee, total) =
    each(("관5", 700_000), ("관5 포함", 650_000), ("관포", 650_000), ("부가세 별도 관포", 650_000))
  for covered in [
    "인터넷 관리비에 포함",
    "관리비에 수도 포함, 전기 별도",
    "관리비 포함 항목: 수도",
    "관리비 별도 항목: 전기",
    "관리비 포함 여부 문의",
  ] {
    expect (covered, full_cost("1000/65 {fee}, {covered}")) == (covered, total)
  }
}

test "a fee that's stated isn't put in the rent by a 관리비 포함 elsewhere" with scenarios {
  with_tool(() => {
    input = """
      1000/65 관5 또는 500/75 관포
      1000/65 관리비 7만원 (인터넷 요금 관리비 포함)
      1000/65 관5 / 총 70만원 관리비 포함
      1000/65 관5 포함

      """
    output = """
      보증금 10,000,000원 월세 650,000원 관리비 50,000원 또는 보증금 5,000,000원 월세 750,000원 관리비 포함
        조건 1: 보증금 10,000,000원, 월세 650,000원
        조건 2: 보증금 5,000,000원, 월세 750,000원
        관리비: 미상 (원문 확인)
        환산 월비용 1: 700,000원 + 관리비 미상 (전환율 연 6%)
        환산 월비용 2: 775,000원 + 관리비 미상 (전환율 연 6%)

      보증금 10,000,000원 월세 650,000원 관리비 70,000원 (인터넷 요금 관리비 포함)
        조건: 보증금 10,000,000원, 월세 650,000원
        관리비: 미상 (원문 확인)
        환산 월비용: 700,000원 + 관리비 미상 (전환율 연 6%)

      보증금 10,000,000원 월세 650,000원 관리비 50,000원 / 총 700,000원 관리비 포함
        조건: 보증금 10,000,000원, 월세 650,000원
        관리비: 미상 (원문 확인)
        환산 월비용: 700,000원 + 관리비 미상 (전환율 연 6%)

      보증금 10,000,000원 월세 650,000원 관리비 50,000원 포함
        조건: 보증금 10,000,000원, 월세 650,000원
        관리비: 포함 (50,000원)
        환산 월비용: 700,000원 (전환율 연 6%)


      """
    expect run_command("--rate 6", input: input) == CommandResult { stdout: output }
  })
}

test "the heading 관리비 포함 항목 leaves the fee charged, and a waiver leaves it unknown"
    with scenarios {
  with_tool(() => {
    input = """
      1000/65 관리비 5만원 (관리비 포함 항목: 수도, 인터넷)
      1000/65 관5(수도 포함) 전기, 가스 별도
      1000/65 관별
      1000/65 3개월 관리비 무료

      """
    output = """
      보증금 10,000,000원 월세 650,000원 관리비 50,000원 (관리비 포함 항목: 수도, 인터넷)
        조건: 보증금 10,000,000원, 월세 650,000원
        관리비: 50,000원
        포함 항목: 수도, 인터넷
        환산 월비용: 750,000원 (전환율 연 6%)

      보증금 10,000,000원 월세 650,000원 관리비 50,000원(수도 포함) 전기, 가스 별도
        조건: 보증금 10,000,000원, 월세 650,000원
        관리비: 50,000원
        포함 항목: 수도
        별도 항목: 전기, 가스
        환산 월비용: 750,000원 (전환율 연 6%)

      보증금 10,000,000원 월세 650,000원 관리비 별도
        조건: 보증금 10,000,000원, 월세 650,000원
        관리비: 별도, 금액 미상
        환산 월비용: 700,000원 + 관리비 미상 (전환율 연 6%)

      보증금 10,000,000원 월세 650,000원 3개월 관리비 무료[확인]
        조건: 보증금 10,000,000원, 월세 650,000원
        관리비: 미상 (원문 확인)
        환산 월비용: 700,000원 + 관리비 미상 (전환율 연 6%)
        확인: 무료 (금액이나 단위가 분명하지 않음)


      """
    expect run_command("--rate 6", input: input) == CommandResult { stdout: output }
  })
}
