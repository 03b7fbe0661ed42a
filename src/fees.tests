import ./helpers { expect_flagged, fee_in, listing_of, rewritten }

test "a fee that isn't mentioned is unknown" {
  text = each("1000/65", "전세 2억", "1000/65 수도 포함", "1000/65 주차비 3", "")
  expect fee_in(text) == :unknown
  expect listing_of(text).report(5).contains("\n  관리비: 미상")
}

test "a fee that's only asked about or described is unknown" {
  text = each(
    "관리비 문의",
    "관리비 포함 여부 문의",
    "관리비 포함 안 됨",
    "관리비 포함 X",
    "관리비에 수도 포함",
    "관리비 포함 항목: 수도",
    "관리비 포함(수도, 인터넷)",
  )
  expect fee_in("1000/65 {text}") == :unknown
}

test "a fee with an amount is charged on top of the rent" {
  text = each(
    "1000/65/5",
    "관리비 5",
    "관리비는 오만원 별도",
    "관리비 별도 5",
    "관리비 5(수도 포함)",
    "관리비 5 포함: 수도",
    "관리비(수도, 인터넷 포함) 5",
    "관리비 수도 포함 5만",
    "1000/65/5 관리비 5만원",
  )
  expect fee_in(text) == :charged(50_000)
}

test "a fee that's given as none is zero" {
  expect fee_in(each("관리비 없음", "관리비는 따로 없어요", "관리비 X", "관리비 0")) == :charged(0)
}

test "a fee that's 별도 with no amount is separate" {
  expect fee_in(each("관리비 별도", "관리비 미포함", "관리비 별도 1000/65")) == :separate
}

test "a fee that's 포함 is part of the rent" {
  expect fee_in(each("1000/65 관리비 포함", "관리비 포함 전기 별도", "관리비 포함 70"))
    == :in_rent(none)
  expect fee_in("월세 70 (관리비 5 포함)") == :in_rent(50_000)
  expect listing_of("보증금 1000 관리비 포함 70").offers == [:monthly(10_000_000, 700_000)]
}

test "a fee that's told two ways isn't picked from them" {
  text = each(
    "관리비 5 관리비 7",
    "1000/65/5 관리비 7",
    "관리비 5~7",
    "관리비 포함, 관리비 별도",
    "1000/65 관리비 포함 70",
  )
  expect fee_in(text) == :unclear
}

test "a word that begins with 무 or X isn't a zero" {
  label = each("관리비", "보증금", "월세")
  text = "{label} {each("무관", "무선 인터넷", "무융자", "무도", "xx")}"
  expect rewritten(text) == text
  expect fee_in("1000/65 {text}") == :unknown
  expect listing_of(text).offers == [:monthly(none, none)]
}

test "a zero that may not be meant is flagged, and isn't the fee" {
  (before, zero, after) = each(
    ("관리비 ", "없음", "?"),
    ("관리비 ", "무료", " 아님"),
    ("관리비 ", "무료", " 주차"),
    ("관리비 ", "무료", "(3개월)"),
    ("관리비 ", "무료", " 첫달"),
    ("3개월 관리비 ", "무료", ""),
    ("한 달 관리비 ", "무료", ""),
    ("관리비 별도 ", "무료", " 세탁"),
    ("관리비(수도 포함) ", "무료", " 세탁"),
    ("관리비 ", "x", " 2"),
    ("관리비 ", "00", ""),
  )
  expect_flagged(before, zero, after)
  expect fee_in(before + zero + after) is :unknown | :unclear | :separate
}

test "a zero that's meant is still read" {
  text = each(
    "관리비 무",
    "관리비무",
    "관리비 무료입니다",
    "관리비 없음 안암역",
    "관리비 X 1000/65",
    "계약 2년 관리비 없음",
  )
  expect fee_in(text) == :charged(0)
}

test "arrears, an advance, a rate and a waiver aren't the monthly fee" {
  text = each("미납 관리비 없음", "선수관리비 30만원", "평당 관리비 1만원", "3개월 관리비 없음")
  expect fee_in("1000/65 {text}") == :unclear
}

test "a 포함 that lists what the fee covers, or gives a total, doesn't put it in the rent" {
  text = each(
    "관리비 10만원 (포함 - 수도, 인터넷)",
    "관리비 10 포함(정수기, 수도)",
    "관리비 10 (수도 인터넷 관리비 포함)",
    "관리비 5 포함 총 70만원",
  )
  expect fee_in("1000/65 {text}") == :unclear
  expect fee_in("1000/65 관리비 포함 {each("되지 않음", "불가")}") == :unknown
}

test "a fee that's said to be in the 월세 isn't added to it" {
  expect fee_in("1000/65 관리비 5만원 월세에 포함") == :in_rent(50_000)
}

test "with two rooms, any mention of a fee sends the reader to the message" {
  expect fee_in("101호 1000/65{each("/5", "+5", " 관리비 문의")}, 202호 500/40") == :unclear
  expect fee_in("101호 1000/65 관5, 202호 500/40 관5") == :unclear
  expect fee_in("101호 1000/65, 202호 500/40") == :unknown
}

test "a fee that's 별도 doesn't go into the rent, and what it covers isn't extra" {
  found = listing_of("1000/65 관리비 별도 (수도 관리비 포함)")
  expect found.fee == :unclear and found.utilities.separate.is_empty()
}
