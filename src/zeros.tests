import ./helpers { expect_flagged, fee_in, listing_of, rewritten }
import ./terms { Terms, expect_nothing_false }

test "a fee that's given as none is zero" {
  expect fee_in(each("관리비 없음", "관리비는 따로 없어요", "관리비 X", "관리비 0")) == :charged(0)
}

test "a zero that's meant is still read" {
  text = each(
    "관리비 무",
    "관리비무",
    "관리비 무료입니다",
    "관리비 없음 안암역",
    "관리비 X 1000/65",
    "계약 2년 관리비 없음",
  )
  expect fee_in(text) == :charged(0)
}

test "a word that begins with 무 or X isn't a zero" {
  label = each("관리비", "보증금", "월세")
  text = "{label} {each("무관", "무선 인터넷", "무융자", "무도", "xx")}"
  expect rewritten(text) == text
  expect fee_in("1000/65 {text}") == :unknown
  expect listing_of(text).offers == [:monthly(none, none)]
}

test "a zero that may not be meant is flagged, and isn't the fee" {
  (before, zero, after) = each(
    ("관리비 ", "없음", "?"),
    ("관리비 ", "무료", " 아님"),
    ("관리비 ", "무료", " 주차"),
    ("관리비 ", "무료", "(3개월)"),
    ("관리비 ", "무료", " 첫달"),
    ("3개월 관리비 ", "무료", ""),
    ("한 달 관리비 ", "무료", ""),
    ("관리비 별도 ", "무료", " 세탁"),
    ("관리비(수도 포함) ", "무료", " 세탁"),
    ("관리비 ", "x", " 2"),
    ("관리비 ", "00", ""),
  )
  expect_flagged(before, zero, after)
  expect fee_in(before + zero + after) is :unknown | :unclear | :separate
}

test "a waiver of some months is never a zero, however the zero is written" {
  waiver = "{each("관리비", "월세")} {each("없음", "무료", "X", "0", "0원")}"
  text = each(
    "3개월 {waiver}",
    "첫 2개월 {waiver}",
    "한 달 {waiver}",
    "{waiver}(3개월)",
    "{waiver} (첫 3개월)",
  )
  expect_nothing_false("1000/65 {text}", Terms { deposit: 1000, rent: 65 })
}
