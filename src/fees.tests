import ./glossary { Glossary }
import ./listing

fn fee_in(text: Str) -> Fee { listing.read(text, Glossary()).fee }

test "a fee that isn't mentioned is unknown" {
  text = each("1000/65", "전세 2억", "1000/65 수도 포함", "1000/65 주차비 3", "")
  expect fee_in(text) == :unknown
  expect listing.read(text, Glossary()).report(5).contains("\n  관리비: 미상")
}

test "so is one that's only asked about, or described" {
  text = each(
    "관리비 문의",
    "관리비 포함 여부 문의",
    "관리비 포함 안 됨",
    "관리비 포함 X",
    "관리비에 수도 포함",
    "관리비 포함 항목: 수도",
    "관리비 포함(수도, 인터넷)",
  )
  expect fee_in("1000/65 {text}") == :unknown
}

test "a fee on top of the rent" {
  text = each(
    "1000/65/5",
    "관리비 5",
    "관리비는 오만원 별도",
    "관리비 별도 5",
    "관리비 5(수도 포함)",
    "관리비 5 포함: 수도",
    "관리비(수도, 인터넷 포함) 5",
    "관리비 수도 포함 5만",
    "1000/65/5 관리비 5만원",
  )
  expect fee_in(text) == :charged(50_000)
}

test "no fee" {
  expect fee_in(each("관리비 없음", "관리비는 따로 없어요", "관리비 X", "관리비 0")) == :charged(0)
}

test "a fee with no amount" {
  expect fee_in(each("관리비 별도", "관리비 미포함", "관리비 별도 1000/65")) == :separate
}

test "a fee that's part of the rent" {
  expect fee_in(each("1000/65 관리비 포함", "관리비 포함 전기 별도", "관리비 포함 70"))
    == :in_rent(none)
  expect fee_in("월세 70 (관리비 5 포함)") == :in_rent(50_000)
  expect listing.read("보증금 1000 관리비 포함 70", Glossary()).offers
    == [:monthly(10_000_000, 700_000)]
}

test "a fee that's told two ways isn't picked from them" {
  text = each(
    "관리비 5 관리비 7",
    "1000/65/5 관리비 7",
    "관리비 5~7",
    "관리비 포함, 관리비 별도",
    "1000/65 관리비 포함 70",
  )
  expect fee_in(text) == :unclear
}
