import ./vocabulary { Vocabulary }

fn phrases_of(text: Str) -> List<Phrase> {
  read(Message { tokens: tokens.split(text, Vocabulary()) })
}

fn rewritten(text: Str) -> Text { phrases.rewrite(phrases_of(text)) }

fn roles(text: Str) -> List<Role> {
  phrases_of(text).filter_map(phrase => {
    if phrase.meaning is :amount(role, _) { role } else { none }
  })
}

test "an amount takes its unit from its label" {
  expect rewritten("보증금1000월세65관리비5")
    == "보증금 10,000,000원 월세 650,000원 관리비 50,000원"
  expect rewritten("보증금은 삼천이고 월세는 오십오입니다")
    == "보증금은 30,000,000원이고 월세는 550,000원입니다"
  expect rewritten("전세: 2억 5천") == "전세: 250,000,000원"
  expect rewritten("전세 투룸 9000") == "전세 투룸 90,000,000원"
  expect rewritten("융자 5000, 주차비 3") == "융자 50,000,000원, 주차비 30,000원"
}

test "a label may come after its amount" {
  expect roles(each("1000/월65", "천에 월세 육십오")) == [Role.deposit, Role.rent]
  expect roles(each("2억5천 전세", "9000 전세 3층")) == [Role.lease]
  expect rewritten("1200 전세 2억") == "1200 전세 200,000,000원"
}

test "a monthly sum isn't always the rent" {
  expect roles("망원동 월 65") == [Role.rent]
  expect roles("관리비 월 5만") == [Role.fee]
  expect roles(each("주차비 월 3", "정수기 사용료 월 2만원", "월세 5만 할인"))
    == [Role.other_charge]
}

test "an amount that isn't clear is flagged" {
  expect rewritten("전세 2.5") == "전세 2.5[확인]"
  expect rewritten("전세 2억 5") == "전세 2억[확인] 5"
  expect rewritten("보증금 10,00") == "보증금 10[확인],00"
  expect rewritten("월세 650.000") == "월세 650.000[확인]"
  expect rewritten("월세 500달러") == "월세 500[확인]달러"
  expect rewritten("월세 60~65") == "월세 60~65[확인]"
  expect rewritten("1000/60~65") == "1000/60~65[확인]"
}

test "numbers that aren't money come through as they were" {
  text = each(
    "천호동 123-4 301호 도보 5분",
    "전세 010-1234-5678",
    "월세 2년 계약, 전세 3월 15일 입주",
    "월세 2~3층 이천 백화점 만 19세",
    "2027.3.15 오후 3:30 조회 1만",
    "https://a.example/1000/65",
  )
  expect rewritten(text) == text
}
