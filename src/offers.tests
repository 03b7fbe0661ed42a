import ./helpers { listing_of, monthly, offers_in }

test "a deposit and a rent make one offer, in either order" {
  text = each(
    "1000/65",
    "보증금 1000 관리비 5 월세 65",
    "월세 65 보증금 1000",
    "보증금 1000 3/5 월 65",
    "1000/65 (보증금 천, 월세 65만원)",
    "１０００\u{ff0f}６５",
  )
  expect offers_in(text) == [monthly(1000, 65)]
}

test "several offers are listed in order" {
  text = each(
    "1000/65,2000/60",
    "보증금 1000 월 65 보증금 2000 월 60",
    "월 65 보증금 1000 또는 월 60 보증금 2000",
  )
  expect offers_in(text) == [monthly(1000, 65), monthly(2000, 60)]
}

test "what isn't given stays unknown" {
  expect offers_in("남향 원룸") == [monthly(none, none)]
  expect offers_in("보증금 1000") == [monthly(1000, none)]
  expect offers_in("월세 65") == [monthly(none, 65)]
  expect offers_in("보증금 1000 월세 60~65, 보증금 2000~3000 월세 50")
    == [monthly(1000, none), monthly(none, 50)]
}

test "a deposit doesn't take another offer's rent" {
  expect offers_in("월세 65 또는 보증금 2000 월세 60") == [monthly(none, 65), monthly(2000, 60)]
  expect offers_in("1000/65 주차시 월 70, 보증금 2000 월 60")
    == [monthly(1000, 65), monthly(none, 70), monthly(2000, 60)]
  expect offers_in("1000/65 보증금 1000 추가시 월세 5 차감") == [monthly(1000, 65)]
}

test "after a deposit, 월세 150/10 is more likely a rent and a fee" {
  expect offers_in("보증금 5000 월세 150/10") == [monthly(5000, none)]
}

const lease_of_2_eok: Offer = :deposit_only(200_000_000)

test "a 전세 is listed with its deposit alone, however it's written" {
  text = each(
    "전세 2억",
    "2억 전세",
    "망원동전세2억",
    "전세 남향 보증금 2억",
    "전세 2억/0",
    "전세 2억 보증금 2억",
  )
  expect offers_in(text) == [lease_of_2_eok]
  expect offers_in("전세 있어요") == [Offer.deposit_only(none)]
}

test "a deposit-only lease never acquires a rent" {
  rest = each(
    "월 30",
    "월세 30만원",
    "남향 100/80",
    "남향 112/84",
    "(보증금 2억) 월 30",
    "10/15",
    "3/5층 3/15 입주",
    "관리비 월 10만",
    "이자 월 40",
    "렌탈 월 3만",
  )
  read = listing_of("전세 2억 {rest}")
  expect read.offers == [lease_of_2_eok]
  expect read.phrases.all(phrase => phrase.rent() is none)
}

test "전세 counts inside a longer word, unless that word is about something else" {
  text = each("전세매물 1억/10", "신림동전세나왔어요 1억/10", "전세방 월 10")
  expect offers_in(text) == [Offer.deposit_only(none)]
  word = each("전세대출됩니다", "반전세매물", "전세입자퇴실", "전세대남향")
  expect offers_in("{word}, 1000/80") == [monthly(1000, 80)]
}

test "a pair that's given for a deposit-only lease stays as written" {
  expect listing_of("전세 1억/10").report(5) == """
    전세 1억/10[확인]
      조건: 전세 보증금 미상
      관리비: 미상
      환산 월비용: 미상
      확인: 1억/10 (전세 매물이라 월세로 읽지 않음)
    """
}

test "a second offer may have a rent" {
  text = each("전세 2억 또는 1000/80", "전세 2억, 월세 1000/80", "전세 2억 보증금 1000 월 80")
  expect offers_in(text) == [lease_of_2_eok, monthly(1000, 80)]
  expect offers_in(each("1000/80 전세 가능", "반전세 1000/80", "1000/80 전세대출 불가"))
    == [monthly(1000, 80)]
}

test "a pair beside a 전세 isn't a second offer just because it's large" {
  (before, pair, after) = each(
    ("전세 2억 세대수 ", "1200/15", ""),
    ("전세 2억 세대수 ", "1200/0", ""),
    ("전세 2억 또는 세대수 ", "1200/15", ""),
    ("전세 2억 주차 ", "1200/1000", ""),
    ("전세 2억, ", "1천/15", ""),
    ("전세 2억 ", "300/244", ""),
    ("전세 2억, 전세 ", "1억/10", ""),
    ("", "1200/15", " 전세 2억"),
  )
  read = listing_of(before + pair + after)
  expect read.offers == [lease_of_2_eok]
  expect read.report(5).lines()[0] == "{before}{pair}[확인]{after}".replace("2억", "200,000,000원")
}

test "one second offer doesn't vouch for another pair with the same rent" {
  read = listing_of("전세 2억 또는 1000/80 세대수 1200/80")
  expect read.offers == [lease_of_2_eok, monthly(1000, 80)]
  expect read.report(5).lines()[0].ends_with("세대수 1200/80[확인]")
}

test "each way to announce a second offer" {
  word = each("또는", "혹은 원룸", "월세:", "보증금", "보/월", "반전세", "반전")
  expect offers_in("전세 2억 {word} 1000/80") == [lease_of_2_eok, monthly(1000, 80)]
  expect offers_in("1000/80 또는 전세 2억") == [monthly(1000, 80), lease_of_2_eok]
}

test "an ordinary 전세 is no 반전세, and its contract isn't the whole world" {
  expect offers_in("{each("일반전세", "기준전세")} 2억 월 10") == [lease_of_2_eok]
  expect offers_in(each("일반전세 1억/10", "전세계약 1억/10")) == [Offer.deposit_only(none)]
}

test "another monthly charge isn't the rent" {
  charge = each("주차 1대 월 3만원", "관리비 별도 월 5만원", "관리비 평균 월 10만원")
  expect offers_in("보증금 1억 {charge}") == [monthly(10_000, none)]
}

test "a time or a day after 월 isn't the rent" {
  expect offers_in("1000/65 {each("월 10:00 방문", "3 월 15 입주")}") == [monthly(1000, 65)]
}

test "a place's name isn't a change to the price before it" {
  expect offers_in("전세 2억 올림픽공원") == [lease_of_2_eok]
  expect offers_in("보증금 1000 월세 65 {each("인하대 근처", "추가비용 없음")}")
    == [monthly(1000, 65)]
}

test "a label that has its amount after it doesn't take the number before it too" {
  expect offers_in(each("망원동 1200 전세 2억급매", "망원동 1200 전세 2억/3층")) == [lease_of_2_eok]
}

test "a sum for each month is no deposit, and a deposit is no fee" {
  expect offers_in("65만원/월 3층") == [monthly(none, none)]
  expect listing_of("관리비 별도 {each("9000", "2억5천")} 전세").fee == :separate
}

test "전세, an amount and 가능 announce the pair before them as 또는 전세 does" {
  pair = each("1000/65", "천에 육십오", "1000만원/65만원", "1000/65/5", "200/30", "세대수 1200/15")
  for amount in ["1억5천", "1억 5000", "2억 5천만 원", "9000", "1000", "2.5"] {
    expected = offers_in("{pair} 또는 전세 {amount}")
    for lease in ["전세 {amount} 가능", "전세{amount} 가능합니다", "전세는 {amount}도 가능"] {
      for rest in [" {lease}", ", {lease}", "({lease})", " [{lease}]", ", ({lease})"] {
        expect offers_in(pair + rest) == expected
      }

      expect offers_in("({pair}) {lease}") == expected
    }
  }
}

test "전세 and 가능 announce only the pair straight before them, and give no 전세 a rent" {
  text = each(
    "1000/65 (전세 2억)",
    "1000/65 (전세 2억 불가능)",
    "1000/65 (전세 2억 대출 가능)",
    "1000/65 남향 (전세 2억 가능)",
    "1000/65 | 전세 2억 가능",
    "전세 2억 가능, 1000/65",
    "전세 1억/10 (전세 2억 가능)",
  )
  expect offers_in(text) == [lease_of_2_eok]
  for rest in ["월 10", "1200/15", "1200/65"] {
    expect offers_in("1000/65 (전세 2억 가능) {rest}") == [monthly(1000, 65), lease_of_2_eok]
  }
}

test "a lot's number doesn't part a rent from the deposit after it" {
  expect offers_in("망원동 {each("123-45", "123/45")} 월세 65 보증금 1000") == [monthly(1000, 65)]
}

test "a deposit whose rent is to be asked for isn't a 전세's" {
  expect offers_in("보증금 1000 월세 문의 관5 (전세는 어렵습니다)") == [monthly(1000, none)]
}
