import server/scenarios { CommandResult, run_command }
import ./helpers { expect_flagged, listing_of, monthly, offers_in, rewritten }
import ./main { with_tool }
import ./terms { Count, DepositInTens, Rent, Terms, expect_nothing_false }

fn read_whole(left: Int, right: Int, cue: Cue) -> Reading {
  read(i128(left) * one, i128(right) * one, cue)
}

test "pairs that can only be prices" {
  (deposit, rent) = each((1000, 65), (100, 30), (0, 40), (200, 200), (2000, 13), (3000, 10))
  expect read_whole(deposit, rent, each(:nothing, :floors, :date)) == :prices
}

test "pairs that could be something else" {
  (left, right) = each((3, 5), (30, 30), (50, 35), (100, 100), (101, 1203), (2018, 5), (112, 84))
  expect read_whole(left, right, :nothing) == :unclear
  expect read_whole(left, right, :prices) == :prices
}

test "a cue settles only a pair that fits it" {
  expect read_whole(3, 5, :floors) == :floors(3, 5)
  expect read_whole(7, 5, :floors) == :unclear
  expect read_whole(2, 29, :date) == :date(2, 29)
  expect read_whole(2, 30, :date) == :unclear
}

test "a pair of prices is a deposit and a rent, however it's written" {
  text = each(
    "1000/65",
    "1,000 / 65",
    "천/육십오",
    "1천/65만원",
    "1000에 65",
    "천에육십오",
    "월세 1000/65",
    "보증금/월세: 1000/65",
    "10,000,000/650,000",
  )
  expect rewritten(text) == "보증금 10,000,000원 월세 650,000원"
  expect rewritten("반전세 1억 5천/32.5") == "반전세 보증금 150,000,000원 월세 325,000원"
  expect rewritten("보증금 30/30") == "보증금 300,000원 월세 300,000원"
}

test "a third price is the maintenance fee" {
  expect rewritten(each("1000/65/5", "1000/65+5"))
    == "보증금 10,000,000원 월세 650,000원 관리비 50,000원"
}

test "a pair with a cue for floors is a floor and its building's height" {
  expect rewritten(each("3/5층", "3 / 5 층")) == "3층(총 5층)"
  expect rewritten("월세 3/5층") == "월세 3층(총 5층)"
  expect rewritten("층수: 3/5 입주") == "층수: 3층(총 5층) 입주"
  expect rewritten("B1/4층") == "B1층(총 4층)"
}

test "a pair with a cue for a date is a month and a day" {
  expect rewritten(each("3/15 입주", "3/15입주", "3/15일 입주")) == "3월 15일 입주"
  expect rewritten("입주일: 3/15") == "입주일: 3월 15일"
  expect rewritten("3/15부터") == "3월 15일부터"
  expect rewritten("3/15 입주 3/5층") == "3월 15일 입주 3층(총 5층)"
  expect rewritten("3/15 퇴실 3/20 입주") == "3월 15일 퇴실 3월 20일 입주"
  expect rewritten("퇴실 3/15 입주 3/20") == "퇴실 3월 15일 입주 3월 20일"
  expect rewritten("2027/3/15") == "2027년 3월 15일"
  expect rewritten("만기 27/3/15") == "만기 27년 3월 15일"
}

test "a pair that could be floors or prices stays as written, with a flag" {
  (before, pair, after) = each(
    ("고시원 ", "30/30", ""),
    ("", "10 / 15", " 남향"),
    ("월세 ", "3/5", ""),
    ("2층 ", "3/5", ""),
    ("", "7/5", "층"),
    ("월세 ", "7/5", "층"),
    ("", "1000/65", "층"),
    ("즉시 입주 ", "3/5", ""),
    ("4월 입주 ", "3/5", ""),
    ("", "3/5", " 입주 협의"),
    ("", "3/5", " 입주 4월"),
    ("보증금 ", "10/15", " 입주"),
    ("", "2000/10/5", ""),
    ("", "1000/65/3/5", ""),
    ("", "1000/100,500/110", ""),
    ("융자 ", "1000/65", ""),
  )
  expect_flagged(before, pair, after)
  expect rewritten("3/15 입주 3/5") == "3/15[확인] 입주 3/5[확인]"
}

test "slashes may also separate fields" {
  expect rewritten("원룸/1000/65/3층") == "원룸/보증금 10,000,000원 월세 650,000원/3층"
  expect rewritten("1000/65 / 3/5층") == "보증금 10,000,000원 월세 650,000원 / 3층(총 5층)"
  expect rewritten("1000/65/3/5층") == "보증금 10,000,000원 월세 650,000원/3/5[확인]층"
  expect rewritten("1000/65/5/7평") == "보증금 10,000,000원 월세 650,000원/5/7[확인]평"
  expect rewritten("1000/3/5층") == "1000/3/5[확인]층"
  expect rewritten("전세 2억/3/5층") == "전세 200,000,000원/3/5[확인]층"
  expect rewritten("관리비 5/7평") == "관리비 50,000원/7평"
  expect rewritten("월세 65/3층") == "월세 650,000원/3층"
  expect rewritten("관리비 5/7층") == "관리비 50,000원/7층"
}

test "a number that could be a fee or a floor is flagged after 원 too" {
  expect rewritten("1000만원/65만원/5/7층") == "보증금 10,000,000원 월세 650,000원/5/7[확인]층"
}

test "writing 원 after 만 never changes how the rest is read" {
  price = each("1000만/65만", "전세 9000만", "월세 65만", "관리비 5만")
  for separator in ["/", " / ", " ", ", "] {
    for rest in ["5/7층", "5/7평", "3/15일", "3층", "7평", "10/15 남향"] {
      plain = listing_of(price + separator + rest)
      with_won = listing_of(price.replace("만", "만원") + separator + rest)
      expect with_won.phrases.map(phrase => phrase.meaning)
        == plain.phrases.map(phrase => phrase.meaning)
    }
  }
}

test "a pair isn't a deposit and a rent where its words or its sizes say otherwise" {
  (before, amount, after) = each(
    ("세대수 ", "1200/15", ""),
    ("주차 ", "1200/1000", ""),
    ("", "3억/2억", ""),
    ("월세/보증금 ", "40/500", ""),
    ("보증금 ", "10/15", " 입금"),
  )
  expect_flagged(before, amount, after)
}

test "a pair under some other heading is never an offer" (left: Count, right: Count) {
  for heading in ["세대수", "총세대수:", "가구수", "주차대수", "주차 대수", "지번", "매물번호"] {
    expect_nothing_false("1000/65 {heading} {left}/{right}", Terms { deposit: 1000, rent: 65 })
  }
}

test "a rent that comes first never becomes the deposit" (tens: DepositInTens, rent: Rent) {
  deposit = tens * 10
  for text in [
    "월세/보증금 {rent}/{deposit}",
    "월/보 {rent}/{deposit}",
    "월세 {rent}/10 보증금 {deposit}",
  ] {
    expect_nothing_false(text, Terms { deposit, rent, fee: 10 })
  }
}

test "a pair is still an offer beside words that only look like another heading" {
  text = each(
    "원룸/월세/보증금 1000/65",
    "월세 1000/65 보증금 2000 월 60",
    "500세대 1000/65",
    "무료 주차 1000/65",
  )
  expect listing_of(text).offers[0] == :monthly(10_000_000, 650_000)
}

test "before a deposit, 월세 150/10 may be a rent and a fee" {
  expect rewritten("월세 150/10 보증금 5000") == "월세 150/10[확인] 보증금 50,000,000원"
}

test "after a deposit, 월세 150/10 is more likely a rent and a fee" {
  expect offers_in("보증금 5000 월세 150/10") == [monthly(5000, none)]
}

test "the words beside a pair tell prices, floors and dates apart" with scenarios {
  with_tool(() => {
    input = """
      1000/65 관5 3/5층 3/15 퇴실 3/20 입주
      전세 2억 관10 층수: 12/15 만기 2027/3/15
      고시원 30/30

      """
    output = """
      보증금 10,000,000원 월세 650,000원 관리비 50,000원 3층(총 5층) 3월 15일 퇴실 3월 20일 입주
        조건: 보증금 10,000,000원, 월세 650,000원
        관리비: 50,000원
        환산 월비용: 750,000원 (전환율 연 6%)

      전세 200,000,000원 관리비 100,000원 층수: 12층(총 15층) 만기 2027년 3월 15일
        조건: 전세 보증금 200,000,000원
        관리비: 100,000원
        환산 월비용: 1,100,000원 (전환율 연 6%)

      고시원 30/30[확인]
        조건: 보증금 미상, 월세 미상
        관리비: 미상
        환산 월비용: 미상
        확인: 30/30 (가격인지 층이나 날짜인지 알 수 없음)


      """
    expect run_command("--rate 6", input: input) == CommandResult { stdout: output }
  })
}
