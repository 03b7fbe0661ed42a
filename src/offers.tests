import ./helpers { monthly, offers_in }

test "a deposit and a rent make one offer, in either order" {
  text = each(
    "1000/65",
    "보증금 1000 관리비 5 월세 65",
    "월세 65 보증금 1000",
    "보증금 1000 3/5 월 65",
    "1000/65 (보증금 천, 월세 65만원)",
    "１０００\u{ff0f}６５",
  )
  expect offers_in(text) == [monthly(1000, 65)]
}

test "several offers are listed in order" {
  text = each(
    "1000/65,2000/60",
    "보증금 1000 월 65 보증금 2000 월 60",
    "월 65 보증금 1000 또는 월 60 보증금 2000",
  )
  expect offers_in(text) == [monthly(1000, 65), monthly(2000, 60)]
}

test "what isn't given stays unknown" {
  expect offers_in("남향 원룸") == [monthly(none, none)]
  expect offers_in("보증금 1000") == [monthly(1000, none)]
  expect offers_in("월세 65") == [monthly(none, 65)]
  expect offers_in("보증금 1000 월세 60~65, 보증금 2000~3000 월세 50")
    == [monthly(1000, none), monthly(none, 50)]
}

test "a deposit doesn't take another offer's rent" {
  expect offers_in("월세 65 또는 보증금 2000 월세 60") == [monthly(none, 65), monthly(2000, 60)]
  expect offers_in("1000/65 주차시 월 70, 보증금 2000 월 60")
    == [monthly(1000, 65), monthly(none, 70), monthly(2000, 60)]
  expect offers_in("1000/65 보증금 1000 추가시 월세 5 차감") == [monthly(1000, 65)]
}

test "a lot's number doesn't part a rent from the deposit after it" {
  expect offers_in("망원동 {each("123-45", "123/45")} 월세 65 보증금 1000") == [monthly(1000, 65)]
}
