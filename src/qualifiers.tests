import ./helpers { expect_flagged, is_flagged, listing_of }
import ./terms { samples }

test "an amount that's qualified isn't taken as the whole price" {
  (before, amount, after) = each(
    ("전세 ", "2억", " 초반"),
    ("관리비 ", "10만", " 이하"),
    ("관리비 ", "1", "/n"),
    ("관리비 ", "1만원", "/평"),
    ("월세 -", "65", ""),
    ("월세 ", "3", "가구"),
    ("전세 ", "2억5", "천급매"),
    ("", "1000/65", "달러"),
  )
  expect_flagged(before, amount, after)
}

test "a bound or a foreign sum is flagged, in a pair too" {
  (before, amount, after) = each(
    ("전세 ", "2억원", "대"),
    ("전세 ", "2억", "여원"),
    ("월세 ", "50", "~"),
    ("월세 ", "50만원", "부터"),
    ("", "1000/65", " 이하"),
    ("월세 ", "500", "$"),
    ("월세 ", "500", " 달러"),
  )
  expect_flagged(before, amount, after)
}

test "no bound, estimate or foreign sum is given a monthly cost as if it were exact" {
  (price, _) = each(samples)
  for ending in [
    " 이하", " 이상", " 이내", " 미만", " 초반", " 중후반", " 대", "부터", "까지", "~", "$", " USD",
    " 달러",
  ] {
    text = price + ending
    expect is_flagged(text)
    expect listing_of(text)
      .report(5)
      .lines()
      .any(line => line.contains("월비용") and line.contains("미상"))
  }
}
