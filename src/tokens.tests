// Shows the tokens with bars between them, and each number in angle brackets.
fn cut(text: Str) -> Text {
  split(text, Vocabulary())
    .map(token => if token.kind is :number(_) { "<{token.text}>" } else { token.text })
    .join("|")
}

test "known words and numbers come apart without spaces" {
  expect cut("보증금은천만원이고") == "보증금|은|<천만>|원|이고"
  expect cut("보증금1천월세65") == "보증금|<1천>|월세|<65>"
  expect cut("삼천에오십오") == "<삼천>|에|<오십오>"
  expect cut("망원동전세2억5천") == "망원동|전세|<2억5천>"
  expect cut("65만원쯤 59m2 칠평") == "<65만>|원|쯤|<59>|m2|<칠>|평"
}

test "number syllables in ordinary words aren't numbers" {
  word = each("천호동", "이사", "사당", "만기", "만원버스", "삼평동", "사평", "일원동", "백화점")
  expect cut(word) == word
  expect cut("보증금만 1억이 있음") == "보증금|만|<1억>|이|있음"
  expect cut("65원룸") == "<65>|원룸"
}

test "a label inside a longer word isn't one" {
  word = each("반전세", "전세대출", "전세 가능", "월드컵")
  expect cut(word) == word
}

test "commas and points are only inside a number where they belong" {
  expect cut("1,000/6.5,2000/60.") == "<1,000>|/|<6.5>|,|<2000>|/|<60>|."
}

test "a link is one token" {
  expect cut("사진 https://a.example/1000/65 참고") == "사진|https://a.example/1000/65|참고"
}

test "the tokens hold all of the text" (text: Text) {
  joined = split("{text}.", Vocabulary()).map(token => token.gap + token.text).join("")
  expect joined == "{text}."
}
