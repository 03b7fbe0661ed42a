import ./vocabulary { Vocabulary }

fn message_of(text: Str) -> Message { Message { tokens: tokens.split(text, Vocabulary()) } }

// The text of the run that the message begins with.
fn first_run(text: Str) -> Text? {
  message = message_of(text)
  message.written(0, (try read(message, 0)).end())
}

fn first_amount(text: Str) -> Won? { (try read(message_of(text), 0)).parts[0].won(:deposit) }

test "a number goes on after a space" {
  expect first_amount(each("2억 5천", "2억 5000", "2 억 5천 만원", "2억 5,000만 원")) == 250_000_000
  expect first_amount("3천 5백") == 35_000_000
  expect first_amount("6만 5천원") == 65_000
  expect first_amount(each("65 만원", "65 만")) == 650_000
}

test "a number doesn't swallow the next one" {
  rest = each("3층", "1200호", "1203", "2027년", "18 평", "50", "50만", "010-1234-5678", "1억")
  expect first_run("2억 {rest}") == "2억"
}

test "a slash, 에, + or ~ joins numbers into a run" {
  text = each("1000/65", "1000 / 65", "1000에 65", "1000/65+5", "60 ~ 65", "1억 5000/50만원")
  expect first_run("{text} 남향") == text
  expect first_run("1000/65 / 3/5층") == "1000/65"
  expect first_run("65 / 3/5층") == "65"
  expect first_run("2억에 3층") == "2억"
  expect first_run("65 - 5") == "65"
  expect first_run("남향") is none
}

test "what's attached to a number" {
  expect suffix(message_of(each("3층", "3 층")), 1) == :counter(:floor)
  expect suffix(message_of(each("3월 15일", "3월15일", "5분")), 1) == :counter(:other)
  expect suffix(message_of(each("5월65", "65 층: 3", "65 남향", "65")), 1) == :nothing
  expect suffix(message_of("65달러"), 1) == :unknown_word
}
