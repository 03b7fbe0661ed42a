import ./spelling { Style, spell_section }

type ManSection = Int where 100 <= it <= 9999
type EokSection = Int where 1 <= it <= 9999

fn without_won(text: Str, role: Role) -> Won? { implied(try numerals.read(text), role) }
fn with_won(text: Str) -> Won? { stated(try numerals.read(text)) }

test "a number with no unit counts in ten thousands" {
  expect without_won(each("1000", "1,000", "천", "1천"), :deposit) == 10_000_000
  expect without_won("25000", :deposit) == 250_000_000
  expect without_won("120000", :lease) == 1_200_000_000
  expect without_won("육십오", :rent) == 650_000
  expect without_won("6.5", :fee) == 65_000
  expect without_won("0", each(Role.all)) == 0
}

test "a number that's too large to count in ten thousands counts in won" {
  expect without_won("10,000,000", :deposit) == 10_000_000
  expect without_won("650000", :rent) == 650_000
  expect without_won("5천", :fee) == 5000
  expect without_won("73,500", :fee) == 73_500
}

test "what follows 억 or 만 is in the next unit down" {
  expect without_won(each("2억5천", "2억5000", "2억5", "2.5억", "이억오천만"), :lease)
    == 250_000_000
  expect without_won("2억500", :lease) == 205_000_000
  expect without_won(each("6만5천", "6만5", "6만5000"), :fee) == 65_000
}

test "a unit that's in doubt isn't guessed" {
  expect without_won(each("200000", "1억25", "1천5", "1.5", "1만5천"), :deposit) is none
  expect without_won(each("2.5", "3"), :lease) is none
  expect without_won("65000", :rent) is none
  expect without_won("1000", :fee) is none
  expect with_won("2억5천") is none
}

test "원 means face value" {
  expect with_won("65") == 65
  expect with_won("6만5천") == 65_000
  expect with_won("1억2345만6789") == 123_456_789
}

test "a fraction of a won isn't rounded" {
  expect without_won("65.1234", :rent) == 651_234
  expect without_won("65.12345", :rent) is none
  expect with_won("0.5") is none
}

test "any sum in 억 and 만 can drop its 만" (eok: EokSection, man: ManSection, style: Style) {
  text = "{spell_section(eok, style)}억{spell_section(man, style)}"
  won = eok * 100_000_000 + man * 10_000
  expect without_won("{text}만", :lease) == won
  expect without_won(text, :lease)
    == if man > 1000 and 1 <= man % 1000 <= 9 and style != :grouped_digits { none } else { won }
}
