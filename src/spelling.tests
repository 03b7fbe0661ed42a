// Writes numbers as people do. It shares nothing with the code that reads them.

pub type Style = words | mixed | grouped_digits

const digit_names: List<Text> = ["", "일", "이", "삼", "사", "오", "육", "칠", "팔", "구"]

// Spells a number below 10,000. Zero is empty.
pub fn spell_section(number: Int, style: Style) -> Text {
  if style == :grouped_digits {
    return if number == 0 { "" } else { "{number}" }
  }

  var text = ""
  for (place, name) in [(1000, "천"), (100, "백"), (10, "십"), (1, "")] {
    digit = number / place % 10
    if digit == 0 { continue }
    if style == :mixed {
      text.add("{digit}")
    } else if digit > 1 or place == 1 {
      text.add(digit_names[digit])
    }

    text.add(name)
  }

  text
}

// Spells a number from 1 to 999,999,999,999.
pub fn spell(number: Int, style: Style) -> Text {
  var text = ""
  for (size, name) in [(100_000_000, "억"), (10_000, "만"), (1, "")] {
    section = number / size % 10_000
    if section > 0 { text.add("{spell_section(section, style)}{name}") }
  }

  text
}

// Puts a space after some of the words 억, 천, 백 and 십, one for each bit that's set.
pub fn with_spaces(number: Str, bits: u8) -> Text {
  var text = Text(number)
  for index, word in ["억", "천", "백", "십"] {
    if (bits >> index) % 2 == 1 { text = text.replace(word, "{word} ") }
  }

  text.trim()
}
