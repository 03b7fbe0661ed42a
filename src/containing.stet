// Lemmas about text that's inside other text.

// Joining two texts loses nothing that's in either.
pub proof fn kept_by_adding(left: [u8], right: [u8], part: [u8]) {
  claim if left.contains(part) or right.contains(part) { (left + right).contains(part) }

  prove every at in 0..left.size + 1 {
    if appears_at(left, part, at) { appears_at(left + right, part, at) }
  }

  prove every at in 0..right.size + 1 {
    if appears_at(right, part, at) { appears_at(left + right, part, left.size + at) }
  }
}

pub proof fn ends_with(left: [u8], right: [u8]) {
  claim (left + right).contains(right)

  prove appears_at(left + right, right, left.size)
}

// Nor does joining a list of them.
pub proof fn kept_by_joining(texts: [Text], separator: Str, index: Int, part: [u8]) {
  require 0 <= index < texts.size and texts[index].bytes.contains(part)
  decreases texts.size
  claim texts.join(separator).bytes.contains(part)

  if texts.size > 1 {
    earlier = texts[..texts.size - 1]
    if index < earlier.size { kept_by_joining(earlier, separator, index, part) }
    kept_by_adding(earlier.join(separator), separator, part)
    kept_by_adding(earlier.join(separator) + separator, texts[texts.size - 1], part)
  }
}
