// A lemma about text that's inside other text.

// Joining a list of texts loses nothing that's in one of them.
pub proof fn kept_by_joining(texts: [Text], separator: Str, index: Int, part: [u8]) {
  require 0 <= index < texts.size and texts[index].bytes.contains(part)
  decreases texts.size
  claim texts.join(separator).bytes.contains(part)

  if texts.size > 1 {
    earlier = texts[..texts.size - 1]
    if index < earlier.size { kept_by_joining(earlier, separator, index, part) }
  }
}
