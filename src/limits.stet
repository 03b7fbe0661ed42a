// What a client asks for, which is written as a listing would write it.
import ./areas { Area }
import ./glossary { Glossary }
import ./money { Role, Won }
import ./phrases { Meaning }
import ./reading
import ./tokens { Message, Token }
import ./vocabulary { Word }

pub data Limits { max_cost: Won? = none, max_deposit: Won? = none, min_area: Area? = none }

// What the text means after this label, or none if it isn't just one phrase. The label isn't
// spelled out, since an office's glossary could give its spelling another meaning.
fn read_alone(label: Word, text: Str, glossary: Glossary) -> Meaning? {
  var message = glossary.expand(text)

  // A listing's 없음 or X is zero, but here it could as well mean that there's no limit.
  if message.kind(0) is :word(:zero) { return none }
  message.tokens.insert(0, Token { gap: "", text: "", kind: :word(label) })
  [_, value] = reading.read(message) else return none
  value.meaning
}

// Returns none if a listing would flag the text or leave it unread, or if it has other words.
pub fn read_amount(text: Str, role: Role, glossary: Glossary) -> Won? {
  :amount(read_as, won) = try read_alone(:label(role), text, glossary) else return none
  if read_as == role { won } else { none }
}

// As `read_amount`, for one area with its unit.
pub fn read_area(text: Str, glossary: Glossary) -> Area? {
  :areas([area]) = try read_alone(:area_label(:unstated), text, glossary) else return none
  area
}
