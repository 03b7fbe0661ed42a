import ./listing
import ./phrases

fn rewritten(text: Str, office: Str = "") -> Text {
  var glossary = Glossary()
  glossary.add(office)
  phrases.rewrite(listing.read(text, glossary).phrases)
}

test "the built-in shorthand" {
  expect rewritten(each("보1000월65관5", "보 천 월 육십오 관 5", "보/월 1000/65관5"))
    == "보증금 10,000,000원 월세 650,000원 관리비 50,000원"
  expect rewritten("무보증/40 관포") == "보증금 0원 월세 400,000원 관리비 포함"
  expect rewritten("원룸풀옵, 엘베는 없음") == "원룸풀옵션, 엘리베이터는 없음"
}

test "shorthand isn't found inside other words" {
  text =
    each("풀옵션", "역세권", "보일러", "본관 5", "A관 301", "짐 보관 없음", "2관 301호", "관 앞")
  expect rewritten(text) == text
}

test "an office adds shorthand, which is understood as its meaning is" {
  office = "\u{feff}# ours\r\n\r\n전# = 전세\r\n1R = 원룸\r\n엘베 = 승강기\r\n"
  expect rewritten("1r 전2억 월30 엘베 입주 전", office)
    == "원룸 전세 200,000,000원 월 30[확인] 승강기 입주 전"
}

test "entries that name each other don't loop" {
  expect rewritten("갑 을", "갑 = 을\n을 = 갑") == "을 갑"
}

test "a bad entry is refused, with its line" {
  expect rewritten("", each("\n엘베", "\n엘베 =")) fails BadEntry {
    line_number: 2,
    problem: :not_an_entry,
  }

  expect rewritten("", each("= 가", "10 = 가", "/ = 가")) fails BadEntry {
    line_number: 1,
    problem: :no_letter,
  }

  expect rewritten("", "갑 = 을\n갑# = 병") fails BadEntry { line_number: 2, problem: :repeated }
}
