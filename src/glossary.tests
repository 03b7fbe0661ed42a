import server/scenarios { CommandResult, run_command }
import ./helpers { listing_of, rewritten }
import ./main { with_tool }

fn office_glossary(entries: Str) -> Glossary {
  var glossary = Glossary()
  glossary.add(entries)
  glossary
}

test "the built-in shorthand" {
  expect rewritten(each("보1000월65관5", "보 천 월 육십오 관 5", "보/월 1000/65관5"))
    == "보증금 10,000,000원 월세 650,000원 관리비 50,000원"
  expect rewritten("무보증/40 관포") == "보증금 0원 월세 400,000원 관리비 포함"
  expect rewritten("원룸풀옵, 엘베는 없음") == "원룸풀옵션, 엘리베이터는 없음"
}

test "shorthand isn't found inside other words" {
  text =
    each("풀옵션", "역세권", "보일러", "본관 5", "A관 301", "짐 보관 없음", "2관 301호", "관 앞")
  expect rewritten(text) == text
}

test "shorthand isn't found at the end of a word whose first syllable is a known one" {
  text = each(
    "성별 무관 20",
    "동관 301",
    "2관 301",
    "회관 5",
    "개관 2020",
    "수도관 20",
    "역 도보 10",
    "주차권 3",
    "도보/월",
    "아파트도보 10",
    "원룸도보/월",
    "회관 없음",
    "가스관 별도",
  )
  expect rewritten(text) == text
  read = listing_of(text)
  expect read.fee == :unknown and read.offers == [:monthly(none, none)]
}

test "도보 is one word, even where its 도 could be a particle" {
  expect rewritten("전세도보/월") == "전세도보/월"
}

test "a word that ends like shorthand isn't a counter for the amount before it" {
  expect rewritten("관1 동관 301") == "관리비 10,000원 동관 301"
}

test "shorthand may still be run together with what's before it" {
  before = each("월세65만원", "3층", "7평", "원룸", "원룸에", "수도포함", "월", "/")
  expect listing_of("{before}관5").fee == :charged(50_000)
}

test "an office adds shorthand, which is understood as its meaning is" {
  office = "\u{feff}# ours\r\n\r\n전# = 전세\r\n1R = 원룸\r\n엘베 = 승강기\r\n"
  expect rewritten("1r 전2억 월30 엘베 입주 전", office_glossary(office))
    == "원룸 전세 200,000,000원 월 30[확인] 승강기 입주 전"
}

test "entries that name each other don't loop" {
  expect rewritten("갑 을", office_glossary("갑 = 을\n을 = 갑")) == "을 갑"
}

test "a bad entry is refused, with its line" {
  expect office_glossary(each("\n엘베", "\n엘베 =")) fails BadEntry {
    line_number: 2,
    problem: :not_an_entry,
  }

  expect office_glossary(each("= 가", "10 = 가", "/ = 가")) fails BadEntry {
    line_number: 1,
    problem: :no_letter,
  }

  expect office_glossary("갑 = 을\n갑# = 병") fails BadEntry { line_number: 2, problem: :repeated }
}

test "a shorthand that's repeated in another case stops the command" with scenarios {
  with_tool(() => {
    scenarios.write_file("office.txt", "1R = 원룸\n1r = 투룸\n")
    expect run_command("--rate 6 --glossary office.txt", input: "1R 1000/65\n") == CommandResult {
      exit_code: 2,
      stderr: "expand-listing: glossary line 2: an earlier line defines this shorthand\n",
    }
  })
}
