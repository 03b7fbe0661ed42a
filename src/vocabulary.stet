// The standard words that give the numbers around them a meaning.
import ./areas { Basis, Unit }
import ./money { Role }

pub type Counter = floor | day | area(Unit) | other

pub type Inclusion = included | separate

pub table Utility | korean: Str {
  water           | "수도"
  electricity     | "전기"
  gas             | "가스"
  heating         | "난방"
  internet        | "인터넷"
  television      | "TV"
  cleaning        | "청소"
  parking         | "주차"
  all_bills       | "공과금"
}

pub type Word =
  | label(Role)
  | month  // 월 is a month in 3월, and a monthly sum in 월 65.
  | won
  | counter(Counter)  // The number before it isn't money.
  | utility(Utility)
  | inclusion(Inclusion)
  | zero           // 없음, after a label
  | price_heading  // 보증금/월세
  | area_label(Basis)
  | area_heading(Basis, Basis)  // 공급/전용
  | floor_label
  | date_label   // It may stand before or after its date.
  | date_ending  // It follows a date, as 부터 does.
  | open_date    // It stands in place of a date, as 즉시 does.
  | at           // 에, as in 1000에 65
  | alternative
  | lease_with_rent  // 반전세, which isn't a 전세
  | shorthand(meaning: Text, needs_amount: Bool)
  | particle
  | filler   // It may stand between a label and its amount.
  | neutral  // It's listed so that a label inside it isn't mistaken for one.

// Spellings are separated by commas, and any of the spaces in one may be left out.
const standard: List<(Word, Text)> = [
  (:label(:deposit), "보증금,월세 보증금,임대 보증금"),
  (:label(:lease), "전세,전세가,전세금,전세 보증금,올전세,전세방,전세집,전세 매물"),
  (:label(:rent), "월세,월차임,차임,임대료,월 임대료"),
  (:label(:fee), "관리비,월 관리비,공용 관리비"),
  (:label(:other_sum), "매매,매매가,시세,공시가,융자,융자금,근저당,대출,전세 대출,전세 자금 대출"),
  (:label(:other_sum), "권리금,계약금,가계약금,잔금,예치금"),
  (:label(:other_charge), "중개 보수,수수료"),
  (:utility(:water), "수도,수도세,수도료,수도 요금"),
  (:utility(:electricity), "전기,전기세,전기료,전기 요금"),
  (:utility(:gas), "가스,가스비,가스 요금,도시 가스"),
  (:utility(:heating), "난방,난방비"),
  (:utility(:internet), "인터넷,인터넷비,와이파이,wifi"),
  (:utility(:television), "tv,티비,유선,유선 방송"),
  (:utility(:cleaning), "청소,청소비"),
  (:utility(:parking), "주차,주차비,주차료"),
  (:utility(:all_bills), "공과금"),
  (:inclusion(:included), "포함,포함된,포함됨,포함되어,포함돼,포함됩니다,포함한,포함해서"),
  (:inclusion(:separate), "별도,따로,미포함,불포함,비포함,제외,실비"),
  (:zero, "없음,없고,없어요,없습니다,무,무료,x"),
  (:month, "월,매월"),
  (:won, "원"),
  (:counter(:floor), "층"),
  (:counter(:day), "일"),
  (:counter(:area(:pyeong)), "평,평형,py"),
  (:counter(:area(:square_meter)), "㎡,m2,m²,제곱미터"),
  (:counter(:other), "호,호선,동,번,번지,년,개월,주,시,분,개,명,인,대,실,회,세,세대,평대"),
  (:counter(:other), "룸,베이,%,프로,미터,m,km,cm"),
  (:price_heading, "보증금/월세,보증금 / 월세"),
  (:area_label(:unstated), "면적,평수"),
  (:area_label(:exclusive), "전용,전용 면적,실면적,실평수"),
  (:area_label(:supply), "공급,공급 면적,분양 면적"),
  (:area_label(:contract), "계약 면적"),
  (:area_label(:land), "대지,대지 면적"),
  (:area_heading(:supply, :exclusive), "공급/전용,공급/전용 면적"),
  (:area_heading(:exclusive, :supply), "전용/공급,전용/공급 면적"),
  (:floor_label, "층수,해당 층,현재 층,해당 층/총 층,층/총 층"),
  (:date_label, "입주,입주일,입주 가능,입주 가능일,입주 예정,입주 예정일,이사,이사일,날짜"),
  (:date_label, "만기,만기일,퇴실,퇴실일,계약일,잔금일,등록일,확인일,방문,입금,입금일"),
  (:date_ending, "부터,까지,이후,이전,(월),(화),(수),(목),(금),(토),(일)"),
  (:open_date, "즉시,바로,상시,협의"),
  (:at, "에"),
  (:alternative, "또는,혹은,or"),
  (:particle, "은,는,이,가,도,만,과,와,로,으로,에는,이고,이며,이요,이에요,예요,입니다,임"),
  (:particle, "정도,선,등,짜리,내외"),
  (:filler, "(만원),단위 만원,단위: 만원,만원 단위"),
  (:filler, "약,원룸,투룸,쓰리룸,아파트,빌라,오피스텔,주택,신축"),
  (:neutral, "첫 달 월세,첫 달 관리비"),
  (:neutral, "여성 전용,남성 전용,도보,층간 소음"),
  (:neutral, "전세입자,전세대,전세계,전세권,전세 사기"),
  (:lease_with_rent, "반 전세,준 전세,전월세,전세/월세,전세 월세,전세 또는 월세"),
  (:neutral, "전세 가능,전세도 가능,전세 계약 가능,전세 문의,전세 전환,전세 보험,전세 보증 보험"),
  (:neutral, "전세 불가,전세 안 됨,전세 안 됩니다,전세 없음,전세 x"),
]

pub type Vocabulary {
  words: Map<Text, Word> = Map(),
  prefixes: Set<Text> = Set(),  // These let a search stop as soon as no word can match.
}

pub fn Vocabulary.new() -> Vocabulary {
  var vocabulary = Vocabulary {}
  for (word, spellings) in standard {
    for spelling in spellings.split(',') {
      for spaced in spacings(spelling) { vocabulary.add(spaced, word) }
    }
  }

  vocabulary
}

// Each way to keep some of a spelling's spaces.
fn spacings(spelling: Str) -> List<Text> {
  (first, some(rest)) = spelling.cut(' ') else return [Text(spelling)]
  spacings(rest).flat_map(ending => ["{first} {ending}", "{first}{ending}"])
}

pub fn Vocabulary.add(edit self, spelling: Str, word: Word) {
  for key in [spelling.lower_ascii(), spelling.lower_ascii().replace(" ", "")] {
    var prefix = ""
    for c in key.chars {
      prefix.push_char(c)
      @prefixes.add(prefix)
    }

    @words[key] = word
  }
}

// Every word that `chars` begins with and its length in characters, from shortest to longest.
pub fn Vocabulary.matches(self, chars: [Char]) -> List<(Int, Word)> {
  var found = List<(Int, Word)>(), key = ""
  for index, c in chars {
    key.push_char(c.lower_ascii())
    if not @prefixes.has(key) { break }
    if @words.get(key) is some(word) { found.push((index + 1, word)) }
  }

  found
}
