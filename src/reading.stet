// Decides what each number in a message means.
import time
import ./areas { Area, Unit }
import ./changes
import ./cues
import ./denials
import ./fragments
import ./labels
import ./money { Role, Won }
import ./numerals { one }
import ./pairs { Cue, Reading }
import ./phrases { Doubt, Meaning, Phrase, Prices }
import ./qualifiers
import ./runs { Joiner, Part, Run }
import ./tokens { Message }
import ./vocabulary { Counter }
import ./zeros

// A meaning, and the tokens that it covers.
data Span { from: Int, to: Int, meaning: Meaning }

// Whether plain digits have a counter after a space, as in 월세 2 년 계약.
fn may_be_count(message: Message, part: Part) -> Bool {
  not part.is_written_as_money() and runs.may_count(message, part.end)
}

// Whether plain digits are a year that's too odd for a price, as in 전세 2024 신축.
fn may_be_year(message: Message, from: Int, part: Part) -> Bool {
  part.count() is some(count)
    and pairs.is_year(count)
    and count % 50 != 0
    and not message.text(from).has(',')
}

// Whether what's around a number keeps it from being read as a whole amount.
fn is_qualified(message: Message, from: Int, part: Part) -> Bool {
  if qualifiers.has_minus_sign(message, from) or qualifiers.is_per_unit(message, part.end) {
    return true
  }

  if fragments.is_fragment(message, from) or fragments.may_finish_amount(message, from) {
    return true
  }

  if part.says_won { return false }
  if may_be_count(message, part) or may_be_year(message, from, part) { return true }

  // A word that's attached to plain digits may be a counter that isn't listed, as in 월세 3가구.
  if runs.suffix(message, part.end) == :unknown_word {
    return not part.is_written_as_money() or fragments.may_be_unit(message, part.end)
  }

  fragments.may_continue(message, part.end)
}

// Why what follows an amount puts it in doubt, whether it stands alone or ends a pair.
fn doubt_after(message: Message, part: Part, role: Role) -> Doubt? {
  if qualifiers.is_inexact(message, part.end) { return :range }
  if qualifiers.is_foreign(message, part.end) { return :amount }
  may_end_elsewhere = fragments.may_be_cut(message, part)
    or fragments.may_borrow_won(message, part, role)
    or fragments.may_borrow_digit(message, part.end)
    or runs.may_go_on_into_word(message, part.end)
  if may_end_elsewhere { :amount } else { none }
}

// Whether the sum in these tokens may not be the regular one that its label names.
fn may_be_irregular(message: Message, from: Int, end: Int, role: Role, won: Won) -> Bool {
  labels.label_is_qualified(message, from)
    or (won == 0 and role is :rent | :fee and zeros.may_be_waiver(message, from, end))
}

fn read_labelled(message: Message, from: Int, part: Part, role: Role) -> Meaning {
  if doubt_after(message, part, role) is some(doubt) { return :doubt(doubt) }
  if is_qualified(message, from, part) { return :doubt(:amount) }
  won = part.won(role) else return :doubt(:amount)
  if may_be_irregular(message, from, part.end, role, won) { return :doubt(:amount) }
  is_change = changes.is_single(message, from, part.end, role, won)
  if is_change { :change(:single(role, won)) } else { :amount(role, won) }
}

// With no label, a number is only money if it says so, by 원 or as in 2억.
fn read_unlabelled(message: Message, from: Int, part: Part) -> Meaning {
  numeral = part.numeral else return if part.says_won { :doubt(:amount) } else { :text }
  if part.is_round() and labels.label_after(message, part.end) is some(role) {
    if role == :lease and qualifiers.may_be_city(message, from, part.end) { return :doubt(:amount) }
    return read_labelled(message, from, part, role)
  }

  is_in_eok = numeral.last_group == :eok and message.text(from) != "억"
  if part.says_won or is_in_eok { read_labelled(message, from, part, :other_sum) } else { :text }
}

// Whether a label after the number could make it a deposit, though the one before it doesn't, as in
// 관리비 별도 5000/월65 and 시세 3억 9000 전세.
fn may_face_either_way(message: Message, from: Int, part: Part, role: Role) -> Bool {
  if role is :deposit | :lease or not part.is_round() { return false }
  later = labels.label_after(message, part.end) else return false
  (later == :lease or labels.label(message, from) is none)
    and part.won(later) is some(won)
    and won >= later.least
}

fn read_single(message: Message, from: Int, part: Part) -> Meaning {
  if runs.suffix(message, part.end) is :counter(_) {
    may_be_rent = qualifiers.may_begin_direction(message, part.end)
      and labels.label_of_single(message, from) == :rent
    return if may_be_rent { :doubt(:amount) } else { :text }
  }

  if cues.cue(message, from, part.end) == :areas { return :doubt(:area) }
  role = labels.label_of_single(message, from) else return read_unlabelled(message, from, part)
  if may_face_either_way(message, from, part, role) { return :doubt(:amount) }
  if role == :rent and labels.month_is_in_doubt(message, from) { return :doubt(:amount) }
  read_labelled(message, from, part, role)
}

// A range is only flagged where it's a price, so that 2~3층 and phone numbers pass.
fn read_range(message: Message, from: Int, run: Run) -> Meaning {
  suffix = runs.suffix(message, run.end())
  if run.joiners.has(:slash) or suffix is :counter(:area(_)) { return :doubt(:range) }
  if suffix is :counter(_) { return :text }
  is_phone_number = run.parts.size > 2 and run.parts[0].numeral is none
  is_price =
    labels.label(message, from) is not none or run.parts.any(part => part.is_written_as_money())
  if is_price and not is_phone_number { :doubt(:range) } else { :text }
}

// Whether a pair may be something other than this deposit and this rent.
fn may_be_other_pair(message: Message, from: Int, end: Int, deposit: Won, rent: Won) -> Bool {
  // So high a rent comes with many months' deposit, so 3억/2억 is rather a sale price and a 전세.
  is_out_of_scale = rent >= 10_000_000 and deposit < 5 * rent

  // In 월세 150/10 보증금 5000, the pair may be a rent and a fee.
  has_other_deposit = labels.label(message, from) == :rent and cues.is_lone_deposit(message, end)
  is_out_of_scale
    or has_other_deposit
    or cues.follows_count_heading(message, from)
    or (deposit < rent and cues.follows_reversed_heading(message, from))
}

// Reads a run as a deposit, a rent and perhaps a fee, which has to be less than the rent.
fn read_prices(message: Message, from: Int, run: Run) -> Meaning {
  last_role: Role = if run.parts.size == 2 { :rent } else { :fee }
  if doubt_after(message, run.parts[run.parts.size - 1], last_role) is some(doubt) {
    return :doubt(doubt)
  }

  deposit = run.parts[0].won(:deposit) else return :doubt(:amount)
  rent = run.parts[1].won(:rent) else return :doubt(:amount)
  if may_be_other_pair(message, from, run.end(), deposit, rent) { return :doubt(:amount) }

  // 전세 2억/0 is the lease itself.
  is_announced = cues.announces_offer(message, from, run.end())
    or (rent == 0 and labels.label(message, from) == :lease)
  if run.parts.size == 2 {
    prices = Prices { deposit, rent, fee: none, is_announced }
    is_change = changes.is_pair(message, from, run.end(), deposit, rent)
    return if is_change { :change(:pair(prices)) } else { :prices(prices) }
  }

  fee = run.parts[2].won(:fee) else return :doubt(:amount)
  if fee < rent { :prices(Prices { deposit, rent, fee, is_announced }) } else { :doubt(:amount) }
}

// What a run's first two parts are.
fn read_pair(run: Run, cue: Cue) -> Reading {
  left = run.parts[0]
  right = run.parts[1]
  if left.is_written_as_money() or right.is_written_as_money() { return :prices }
  (some(first), some(second)) = (left.numeral, right.numeral) else return :unclear
  pairs.read(first.tail, second.tail, cue)
}

// Reads 2027/3/15. It takes a cue to read 27/3/15, or 2000/10/5, which could be prices.
fn read_full_date(run: Run, cue: Cue) -> Meaning? {
  if run.joiners != [Joiner.slash, Joiner.slash] or cue == :prices { return none }
  [some(year), some(month), some(day)] = run.parts.map(part => part.count()) else return none
  _ = try time.Date.of(year, month, day)
  is_year = if pairs.is_year(year) {
    cue == :date or year % 50 != 0
  } else {
    cue == :date and year < 100
  }

  if is_year { :date(year, month, day) } else { none }
}

// Reads two or more numbers that have nothing attached to their end.
fn read_uncounted(message: Message, from: Int, run: Run) -> Meaning {
  cue = cues.cue(message, from, run.end())
  if read_full_date(run, cue) is some(date) { return date }
  if run.parts.size > 3 or run.joiners[0] == :plus { return :doubt(:amount) }
  is_other_money = labels.label(message, from) is some(:fee | :other_sum | :other_charge)
  is_cut_short = fragments.may_finish_amount(message, from)
    or (run.parts.size == 3 and may_be_count(message, run.parts[2]))
  match read_pair(run, cue) {
    :floors(floor, top) if run.is_pair() => :floors(floor, top)
    :date(month, day) if run.is_pair() => :date(none, month, day)
    :areas => :doubt(:area)
    :prices => if is_other_money or is_cut_short {
      :doubt(:amount)
    } else {
      read_prices(message, from, run)
    }
    else => :doubt(:pair)
  }
}

// Reads each number in a run as an area.
fn read_areas(message: Message, from: Int, run: Run, unit: Unit) -> Span {
  bases = labels.bases(message, from, run.parts.size)
  var found = List<Area>()
  for index, part in run.parts {
    some(numeral) = part.numeral else break
    found.push(Area.of(numeral, unit, bases[index]) else break)
  }

  if fragments.may_finish_area(message, from) or found.size < run.parts.size {
    return Span { from, to: run.end(), meaning: :doubt(:area) }
  }

  Span { from, to: run.end() + 1, meaning: :areas(found) }
}

// Reads a pair that shares its counter, as 3/5층 does.
fn read_counted_pair(run: Run, counter: Counter) -> Meaning? {
  if not run.is_pair() { return none }
  if counter == :floor and read_pair(run, :floors) is :floors(floor, top) {
    return :floors(floor, top)
  }

  if counter == :day and read_pair(run, :date) is :date(month, day) {
    return :date(none, month, day)
  }

  none
}

// Whether a run's last two numbers could share its counter.
fn ends_in_pair(run: Run, counter: Counter) -> Bool {
  last_two = Run { parts: run.parts.last_items(2), joiners: run.joiners.last_items(1) }
  read_counted_pair(last_two, counter) is not none
    or (counter is :area(_) and read_pair(last_two, :areas) == :areas)
}

// Reads two or more numbers that end in a counter. Slashes also separate a listing's fields, so
// the counter may belong to the last number alone, as in 1000/65/3층 and 관리비 5/7층.
fn read_counted(message: Message, from: Int, run: Run, counter: Counter) -> Span {
  end = run.end()

  // In 1000/65/5/7층, the 5 may be a fee or a floor.
  if cues.continues_slashes(message, from) { return Span { from, to: end, meaning: :doubt(:pair) } }

  // In 1000/3/5층, the 3 may be a rent or a floor.
  starts_with_prices =
    run.parts.size > 3 or (run.parts.size == 3 and not ends_in_pair(run, counter))
  if starts_with_prices and read_pair(run, cues.cue(message, from, end)) == :prices {
    pair = run.first(2)
    return Span { from, to: pair.end(), meaning: read_uncounted(message, from, pair) }
  }

  // 월세 and 전세 may just name the kind of lease, but any other label has its amount here.
  label = labels.label(message, from)
  if label is none | some(:rent | :lease) and read_counted_pair(run, counter) is some(meaning) {
    return Span { from, to: end + 1, meaning }
  }

  // 월세 40/18평 may be a rent and an area, or two areas.
  if counter is :area(unit) and run.is_pair() and read_pair(run, :areas) == :areas {
    if label is none | some(:lease) { return read_areas(message, from, run, unit) }
    if label == :rent { return Span { from, to: end, meaning: :doubt(:area) } }
  }

  // The small number in 월세 7/5층 or 월세 2/3룸 is hardly a rent.
  first = run.parts[0]
  is_too_small = label == :rent and first.count() is some(0..20)
  if first.is_written_as_money()
      or (label is not none and run.parts.size == 2 and not is_too_small) {
    return Span { from, to: first.end, meaning: read_single(message, from, first) }
  }

  Span { from, to: end, meaning: :doubt(:pair) }
}

fn read_run(message: Message, from: Int, run: Run) -> Span {
  to = run.end()
  if run.parts is [part] {
    if runs.suffix(message, to) is :counter(:area(unit)) {
      return read_areas(message, from, run, unit)
    }

    return Span { from, to, meaning: read_single(message, from, part) }
  }

  if run.joiners.has(:range) {
    return Span { from, to, meaning: read_range(message, from, run) }
  }

  match runs.suffix(message, to) {
    :counter(counter) => read_counted(message, from, run, counter)
    :unknown_word if fragments.may_be_unit(message, to) => Span { from, to, meaning: :doubt(:pair) }
    :unknown_word | :nothing => Span { from, to, meaning: read_uncounted(message, from, run) }
  }
}

// Reads the 없음 in 관리비 없음. In 관리비 포함 X it isn't an amount.
fn read_zero(message: Message, at: Int) -> Meaning {
  if message.kind(labels.word_before(message, at)) is :word(:inclusion(:included)) { return :text }
  role = labels.label_of_single(message, at) else return :text
  if role is not (:deposit | :rent | :fee) { return :text }
  if may_be_irregular(message, at, at + 1, role, 0) { return :doubt(:amount) }
  if zeros.is_in_doubt(message, at) { :doubt(:amount) } else { :amount(role, 0) }
}

// An amount is the value of just the tokens that it replaces, or else a word for zero.
spec fn is_amount_at(message: Message, from: Int, to: Int, role: Role, won: Won) -> Bool {
  if runs.read_part(message, from) is some(part) {
    part.end == to and part.won(role) == won
  } else {
    message.kind(from) is :word(:zero)
      and to == from + 1
      and won == 0
      and message.text(to) is not "?" | "여부" | "아님"
  }
}

spec fn is_announced_at(message: Message, from: Int, to: Int) -> Bool {
  message.kind(labels.word_before(message, from))
      is :word(:label(:deposit | :rent) | :price_heading | :month | :alternative | :lease_with_rent)
    or (message.kind(to) is :word(:alternative) and message.kind(to + 1) is :word(:label(:lease)))
    or (message.kind(cues.past_brackets(message, to)) is :word(:label(:lease))
      and message.kind(labels.word_before(message, from)) is not :word(:label(:lease))
      and any token in message.tokens { token.text.starts_with("가능") })
}

pub spec fn has_fee_label(message: Message) -> Bool {
  any token in message.tokens { token.kind is :word(:label(:fee)) }
}

// Whether a 전세 stands here, as a word that no number could take in.
pub spec fn is_lease_label(message: Message, at: Int) -> Bool {
  message.kind(at) is :word(:label(:lease)) and not runs.may_extend(message, at)
}

// Prices are the values of the numbers that they replace, in the order that those were written.
spec fn are_prices_at(message: Message, from: Int, to: Int, prices: Prices) -> Bool {
  runs.read_part(message, from) is some(first)
    and runs.read_part(message, first.end + 1) is some(second)
    and first.won(:deposit) == prices.deposit
    and second.won(:rent) == prices.rent
    and (not prices.is_announced or prices.rent == 0 or is_announced_at(message, from, to))
    and match prices.fee {
      none => second.end == to
      some(fee) => runs.read_part(message, second.end + 1) is some(third)
        and third.won(:fee) == fee
        and third.end == to
    }
}

spec fn is_as_written(message: Message, span: Span) -> Bool {
  (span.meaning is not (:word(:label(:fee)) | :amount(:fee, _)) or has_fee_label(message))
    and match span.meaning {
      :amount(role, won) | :change(:single(role, won)) =>
        is_amount_at(message, span.from, span.to, role, won)
      :prices(prices) | :change(:pair(prices)) => any start in span.from..span.to {
        are_prices_at(message, start, span.to, prices)
      }
      else => true
    }
}

// Whether a pair of plain numbers stands here, apart from any others, that could be a floor and its
// building's height, and has no cue beside it.
pub spec fn is_floors_or_prices(message: Message, at: Int) -> Bool {
  runs.is_bare_pair(message, at)
    and not runs.may_extend(message, at)
    and message.kind(at) is :number(some(floor))
    and message.kind(at + 2) is :number(some(top))
    and not (floor.has_words or top.has_words)
    and floor.tail % one == 0
    and top.tail % one == 0
    and one <= floor.tail <= top.tail <= 123 * one
    and cues.cue(message, at, at + 3) == :nothing
}

fn read_span(message: Message, from: Int) -> Span {
  require 0 <= from < message.tokens.size
  claim if result.meaning is :word(:label(:fee)) | :amount(:fee, _) { has_fee_label(message) }
  claim if is_lease_label(message, from) { result.meaning == :word(:label(:lease)) }
  claim result.from == from and runs.hang_together(message, from, result.to)
  claim if is_floors_or_prices(message, from) {
    result.to == from + 3 and result.meaning == :doubt(:pair)
  }

  claim if result.meaning is :amount(role, won) | :change(:single(role, won)) {
    is_amount_at(message, from, result.to, role, won)
  }

  claim if result.meaning is :prices(prices) | :change(:pair(prices)) {
    are_prices_at(message, from, result.to, prices)
  }

  if runs.read(message, from) is some(run) { return read_run(message, from, run) }
  meaning: Meaning = match message.kind(from) {
    :word(:inclusion(_)) if denials.is_inclusion_denied(message, from) => :text
    :word(:zero) => read_zero(message, from)
    :word(word) => :word(word)
    else => :text
  }

  Span { from, to: from + 1, meaning }
}

// Whether each token before `end` is in just one span, in order.
spec fn covers(spans: [Span], end: Int) -> Bool {
  (every index, span in spans {
    0 <= span.from < span.to <= end
      and span.from == if index == 0 { 0 } else { spans[index - 1].to }
  }) and end == if spans.size == 0 { 0 } else { spans[spans.size - 1].to }
}

spec fn flags_pairs(message: Message, spans: [Span], end: Int) -> Bool {
  every at in 0..end {
    if is_floors_or_prices(message, at) {
      any span in spans {
        span.from == at and span.to == at + 3 and span.meaning == :doubt(:pair)
      }
    }
  }
}

spec fn finds_leases(message: Message, spans: [Span], end: Int) -> Bool {
  every at in 0..end {
    if is_lease_label(message, at) {
      any span in spans { span.meaning == :word(:label(:lease)) }
    }
  }
}

// Whether the spans hold the tokens before `end`, and pass over no unclear pair and no 전세.
spec fn are_sound(message: Message, spans: [Span], end: Int) -> Bool {
  covers(spans, end)
    and (every span in spans { is_as_written(message, span) })
    and flags_pairs(message, spans, end)
    and finds_leases(message, spans, end)
}

// Reads each span by the words beside it, without regard to the other spans.
fn read_spans(message: Message) -> List<Span> {
  claim are_sound(message, result, message.tokens.size)

  var spans = List<Span>(), at = 0
  spans.reserve(message.tokens.size)
  while at < message.tokens.size {
    invariant 0 <= at <= message.tokens.size and are_sound(message, spans, at)

    span = read_span(message, at)
    at = span.to
    spans.push(span)
  }

  spans
}

// Whether the only difference is that some money has been flagged.
spec fn only_flags_money(before: [Span], after: [Span]) -> Bool {
  after.size == before.size and every at in 0..before.size {
    after[at].from == before[at].from
      and after[at].to == before[at].to
      and (after[at].meaning == before[at].meaning
        or (before[at].meaning is :amount(_, _) | :prices(_) | :change(_)
          and after[at].meaning is :doubt(_)))
  }
}

// Flagging money moves no span and hides no 전세, so each pass that only flags is safe.
proof fn stay_sound(message: Message, before: [Span], after: [Span]) {
  require are_sound(message, before, message.tokens.size), only_flags_money(before, after)
  claim are_sound(message, after, message.tokens.size)
}

// In 보증금 5000 월세 150/10, the pair may be the deposit's rent and a fee.
fn flag_pairs_after_deposits(message: Message, edit spans: List<Span>) {
  claim only_flags_money(old spans, spans)

  var awaits_rent = false
  for edit span in spans {
    match span.meaning {
      :prices(_) if awaits_rent and labels.label(message, span.from) == :rent =>
        span.meaning = :doubt(:amount)
      :amount(:deposit, _) => awaits_rent = true
      :amount(:rent, _) | :prices(_) => awaits_rent = false
      else => {}
    }
  }
}

// Whether a deposit's bare digits are too odd for 만원, and so may be a room's or a lot's number.
fn has_odd_deposit(message: Message, span: Span) -> Bool {
  deposit = match span.meaning {
    :amount(:deposit | :lease, won) => won
    :prices(prices) => prices.deposit
    else => return false
  }

  deposit % 50_000 != 0
    and runs.read_part(message, span.from) is some(part)
    and not part.is_written_as_money()
    and part.count() != deposit
}

fn flag_odd_deposits(message: Message, edit spans: List<Span>) {
  claim only_flags_money(old spans, spans)

  for edit span in spans {
    if has_odd_deposit(message, span) {
      span.meaning = :doubt(if span.meaning is :amount(:deposit, _) { :deposit } else { :price })
    }
  }
}

// How many of the last spans are a label for prices and its colon.
fn label_size(message: Message, spans: [Span]) -> Int {
  last = spans.last() else return 0
  size = if last.meaning is :text and message.text(last.from) == ":" { 2 } else { 1 }
  label = spans.get(spans.size - size) else return 0
  if label.meaning is :word(:label(:deposit | :rent) | :price_heading) { size } else { 0 }
}

// A pair is rewritten with labels of its own, so it takes in one that's just before it.
fn take_in_labels(message: Message, take spans: List<Span>) -> List<Span> {
  proved require are_sound(message, spans, message.tokens.size)
  claim are_sound(message, result, message.tokens.size)

  if not spans.any(span => span.meaning is :prices(_) | :change(:pair(_))) { return spans }
  var joined = List<Span>()
  joined.reserve(spans.size)
  for index, next in take spans {
    invariant covers(joined, if index == 0 { 0 } else { (old spans)[index - 1].to })
    invariant every earlier in joined { is_as_written(message, earlier) }

    // No flag and no 전세 is taken in.
    invariant every earlier in (old spans)[..index] {
      if earlier.meaning is :doubt(_) | :word(:label(:lease)) { joined.has(earlier) }
    }

    var span = next
    if span.meaning is :prices(_) | :change(:pair(_)) {
      kept = joined.size - label_size(message, joined)
      if kept < joined.size { span.from = joined[kept].from }
      joined.truncate(kept)
    }

    joined.push(span)
  }

  joined
}

// In a message with no other rent, the 65 in 월세 65 할인 가능 may be the rent and not a change to
// it, and 300/15 할인 가능 may be the offer.
fn flag_lone_changes(edit spans: List<Span>) {
  claim only_flags_money(old spans, spans)

  if spans.any(span => span.meaning is :amount(:rent, _) | :prices(_)) { return }
  for edit span in spans {
    if span.meaning is :change(:single(:rent, _) | :pair(_)) { span.meaning = :doubt(:price) }
  }
}

fn find_spans(message: Message) -> List<Span> {
  claim covers(result, message.tokens.size)
  claim every span in result { is_as_written(message, span) }
  claim flags_pairs(message, result, message.tokens.size)
  claim finds_leases(message, result, message.tokens.size)

  var spans = read_spans(message)
  spec as_read = spans

  // An odd deposit still awaits its rent, so it's only flagged once that has been looked for.
  flag_pairs_after_deposits(message, edit spans)
  flag_odd_deposits(message, edit spans)
  proof stay_sound(message, as_read, spans)

  // A pair that's flagged by now leaves its label outside the flag, and counts as no other rent.
  spans = take_in_labels(message, spans)
  spec with_labels = spans
  flag_lone_changes(edit spans)
  proof stay_sound(message, with_labels, spans)
  spans
}

// Whether a span says to ask for the rent, or is a flagged rent or pair of prices.
fn is_unread_rent(message: Message, span: Span) -> Bool {
  if span.meaning is :text { return labels.asks_for_rent(message, span.from) }
  if span.meaning is not :doubt(_) { return false }
  if labels.label(message, span.from) == :rent { return true }
  run = runs.read(message, span.from) else return false
  run.joiners.first() is some(:slash | :at)
    and read_pair(run, :nothing) == :prices
    and not cues.follows_count_heading(message, span.from)
}

// Whether a phrase is the pair that begins at this token, left as it was and in doubt.
pub spec fn is_flagged_pair(phrase: Phrase, message: Message, at: Int) -> Bool {
  phrase.meaning == :doubt(:pair)
    and at + 3 <= message.tokens.size
    and 0 <= at
    and phrase.gap + phrase.written == tokens.spelled(message.tokens[at..at + 3])
}

// Whether a phrase stands for some of the message's tokens, and any money in it is what they say.
pub spec fn is_read_from(phrase: Phrase, message: Message) -> Bool {
  any span: Span {
    is_phrase_of(phrase, message, span) and is_as_written(message, span)
  }
}

pub fn read(message: Message) -> List<Phrase> {
  // Nothing is dropped, repeated or moved.
  claim phrases.spelled(result) == tokens.spelled(message.tokens)

  claim every at in 0..message.tokens.size {
    if is_floors_or_prices(message, at) {
      any phrase in result { is_flagged_pair(phrase, message, at) }
    }
  }

  claim every phrase in result { is_read_from(phrase, message) }
  claim every at in 0..message.tokens.size {
    if is_lease_label(message, at) {
      any phrase in result { phrase.meaning == :word(:label(:lease)) }
    }
  }

  spans = find_spans(message)
  var found = List<Phrase>()
  found.reserve(spans.size)
  for index, span in spans {
    invariant found.size == index
    invariant every done in 0..index { is_phrase_of(found[done], message, spans[done]) }
    invariant phrases.spelled(found)
      == tokens.spelled(message.tokens[..if index == 0 { 0 } else { spans[index - 1].to }])

    found.push(Phrase {
      gap: message.tokens[span.from].gap,
      written: message.written(span.from, span.to),
      meaning: span.meaning,
      is_unread_rent: is_unread_rent(message, span),
    })
  }

  found
}

spec fn is_phrase_of(phrase: Phrase, message: Message, span: Span) -> Bool {
  phrase.meaning == span.meaning
    and 0 <= span.from < span.to <= message.tokens.size
    and phrase.gap + phrase.written == tokens.spelled(message.tokens[span.from..span.to])
}
