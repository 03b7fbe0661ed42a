// Decides what each number in a message means.
import ./context
import ./money { Role }
import ./phrases { Meaning, Phrase }
import ./runs { Part, Run }
import ./tokens { Message }

// A meaning, and the tokens that it covers.
data Span { from: Int, to: Int, meaning: Meaning }

// Whether another number follows that may be the rest of this amount, as in 2억 5 or 10,00.
fn may_continue(message: Message, end: Int) -> Bool {
  is_comma = message.text(end) == "," and message.is_attached(end + 1)
  next = if is_comma { end + 1 } else { end }
  context.is_bare_number(message, next)
}

fn read_labelled(message: Message, part: Part, role: Role) -> Meaning {
  if not part.says_won {
    if runs.suffix(message, part.end) == :unknown_word or may_continue(message, part.end) {
      return :doubt(:amount)
    }
  }

  won = part.won(role) else return :doubt(:amount)
  :amount(if context.is_adjustment(message, part.end) { :other_charge } else { role }, won)
}

// With no label, a number is only money if it says so, by 원 or as in 2억.
fn read_unlabelled(message: Message, from: Int, part: Part) -> Meaning {
  numeral = part.numeral else return if part.says_won { :doubt(:amount) } else { :text }
  is_round = part.is_written_as_money() or (part.count() is some(count) and count % 100 == 0)
  if is_round and context.label_after(message, part.end) is some(role) {
    return read_labelled(message, part, role)
  }

  is_in_eok = numeral.last_group == :eok and message.text(from) != "억"
  if part.says_won or is_in_eok { read_labelled(message, part, :other_sum) } else { :text }
}

fn read_single(message: Message, from: Int, part: Part) -> Meaning {
  if not part.says_won and runs.suffix(message, part.end) is :counter(_) { return :text }
  role = context.label(message, from) else return read_unlabelled(message, from, part)
  read_labelled(message, part, role)
}

// A range is only flagged where it's a price, so that 2~3층 and phone numbers pass.
fn read_range(message: Message, from: Int, run: Run) -> Meaning {
  if run.joiners.has(:slash) { return :doubt(:range) }
  if runs.suffix(message, run.end()) is :counter(_) { return :text }
  is_phone_number = run.parts.size > 2 and run.parts[0].numeral is none
  is_price =
    context.label(message, from) is not none or run.parts.any(part => part.is_written_as_money())
  if is_price and not is_phone_number { :doubt(:range) } else { :text }
}

fn read_run(message: Message, from: Int, run: Run) -> Span {
  meaning: Meaning = if run.parts is [part] {
    read_single(message, from, part)
  } else if run.joiners.has(:range) {
    read_range(message, from, run)
  } else {
    :doubt(:pair)
  }

  Span { from, to: run.end(), meaning }
}

fn read_span(message: Message, from: Int) -> Span {
  if runs.read(message, from) is some(run) { return read_run(message, from, run) }
  meaning: Meaning = if message.kind(from) is :word(word) { :word(word) } else { :text }
  Span { from, to: from + 1, meaning }
}

pub fn read(message: Message) -> List<Phrase> {
  var spans = List<Span>(), at = 0
  while at < message.tokens.size {
    span = read_span(message, at)
    at = span.to
    spans.push(span)
  }

  spans.map(span => Phrase {
    gap: message.tokens[span.from].gap,
    written: message.written(span.from, span.to),
    meaning: span.meaning,
  })
}
