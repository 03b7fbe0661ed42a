// Reads rental listings from a file or standard input, and prints them expanded or shortlisted.
import cli
import io
import unicode
import ./cost { Rate }
import ./glossary { BadEntry, Glossary }
import ./limits { Limits }
import ./listing { Listing }
import ./money { Won }
import ./shortlist { Shortlist }
import ./tokens

// Expands the shorthand in Korean rental listings.
data Options {
  file: cli.File?,  // the messages (default: standard input)
  rate: Rate,  // the yearly rate at which a deposit converts to a monthly cost, such as 4.5
  glossary: cli.File?,  // the office's shorthand, with a line such as 엘베 = 엘리베이터 for each
  paragraphs: Bool,  // a blank line ends each message, and not a line break
  at_deposit: Text?,  // also quote each offer's rent at this deposit, such as 2000 or 1억5천
  rank: Bool,  // print a shortlist, cheapest first
  max_cost: Text?,  // with --rank, the highest monthly cost, such as 70 or 65만5천
  max_deposit: Text?,  // with --rank, the highest deposit, such as 3000 or 1억5천
  min_area: Text?,  // with --rank, the smallest area, such as 7평 or 23.5㎡
}
  where rank or max_cost is none, "--max-cost needs --rank",
    rank or max_deposit is none, "--max-deposit needs --rank",
    rank or min_area is none, "--min-area needs --rank"

Options is cli.Cli {
  file as "FILE",
  rate as "-r --rate PERCENT",
  glossary as "-g --glossary FILE",
  paragraphs as "-p --paragraphs",
  at_deposit as "--at-deposit AMOUNT",
  max_cost as "--max-cost AMOUNT",
  max_deposit as "--max-deposit AMOUNT",
  min_area as "--min-area AREA"
}

table BadOption | message: LogLine {
  cost          | "--max-cost must be one clear amount, such as 70 or 65만5천"
  deposit       | "--max-deposit must be one clear amount, such as 3000 or 1억5천"
  area          | "--min-area must be one clear area, such as 7평 or 23.5㎡"
  at_deposit    | "--at-deposit must be one clear amount, such as 2000 or 1억5천"
}

// Each message is printed as its report, by itself or in the shortlist.
claim never uses Console.print except [print_listing, print_shortlist, cli.read, cli.report]

fn load_glossary(file: cli.File?) -> Glossary {
  var loaded = Glossary()
  if file is some(named) { loaded.add(io.read_text(named.path())) }
  loaded
}

fn read_limits(options: Options, glossary: Glossary) -> Limits {
  var wanted = Limits {}
  if options.max_cost is some(text) {
    wanted.max_cost = limits.read_amount(text, :rent, glossary) else fail BadOption.cost
  }

  if options.max_deposit is some(text) {
    wanted.max_deposit = limits.read_amount(text, :deposit, glossary) else fail BadOption.deposit
  }

  if options.min_area is some(text) {
    wanted.min_area = limits.read_area(text, glossary) else fail BadOption.area
  }

  wanted
}

fn read_at_deposit(options: Options, glossary: Glossary) -> Won? {
  text = try options.at_deposit
  limits.read_amount(text, :deposit, glossary) else fail BadOption.at_deposit
}

fn read_message(lines: [Text], glossary: Glossary) -> Listing {
  // The bar keeps a label at the end of one line from taking a number at the start of the next.
  listing.read(lines.join(" | "), glossary)
}

fn print_listing(lines: [Text], glossary: Glossary, rate: Rate, at_deposit: Won?) {
  claim Console.print.calls.size == if lines.is_empty() { 0 } else { 1 }
  claim before Console.print(printed) {
    printed == "{listing.read(lines.join(" | "), glossary).report(rate, at_deposit)}\n"
  }

  if lines.is_empty() { return }
  Console.print("{read_message(lines, glossary).report(rate, at_deposit)}\n")
}

fn print_shortlist(shortlist: Shortlist) {
  claim io.printed() == shortlist.sections().flat_map(section => "{section}\n".bytes)

  for section in shortlist.sections() { Console.print(section) }
}

// Passes on the number of the line where each message begins, and its lines, of which a blank
// message has none. Returns false if any message had to be skipped.
fn each_message(options: Options, handle: fn(Int, [Text])) -> Bool {
  var lines = List<Text>(), line_number = 0, first_line = 1, is_damaged = false, is_complete = true
  io.reader_or_stdin(options.file?.path()).each_line(up_to_lf => {
    for bytes in tokens.with_plain_breaks(up_to_lf).split('\n') {
      line_number += 1
      line = bytes.utf8()
      is_blank = line is some(text) and tokens.is_blank(text)
      if line is some(text) {
        if not is_blank { lines.push(unicode.trim(text)) }
      } else {
        io.print_error("expand-listing: line {line_number} isn't UTF-8, so its message was skipped")
        is_damaged = true
        is_complete = false
      }

      if is_blank or not options.paragraphs {
        if not is_damaged { handle(first_line, lines) }
        lines.clear()
        first_line = line_number + 1
        is_damaged = false
      }
    }
  })

  if not is_damaged { handle(first_line, lines) }
  is_complete
}

fn expand_input(options: Options, glossary: Glossary, at_deposit: Won?) -> Bool {
  claim before print_listing(_, used, rate, deposit) {
    identical(used, glossary) and rate == options.rate and deposit == at_deposit
  }

  each_message(options, (_, lines) => print_listing(lines, glossary, options.rate, at_deposit))
}

fn rank_input(options: Options, glossary: Glossary, at_deposit: Won?) -> Bool {
  var shortlist = Shortlist(read_limits(options, glossary), options.rate, at_deposit)
  is_complete = each_message(options, (first_line, lines) => {
    if not lines.is_empty() { shortlist.add(first_line, read_message(lines, glossary)) }
  })

  print_shortlist(shortlist)
  is_complete
}

fn main() -> u8 {
  options = cli.read<Options>("expand-listing") catch e { return cli.report(e) }
  is_complete = {
    glossary = load_glossary(options.glossary)
    at_deposit = read_at_deposit(options, glossary)
    if options.rank {
      rank_input(options, glossary, at_deposit)
    } else {
      expand_input(options, glossary, at_deposit)
    }
  } catch e {
    return match e {
      BadEntry(bad) =>
        io.report(2, "expand-listing: glossary line {bad.line_number}: {bad.problem.message}")
      BadOption(bad) => cli.report(cli.invalid("expand-listing", bad.message))
      io.Error(error) => io.report(2, "expand-listing: {error}")
    }
  }

  if is_complete { 0 } else { 1 }
}
