// Reads rental listings from a file or standard input, and prints each one expanded.
import cli
import io
import unicode
import ./cost { Rate }
import ./listing
import ./vocabulary { Vocabulary }

// Expands the shorthand in Korean rental listings.
data Options {
  file: cli.File?,  // the messages (default: standard input)
  rate: Rate,       // the yearly rate at which a deposit converts to a monthly cost, such as 4.5
}

Options is cli.Cli { file as "FILE", rate as "-r --rate PERCENT" }

// Returns false if any line had to be skipped.
fn expand_input(options: Options, vocabulary: Vocabulary) -> Bool {
  var line_number = 0, is_complete = true
  io.reader_or_stdin(options.file?.path()).each_line(bytes => {
    line_number += 1
    line = bytes.utf8() else {
      io.print_error("expand-listing: line {line_number} isn't UTF-8, so it was skipped")
      is_complete = false
      return
    }

    if not unicode.trim(line).is_empty() {
      Console.print("{listing.read(line, vocabulary).report(options.rate)}\n")
    }
  })

  is_complete
}

fn main() -> u8 {
  options = cli.read<Options>("expand-listing") catch e { return cli.report(e) }
  is_complete = expand_input(options, Vocabulary()) catch e {
    return io.report(2, "expand-listing: {e}")
  }

  if is_complete { 0 } else { 1 }
}
