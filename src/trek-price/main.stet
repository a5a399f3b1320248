// trek-price [FILE] [--clients N]
//
// The command that drives the library. It imports it by name, so it sees only what any caller can.
import cli
import io
import system
import trek_price
import trek_price/trek { Positive, Trek }
import ./report

// Prices a guided trek, which is read as JSON from FILE or standard input.
data Options {
  file: cli.File?,
  clients: Positive?,  // show the daily loads and the costs for a group of this size
}

Options is cli.Cli { file as "FILE" }

const exit_refused: u8 = 1
const exit_bad_input: u8 = 2
const exit_lost_output: u8 = 3

fn read_trek(file: cli.File?) -> Trek {
  reader = io.reader_or_stdin(file?.path())
  trek.read(reader.read_all())
}

fn print(text: Str, exit_code: u8) -> u8 {
  io.write_stdout(text) catch e {
    return io.report(exit_lost_output, "trek-price: the output is incomplete: {e}")
  }

  exit_code
}

fn print_price_list(entered: Trek) -> u8 {
  rows = trek_price.price_list(entered)
  any_refused = rows.any(row => row.outcome is :refused(_))
  print(report.price_list(entered, rows), if any_refused { exit_refused } else { 0 })
}

fn print_breakdown(entered: Trek, clients: Positive) -> u8 {
  quote = trek_price.quote(entered, clients) catch refusal {
    message = trek_price.refusal_text(entered, refusal)
    return io.report(exit_refused, "trek-price: {system.unquoted_line(message)}")
  }

  print(report.breakdown(entered, quote), 0)
}

fn main() -> u8 {
  options = cli.read<Options>("trek-price") catch e { return cli.report(e) }
  entered = read_trek(options.file) catch e { return io.report(exit_bad_input, "trek-price: {e}") }
  if options.clients is some(clients) {
    print_breakdown(entered, clients)
  } else {
    print_price_list(entered)
  }
}
