// trek-price [FILE]
//
// The command that drives the library.
import cli
import io
import ./trek { Trek }

// Prices a guided trek, which is read as JSON from FILE or standard input.
data Options { file: cli.File? }

Options is cli.Cli { file as "FILE" }

const exit_bad_input: u8 = 2
const exit_lost_output: u8 = 3

fn read_trek(file: cli.File?) -> Trek {
  reader = io.reader_or_stdin(file?.path())
  trek.read(reader.read_all())
}

fn main() -> u8 {
  options = cli.read<Options>("trek-price") catch e { return cli.report(e) }
  entered = read_trek(options.file) catch e { return io.report(exit_bad_input, "trek-price: {e}") }
  io.write_stdout("{entered.name}, {entered.days.size.with_noun("day", "days")}\n") catch e {
    return io.report(exit_lost_output, "trek-price: the output is incomplete: {e}")
  }

  0
}
