// equal-steps [--layout N] [--list N] [--remedies] [--tape] [FILE]
import cli
import io
import ./answers { Failure, Request, advice_within, answer_within }
import ./fraction { Positive }
import ./stair_file
import ./stairs { Stair }

const max_memory = 2 << 30

// Finds one step height for all the flights of a stair, and prints a marking table.
//
// FILE, or standard input, gives your limits and then the stair from the bottom up:
//
//   units mm           # or in (optional)
//   marks 0.5          # what marks are rounded to (optional)
//   rise 150 to 190
//   going 230 to 300
//   stride 580 to 650  # two rises and a going (optional)
//   steps 2 to 16      # in each flight (optional)
//
//   level Hall: height 0, finish 20
//   flight Lower: length 2000, finish 25
//   level Landing: height 1385, pack 15, finish 22
//   flight Upper: length 1700, finish 25
//   level Upstairs: height 2630, finish 12
//
// If there's no layout, --remedies lists the least changes that would give one: packing or cutting
// landings, lengthening a flight or widening a limit. Each comes with the lines that would
// replace yours. The exit code is still 1.
//
// --tape shows each length that's worked out to the nearest graduation, as the marks are, with a ~
// unless it's exactly on one: ~11/16 and not ~0.696. If two different rises in a failure would then
// look the same, that failure keeps its decimals. A remedy's lines are never rounded.
data Options {
  file: cli.File?,
  layout: Positive = 1,  // which layout to mark out
  list: Size = 10,       // how many layouts to list
  remedies: Bool,        // if there's no layout, say what to change
  tape: Bool,            // show lengths to the nearest graduation
}

Options is cli.Cli { file as "FILE" }

table exit_code(failure: Failure) -> u8 {
  :no_layout(_)  => 1
  :bad_input(_)  => 2
  :unfinished(_) => 3
}

fn read_stair(file: cli.File?) -> Stair {
  bytes = io.reader_or_stdin(file?.path()).read_all() catch e { fail Failure.bad_input("{e}") }
  text = bytes.utf8() else fail Failure.bad_input("the input isn't UTF-8 text")
  stair_file.parse(text) catch mistake { fail Failure.bad_input(mistake.describe()) }
}

fn print_output(output: Str) {
  io.with_stdout(print => print(output)) catch e {
    fail Failure.unfinished("the output is incomplete: {e}")
  }
}

// Prints the failure's message, and returns its exit code.
fn complain(failure: Failure) -> u8 {
  match failure {
    :no_layout(message) | :bad_input(message) | :unfinished(message) =>
      io.print_error("equal-steps: {message}")
  }

  exit_code(failure)
}

fn run(options: Options) -> u8 {
  stair = read_stair(options.file)
  request = Request {
    layout: options.layout,
    max_rows: options.list,
    style: if options.tape { :tape } else { :decimals },
  }

  output = answer_within(max_memory, stair, request) catch :no_layout(reason) {
    if not options.remedies { fail Failure.no_layout("{reason}\nTry --remedies.") }

    // The reason comes first, so that it's given even if the search for remedies can't finish.
    code = complain(:no_layout(reason))
    print_output(advice_within(max_memory, stair))
    return code
  }

  print_output(output)
  0
}

fn main() -> u8 {
  options = cli.read<Options>("equal-steps") catch e { return cli.report(e) }
  run(options) catch failure { complain(failure) }
}
