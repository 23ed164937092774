// speakable STREETS [--shorthand FILE]
//
// Rewrites each line of standard input as words for a loudspeaker.
import cli
import csv
import io
import system
import ./announce { announce }
import ./directory { Directory }
import ./glossary { Glossary }
import ./glossary_file
import ./street { Street }
import ./street_file

// Rewrites each dispatch message on standard input as words for a loudspeaker.
data Options {
  streets: cli.File,     // the local street list: CSV with the columns street and district
  shorthand: cli.File?,  // the station's own shorthand: CSV with the columns typed, said and kind
}

Options is cli.Cli { streets as "STREETS", shorthand as "--shorthand FILE" }

// The ways that a run can fail. Each one holds the message for the user.
type Failure = read_failed(Text) | write_failed(Text)

fn read_streets(file: cli.File) -> List<Street> {
  text = io.read_text(file.path()) catch e { fail Failure.read_failed("{e}") }
  street_file.parse(text) catch e {
    fail Failure.read_failed(match e {
      street_file.BadRow(row) => "{file.text()}: line {row.line}: {row.problem.message}"
      street_file.NoStreets(_) => "{file.text()}: the list has no streets"
      csv.ParseError(error) => "{file.text()}: line {error.line}: {error.kind.message()}"
    })
  }
}

fn read_glossary(file: cli.File, directory: Directory) -> Glossary {
  text = io.read_text(file.path()) catch e { fail Failure.read_failed("{e}") }
  glossary_file.parse(text, directory) catch e {
    fail Failure.read_failed(match e {
      glossary_file.BadRow(row) => "{file.text()}: line {row.line}: {row.problem.message}"
      csv.ParseError(error) => "{file.text()}: line {error.line}: {error.kind.message()}"
    })
  }
}

fn relay_messages(directory: Directory, glossary: Glossary) {
  // Each message has gone out before the next is read.
  claim before io.Reader.read_line(_, _) {
    io.write_stdout.calls.size == io.Reader.read_line.calls.size
  }

  // What goes out is the speech for the message that was just read, as it's proved to be heard.
  claim before io.write_stdout(written) {
    last io.Reader.read_line returned some(line)
      and written == "{announce(line.utf8_lossy(), directory, glossary).text()}\n"
  }

  // It only stops without a failure when the input ends.
  claim if succeeds { last io.Reader.read_line returned none }

  var input = io.stdin()
  loop {
    next = input.read_line() catch e { fail Failure.read_failed("{e}") }
    line = next else return

    // A damaged byte mustn't cost the crew the rest of the message.
    speech = announce(line.utf8_lossy(), directory, glossary)
    io.write_stdout("{speech.text()}\n") catch e {
      fail Failure.write_failed("a message was lost: {e}")
    }
  }
}

fn run(options: Options) {
  directory = Directory.new(read_streets(options.streets))
  glossary = if options.shorthand is some(file) {
    read_glossary(file, directory)
  } else {
    Glossary.new()
  }

  relay_messages(directory, glossary)
}

// Prints the message on standard error, with any control characters escaped, and returns the code.
fn report_error(exit_code: u8, message: Str) -> u8 {
  io.report(exit_code, "speakable: {system.unquoted_line(message)}")
}

fn main() -> u8 {
  options = cli.read<Options>("speakable") catch e { return cli.report(e) }
  run(options) catch failure {
    return match failure {
      :read_failed(message) => report_error(2, message)
      :write_failed(message) => report_error(3, message)
    }
  }

  0
}
