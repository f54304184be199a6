// The command: reads a frame's description, and prints the list of its failures.
import cli
import io
import system
import ./collapse
import ./reading
import ./report

// Loads a model bridge or hanging frame until it drops.
data Options {
  file: cli.File?,  // the frame's description, which is otherwise read from standard input
}

Options is cli.Cli { file as "FILE" }

type Failure = bad_frame(Text) | read_failed(Text) | write_failed(Text)

fn read_text(file: cli.File?) -> Text {
  bytes = io.reader_or_stdin(file?.path()).read_all() catch e { fail Failure.read_failed("{e}") }
  bytes.into_text() else fail Failure.bad_frame("the description isn't UTF-8 text")
}

fn run(options: Options) {
  text = read_text(options.file)
  frame = reading.read_frame(text) catch e { fail Failure.bad_frame(e.describe()) }
  breaks = collapse.load_until_it_drops(frame) catch _ {
    fail Failure.bad_frame("the frame is so nearly limp that its forces can't be worked out")
  }

  io.with_stdout(add => add(report.text(frame, breaks))) catch e {
    fail Failure.write_failed("{e}")
  }
}

fn report_error(exit_code: u8, message: Str) -> u8 {
  io.report(exit_code, "drops: {system.unquoted_line(message)}")
}

fn main() -> u8 {
  options = cli.read<Options>("drops") catch e { return cli.report(e) }
  run(options) catch failure {
    return match failure {
      :bad_frame(message) => report_error(1, message)
      :read_failed(message) => report_error(2, message)
      :write_failed(message) => report_error(3, message)
    }
  }

  0
}
