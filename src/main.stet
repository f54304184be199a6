// The command: reads a frame's description, prints the list of its failures and saves its picture.
import cli
import io
import system
import ./budget { Budget }
import ./collapse { Break }
import ./cutting
import ./frame { Frame }
import ./picture
import ./reading
import ./report
import ./statics
import ./sticks { Layers }
import ./uplift

// Loads a model bridge or hanging frame until it drops.
data Options {
  file: cli.File?,       // the frame's description, which is otherwise read from standard input
  svg: cli.FileOrDash?,  // save the picture here, or with -, print it in place of the list
  budget: Budget?,       // thicken the frame, using at most this many sticks in all
  max_layers: Layers?,   // with --budget, allow a member at most this many layers, from 1 to 9
} where max_layers is none or budget is not none, "--max-layers needs --budget"

Options is cli.Cli {
  file as "FILE", svg as "-o --svg SVG", budget as "--budget N", max_layers as "--max-layers N"
}

type Failure = bad_frame(Text) | bad_file(Text) | write_failed(Text)

const unsolved = "the frame's forces can't be worked out accurately enough to balance"

fn read_text(file: cli.File?) -> Text {
  bytes = io.reader_or_stdin(file?.path()).read_all() catch e { fail Failure.bad_file("{e}") }
  bytes.into_text() else fail Failure.bad_frame("the description isn't UTF-8 text")
}

fn has_contents(path: Path, text: Str) -> Bool {
  found = io.stat(path) else return false
  found.kind is :file and found.size == text.size and io.read(path) == text.bytes
}

// This goes by what's in the file, since a description from standard input has no name to compare.
fn check_description_is_kept(output: Path?, description: Str) {
  path = output else return
  is_description = has_contents(path, description) catch e { fail Failure.write_failed("{e}") }
  if is_description {
    fail Failure.bad_file("the picture would overwrite the frame's description")
  }
}

fn write(path: Path?, text: Str) {
  io.save_or_print(path, add => add(text)) catch e { fail Failure.write_failed("{e}") }
}

// The design to show, which is the one described unless there's a budget.
fn choose_design(take described: Frame, limit: Budget?, max_layers: Layers) -> Frame {
  claim if succeeds and limit is none { identical(result, old described) }
  claim if succeeds and limit is some(most) {
    identical(result, budget.best_design(old described, most, max_layers))
  }

  most = limit else return described
  budget.best_design(described, most, max_layers) catch e {
    fail Failure.bad_frame(match e {
      budget.Refusal(:no_sticks) => "a budget needs a member that's made of sticks"
      budget.Refusal(:over_budget(used)) =>
        "the frame already uses {sticks.counted(used)}, which is over the budget of {most}"
      budget.Refusal(:too_thick(index, layers)) => {
        name = described.name_of(described.members[index])
        "{name} already has {layers} layers, which is over the limit of {max_layers}"
      }
      statics.Unsolved(_) => unsolved
    })
  }
}

fn warn_of_uplift(frame: Frame, breaks: [Break]) {
  for index in uplift.supports_that_pull(frame, breaks) {
    joint = frame.joints[index]
    say("the {joint.support.name} at {joint.name} has to hold the frame down")
  }
}

fn run(options: Options) {
  // What's promised. The spec functions at the end of this file say what each means.
  claim before choose_design(mine, limit, max_layers) {
    is_as_asked(options, mine, limit, max_layers)
  }

  claim before report.text(frame, breaks) { is_chosen_result(frame, breaks) }
  claim before cutting.text(frame, breaks) { is_chosen_result(frame, breaks) }
  claim before picture.svg(frame, breaks) { is_chosen_result(frame, breaks) }
  claim before write(_, _) { keeps_to_layers(options.max_layers) }
  claim before write(_, _) { has_warned_of_uplift() }

  text = read_text(options.file)
  mine = reading.read_frame(text) catch e { fail Failure.bad_frame(e.describe()) }
  check_description_is_kept(options.svg?.path(), text)
  frame = choose_design(mine, options.budget, options.max_layers else sticks.most_layers_possible)
  breaks = collapse.load_until_it_drops(frame) catch _ { fail Failure.bad_frame(unsolved) }
  warn_of_uplift(frame, breaks)

  if options.svg is some(output) {
    write(output.path(), picture.svg(frame, breaks))
    if output.path() is none { return }
  }

  var lists = report.text(frame, breaks)
  if sticks.are_in(frame) { lists += "\n{cutting.text(frame, breaks)}" }
  write(none, lists)
}

fn say(message: Str) { Log.line("drops: {system.unquoted_line(message)}") }

fn report_error(exit_code: u8, message: Str) -> u8 {
  say(message)
  exit_code
}

fn main() -> u8 {
  options = cli.read<Options>("drops") catch e { return cli.report(e) }
  run(options) catch failure {
    return match failure {
      :bad_frame(message) => report_error(1, message)
      :bad_file(message) => report_error(2, message)
      :write_failed(message) => report_error(3, message)
    }
  }

  0
}

// The design is chosen from the frame that was read, and by the limits that were given.
spec fn is_as_asked(options: Options, mine: Frame, limit: Budget?, max_layers: Layers) -> Bool {
  last reading.read_frame(_) returned described
    and identical(mine, described)
    and limit == options.budget
    and max_layers == (options.max_layers else 9)
}

// This is the design that was chosen, with all of its breaks.
spec fn is_chosen_result(frame: Frame, breaks: [Break]) -> Bool {
  last collapse.load_until_it_drops(loaded) returned found
    and identical(frame, loaded)
    and last choose_design(_, _, _) returned chosen
    and identical(loaded, chosen)
    and identical(breaks, found)
}

// Rule 11, from the option as it was given. A contest's judge counts every layer between two
// joints, however they were listed.
spec fn keeps_to_layers(max_layers: Layers?) -> Bool {
  last choose_design(_, _, _) returned chosen
    and if max_layers is some(most) {
      every a: Int, b: Int { budget.layers_between(chosen.members, a, b) <= most }
    }
}

// Rule 12. The warnings come first, so that nothing is shown without them, even if a write fails.
spec fn has_warned_of_uplift() -> Bool {
  last collapse.load_until_it_drops(loaded) returned found
    and warn_of_uplift returned _
    and last uplift.supports_that_pull(checked, steps) returned _
    and identical(checked, loaded)
    and identical(steps, found)
}
