// The command line.
import cli
import io
import system
import ./answer_page
import ./hint
import ./maker { Number, Order }
import ./marks
import ./poses { Pose }
import ./puzzle_page
import ./solver { Grade }
import ./words

// Let the Buffalo Go: pencil puzzles about taking a potter's mold apart.
data Options { command: Command }

type Command =
  | make(MakeOptions)        // save puzzles and their answers as SVG pages
  | explain(ExplainOptions)  // print the reasoning that solves a puzzle, step by step
  | hint(HintOptions)        // check what you've pencilled, and give one hint

type Count = Int where it >= 1

data MakeOptions {
  folder: cli.File,      // where to save the pages
  number: Number?,       // the first puzzle's number (random by default)
  count: Count = 1,      // how many puzzles to make, with consecutive numbers
  grade: Grade = :easy,  // the reasoning needed
  pose: Pose?,           // the buffalo's pose, which otherwise goes by the number
}
  where count - 1 <= Int.max_value() - (number else largest_random_number),
    "the numbers are too large"

const largest_random_number = 999_999

data ExplainOptions {
  number: Number,        // the number on the puzzle's page
  grade: Grade = :easy,  // the grade on its page
  pose: Pose?,           // the pose on its page, if you chose one
}

data HintOptions {
  number: Number,        // the number on the puzzle's page
  marks: List<Text>,     // a piece's turn and its squares: 2:A1-D1,A9 is A1 to D1, and A9
  grade: Grade = :easy,  // the grade on its page
  pose: Pose?,           // the pose on its page, if you chose one
  nudge: Bool,           // only say which piece to look at
}

Options is cli.Cli { command as "COMMAND" }

MakeOptions is cli.Cli {
  folder as "FOLDER",
  number as "-n --number",
  count as "-c --count",
  grade as "-g --grade",
  pose as "-p --pose"
}

ExplainOptions is cli.Cli {
  number as "NUMBER", grade as "-g --grade", pose as "-p --pose"
}

HintOptions is cli.Cli {
  number as "NUMBER", marks as "MARK", grade as "-g --grade", pose as "-p --pose"
}

// Unless a pose is chosen, the numbers go through the rotation.
fn order_for(number: Number, grade: Grade, pose: Pose?) -> Order {
  Order { number, grade, pose: pose else poses.rotation[number % poses.rotation.size] }
}

fn save_page(folder: Path, name: Str, svg: Str) {
  io.save("{folder}/{name}", svg)
  io.write_stdout("{name}\n")
}

fn make(options: MakeOptions) {
  folder = options.folder.path()
  io.make_folders(folder)
  first = options.number else Random.below(largest_random_number + 1)
  for index in 0..options.count {
    order = order_for(first + index, options.grade, options.pose)
    made = maker.make(order)
    name = "buffalo-{order.number}-{order.grade}-{order.pose}"
    save_page(folder, "{name}.svg", puzzle_page.draw(order, made.block, made.mold.puzzle))
    save_page(folder, "{name}-answer.svg", answer_page.draw(made))
  }
}

fn explain(options: ExplainOptions) {
  made = maker.make(order_for(options.number, options.grade, options.pose))
  io.write_stdout(words.walkthrough(made))
}

// A mark doesn't fit the puzzle.
data Refusal { complaint: Text }

fn give_hint(options: HintOptions) {
  made = maker.make(order_for(options.number, options.grade, options.pose))
  marked = marks.read(made.mold.puzzle, options.marks) catch bad {
    fail Refusal { complaint: words.complaint(made.order, bad) }
  }

  reply = words.reply_text(hint.reply(made, marked), options.nudge)
  io.write_stdout("{words.caption(made.order)}\n{reply}")
}

fn run(command: Command) {
  match command {
    :make(options) => make(options)
    :explain(options) => explain(options)
    :hint(options) => give_hint(options)
  }
}

fn main() -> u8 {
  options = cli.read<Options>("buffalo") catch e { return cli.report(e) }
  run(options.command) catch e {
    return match e {
      // This is escaped as a whole, since a log line would escape a mark between quotes again.
      Refusal { complaint } => io.report(2, "buffalo: {system.unquoted_line(complaint)}")
      io.Error(error) => io.report(1, "buffalo: {error}")
    }
  }

  0
}
