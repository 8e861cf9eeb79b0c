// The command line.
import cli
import io
import ./maker { Number, Order }
import ./poses { Pose }
import ./solver { Grade }
import ./words

// Let the Buffalo Go: pencil puzzles about taking a potter's mold apart.
data Options { command: Command }

type Command =
  | explain(Explain)  // print the reasoning that solves a puzzle, step by step

data Explain {
  number: Number,        // the number on the puzzle's page
  grade: Grade = :easy,  // the grade on its page
  pose: Pose?,           // the pose on its page, if you chose one
}

Options is cli.Cli { command as "COMMAND" }

Explain is cli.Cli {
  number as "NUMBER", grade as "-g --grade", pose as "-p --pose"
}

// Unless a pose is chosen, the numbers go through all the poses in turn.
fn order_for(number: Number, grade: Grade, pose: Pose?) -> Order {
  Order { number, grade, pose: pose else Pose.all[number % Pose.all.size] }
}

fn explain(options: Explain) {
  made = maker.make(order_for(options.number, options.grade, options.pose))
  io.write_stdout(words.walkthrough(made))
}

fn main() -> u8 {
  options = cli.read<Options>("buffalo") catch e { return cli.report(e) }
  match options.command {
    :explain(request) => explain(request) catch e { return io.report(1, "buffalo: {e}") }
  }

  0
}
