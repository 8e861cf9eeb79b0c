// These tests run the real main on a simulated machine.
import server/scenarios { CommandResult, read_file, run_command, write_file }
import ./samples

fn with_tool(scene: fn()) { scenarios.run(main, autostart: false, scene) }

test "explain gives the reasoning and then the answer" with scenarios {
  with_tool(() => {
    result = run_command("explain 3")
    expect result.exit_code == 0 and result.stderr == ""
    expect result.stdout.starts_with("Let the Buffalo Go · No. 3 · easy · sleeping\n")
    expect result.stdout.contains("piece can get") and result.stdout.contains("  A  B  C")
    expect run_command("explain 3 --grade easy --pose sleeping") == result
  })
}

test "make saves the pages of consecutive puzzles, and names them" with scenarios {
  with_tool(() => {
    names = [
      "buffalo-3-easy-sleeping.svg", "buffalo-3-easy-sleeping-answer.svg",
      "buffalo-4-easy-standing.svg", "buffalo-4-easy-standing-answer.svg",
    ]
    expect run_command("make new/out -n 3 -c 2")
      == CommandResult { stdout: names.join("\n") + "\n" }
    for name in names {
      expect read_file("new/out/{name}") is some(svg) and svg.ends_with("</svg>\n")
    }

    expect run_command("make again -n 3 -p sleeping").exit_code == 0
    expect read_file("again/{names[0]}") == read_file("new/out/{names[0]}")
  })
}

test "the number, grade and pose that were asked for decide both pages and the walkthrough"
    with scenarios {
  set_time_limit(120s)
  order = Order { number: 1, grade: :medium, pose: :resting }
  made = (samples.all.first_where(it => it.order == order) else panic("no such sample")).made()
  with_tool(() => {
    expect run_command("make out -n 1 -g medium -p resting").exit_code == 0
    expect read_file("out/buffalo-1-medium-resting.svg")
      == puzzle_page.draw(order, made.block, made.mold.puzzle)
    expect read_file("out/buffalo-1-medium-resting-answer.svg") == answer_page.draw(made)
    expect run_command("explain 1 -g medium -p resting").stdout == words.walkthrough(made)
  })
}

test "a folder that can't be made is reported" with scenarios {
  with_tool(() => {
    write_file("taken", "a file")
    result = run_command("make taken -n 3")
    expect result.exit_code == 1 and result.stdout == "" and result.stderr.contains("taken")
  })
}

test "a wrong command line is refused" with scenarios {
  arguments = each(
    "",
    "explain",
    "explain -1",
    "explain 1 -g fiendish",
    "explain 1 -p flying",
    "make",
    "make out -c 0",
    "make out -n 9223372036854775807 -c 2",
  )
  with_tool(() => {
    result = run_command(arguments)
    expect result.exit_code == 2 and result.stdout == "" and result.stderr != ""
  })
}
