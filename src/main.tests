// These tests run the real main on a simulated machine.
import shlex
import server/scenarios { CommandResult, read_file, run_command, write_file }
import ./reading
import ./samples

fn with_tool(scene: fn()) { scenarios.run(main, autostart: false, scene) }

// The command line as a whole.

test "unless a pose is chosen, the numbers go through four of them" (number: Number, grade: Grade) {
  expect order_for(number, grade, none).pose.name
    == ["standing", "walking", "resting", "sleeping"][number % 4]
}

test "a wrong command line is refused" with scenarios {
  arguments = each(
    "",
    "explain",
    "explain -1",
    "explain 1 -g fiendish",
    "explain 1 -p flying",
    "hint",
    "hint 1:A1",
    "hint 1 -g fiendish",
    "make",
    "make out -c 0",
  )
  with_tool(() => {
    result = run_command(arguments)
    expect result.exit_code == 2 and result.stdout == "" and result.stderr != ""
  })
}

test "the help and the complaint about an unknown pose list all five" with scenarios {
  names = "standing, walking, resting, sleeping, curled"
  command = each("make", "explain", "hint")
  with_tool(() => {
    expect run_command("{command} --help").stdout.contains(names)
    result = run_command("{command} 5 --pose coiled")
    expect result.exit_code == 2 and result.stdout == "" and result.stderr.contains(names)
  })
}

test "the number, grade and pose that were asked for decide both pages and the walkthrough"
    with scenarios {
  set_time_limit(120s)
  made = samples.named(1, :medium, :resting).made()
  with_tool(() => {
    expect run_command("make out -n 1 -g medium -p resting").exit_code == 0
    expect read_file("out/buffalo-1-medium-resting.svg")
      == puzzle_page.draw(made.order, made.block, made.mold.puzzle)
    expect read_file("out/buffalo-1-medium-resting-answer.svg") == answer_page.draw(made)
    expect run_command("explain 1 -g medium -p resting").stdout == words.walkthrough(made)
  })
}

test "a curled puzzle's pages are named and headed like the others" with scenarios {
  set_time_limit(120s)
  with_tool(() => {
    expect run_command("make pages --number 5 --pose curled")
      == CommandResult { stdout: "buffalo-5-easy-curled.svg\nbuffalo-5-easy-curled-answer.svg\n" }
    expect read_file("pages/buffalo-5-easy-curled.svg") is some(puzzle)
      and puzzle.contains(">No. 5 · easy · curled<")
      and puzzle.contains("buffalo hint 5 --grade easy --pose curled<")
    expect read_file("pages/buffalo-5-easy-curled-answer.svg") is some(answer)
      and answer.contains(">No. 5 · easy · curled<")
    expect run_command("explain 5 -p curled").stdout
      .starts_with("Let the Buffalo Go · No. 5 · easy · curled\n")
  })
}

test "the example in README.md prints what it shows" with scenarios {
  set_time_limit(120s)
  with_tool(() => {
    expect run_command("make tmp/pages --number 14").stdout
      == "buffalo-14-easy-resting.svg\nbuffalo-14-easy-resting-answer.svg\n"
    command = "hint 14 --grade easy --pose resting"
    expect run_command(command).stdout
      == "No. 14 · easy · resting\nRight so far. Squares to go: 67.\n"
        + "Only the 8th piece can get F8 G8.\n"
    expect run_command("{command} 8:F8,G8").stdout
      == "No. 14 · easy · resting\nRight so far. Squares to go: 65.\n"
        + "Only the 13th piece can get C6.\n"
  })
}

// Saving pages, with `make`.

test "make saves the pages of consecutive puzzles, and names them" with scenarios {
  set_time_limit(120s)
  with_tool(() => {
    names = [
      "buffalo-2-easy-resting.svg", "buffalo-2-easy-resting-answer.svg",
      "buffalo-3-easy-sleeping.svg", "buffalo-3-easy-sleeping-answer.svg",
      "buffalo-4-easy-standing.svg", "buffalo-4-easy-standing-answer.svg",
      "buffalo-5-easy-walking.svg", "buffalo-5-easy-walking-answer.svg",
    ]
    expect run_command("make new/pages -n 2 -c 4")
      == CommandResult { stdout: names.join("\n") + "\n" }
    for name in names {
      expect read_file("new/pages/{name}") is some(svg) and svg.ends_with("</svg>\n")
    }

    expect run_command("make again -n 3 -p sleeping").exit_code == 0
    expect read_file("again/{names[2]}") == read_file("new/pages/{names[2]}")
  })
}

test "make refuses to count past the largest number" with scenarios {
  with_tool(() => {
    result = run_command("make pages -n 9223372036854775807 -c 2")
    expect result.exit_code == 2 and result.stdout == "" and result.stderr.contains("too large")
  })
}

test "a folder that can't be made is reported" with scenarios {
  with_tool(() => {
    write_file("taken", "a file")
    result = run_command("make taken -n 3")
    expect result.exit_code == 1 and result.stdout == "" and result.stderr.contains("taken")
  })
}

// Walkthroughs, from `explain`.

const easy_walkthrough: Str = embed "walkthroughs/3-easy-sleeping.txt"
const hard_walkthrough: Str = embed "walkthroughs/1-hard-curled.txt"

test "explain gives the reasoning and then the answer" with scenarios {
  set_time_limit(120s)
  with_tool(() => {
    for (options, stdout) in [
      ("3", easy_walkthrough),
      ("3 --grade easy --pose sleeping", easy_walkthrough),
      ("1 --grade hard --pose curled", hard_walkthrough),
    ] {
      expect run_command("explain {options}") == CommandResult { stdout }
    }
  })
}

// What `hint` says of marks that it accepts.

fn expect_hint(arguments: Str, lines: Str) {
  with_tool(() => {
    expect run_command("hint {arguments}") == CommandResult { stdout: "{lines}\n" }
  })
}

test "a hint from a blank page is the first step of explain" with scenarios {
  expect_hint(
    "1 --pose standing",
    "No. 1 · easy · standing\nRight so far. Squares to go: 64.\nOnly the 15th piece can get F4.",
  )
}

test "a hint has just the steps that its last one needs" with scenarios {
  expect_hint(
    "14 14:F4 1:d2-c2 2:A9,A10-C10 8:F8,G8 8:G8-G9,H9 11:A2 13:C6,b7",
    """
      No. 14 · easy · resting
      Right so far. Squares to go: 53.
      The 6th piece can't have G3 G4 H4 I4 J4 K4, or it would strike a waiting piece.
      The 9th piece can't have H4 L5 L6 L7 L8 L9, or it would strike a waiting piece.
      Only the 12th piece can get L5.
      """,
  )
}

test "a hint can rest on clay that only later pieces can get" with scenarios {
  set_time_limit(120s)
  pencilled = "1:H10,I10,J10,K10,L10,K11 2:L1,L2,L3 3:G8,G9,H9,G10,G11,H11,I11 4:J1,K1"
    + " 5:A8,A9,B9,C9 6:D10,E10,F10,C11,D11,E11,F11 7:L5,L6,L7,L9 8:J3 9:J4,J5,K5,K6 10:F8,D9,F9"
    + " 11:A10,B10,C10 12:A1,C1,A2,C2,A3,A4,A5,A6 13:H3,F4,G4,H4,I4 14:E1,F1,G1,D2,E2"
    + " 15:B4,C5,B6,C6,B7,B8 16:I9,J9"
  expect_hint(
    "570 -g medium {pencilled}",
    """
      No. 570 · medium · resting
      Right so far. Squares to go: 7.
      The 8th piece can't have I3, or it would strike clay that only later pieces can get.
      Only the 13th piece can get I3.
      """,
  )
}

test "a nudge names just the piece of the hint's last step" with scenarios {
  set_time_limit(120s)
  pencilled = "1:J1,K1 2:A5-A7,A9-A11 3:D11,F11 4:K11 5:C10 6:A1,C1-E1,A2,B2 7:F7-E8,E9,E10"
    + " 9:I2,I3 10:H8,I8,H9 11:C8,D9 12:J5"
  expect_hint(
    "15 --grade medium --nudge {pencilled}",
    "No. 15 · medium · sleeping\nRight so far. Squares to go: 30.\nLook at the 1st piece.",
  )
}

test "a mark's numbers may have leading zeros" with scenarios {
  expect_hint(
    "1 -p standing 015:F04 01:H01-J1",
    "No. 1 · easy · standing\nRight so far. Squares to go: 60.\nOnly the 9th piece can get C2.",
  )
}

test "hint lists just the mistakes, and a nudge just their pieces" with scenarios {
  slips = "12:F8-H9,G10 9:B1,B4,A3,C2 10:G10 2:L1,L2,L5"
  expect_hint(
    "1 --pose standing {slips}",
    """
      No. 1 · easy · standing
      The 2nd piece doesn't have L5.
      The 9th piece doesn't have A3 B4.
      The 12th piece doesn't have G10.
      """,
  )
  expect_hint(
    "1 --pose standing --nudge {slips}",
    """
      No. 1 · easy · standing
      Look again at the 2nd piece.
      Look again at the 9th piece.
      Look again at the 12th piece.
      """,
  )
}

test "hint checks the marks on a curled puzzle" with scenarios {
  set_time_limit(120s)
  expect_hint(
    "5 --pose curled --nudge 3:a1-a9 1:A1-I1",
    "No. 5 · easy · curled\nLook again at the 1st piece.\nLook again at the 3rd piece.",
  )
}

test "hint says when every seam is right" with scenarios {
  seams = "1:H1,I1,J1 2:K1,L1,L2,L3 3:K2,K3 4:K5,L5,L6,L7,L8 5:A8,C8,A9,B9,C9,A10,B10"
    + " 6:A5,B5,A6,B6,C6 7:J2,J3,I4,J4 8:A3,B4 9:B1,C1,D1,A2,C2,D2 10:C10,E10,F10,G10"
    + " 11:E1,F1,E2,G2 12:F8,G8,H8,F9,G9,H9 13:K9,L9,I10,J10,K10 14:B7,C7 15:I2,G3,H3,I3,F4"
  expect_hint(
    "1 --pose standing {seams}{each("", " --nudge")}",
    "No. 1 · easy · standing\nEvery seam is right. Let the buffalo go!",
  )
}

test "a thumbprint counts as marked, even for a nudge" with scenarios {
  seams = "1:G1,H1,I1,J1 2:J5,K5,K6,J7,K7,K8 3:I9,J9,K9,I10,J10,K10"
    + " 4:A10,B10,C10,D10,F10,G10,H10 5:I2,J2,K2,K3 6:A1,A2,B2,A3 7:A5,A6,A7,A8,A9 8:F9,G9,H9"
    + " 9:E7,F7,E8,F8,E9 10:C1,D1,E1 11:D8,D9 12:G2,H2,H3"
  expect_hint(
    "3 --nudge {seams}",
    "No. 3 · easy · sleeping\nEvery seam is right. Let the buffalo go!",
  )
}

test "a hint for the wrong pose or grade says which puzzle it checked" with scenarios {
  set_time_limit(120s)
  (arguments, lines) = each(
    ("5 4:A1-C1", "No. 5 · easy · walking\nThe 4th piece doesn't have A1 B1 C1."),
    ("5 -g medium --nudge 4:A1-C1", "No. 5 · medium · walking\nLook again at the 4th piece."),
    (
      "5 -p curled 4:A1-C1",
      "No. 5 · easy · curled\nRight so far. Squares to go: 52.\nOnly the 12th piece can get F8 G8.",
    ),
  )
  expect_hint(arguments, lines)
}

// Saves a puzzle's pages, and returns the name under the title, and a mark for each square of clay,
// as the answer page has it.
fn printed_puzzle(options: Str) -> (Text, List<Text>) {
  saved = run_command("make out -n {options}").stdout
  pages = saved.lines().map(file => read_file("out/{file}") else panic("{file} wasn't saved"))
  [puzzle, answer] = pages else panic("there aren't two pages")

  var seams = List<Text>()
  for turn, piece in reading.after_each(answer, "class=\"piece\"") {
    seams.append(reading.washed_squares(piece).list().map(square => "{turn + 1}:{square.name()}"))
  }

  (reading.between(reading.after_each(puzzle, "<text")[1], ">", "<"), seams)
}

test "whatever hint makes of the marks, it names the puzzle as its page does" with scenarios {
  set_time_limit(120s)
  options = each("3", "1 -p curled", "5 -g medium")
  nudge = each("", "--nudge")
  with_tool(() => {
    (name, seams) = printed_puzzle(options)
    for (pencilled, verdict) in [
      ("", "Right so far."),
      ("1:A1 2:A1", if nudge == "" { "The " } else { "Look again" }),
      (seams.join(" "), "Every seam is right."),
    ] {
      expect run_command("hint {options} {nudge} {pencilled}").stdout
        .starts_with("{name}\n{verdict}")
    }

    for mark in ["A1", "99:A1", "1:Z1"] {
      result = run_command("hint {options} {nudge} {mark}")
      expect result.exit_code == 2 and result.stdout == ""
      expect result.stderr.contains(name) and result.stderr.contains("\"{mark}\"")
    }
  })
}

// Marks that `hint` refuses.

const malformed = "isn't written like 2:A1-D1,A9"
const no_piece = "names no piece"
const not_clay = "includes a square that isn't clay"

// The complaint names the puzzle and quotes the mark, and nothing else is printed.
fn expect_refusal(arguments: Str, puzzle: Str, quoted: Str, fault: Str) {
  with_tool(() => {
    expect run_command("hint {arguments}") == CommandResult {
      exit_code: 2,
      stderr: "buffalo: {puzzle}: the mark \"{quoted}\" {fault}\n",
    }
  })
}

test "a bad mark is quoted, and nothing else is printed" with scenarios {
  (mark, fault) = each(("9:A1-C2", not_clay), ("16:a1", no_piece), ("-1:A1,", malformed))
  expect_refusal("1 --pose standing 2:L5 {mark}", "No. 1 · easy · standing", mark, fault)
}

test "the complaint about a mark says which puzzle it was checked against" with scenarios {
  set_time_limit(120s)
  (options, puzzle, mark, fault) = each(
    ("5", "No. 5 · easy · walking", "4:A2-E2", not_clay),
    ("5", "No. 5 · easy · walking", "15:L9,M9", no_piece),
    ("5 -p curled", "No. 5 · easy · curled", "1:A1-J9", not_clay),
  )
  expect_refusal("{options} {mark}", puzzle, mark, fault)
}

// The complaint quotes a mark that was typed like this, and is malformed, as `quoted`.
fn expect_quoted(typed: Str, quoted: Str) {
  expect_refusal(shlex.join(["3", typed]), "No. 3 · easy · sleeping", quoted, malformed)
}

test "a line break in a mark is escaped once" with scenarios {
  expect_quoted("4:A1\nB1", `4:A1\x0aB1`)
}

test "a backslash in a mark shows as it was typed" with scenarios {
  expect_quoted(`4:A1\B1`, `4:A1\B1`)
}

// Each character shows as itself, but for one that could break the line or act on a terminal, whose
// bytes are spelled out. A tab does neither.
fn expect_shown(typed: Str) {
  var quoted = ""
  for char in typed.chars {
    if char.is_unsafe_to_print() and char != '\t' {
      for byte in "{char}".bytes { quoted += `\x` + byte.hex(2) }
    } else {
      quoted.push_char(char)
    }
  }

  expect_quoted("?{typed}", "?{quoted}")
}

// No command line can hold a NUL.
type Typed = Text where not it.has(0)

test "whatever is in a mark, it's quoted as typed, on one line" (typed: Typed) with scenarios {
  set_time_limit(120s)
  expect_shown(typed)
}

test "a mark with all of ASCII, with other line breaks or of great length is quoted as typed"
    with scenarios {
  ascii = List.filled_by(127, at => "{Char(u8(at + 1))}").join("")
  expect_shown(each(ascii, "é\u{85}\u{2028}\u{202e}", `\x0a"`.repeat(1000)))
}
