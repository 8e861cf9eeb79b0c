// These tests run the real main on a simulated machine.
import server/scenarios { run_command }

fn with_tool(scene: fn()) { scenarios.run(main, autostart: false, scene) }

test "explain gives the reasoning and then the answer" with scenarios {
  with_tool(() => {
    result = run_command("explain 3")
    expect result.exit_code == 0 and result.stderr == ""
    expect result.stdout.starts_with("Let the Buffalo Go · No. 3 · easy · sleeping\n")
    expect result.stdout.contains("piece can get") and result.stdout.contains("  A  B  C")
    expect run_command("explain 3 --grade easy --pose sleeping") == result
  })
}

test "a wrong command line is refused" with scenarios {
  arguments = each("", "explain", "explain -1", "explain 1 -g fiendish", "explain 1 -p flying")
  with_tool(() => {
    result = run_command(arguments)
    expect result.exit_code == 2 and result.stdout == "" and result.stderr != ""
  })
}
