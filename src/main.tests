// These tests run the real main on a simulated machine.
import server/scenarios { run_command, start_command }

fn with_tool(scene: fn()) { scenarios.run(main, autostart: false, scene) }

fn headings(output: Str) -> List<Str> { output.lines().filter(line => line.starts_with("== ")) }

test "a visitor walks between rooms and centuries, and leaves" with scenarios {
  with_tool(() => {
    run = run_command("", input: "n\nn\nlater\n\nxyzzy\ncentury 0\nearlier\ngo tower\nquit\nlook\n")
    expect run.exit_code == 0 and run.stderr == ""
    expect headings(run.stdout) == [
      "== The Hall, year 600 ==",
      "== The Sanctum, year 600 ==",
      "== The Sanctum, year 700 ==",
      "== The Sanctum, year 0 ==",
      "== The Tower, year 0 ==",
    ]
  })
}

test "the end of the input ends the visit, and an argument is refused" with scenarios {
  with_tool(() => {
    expect run_command("", input: "look").exit_code == 0
    expect run_command("--help").stdout.contains("usage")
    expect run_command("fig").exit_code == 2
  })
}

test "a reader that goes away ends the tool with 141" with scenarios {
  with_tool(() => {
    process = start_command("")
    process.close_output()
    expect process.wait_for_exit(1m) == 141
  })
}
