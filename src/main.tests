// These tests run the real main on a simulated machine.
import server/scenarios { CommandResult, run_command, start_command }

const seven_clubs = """
  clubs 7
  juggler Ann
    max 4.5
    throws 4.5>Ben ?s 3
  juggler Ben
    offset 1/2
    max 4.5
    throws ?s ? 3
  """

const solo = "clubs 3\njuggler Ann\nmax 5\nthrows ? ?"

fn with_tool(scene: fn()) {
  scenarios.run(main, autostart: false, files: [("seven", seven_clubs), ("solo", solo)], scene)
}

test "completes a pattern for jugglers who are half a beat apart" with scenarios {
  expected = """
    Completion 1
      Ann  4.5>Ben  3        3
      Ben  3        4.5>Ann  3

    That is the only completion.

    """

  with_tool(() => {
    expect run_command("seven") == CommandResult { stdout: expected }
    expect run_command("", input: seven_clubs) == CommandResult { stdout: expected }
  })
}

test "prints as many completions as were asked for, and says if there are more" with scenarios {
  more = "There are more completions. To see them, use --count or --all.\n"
  with_tool(() => {
    expect run_command("solo -n 1").stdout == "Completion 1\n  Ann  3  3\n\n{more}"
    expect run_command("solo").stdout.ends_with("Completion 3\n  Ann  4  2\n\n{more}")
    expect run_command("solo --all").stdout.ends_with("5  1\n\nThose are all 5 completions.\n")
    expect run_command("solo -n 5") == run_command("solo --all")
  })
}

fn refusal(exit_code: u8, message: Str) -> CommandResult {
  CommandResult { exit_code, stderr: "passing: {message}\n" }
}

test "each way to fail has its exit code" with scenarios {
  with_tool(() => {
    expect run_command("", input: "clubs 3\njuggler Ann\nthrows 4")
      == refusal(1, "no completion: nothing fits these throws and limits")
    expect run_command("x") == refusal(2, "\"x\": no such file or folder")
    expect run_command("", input: [0xff]) == refusal(2, "the sheet isn't UTF-8 text")
    expect run_command("", input: "clubs 3\nclubs 4")
      == refusal(2, "line 2: `clubs` is given twice")
    expect run_command("solo -n 0").exit_code == 2
    expect run_command("--help").stdout.contains("usage")
  })
}

test "a reader that goes away ends the tool with 141" with scenarios {
  with_tool(() => {
    process = start_command("solo")
    process.close_output()
    expect process.wait_for_exit(1m) == 141
  })
}
