// These tests run the real main on a simulated machine. Those here are about its options and exit
// codes, and command/ has a file for each other subject.
import server/scenarios { CommandResult, run_command, start_command }
import ./shorthand { alike, sheet_text, troupe }

const seven_clubs = """
  clubs 7
  juggler Ann
    max 4.5
    throws 4.5>Ben ?s 3
  juggler Ben
    offset 1/2
    max 4.5
    throws ?s ? 3
  """

const solo = "clubs 3\njuggler Ann\nmax 5\nthrows ? ?"

pub fn with_tool(scene: fn()) {
  scenarios.run(main, autostart: false, files: [("seven", seven_clubs), ("solo", solo)], scene)
}

// Takes a sheet with `;` between its lines.
pub fn all_patterns(text: Str) -> Text {
  run_command("--all --brief", input: sheet_text(text)).stdout
}

pub fn refusal(exit_code: u8, message: Str) -> CommandResult {
  CommandResult { exit_code, stderr: "passing: {message}\n" }
}

pub fn expect_blame(text: Str, line: Int) {
  expect run_command("", input: sheet_text(text)) == refusal(
    1,
    "no completion: line {line} can't be met along with the `want` and `together` lines above it",
  )
}

test "completes a pattern for jugglers who are half a beat apart" with scenarios {
  expected = """
    Completion 1
      Ann  4.5>Ben  3        3
      Ben  3        4.5>Ann  3

      Ann starts with 4 clubs
        right hand  club 1 for beat 1, club 3 for beat 3
        left hand   club 2 for beat 2, club 4 for beat 4
      and repeats
        beat  hand   club from  throw
        1     right  Ben        pass 4.5 to Ben's right hand
        2     left   Ann        self 3 to your right hand
        3     right  Ann        self 3 to your left hand
        4     left   Ben        pass 4.5 to Ben's left hand
        5     right  Ann        self 3 to your left hand
        6     left   Ann        self 3 to your right hand

      Ben starts with 3 clubs
        right hand  club 5 for beat 1.5, club 7 for beat 3.5
        left hand   club 6 for beat 2.5
      and repeats
        beat  hand   club from  throw
        1.5   right  Ben        self 3 to your left hand
        2.5   left   Ann        pass 4.5 to Ann's right hand
        3.5   right  Ben        self 3 to your left hand
        4.5   left   Ben        self 3 to your right hand
        5.5   right  Ann        pass 4.5 to Ann's left hand
        6.5   left   Ben        self 3 to your right hand

    That is the only completion.

    """

  with_tool(() => {
    expect run_command("seven") == CommandResult { stdout: expected }
    expect run_command("", input: seven_clubs) == CommandResult { stdout: expected }
  })
}

test "prints as many completions as were asked for, and says if there are more" with scenarios {
  more = "There are more completions. To see them, use --count or --all.\n"
  with_tool(() => {
    expect run_command("solo --brief -n 1").stdout == "Completion 1\n  Ann  3  3\n\n{more}"
    expect run_command("solo --brief").stdout.ends_with("Completion 3\n  Ann  4  2\n\n{more}")
    expect run_command("solo --brief --all").stdout
      .ends_with("5  1\n\nThose are all 5 completions.\n")
    expect run_command("solo --brief -n 5") == run_command("solo --brief --all")
  })
}

test "each way to fail has its exit code" with scenarios {
  with_tool(() => {
    expect run_command("", input: "clubs 3\njuggler Ann\nthrows 4")
      == refusal(1, "no completion: these throws and limits need at least 4 clubs, not 3")
    expect run_command("x") == refusal(2, "\"x\": no such file or folder")
    expect run_command("", input: [0xff]) == refusal(2, "the sheet isn't UTF-8 text")
    expect run_command("", input: "clubs 3\nclubs 4")
      == refusal(2, "line 2: `clubs` is given twice")
    expect run_command("", input: "") == refusal(2, "there's no `clubs` line")
    expect run_command("solo -n 0").exit_code == 2
    expect run_command("--help").stdout.contains("usage")
  })
}

test "says why there's no completion" with scenarios {
  pair = troupe("clubs 7", alike(2, 1, "selfs 3..3;passes 4..4"))
  (text, reason) = each(
    (pair, "these throws and limits work with fewer clubs and with more, but not with 7"),
    (
      "clubs 3;juggler Ann;throws 4 3 ?",
      "Ann's throw 1 and Ann's throw 2 would both land on Ann's throw 2",
    ),
    (
      "clubs 6;juggler Ann;throws ?;juggler Ben;offset 1/3;throws 3>Ann",
      "Ben's throw 1 misses Ann's beats: it has to last a whole number of beats plus 2/3",
    ),
  )

  with_tool(() => {
    expect run_command("", input: sheet_text(text)) == refusal(1, "no completion: {reason}")
  })
}

test "a reader that goes away ends the tool with 141" with scenarios {
  with_tool(() => {
    process = start_command("solo")
    process.close_output()
    expect process.wait_for_exit(1m) == 141
  })
}
