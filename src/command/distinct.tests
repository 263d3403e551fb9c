// The command with `--distinct`.
import server/scenarios { CommandResult, run_command }
import ../main { with_tool }
import ../shorthand { sheet_text }

test "without `--distinct`, every start is listed" with scenarios {
  text = """
    clubs 6
    juggler Ann
      selfs 3..3
      passes 3..3
      throws ? ?
    juggler Ben
      selfs 3..3
      passes 3..3
      throws ? ?
    """

  expected = """
    Completion 1
      Ann  3  3
      Ben  3  3

    Completion 2
      Ann  3  3>Ben
      Ben  3  3>Ann

    Completion 3
      Ann  3>Ben  3
      Ben  3>Ann  3

    Completion 4
      Ann  3>Ben  3>Ben
      Ben  3>Ann  3>Ann

    Those are all 4 completions.

    """

  with_tool(() => {
    expect run_command("--all --brief", input: text) == CommandResult { stdout: expected }
  })
}

test "`--distinct` counts patterns, and doesn't say there are more if only repeats are left"
    with scenarios {
  first_two = "Completion 1\n  Ann  3  3\n\nCompletion 2\n  Ann  4  2\n\n"
  with_tool(() => {
    expect run_command("solo --distinct --brief -n 2").stdout
      == "{first_two}There are more completions. To see them, use --count or --all.\n"
    expect run_command("solo --distinct --brief").stdout
      == "{first_two}Completion 3\n  Ann  5  1\n\nThose are all 3 completions.\n"
    expect run_command("--help").stdout.contains("--distinct")
  })
}

test "`--distinct` lists a juggler's siteswaps as jugglers write them" with scenarios {
  text = """
    clubs 3
    juggler Ann
      max 5
      throws ? ? ?
    """

  expected = """
    Completion 1
      Ann  3  3  3

    Completion 2
      Ann  4  2  3

    Completion 3
      Ann  5  3  1

    Completion 4
      Ann  5  2  2

    Completion 5
      Ann  4  4  1

    Those are all 5 completions.

    """

  with_tool(() => {
    expect run_command("--distinct --all --brief", input: text)
      == CommandResult { stdout: expected }
  })
}

test "`--distinct` puts passes first, and lists a pattern that repeats within its lap once"
    with scenarios {
  text = """
    clubs 6
    juggler Ann
      selfs 3..3
      passes 3..3
      throws ? ? ? ?
    juggler Ben
      selfs 3..3
      passes 3..3
      throws ? ? ? ?
    """

  expected = """
    Completion 1
      Ann  3  3  3  3
      Ben  3  3  3  3

    Completion 2
      Ann  3>Ben  3  3  3
      Ben  3>Ann  3  3  3

    Completion 3
      Ann  3>Ben  3>Ben  3  3
      Ben  3>Ann  3>Ann  3  3

    Completion 4
      Ann  3>Ben  3  3>Ben  3
      Ben  3>Ann  3  3>Ann  3

    Completion 5
      Ann  3>Ben  3>Ben  3>Ben  3
      Ben  3>Ann  3>Ann  3>Ann  3

    Completion 6
      Ann  3>Ben  3>Ben  3>Ben  3>Ben
      Ben  3>Ann  3>Ann  3>Ann  3>Ann

    Those are all 6 completions.

    """

  with_tool(() => {
    expect run_command("--distinct --all --brief", input: text)
      == CommandResult { stdout: expected }
  })
}

test "`--distinct` reads the top row first, for jugglers who are half a beat apart" with scenarios {
  text = """
    clubs 7
    juggler Ann
      selfs 2..4
      passes 3..9/2
      throws ? ? ?
      want 1 pass
    juggler Ben
      offset 1/2
      selfs 2..4
      passes 3..9/2
      throws ? ? ?
      want 1 pass
    """

  expected = """
    Completion 1
      Ann  4  4  3.5>Ben
      Ben  3  3  3.5>Ann

    Completion 2
      Ann  4  4  3.5>Ben
      Ben  4  2  3.5>Ann

    Completion 3
      Ann  4  3.5>Ben  3
      Ben  3  4        3.5>Ann

    Completion 4
      Ann  3.5>Ben  3  3
      Ben  4        4  3.5>Ann

    Completion 5
      Ann  3.5>Ben  3        3
      Ben  4        4.5>Ann  3

    There are more completions. To see them, use --count or --all.

    """

  with_tool(() => {
    expect run_command("--distinct --count 5 --brief", input: text)
      == CommandResult { stdout: expected }
  })
}

test "with `--distinct`, the earlier catcher wins, and swapped parts are another pattern"
    with scenarios {
  text = """
    clubs 9
    juggler Ann
      selfs 3..3
      passes 3..3
      throws ?p ?p
    juggler Ben
      selfs 3..3
      passes 3..3
      throws ?p ?p
    juggler Cy
      selfs 3..3
      passes 3..3
      throws ?p ?p
    """

  expected = """
    Completion 1
      Ann  3>Ben  3>Ben
      Ben  3>Cy   3>Cy
      Cy   3>Ann  3>Ann

    Completion 2
      Ann  3>Ben  3>Cy
      Ben  3>Cy   3>Ann
      Cy   3>Ann  3>Ben

    Completion 3
      Ann  3>Cy   3>Cy
      Ben  3>Ann  3>Ann
      Cy   3>Ben  3>Ben

    Those are all 3 completions.

    """

  with_tool(() => {
    expect run_command("--distinct --all --brief", input: text)
      == CommandResult { stdout: expected }
  })
}

test "`--distinct` takes an empty hand as the shortest throw" with scenarios {
  text = """
    clubs 2
    juggler Ann
      selfs 0..4
      throws ? ? ?
    """

  expected = """
    Completion 1
      Ann  2  2  2

    Completion 2
      Ann  3  1  2

    Completion 3
      Ann  4  2  0

    Completion 4
      Ann  4  1  1

    Completion 5
      Ann  3  3  0

    Those are all 5 completions.

    """

  with_tool(() => {
    expect run_command("--distinct --all --brief", input: text)
      == CommandResult { stdout: expected }
  })
}

test "`--distinct` never moves a fixed throw" with scenarios {
  with_tool(() => {
    expect run_command(
      each("--distinct --brief", "--distinct --all --brief"),
      input: "clubs 3\njuggler Ann\nmax 5\nthrows 1 ? ?",
    ).stdout
      == "Completion 1\n  Ann  1  4  4\n\nCompletion 2\n  Ann  1  5  3\n\n"
        + "Those are all 2 completions.\n"
  })
}

test "with `--distinct`, each juggler still begins with the sheet's hand" with scenarios {
  text = """
    clubs 6
    together
    juggler Ann
      selfs 3..3
      passes 4..4
      throws ? ?
      want 1 pass
    juggler Ben
      hand left
      selfs 2..2
      passes 3..3
      throws ? ?
    """

  expected = """
    Completion 1
      Ann  4>Ben  3
      Ben  3>Ann  2

      Ann starts with 3 clubs
        right hand  club 1 for beat 1, club 3 for beat 3
        left hand   club 2 for beat 2
      and repeats
        beat  hand   club from  throw
        1     right  Ann        pass 4 to Ben's left hand
        2     left   Ben        self 3 to your right hand

      Ben starts with 3 clubs
        right hand  club 5 for beat 2
        left hand   club 4 for beat 1, club 6 for beat 3
      and repeats
        beat  hand   club from  throw
        1     left   Ann        pass 3 to Ann's left hand
        2     right  Ben        self 2 to your right hand

    That is the only completion.

    """

  with_tool(() => {
    expect run_command("--distinct --count 1", input: text) == CommandResult { stdout: expected }
  })
}

test "`--distinct` changes no refusal" with scenarios {
  with_tool(() => {
    for (text, exit_code) in [
      ("clubs 3;juggler Ann;throws 4", 1),
      ("clubs 6;juggler Ann;max 4;throws ? ?;want 3 passes;juggler Ben;max 4;throws ? ?", 1),
      ("clubs 3;clubs 4", 2),
    ] {
      result = run_command("--distinct", input: sheet_text(text))
      expect result.exit_code == exit_code and result.stdout == ""
      expect result == run_command("", input: sheet_text(text))
      if text.contains("want") { expect result.stderr.contains("line 5") }
    }
  })
}
