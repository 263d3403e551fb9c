// The command on sheets with `want` and `together` lines.
import server/scenarios { CommandResult, run_command }
import ../main { expect_blame, refusal, with_tool }
import ../shorthand { alike, narrow, sheet_text, troupe }

test "prints, numbers and counts only the completions that meet each `want`" with scenarios {
  text = """
    clubs 7
    juggler Ann
      selfs 3..4
      passes 3..9/2
      throws ? ? ?
      want 1 pass
      want 1.. throws of 9/2..
    juggler Ben
      offset 1/2
      selfs 2..4
      passes 5/2..9/2
      throws 3 ? ?
    """

  expected = """
    Completion 1
      Ann  4  4.5>Ben  3
      Ben  3  3        3.5>Ann

    Completion 2
      Ann  4  4.5>Ben  4
      Ben  3  3        2.5>Ann

    Completion 3
      Ann  4  4.5>Ben  4
      Ben  3  3.5>Ann  2

    Completion 4
      Ann  4  4.5>Ben  3
      Ben  3  4.5>Ann  2

    Completion 5
      Ann  3  4.5>Ben  3
      Ben  3  3        4.5>Ann

    Completion 6
      Ann  4.5>Ben  3        4
      Ben  3        3.5>Ann  3

    Completion 7
      Ann  4.5>Ben  3  3
      Ben  3        4  3.5>Ann

    Completion 8
      Ann  4.5>Ben  3  4
      Ben  3        4  2.5>Ann

    Completion 9
      Ann  4.5>Ben  3        3
      Ben  3        4.5>Ann  3

    Completion 10
      Ann  4.5>Ben  4        4
      Ben  3        2.5>Ann  3

    Those are all 10 completions.

    """

  with_tool(() => {
    expect run_command("--brief -n 10", input: text) == CommandResult { stdout: expected }
  })
}

test "a `want` doesn't count an empty hand, fixed or not" with scenarios {
  text = """
    clubs 2
    juggler Ann
      selfs 0..5
      throws ? ? ? 0
      want ..1 self of ..2
      want 0 throws of 4
    """

  expected = """
    Completion 1
      Ann  2  3  3  0

    Completion 2
      Ann  5  3  0  0

    Completion 3
      Ann  0  5  3  0

    Those are all 3 completions.

    """

  with_tool(() => {
    expect run_command("--all --brief", input: text) == CommandResult { stdout: expected }
  })
}

test "a `want` counts one lap and its fixed throws, though the cards show two" with scenarios {
  text = """
    clubs 9
    juggler Ann
      selfs 3..3
      passes 3..3
      throws 3>Ben ? ?s
      want 1 pass to Ben
      want 1 catch of 3 from Cy
    juggler Ben
      selfs 3..3
      passes 3..3
      throws ? ? ?
      want 1 pass
      want 0 passes to Cy
    juggler Cy
      selfs 3..3
      passes 3..3
      throws ? ? ?
      want 2 selfs
    """

  expected = """
    Completion 1
      Ann  3>Ben  3>Cy   3
      Ben  3>Ann  3      3
      Cy   3      3>Ann  3

      Ann starts with 3 clubs
        right hand  club 1 for beat 1, club 3 for beat 3
        left hand   club 2 for beat 2
      and repeats
        beat  hand   club from  throw
        1     right  Ben        pass 3 to Ben's left hand
        2     left   Cy         pass 3 to Cy's right hand
        3     right  Ann        self 3 to your left hand
        4     left   Ben        pass 3 to Ben's right hand
        5     right  Cy         pass 3 to Cy's left hand
        6     left   Ann        self 3 to your right hand

      Ben starts with 3 clubs
        right hand  club 4 for beat 1, club 6 for beat 3
        left hand   club 5 for beat 2
      and repeats
        beat  hand   club from  throw
        1     right  Ann        pass 3 to Ann's left hand
        2     left   Ben        self 3 to your right hand
        3     right  Ben        self 3 to your left hand
        4     left   Ann        pass 3 to Ann's right hand
        5     right  Ben        self 3 to your left hand
        6     left   Ben        self 3 to your right hand

      Cy starts with 3 clubs
        right hand  club 7 for beat 1, club 9 for beat 3
        left hand   club 8 for beat 2
      and repeats
        beat  hand   club from  throw
        1     right  Cy         self 3 to your left hand
        2     left   Ann        pass 3 to Ann's right hand
        3     right  Cy         self 3 to your left hand
        4     left   Cy         self 3 to your right hand
        5     right  Ann        pass 3 to Ann's left hand
        6     left   Cy         self 3 to your right hand

    That is the only completion.

    """

  with_tool(() => {
    expect run_command("", input: text) == CommandResult { stdout: expected }
  })
}

test "`together` leaves out pairs who only pass within their pair" with scenarios {
  text = """
    clubs 12
    juggler Ann
      max 3
      throws ?
    juggler Ben
      max 3
      throws ?
    juggler Cy
      max 3
      throws ?
    juggler Di
      max 3
      throws ?
    together
    """

  expected = """
    Completion 1
      Ann  3>Ben
      Ben  3>Cy
      Cy   3>Di
      Di   3>Ann

    Completion 2
      Ann  3>Ben
      Ben  3>Di
      Cy   3>Ann
      Di   3>Cy

    Completion 3
      Ann  3>Cy
      Ben  3>Ann
      Cy   3>Di
      Di   3>Ben

    Completion 4
      Ann  3>Cy
      Ben  3>Di
      Cy   3>Ben
      Di   3>Ann

    Completion 5
      Ann  3>Di
      Ben  3>Ann
      Cy   3>Ben
      Di   3>Cy

    Completion 6
      Ann  3>Di
      Ben  3>Cy
      Cy   3>Ann
      Di   3>Ben

    Those are all 6 completions.

    """

  with_tool(() => {
    expect run_command("--all --brief", input: text) == CommandResult { stdout: expected }
  })
}

test "six jugglers who each want three passes get their first completion" with scenarios {
  text = sheet_text(troupe("clubs 20;together", alike(6, 6, "{narrow};want 3 passes")))
  expected = """
    Completion 1
      Ann  3  3  3  3>Ben  3>Cy   3>Cy
      Ben  3  3  3  3>Ann  3>Di   3>Di
      Cy   3  3  3  3>Di   3>Ed   3>Ed
      Di   3  3  3  3>Cy   3>Flo  4>Flo
      Ed   4  4  4  4>Ann  4>Ann  3>Flo
      Flo  4  4  4  4>Ben  4>Ben  4>Ed

    There are more completions. To see them, use --count or --all.

    """

  with_tool(() => {
    expect run_command("--brief --count 1", input: text) == CommandResult { stdout: expected }
  })
}

test "a mistake in a `want` is reported with its line" with scenarios {
  text = """
    clubs 6
    juggler Ann
      want 1 pass to Ben
      want 1 self to Ben
      throws ? ?
    juggler Ben
      throws ? ?
    """

  with_tool(() => {
    result = run_command("", input: text)
    expect result.exit_code == 2 and result.stdout == ""
    expect result.stderr.starts_with("passing: line 4: `want` takes ")
  })
}

test "a sheet that has no completion anyway gets its usual reason" with scenarios {
  text = """
    clubs 5
    together
    juggler Ann
      selfs 3..4
      passes 3..4
      throws ? ?
      want 3 passes
    juggler Ben
      selfs 3..4
      passes 3..4
      throws ? ?
    """

  with_tool(() => {
    expect run_command("", input: text)
      == refusal(1, "no completion: these throws and limits need at least 6 clubs, not 5")
  })
}

test "a refusal names the first line that leaves no completion" with scenarios {
  text = """
    clubs 6
    juggler Ann
      selfs 2..4
      passes 3..4
      throws ? ? ? ?
      want 3 passes
    juggler Ben
      selfs 2..4
      passes 3..4
      throws ? ? ? ?
      want 1.. selfs
      want ..2 passes
      want 9 throws
    together
    """

  with_tool(() => {
    expect run_command("", input: text) == refusal(
      1,
      "no completion: line 12 can't be met along with the `want` and `together` lines above it",
    )
  })
}

test "refuses exact counts that can only just not be met" with scenarios {
  lines = "max 4;throws ? ? ? ? ? ?p ? ?;want 3.. throws of ..3;want 1 pass"
  with_tool(() => expect_blame(troupe("clubs 22", List.filled(6, "{lines}")), 16))
}
