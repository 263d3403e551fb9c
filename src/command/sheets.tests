// What the command makes of fixed throws, limits, offsets, hands and line breaks.
import server/scenarios { CommandResult, run_command, write_file }
import ../main { all_patterns, refusal, with_tool }

test "a feeder's fixed passes go to the jugglers that the coach named" with scenarios {
  text = "clubs 9;juggler Ann;throws 3>Cy 3>Ben;juggler Ben;throws 3 ?p;juggler Cy;throws 3p 3"
  expected = """
    Completion 1
      Ann  3>Cy   3>Ben
      Ben  3      3>Ann
      Cy   3>Ann  3

    That is the only completion.

    """

  with_tool(() => { expect all_patterns(text) == expected })
}

test "a juggler whose `partners` line has no names is given no passes" with scenarios {
  text = "clubs 3;juggler Ann;throws ?;partners;juggler Ben;throws ?"
  with_tool(() => {
    expect all_patterns(text)
      == "Completion 1\n  Ann  1\n  Ben  2\n\nCompletion 2\n  Ann  2\n  Ben  1\n\n"
        + "Those are all 2 completions.\n"
  })
}

test "a juggler who may not pass is left out, while the others pass" with scenarios {
  text = """
    clubs 9
    juggler Ann
      selfs 2..4
      passes 3..4
      throws 4p ?
    juggler Ben
      selfs 3..3
      partners
      throws ? ?
    juggler Cy
      selfs 2..4
      passes 3..4
      throws ? ?
    """

  expected = """
    Completion 1
      Ann  4>Cy  2
      Ben  3     3
      Cy   3     3>Ann

    Completion 2
      Ann  4>Cy   3
      Ben  3      3
      Cy   3>Ann  2

    Completion 3
      Ann  4>Cy   2
      Ben  3      3
      Cy   4>Ann  2

    Those are all 3 completions.

    """

  with_tool(() => {
    expect run_command("--brief", input: text) == CommandResult { stdout: expected }
  })
}

test "`catches` limits what a juggler is sent, and their `max` doesn't" with scenarios {
  text = """
    clubs 6
    juggler Ann
      max 3
      selfs 2..
      passes 3..
      catches 4..
      throws ?p ?
    juggler Ben
      max 5
      selfs 2..
      throws ? ?
    """

  expected = """
    Completion 1
      Ann  3>Ben  3
      Ben  2      4>Ann

    Completion 2
      Ann  3>Ben  2
      Ben  2      5>Ann

    Completion 3
      Ann  3>Ben  2
      Ben  4>Ann  3

    Those are all 3 completions.

    """

  with_tool(() => {
    expect run_command("--all --brief", input: text) == CommandResult { stdout: expected }
  })
}

test "three jugglers may be a third of a beat apart" with scenarios {
  text = """
    clubs 10
    juggler Ann
      selfs 3..3
      passes 3..4
      throws 3+1/3>Ben ?
    juggler Ben
      offset 1/3
      passes 3..4
      throws ?>Cy 3
    juggler Cy
      offset 2/3
      hand left
      throws ?>Ann 3
    """

  expected = """
    Completion 1
      Ann  3+1/3>Ben  3
      Ben  3+1/3>Cy   3
      Cy   4+1/3>Ann  3

      Ann starts with 4 clubs
        right hand  club 1 for beat 1, club 3 for beat 3
        left hand   club 2 for beat 2, club 4 for beat 4
      and repeats
        beat  hand   club from  throw
        1     right  Ann        pass 3+1/3 to Ben's left hand
        2     left   Cy         self 3 to your right hand

      Ben starts with 3 clubs
        right hand  club 5 for beat 1+1/3, club 7 for beat 3+1/3
        left hand   club 6 for beat 2+1/3
      and repeats
        beat   hand   club from  throw
        1+1/3  right  Ben        pass 3+1/3 to Cy's right hand
        2+1/3  left   Ann        self 3 to your right hand

      Cy starts with 3 clubs
        right hand  club 9 for beat 2+2/3
        left hand   club 8 for beat 1+2/3, club 10 for beat 3+2/3
      and repeats
        beat   hand   club from  throw
        1+2/3  left   Cy         pass 4+1/3 to Ann's left hand
        2+2/3  right  Ben        self 3 to your left hand

    That is the only completion.

    """

  with_tool(() => {
    write_file("thirds.txt", text)
    expect run_command("thirds.txt") == CommandResult { stdout: expected }
  })
}

test "a juggler with `hand left` starts on the left" with scenarios {
  expected = """
      Ann starts with 3 clubs
        right hand  club 2 for beat 2
        left hand   club 1 for beat 1, club 3 for beat 3
      and repeats
        beat  hand   club from  throw
        1     left   Ann        self 3 to your right hand
        2     right  Ann        self 3 to your left hand
    """

  with_tool(() => {
    expect run_command("", input: "clubs 3\njuggler Ann\nhand left\nthrows ?").stdout
      .contains(expected)
  })
}

test "a fixed empty hand is allowed below the juggler's `selfs`" with scenarios {
  expected = """
    Completion 1
      Ann  3  3  0

      Ann starts with 2 clubs
        right hand  club 1 for beat 1
        left hand   club 2 for beat 2
      and repeats
        beat  hand   club from  throw
        1     right  Ann        self 3 to your left hand
        2     left   Ann        self 3 to your right hand
        3     right  -          empty hand
        4     left   Ann        self 3 to your right hand
        5     right  Ann        self 3 to your left hand
        6     left   -          empty hand

    That is the only completion.

    """

  with_tool(() => {
    expect run_command("", input: "clubs 2\njuggler Ann\nselfs 2..4\nthrows 3 3 0\n")
      == CommandResult { stdout: expected }
    expect all_patterns("clubs 1;juggler Ann;selfs 3;throws 0s 0>Ann ?")
      == "Completion 1\n  Ann  0  0  3\n\nThat is the only completion.\n"
  })
}

test "a fixed empty hand allows nothing more in the blanks" with scenarios {
  limits = "selfs 2..4;passes 3..4"
  text = "clubs 5;juggler Ann;{limits};throws 3>Ben ? 0;juggler Ben;{limits};throws ? ? ?"
  expected = """
    Completion 1
      Ann  3>Ben  3  0
      Ben  3>Ann  3  3

    Completion 2
      Ann  3>Ben  3  0
      Ben  3>Ann  4  2

    Completion 3
      Ann  3>Ben  3>Ben  0
      Ben  3>Ann  3>Ann  3

    Completion 4
      Ann  3>Ben  4>Ben  0
      Ben  3>Ann  3>Ann  2

    Completion 5
      Ann  3>Ben  3  0
      Ben  2      3  4>Ann

    Completion 6
      Ann  3>Ben  3>Ben  0
      Ben  2      3>Ann  4>Ann

    Completion 7
      Ann  3>Ben  2      0
      Ben  4      3>Ann  3

    Completion 8
      Ann  3>Ben  2  0
      Ben  4>Ann  3  3

    Completion 9
      Ann  3>Ben  2  0
      Ben  4>Ann  4  2

    Those are all 9 completions.

    """

  with_tool(() => { expect all_patterns(text) == expected })
}

test "a limit isn't lost after a comment that ends with a lone CR" with scenarios {
  with_tool(() => {
    expect all_patterns("clubs 3\njuggler Ann # beginner\rmax 4\nthrows ? ?\n")
      == "Completion 1\n  Ann  3  3\n\nCompletion 2\n  Ann  2  4\n\nCompletion 3\n  Ann  4  2\n\n"
        + "Those are all 3 completions.\n"
  })
}

test "a sheet may mix its line breaks" with scenarios {
  text = "clubs 6 # a\rjuggler Ann # b\u{2028}max 4 # c\u{2029}selfs 3 # d\u{85}"
    + "throws ?p ? # e\u{b}juggler Ben # f\u{c}selfs 2..4 # g\r\npasses 3 # h\nthrows ? ?s\r"

  expected = """
    Completion 1
      Ann  3>Ben  3
      Ben  3>Ann  3

    Completion 2
      Ann  2>Ben  3
      Ben  3>Ann  4

    Completion 3
      Ann  4>Ben  3
      Ben  3>Ann  2

    Those are all 3 completions.

    """

  with_tool(() => { expect all_patterns(text) == expected })
}

test "a message's line number counts each line break once" with scenarios {
  with_tool(() => {
    expect run_command("", input: "clubs 3\r\njuggler Ann\r\r\nmax 4\u{2028}hand up\nthrows ?\n")
      == refusal(2, "line 5: `hand` is `right` or `left`")
  })
}
