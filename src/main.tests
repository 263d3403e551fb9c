// These tests run the real main on a simulated machine.
import server/scenarios { CommandResult, run_command, start_command }
import ./model { Toss }
import ./paper
import ./performers
import ./shorthand { alike, narrow, sheet_text, troupe }

const seven_clubs = """
  clubs 7
  juggler Ann
    max 4.5
    throws 4.5>Ben ?s 3
  juggler Ben
    offset 1/2
    max 4.5
    throws ?s ? 3
  """

const solo = "clubs 3\njuggler Ann\nmax 5\nthrows ? ?"

fn with_tool(scene: fn()) {
  scenarios.run(main, autostart: false, files: [("seven", seven_clubs), ("solo", solo)], scene)
}

test "completes a pattern for jugglers who are half a beat apart" with scenarios {
  expected = """
    Completion 1
      Ann  4.5>Ben  3        3
      Ben  3        4.5>Ann  3

      Ann starts with 4 clubs
        right hand  club 1 for beat 1, club 3 for beat 3
        left hand   club 2 for beat 2, club 4 for beat 4
      and repeats
        beat  hand   club from  throw
        1     right  Ben        pass 4.5 to Ben's right hand
        2     left   Ann        self 3 to your right hand
        3     right  Ann        self 3 to your left hand
        4     left   Ben        pass 4.5 to Ben's left hand
        5     right  Ann        self 3 to your left hand
        6     left   Ann        self 3 to your right hand

      Ben starts with 3 clubs
        right hand  club 5 for beat 1.5, club 7 for beat 3.5
        left hand   club 6 for beat 2.5
      and repeats
        beat  hand   club from  throw
        1.5   right  Ben        self 3 to your left hand
        2.5   left   Ann        pass 4.5 to Ann's right hand
        3.5   right  Ben        self 3 to your left hand
        4.5   left   Ben        self 3 to your right hand
        5.5   right  Ann        pass 4.5 to Ann's left hand
        6.5   left   Ben        self 3 to your right hand

    That is the only completion.

    """

  with_tool(() => {
    expect run_command("seven") == CommandResult { stdout: expected }
    expect run_command("", input: seven_clubs) == CommandResult { stdout: expected }
  })
}

test "prints as many completions as were asked for, and says if there are more" with scenarios {
  more = "There are more completions. To see them, use --count or --all.\n"
  with_tool(() => {
    expect run_command("solo --brief -n 1").stdout == "Completion 1\n  Ann  3  3\n\n{more}"
    expect run_command("solo --brief").stdout.ends_with("Completion 3\n  Ann  4  2\n\n{more}")
    expect run_command("solo --brief --all").stdout
      .ends_with("5  1\n\nThose are all 5 completions.\n")
    expect run_command("solo --brief -n 5") == run_command("solo --brief --all")
  })
}

// Takes a sheet with `;` between its lines.
fn all_patterns(text: Str) -> Text { run_command("--all --brief", input: sheet_text(text)).stdout }

test "a feeder's fixed passes go to the jugglers that the coach named" with scenarios {
  text = "clubs 9;juggler Ann;throws 3>Cy 3>Ben;juggler Ben;throws 3 ?p;juggler Cy;throws 3p 3"
  expected = """
    Completion 1
      Ann  3>Cy   3>Ben
      Ben  3      3>Ann
      Cy   3>Ann  3

    That is the only completion.

    """

  with_tool(() => { expect all_patterns(text) == expected })
}

test "a juggler whose `partners` line has no names is given no passes" with scenarios {
  text = "clubs 3;juggler Ann;throws ?;partners;juggler Ben;throws ?"
  with_tool(() => {
    expect all_patterns(text)
      == "Completion 1\n  Ann  1\n  Ben  2\n\nCompletion 2\n  Ann  2\n  Ben  1\n\n"
        + "Those are all 2 completions.\n"
  })
}

test "a fixed empty hand is allowed below the juggler's `selfs`" with scenarios {
  expected = """
    Completion 1
      Ann  3  3  0

      Ann starts with 2 clubs
        right hand  club 1 for beat 1
        left hand   club 2 for beat 2
      and repeats
        beat  hand   club from  throw
        1     right  Ann        self 3 to your left hand
        2     left   Ann        self 3 to your right hand
        3     right  -          empty hand
        4     left   Ann        self 3 to your right hand
        5     right  Ann        self 3 to your left hand
        6     left   -          empty hand

    That is the only completion.

    """

  with_tool(() => {
    expect run_command("", input: "clubs 2\njuggler Ann\nselfs 2..4\nthrows 3 3 0\n")
      == CommandResult { stdout: expected }
    expect all_patterns("clubs 1;juggler Ann;selfs 3;throws 0s 0>Ann ?")
      == "Completion 1\n  Ann  0  0  3\n\nThat is the only completion.\n"
  })
}

test "a fixed empty hand allows nothing more in the blanks" with scenarios {
  limits = "selfs 2..4;passes 3..4"
  text = "clubs 5;juggler Ann;{limits};throws 3>Ben ? 0;juggler Ben;{limits};throws ? ? ?"
  expected = """
    Completion 1
      Ann  3>Ben  3  0
      Ben  3>Ann  3  3

    Completion 2
      Ann  3>Ben  3  0
      Ben  3>Ann  4  2

    Completion 3
      Ann  3>Ben  3>Ben  0
      Ben  3>Ann  3>Ann  3

    Completion 4
      Ann  3>Ben  4>Ben  0
      Ben  3>Ann  3>Ann  2

    Completion 5
      Ann  3>Ben  3  0
      Ben  2      3  4>Ann

    Completion 6
      Ann  3>Ben  3>Ben  0
      Ben  2      3>Ann  4>Ann

    Completion 7
      Ann  3>Ben  2      0
      Ben  4      3>Ann  3

    Completion 8
      Ann  3>Ben  2  0
      Ben  4>Ann  3  3

    Completion 9
      Ann  3>Ben  2  0
      Ben  4>Ann  4  2

    Those are all 9 completions.

    """

  with_tool(() => { expect all_patterns(text) == expected })
}

test "a limit isn't lost after a comment that ends with a lone CR" with scenarios {
  with_tool(() => {
    expect all_patterns("clubs 3\njuggler Ann # beginner\rmax 4\nthrows ? ?\n")
      == "Completion 1\n  Ann  3  3\n\nCompletion 2\n  Ann  2  4\n\nCompletion 3\n  Ann  4  2\n\n"
        + "Those are all 3 completions.\n"
  })
}

test "a sheet may mix its line breaks" with scenarios {
  text = "clubs 6 # a\rjuggler Ann # b\u{2028}max 4 # c\u{2029}selfs 3 # d\u{85}"
    + "throws ?p ? # e\u{b}juggler Ben # f\u{c}selfs 2..4 # g\r\npasses 3 # h\nthrows ? ?s\r"

  expected = """
    Completion 1
      Ann  3>Ben  3
      Ben  3>Ann  3

    Completion 2
      Ann  2>Ben  3
      Ben  3>Ann  4

    Completion 3
      Ann  4>Ben  3
      Ben  3>Ann  2

    Those are all 3 completions.

    """

  with_tool(() => { expect all_patterns(text) == expected })
}

test "from the sheet's text to the printed text, it gives the model's completions" (
  seed: u32,
  spelling: u32,
) with scenarios {
  check_output(model.small_sheet_act(seed), spelling)
}

test "with `want` and `together` lines, it gives the model's completions" (seed: u32, spelling: u32)
    with scenarios {
  plain = if seed % 2 == 0 { model.open_act(seed) } else { model.small_sheet_act(seed) }
  check_output(model.with_any_demands(plain, seed), spelling)
}

test "with `--distinct`, it gives the model's patterns" (seed: u32, spelling: u32) with scenarios {
  plain = if seed % 2 == 0 { model.open_act(seed) } else { model.small_sheet_act(seed) }
  act = if seed % 3 == 0 { model.with_any_demands(plain, seed) } else { plain }
  check_output(act, spelling, is_distinct: true)
}

fn check_output(act: Act, spelling: u32, is_distinct: Bool = false) {
  listed = model.in_promised_order(act, model.completions(act))
  expected = if is_distinct { model.patterns(act, listed) } else { listed }
  options = if is_distinct { "--distinct --all --brief" } else { "--all --brief" }
  with_tool(() => {
    result = run_command(options, input: paper.sheet(act, spelling))
    if expected.is_empty() {
      expect result.exit_code == 1 and result.stdout == ""
      expect result.stderr.starts_with("passing: no completion: ")
      return
    }

    blocks = result.stdout.split_text("\n\n")
    var printed = List<List<Toss>>()
    for index, block in blocks[..blocks.size - 1] {
      rows = block.strip_prefix("Completion {index + 1}\n") else panic("the heading is wrong")
      printed.push(paper.read_pattern(act, rows))
    }

    expect result.exit_code == 0 and printed == expected
    expect blocks.last() == match expected.size {
      1 => "That is the only completion.\n"
      else => "Those are all {expected.size} completions.\n"
    }
  })
}

test "the printed cards agree with the sheet and the pattern, and can be performed" (
  seed: u32,
  spelling: u32,
) with scenarios {
  act = model.small_sheet_act(seed)
  check_cards(act, spelling, "--count 5", min(model.completions(act).size, 5))
}

test "with `--distinct`, the cards are for the start that's shown" (seed: u32, spelling: u32)
    with scenarios {
  act = if seed % 2 == 0 { model.open_act(seed) } else { model.small_sheet_act(seed) }
  patterns = model.patterns(act, model.completions(act))
  check_cards(act, spelling, "--distinct --count 5", min(patterns.size, 5))
}

fn check_cards(act: Act, spelling: u32, options: Str, count: Int) {
  with_tool(() => {
    output = run_command(options, input: paper.sheet(act, spelling)).stdout
    completions = output.split_text("Completion ")[1..]
    expect completions.size == count
    for completion in completions {
      // These are the number and the pattern, a card for each juggler, and any closing line.
      blocks = completion.split_text("\n\n")
      expect blocks.size == act.jugglers.size + 2
      pattern = blocks[0].cut('\n').1 else panic("there's no pattern")
      performers.perform(act, pattern, blocks[1..blocks.size - 1].join("\n"))
    }
  })
}

test "a juggler with `hand left` starts on the left" with scenarios {
  expected = """
      Ann starts with 3 clubs
        right hand  club 2 for beat 2
        left hand   club 1 for beat 1, club 3 for beat 3
      and repeats
        beat  hand   club from  throw
        1     left   Ann        self 3 to your right hand
        2     right  Ann        self 3 to your left hand
    """

  with_tool(() => {
    expect run_command("", input: "clubs 3\njuggler Ann\nhand left\nthrows ?").stdout
      .contains(expected)
  })
}

fn refusal(exit_code: u8, message: Str) -> CommandResult {
  CommandResult { exit_code, stderr: "passing: {message}\n" }
}

test "each way to fail has its exit code" with scenarios {
  with_tool(() => {
    expect run_command("", input: "clubs 3\njuggler Ann\nthrows 4")
      == refusal(1, "no completion: these throws and limits need at least 4 clubs, not 3")
    expect run_command("x") == refusal(2, "\"x\": no such file or folder")
    expect run_command("", input: [0xff]) == refusal(2, "the sheet isn't UTF-8 text")
    expect run_command("", input: "clubs 3\nclubs 4")
      == refusal(2, "line 2: `clubs` is given twice")
    expect run_command("", input: "") == refusal(2, "there's no `clubs` line")
    expect run_command("solo -n 0").exit_code == 2
    expect run_command("--help").stdout.contains("usage")
  })
}

test "a message's line number counts each line break once" with scenarios {
  with_tool(() => {
    expect run_command("", input: "clubs 3\r\njuggler Ann\r\r\nmax 4\u{2028}hand up\nthrows ?\n")
      == refusal(2, "line 5: `hand` is `right` or `left`")
  })
}

test "a reader that goes away ends the tool with 141" with scenarios {
  with_tool(() => {
    process = start_command("solo")
    process.close_output()
    expect process.wait_for_exit(1m) == 141
  })
}

test "prints, numbers and counts only the completions that meet each `want`" with scenarios {
  text = """
    clubs 7
    juggler Ann
      selfs 3..4
      passes 3..9/2
      throws ? ? ?
      want 1 pass
      want 1.. throws of 9/2..
    juggler Ben
      offset 1/2
      selfs 2..4
      passes 5/2..9/2
      throws 3 ? ?
    """

  expected = """
    Completion 1
      Ann  4  4.5>Ben  3
      Ben  3  3        3.5>Ann

    Completion 2
      Ann  4  4.5>Ben  4
      Ben  3  3        2.5>Ann

    Completion 3
      Ann  4  4.5>Ben  4
      Ben  3  3.5>Ann  2

    Completion 4
      Ann  4  4.5>Ben  3
      Ben  3  4.5>Ann  2

    Completion 5
      Ann  3  4.5>Ben  3
      Ben  3  3        4.5>Ann

    Completion 6
      Ann  4.5>Ben  3        4
      Ben  3        3.5>Ann  3

    Completion 7
      Ann  4.5>Ben  3  3
      Ben  3        4  3.5>Ann

    Completion 8
      Ann  4.5>Ben  3  4
      Ben  3        4  2.5>Ann

    Completion 9
      Ann  4.5>Ben  3        3
      Ben  3        4.5>Ann  3

    Completion 10
      Ann  4.5>Ben  4        4
      Ben  3        2.5>Ann  3

    Those are all 10 completions.

    """

  with_tool(() => {
    expect run_command("--brief -n 10", input: text) == CommandResult { stdout: expected }
  })
}

test "a `want` doesn't count an empty hand, fixed or not" with scenarios {
  text = """
    clubs 2
    juggler Ann
      selfs 0..5
      throws ? ? ? 0
      want ..1 self of ..2
      want 0 throws of 4
    """

  expected = """
    Completion 1
      Ann  2  3  3  0

    Completion 2
      Ann  5  3  0  0

    Completion 3
      Ann  0  5  3  0

    Those are all 3 completions.

    """

  with_tool(() => {
    expect run_command("--all --brief", input: text) == CommandResult { stdout: expected }
  })
}

test "a `want` counts one round and its fixed throws, though the cards show two" with scenarios {
  text = """
    clubs 9
    juggler Ann
      selfs 3..3
      passes 3..3
      throws 3>Ben ? ?s
      want 1 pass to Ben
      want 1 catch of 3 from Cy
    juggler Ben
      selfs 3..3
      passes 3..3
      throws ? ? ?
      want 1 pass
      want 0 passes to Cy
    juggler Cy
      selfs 3..3
      passes 3..3
      throws ? ? ?
      want 2 selfs
    """

  expected = """
    Completion 1
      Ann  3>Ben  3>Cy   3
      Ben  3>Ann  3      3
      Cy   3      3>Ann  3

      Ann starts with 3 clubs
        right hand  club 1 for beat 1, club 3 for beat 3
        left hand   club 2 for beat 2
      and repeats
        beat  hand   club from  throw
        1     right  Ben        pass 3 to Ben's left hand
        2     left   Cy         pass 3 to Cy's right hand
        3     right  Ann        self 3 to your left hand
        4     left   Ben        pass 3 to Ben's right hand
        5     right  Cy         pass 3 to Cy's left hand
        6     left   Ann        self 3 to your right hand

      Ben starts with 3 clubs
        right hand  club 4 for beat 1, club 6 for beat 3
        left hand   club 5 for beat 2
      and repeats
        beat  hand   club from  throw
        1     right  Ann        pass 3 to Ann's left hand
        2     left   Ben        self 3 to your right hand
        3     right  Ben        self 3 to your left hand
        4     left   Ann        pass 3 to Ann's right hand
        5     right  Ben        self 3 to your left hand
        6     left   Ben        self 3 to your right hand

      Cy starts with 3 clubs
        right hand  club 7 for beat 1, club 9 for beat 3
        left hand   club 8 for beat 2
      and repeats
        beat  hand   club from  throw
        1     right  Cy         self 3 to your left hand
        2     left   Ann        pass 3 to Ann's right hand
        3     right  Cy         self 3 to your left hand
        4     left   Cy         self 3 to your right hand
        5     right  Ann        pass 3 to Ann's left hand
        6     left   Cy         self 3 to your right hand

    That is the only completion.

    """

  with_tool(() => {
    expect run_command("", input: text) == CommandResult { stdout: expected }
  })
}

test "a mistake in a `want` is reported with its line" with scenarios {
  text = """
    clubs 6
    juggler Ann
      want 1 pass to Ben
      want 1 self to Ben
      throws ? ?
    juggler Ben
      throws ? ?
    """

  with_tool(() => {
    result = run_command("", input: text)
    expect result.exit_code == 2 and result.stdout == ""
    expect result.stderr.starts_with("passing: line 4: `want` takes ")
  })
}

test "`together` leaves out pairs who only pass within their pair" with scenarios {
  text = """
    clubs 12
    juggler Ann
      max 3
      throws ?
    juggler Ben
      max 3
      throws ?
    juggler Cy
      max 3
      throws ?
    juggler Di
      max 3
      throws ?
    together
    """

  expected = """
    Completion 1
      Ann  3>Ben
      Ben  3>Cy
      Cy   3>Di
      Di   3>Ann

    Completion 2
      Ann  3>Ben
      Ben  3>Di
      Cy   3>Ann
      Di   3>Cy

    Completion 3
      Ann  3>Cy
      Ben  3>Ann
      Cy   3>Di
      Di   3>Ben

    Completion 4
      Ann  3>Cy
      Ben  3>Di
      Cy   3>Ben
      Di   3>Ann

    Completion 5
      Ann  3>Di
      Ben  3>Ann
      Cy   3>Ben
      Di   3>Cy

    Completion 6
      Ann  3>Di
      Ben  3>Cy
      Cy   3>Ann
      Di   3>Ben

    Those are all 6 completions.

    """

  with_tool(() => {
    expect run_command("--all --brief", input: text) == CommandResult { stdout: expected }
  })
}

test "a sheet that has no completion anyway gets its usual reason" with scenarios {
  text = """
    clubs 5
    together
    juggler Ann
      selfs 3..4
      passes 3..4
      throws ? ?
      want 3 passes
    juggler Ben
      selfs 3..4
      passes 3..4
      throws ? ?
    """

  with_tool(() => {
    expect run_command("", input: text)
      == refusal(1, "no completion: these throws and limits need at least 6 clubs, not 5")
  })
}

test "a refusal names the first line that leaves no completion" with scenarios {
  text = """
    clubs 6
    juggler Ann
      selfs 2..4
      passes 3..4
      throws ? ? ? ?
      want 3 passes
    juggler Ben
      selfs 2..4
      passes 3..4
      throws ? ? ? ?
      want 1.. selfs
      want ..2 passes
      want 9 throws
    together
    """

  with_tool(() => {
    expect run_command("", input: text) == refusal(
      1,
      "no completion: line 12 can't be met along with the `want` and `together` lines above it",
    )
  })
}

test "six jugglers who each want three passes get their first completion" with scenarios {
  text = sheet_text(troupe("clubs 20;together", alike(6, 6, "{narrow};want 3 passes")))
  expected = """
    Completion 1
      Ann  3  3  3  3>Ben  3>Cy   3>Cy
      Ben  3  3  3  3>Ann  3>Di   3>Di
      Cy   3  3  3  3>Di   3>Ed   3>Ed
      Di   3  3  3  3>Cy   3>Flo  4>Flo
      Ed   4  4  4  4>Ann  4>Ann  3>Flo
      Flo  4  4  4  4>Ben  4>Ben  4>Ed

    There are more completions. To see them, use --count or --all.

    """

  with_tool(() => {
    expect run_command("--brief --count 1", input: text) == CommandResult { stdout: expected }
  })
}

// Returns the parts of a feed, in which everyone but Ann passes only to her.
fn feed(size: Size, limits: Str, anns_lines: Str, lines: Str) -> List<Text> {
  ["{limits};{anns_lines}"] + List.filled(size - 1, "{limits};partners Ann;{lines}")
}

fn feed_by_two(limits: Str, lines: Str) -> List<Text> {
  List.filled(2, "{limits};partners Cy Di Ed Flo;{lines}")
    + List.filled(4, "{limits};partners Ann Ben;{lines}")
}

fn expect_blame(text: Str, line: Int) {
  expect run_command("", input: sheet_text(text)) == refusal(
    1,
    "no completion: line {line} can't be met along with the `want` and `together` lines above it",
  )
}

test "completes a feed with `together`" with scenarios {
  parts = feed(6, narrow, "throws ? ?s ? ? ? ? ?;want 2 selfs of 2", "throws ? ? ? ? ? ? ?")
  expected = """
    Completion 1
      Ann  3>Ben  2      3>Cy   3>Di   3>Ed   3>Flo  2
      Ben  2      3      3      3      3      3      3>Ann
      Cy   3      3      3>Ann  3      3      3      3
      Di   3      3      3      3>Ann  3      3      3
      Ed   3      3      3      3      3>Ann  3      3
      Flo  4      3>Ann  3      3      3      4      4

    Completion 2
      Ann  3>Ben  2      3>Cy   3>Di   3>Ed   3>Flo  2
      Ben  2      3      3      3      3      3      3>Ann
      Cy   3      3      3>Ann  3      3      3      3
      Di   3      3      3      3>Ann  3      3      3
      Ed   3      3      3      3      3>Ann  4      2
      Flo  4      3>Ann  3      3      3      4      4

    Completion 3
      Ann  3>Ben  2      3>Cy   3>Di   3>Ed   3>Flo  2
      Ben  2      3      3      3      3      3      3>Ann
      Cy   3      3      3>Ann  3      3      3      3
      Di   3      3      3      3>Ann  3      4      2
      Ed   3      3      3      3      3>Ann  3      3
      Flo  4      3>Ann  3      3      3      4      4

    There are more completions. To see them, use --count or --all.

    """

  with_tool(() => {
    expect run_command("--brief", input: sheet_text(troupe("clubs 18;together", parts)))
      == CommandResult { stdout: expected }
  })
}

test "refuses a feed with `together` whose feeders can't reach everyone" with scenarios {
  by_one = feed(5, "max 5", "throws ? ? ? ? ? ?;want 2 passes", "throws ? ? ? ? ? ?")
  by_two = feed_by_two(narrow, "throws ? ? ? ? ? ? ?;want 1 pass")
  with_tool(() => {
    expect_blame(troupe("clubs 16;together", by_one), 6)
    expect_blame(troupe("clubs 21;together", by_two), 14)
  })
}

test "completes a feed that wants some selfs of one duration" with scenarios {
  lines = "throws ? ? ? ? ?;want 2 selfs of 4"
  expected = """
    Completion 1
      Ann  3  4  3>Ben  4      3>Flo
      Ben  3  3  4      4      5>Ann
      Cy   3  3  4      4      1
      Di   3  3  4      4      1
      Ed   3  3  4      4      1
      Flo  3  4  4      3>Ann  5

    Completion 2
      Ann  3  4  3>Ben  4      5>Flo
      Ben  3  3  4      4      5>Ann
      Cy   3  3  4      4      1
      Di   3  3  4      4      1
      Ed   3  3  4      4      1
      Flo  3  4  4      3>Ann  3

    Completion 3
      Ann  3  4  3>Ben  4  2>Flo
      Ben  3  3  4      4  5>Ann
      Cy   3  3  4      4  1
      Di   3  3  4      4  1
      Ed   3  3  4      4  1
      Flo  3  4  4>Ann  4  5

    There are more completions. To see them, use --count or --all.

    """

  with_tool(() => {
    expect run_command(
      "--brief",
      input: sheet_text(troupe("clubs 20", feed(6, "max 5", lines, lines))),
    ) == CommandResult { stdout: expected }
  })
}

test "refuses a feed whose wanted selfs make too many jugglers pass" with scenarios {
  lines = "throws ? ? ? ? ? ? ?;want 4 selfs of 3"
  with_tool(() => {
    expect_blame(troupe("clubs 18", feed(6, narrow, lines, lines)), 30)
    expect_blame(troupe("clubs 23", feed_by_two("max 5", "throws ? ? ? ? ?;want 4 selfs of 4")), 26)
  })
}

test "refuses exact counts that can only just not be met" with scenarios {
  lines = "max 4;throws ? ? ? ? ? ?p ? ?;want 3.. throws of ..3;want 1 pass"
  with_tool(() => expect_blame(troupe("clubs 22", List.filled(6, "{lines}")), 16))
}

test "`--distinct` counts patterns, and doesn't say there are more if only repeats are left"
    with scenarios {
  first_two = "Completion 1\n  Ann  3  3\n\nCompletion 2\n  Ann  4  2\n\n"
  with_tool(() => {
    expect run_command("solo --distinct --brief -n 2").stdout
      == "{first_two}There are more completions. To see them, use --count or --all.\n"
    expect run_command("solo --distinct --brief").stdout
      == "{first_two}Completion 3\n  Ann  5  1\n\nThose are all 3 completions.\n"
    expect run_command("--help").stdout.contains("--distinct")
  })
}

test "`--distinct` never moves a fixed throw" with scenarios {
  with_tool(() => {
    expect run_command(
      "--distinct --brief",
      input: "clubs 3\njuggler Ann\nmax 5\nthrows 1 ? ?",
    ).stdout
      == "Completion 1\n  Ann  1  4  4\n\nCompletion 2\n  Ann  1  5  3\n\n"
        + "Those are all 2 completions.\n"
  })
}

test "`--distinct` changes no refusal" with scenarios {
  with_tool(() => {
    for (text, exit_code) in [
      ("clubs 3;juggler Ann;throws 4", 1),
      ("clubs 6;juggler Ann;max 4;throws ? ?;want 3 passes;juggler Ben;max 4;throws ? ?", 1),
      ("clubs 3;clubs 4", 2),
    ] {
      result = run_command("--distinct", input: sheet_text(text))
      expect result.exit_code == exit_code and result.stdout == ""
      expect result == run_command("", input: sheet_text(text))
      if text.contains("want") { expect result.stderr.contains("line 5") }
    }
  })
}

test "`--distinct` lists a juggler's siteswaps as jugglers write them" with scenarios {
  text = """
    clubs 3
    juggler Ann
      max 5
      throws ? ? ?
    """

  expected = """
    Completion 1
      Ann  3  3  3

    Completion 2
      Ann  4  2  3

    Completion 3
      Ann  5  3  1

    Completion 4
      Ann  5  2  2

    Completion 5
      Ann  4  4  1

    Those are all 5 completions.

    """

  with_tool(() => {
    expect run_command("--distinct --all --brief", input: text)
      == CommandResult { stdout: expected }
  })
}

test "`--distinct` puts passes first, and lists a pattern that repeats within its round once"
    with scenarios {
  text = """
    clubs 6
    juggler Ann
      selfs 3..3
      passes 3..3
      throws ? ? ? ?
    juggler Ben
      selfs 3..3
      passes 3..3
      throws ? ? ? ?
    """

  expected = """
    Completion 1
      Ann  3  3  3  3
      Ben  3  3  3  3

    Completion 2
      Ann  3>Ben  3  3  3
      Ben  3>Ann  3  3  3

    Completion 3
      Ann  3>Ben  3>Ben  3  3
      Ben  3>Ann  3>Ann  3  3

    Completion 4
      Ann  3>Ben  3  3>Ben  3
      Ben  3>Ann  3  3>Ann  3

    Completion 5
      Ann  3>Ben  3>Ben  3>Ben  3
      Ben  3>Ann  3>Ann  3>Ann  3

    Completion 6
      Ann  3>Ben  3>Ben  3>Ben  3>Ben
      Ben  3>Ann  3>Ann  3>Ann  3>Ann

    Those are all 6 completions.

    """

  with_tool(() => {
    expect run_command("--distinct --all --brief", input: text)
      == CommandResult { stdout: expected }
  })
}

test "`--distinct` reads the top row first, for jugglers who are half a beat apart" with scenarios {
  text = """
    clubs 7
    juggler Ann
      selfs 2..4
      passes 3..9/2
      throws ? ? ?
      want 1 pass
    juggler Ben
      offset 1/2
      selfs 2..4
      passes 3..9/2
      throws ? ? ?
      want 1 pass
    """

  expected = """
    Completion 1
      Ann  4  4  3.5>Ben
      Ben  3  3  3.5>Ann

    Completion 2
      Ann  4  4  3.5>Ben
      Ben  4  2  3.5>Ann

    Completion 3
      Ann  4  3.5>Ben  3
      Ben  3  4        3.5>Ann

    Completion 4
      Ann  3.5>Ben  3  3
      Ben  4        4  3.5>Ann

    Completion 5
      Ann  3.5>Ben  3        3
      Ben  4        4.5>Ann  3

    There are more completions. To see them, use --count or --all.

    """

  with_tool(() => {
    expect run_command("--distinct --count 5 --brief", input: text)
      == CommandResult { stdout: expected }
  })
}

test "with `--distinct`, the earlier catcher wins, and swapped parts are another pattern"
    with scenarios {
  text = """
    clubs 9
    juggler Ann
      selfs 3..3
      passes 3..3
      throws ?p ?p
    juggler Ben
      selfs 3..3
      passes 3..3
      throws ?p ?p
    juggler Cy
      selfs 3..3
      passes 3..3
      throws ?p ?p
    """

  expected = """
    Completion 1
      Ann  3>Ben  3>Ben
      Ben  3>Cy   3>Cy
      Cy   3>Ann  3>Ann

    Completion 2
      Ann  3>Ben  3>Cy
      Ben  3>Cy   3>Ann
      Cy   3>Ann  3>Ben

    Completion 3
      Ann  3>Cy   3>Cy
      Ben  3>Ann  3>Ann
      Cy   3>Ben  3>Ben

    Those are all 3 completions.

    """

  with_tool(() => {
    expect run_command("--distinct --all --brief", input: text)
      == CommandResult { stdout: expected }
  })
}

test "with `--distinct`, each juggler still begins with the sheet's hand" with scenarios {
  text = """
    clubs 6
    together
    juggler Ann
      selfs 3..3
      passes 4..4
      throws ? ?
      want 1 pass
    juggler Ben
      hand left
      selfs 2..2
      passes 3..3
      throws ? ?
    """

  expected = """
    Completion 1
      Ann  4>Ben  3
      Ben  3>Ann  2

      Ann starts with 3 clubs
        right hand  club 1 for beat 1, club 3 for beat 3
        left hand   club 2 for beat 2
      and repeats
        beat  hand   club from  throw
        1     right  Ann        pass 4 to Ben's left hand
        2     left   Ben        self 3 to your right hand

      Ben starts with 3 clubs
        right hand  club 5 for beat 2
        left hand   club 4 for beat 1, club 6 for beat 3
      and repeats
        beat  hand   club from  throw
        1     left   Ann        pass 3 to Ann's left hand
        2     right  Ben        self 2 to your right hand

    That is the only completion.

    """

  with_tool(() => {
    expect run_command("--distinct --count 1", input: text) == CommandResult { stdout: expected }
  })
}

test "`--distinct` takes an empty hand as the shortest throw" with scenarios {
  text = """
    clubs 2
    juggler Ann
      selfs 0..4
      throws ? ? ?
    """

  expected = """
    Completion 1
      Ann  2  2  2

    Completion 2
      Ann  3  1  2

    Completion 3
      Ann  4  2  0

    Completion 4
      Ann  4  1  1

    Completion 5
      Ann  3  3  0

    Those are all 5 completions.

    """

  with_tool(() => {
    expect run_command("--distinct --all --brief", input: text)
      == CommandResult { stdout: expected }
  })
}

test "without `--distinct`, every start is listed" with scenarios {
  text = """
    clubs 6
    juggler Ann
      selfs 3..3
      passes 3..3
      throws ? ?
    juggler Ben
      selfs 3..3
      passes 3..3
      throws ? ?
    """

  expected = """
    Completion 1
      Ann  3  3
      Ben  3  3

    Completion 2
      Ann  3  3>Ben
      Ben  3  3>Ann

    Completion 3
      Ann  3>Ben  3
      Ben  3>Ann  3

    Completion 4
      Ann  3>Ben  3>Ben
      Ben  3>Ann  3>Ann

    Those are all 4 completions.

    """

  with_tool(() => {
    expect run_command("--all --brief", input: text) == CommandResult { stdout: expected }
  })
}
