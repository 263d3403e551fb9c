// The command on feeds, in which most of the troupe pass only to one or two feeders.
import server/scenarios { CommandResult, run_command }
import ../main { expect_blame, with_tool }
import ../shorthand { blanks, narrow, sheet_text, troupe }

// Returns the parts of a feed, in which everyone but Ann passes only to her.
fn feed(size: Size, limits: Str, anns_lines: Str, lines: Str) -> List<Text> {
  ["{limits};{anns_lines}"] + List.filled(size - 1, "{limits};partners Ann;{lines}")
}

fn feed_by_two(limits: Str, lines: Str) -> List<Text> {
  List.filled(2, "{limits};partners Cy Di Ed Flo;{lines}")
    + List.filled(4, "{limits};partners Ann Ben;{lines}")
}

test "completes a feed with `together`" with scenarios {
  parts = feed(6, narrow, "throws ? ?s ? ? ? ? ?;want 2 selfs of 2", "throws ? ? ? ? ? ? ?")
  expected = """
    Completion 1
      Ann  3>Ben  2      3>Cy   3>Di   3>Ed   3>Flo  2
      Ben  2      3      3      3      3      3      3>Ann
      Cy   3      3      3>Ann  3      3      3      3
      Di   3      3      3      3>Ann  3      3      3
      Ed   3      3      3      3      3>Ann  3      3
      Flo  4      3>Ann  3      3      3      4      4

    Completion 2
      Ann  3>Ben  2      3>Cy   3>Di   3>Ed   3>Flo  2
      Ben  2      3      3      3      3      3      3>Ann
      Cy   3      3      3>Ann  3      3      3      3
      Di   3      3      3      3>Ann  3      3      3
      Ed   3      3      3      3      3>Ann  4      2
      Flo  4      3>Ann  3      3      3      4      4

    Completion 3
      Ann  3>Ben  2      3>Cy   3>Di   3>Ed   3>Flo  2
      Ben  2      3      3      3      3      3      3>Ann
      Cy   3      3      3>Ann  3      3      3      3
      Di   3      3      3      3>Ann  3      4      2
      Ed   3      3      3      3      3>Ann  3      3
      Flo  4      3>Ann  3      3      3      4      4

    There are more completions. To see them, use --count or --all.

    """

  with_tool(() => {
    expect run_command("--brief", input: sheet_text(troupe("clubs 18;together", parts)))
      == CommandResult { stdout: expected }
  })
}

test "completes a feed that wants some selfs of one duration" with scenarios {
  lines = "throws ? ? ? ? ?;want 2 selfs of 4"
  expected = """
    Completion 1
      Ann  3  4  3>Ben  4      3>Flo
      Ben  3  3  4      4      5>Ann
      Cy   3  3  4      4      1
      Di   3  3  4      4      1
      Ed   3  3  4      4      1
      Flo  3  4  4      3>Ann  5

    Completion 2
      Ann  3  4  3>Ben  4      5>Flo
      Ben  3  3  4      4      5>Ann
      Cy   3  3  4      4      1
      Di   3  3  4      4      1
      Ed   3  3  4      4      1
      Flo  3  4  4      3>Ann  3

    Completion 3
      Ann  3  4  3>Ben  4  2>Flo
      Ben  3  3  4      4  5>Ann
      Cy   3  3  4      4  1
      Di   3  3  4      4  1
      Ed   3  3  4      4  1
      Flo  3  4  4>Ann  4  5

    There are more completions. To see them, use --count or --all.

    """

  with_tool(() => {
    expect run_command(
      "--brief",
      input: sheet_text(troupe("clubs 20", feed(6, "max 5", lines, lines))),
    ) == CommandResult { stdout: expected }
  })
}

test "refuses a feed with `together` whose feeders can't reach everyone" with scenarios {
  by_one = feed(5, "max 5", "throws ? ? ? ? ? ?;want 2 passes", "throws ? ? ? ? ? ?")
  by_two = feed_by_two(narrow, "throws ? ? ? ? ? ? ?;want 1 pass")
  with_tool(() => {
    expect_blame(troupe("clubs 16;together", by_one), 6)
    expect_blame(troupe("clubs 21;together", by_two), 14)
  })
}

test "refuses a feed whose wanted selfs make too many jugglers pass" with scenarios {
  lines = "throws ? ? ? ? ? ? ?;want 4 selfs of 3"
  with_tool(() => {
    expect_blame(troupe("clubs 18", feed(6, narrow, lines, lines)), 30)
    expect_blame(troupe("clubs 23", feed_by_two("max 5", "throws ? ? ? ? ?;want 4 selfs of 4")), 26)
  })
}

test "refuses a feed whose feeder is last on the sheet" with scenarios {
  parts = List.filled(5, "{narrow};partners Flo;{blanks(4)};want 1 self of 3")
    + ["{narrow};{blanks(4)};want 1 self of 3"]

  with_tool(() => expect_blame(troupe("clubs 18", parts), 31))
}
