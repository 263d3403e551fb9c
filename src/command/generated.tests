// The command on generated sheets, against the slow model and the simulated performers.
import server/scenarios { run_command }
import ../act { Act }
import ../main { with_tool }
import ../model { Toss }
import ../paper
import ../performers

fn check_output(act: Act, spelling: u32, is_distinct: Bool = false) {
  listed = model.in_promised_order(act, model.completions(act))
  expected = if is_distinct { model.patterns(act, listed) } else { listed }
  options = if is_distinct { "--distinct --all --brief" } else { "--all --brief" }
  with_tool(() => {
    result = run_command(options, input: paper.sheet(act, spelling))
    if expected.is_empty() {
      expect result.exit_code == 1 and result.stdout == ""
      expect result.stderr.starts_with("passing: no completion: ")
      return
    }

    blocks = result.stdout.split_text("\n\n")
    var printed = List<List<Toss>>()
    for index, block in blocks[..blocks.size - 1] {
      rows = block.strip_prefix("Completion {index + 1}\n") else panic("the heading is wrong")
      printed.push(paper.read_pattern(act, rows))
    }

    expect result.exit_code == 0 and printed == expected
    expect blocks.last() == match expected.size {
      1 => "That is the only completion.\n"
      else => "Those are all {expected.size} completions.\n"
    }
  })
}

test "from the sheet's text to the printed text, it gives the model's completions" (
  seed: u32,
  spelling: u32,
) with scenarios {
  check_output(model.small_sheet_act(seed), spelling)
}

test "with `want` and `together` lines, it gives the model's completions" (seed: u32, spelling: u32)
    with scenarios {
  plain = if seed % 2 == 0 { model.open_act(seed) } else { model.small_sheet_act(seed) }
  check_output(model.with_any_demands(plain, seed), spelling)
}

test "with `--distinct`, it gives the model's patterns" (seed: u32, spelling: u32) with scenarios {
  plain = if seed % 2 == 0 { model.open_act(seed) } else { model.small_sheet_act(seed) }
  act = if seed % 3 == 0 { model.with_any_demands(plain, seed) } else { plain }
  check_output(act, spelling, is_distinct: true)
}

fn check_cards(act: Act, spelling: u32, options: Str, count: Int) {
  with_tool(() => {
    output = run_command(options, input: paper.sheet(act, spelling)).stdout
    completions = output.split_text("Completion ")[1..]
    expect completions.size == count
    for completion in completions {
      // These are the number and the pattern, a card for each juggler, and any closing line.
      blocks = completion.split_text("\n\n")
      expect blocks.size == act.jugglers.size + 2
      pattern = blocks[0].cut('\n').1 else panic("there's no pattern")
      performers.perform(act, pattern, blocks[1..blocks.size - 1].join("\n"))
    }
  })
}

test "the printed cards agree with the sheet and the pattern, and can be performed" (
  seed: u32,
  spelling: u32,
) with scenarios {
  act = model.small_sheet_act(seed)
  check_cards(act, spelling, "--count 5", min(model.completions(act).size, 5))
}

test "with `--distinct`, the cards are for the start that's shown" (seed: u32, spelling: u32)
    with scenarios {
  act = if seed % 2 == 0 { model.open_act(seed) } else { model.small_sheet_act(seed) }
  patterns = model.patterns(act, model.completions(act))
  check_cards(act, spelling, "--distinct --count 5", min(patterns.size, 5))
}
