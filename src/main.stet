import cli
import io
import system
import ./act { Act, Throw }
import ./listing { Listing }
import ./obstacle
import ./report
import ./rules
import ./sheet

// Fills the blanks in a passing pattern, which it reads from FILE or standard input. For example:
//
// clubs 7
// juggler Ann
// max 5
// throws 4.5>Ben ? ?
//
// juggler Ben
// offset 1/2
// selfs 2..4
// throws ? ?p ?s
data Options {
  file: cli.File?,
  count: Wanted = 3,  // how many completions to print
  brief: Bool,        // leave out the starting clubs and the instructions
  all: Bool,          // print every completion
  distinct: Bool,     // list and count each pattern once, from the start that reads highest
}

type Wanted = Int where it >= 1

Options is cli.Cli { file as "FILE", count as "-n --count" }

type Failure = no_completion(Text) | bad_input(Text) | lost_output(io.Error)

fn read_act(file: cli.File?) -> Act {
  bytes = io.reader_or_stdin(file?.path()).read_all() catch e { fail Failure.bad_input("{e}") }
  text = bytes.utf8() else fail Failure.bad_input("the sheet isn't UTF-8 text")
  sheet.parse(text) catch mistake {
    place = if mistake.line is some(line) { "line {line}: " } else { "" }
    fail Failure.bad_input(place + mistake.message)
  }
}

// This isn't buffered, so that a completion can be read while the search goes on.
fn print(text: Str) {
  io.write_stdout(text) catch e { fail Failure.lost_output(e) }
}

// Only proofs see `shown`, which is the completions that have been printed.
fn print_total(
  act: ProofOnly<Act>,
  is_distinct: ProofOnly<Bool>,
  shown: ProofOnly<List<List<Throw>>>,
  count: Int,
) {
  proved require shown.size == count and rules.is_whole_list(act, is_distinct, shown)

  print(
    if count == 1 {
      "That is the only completion.\n"
    } else {
      "Those are all {count} completions.\n"
    }
  )
}

fn run(options: Options) {
  act = read_act(options.file)
  var listing = Listing.new(act, options.distinct), printed = 0
  spec var shown = List<List<Throw>>()
  loop {
    // The listing's proofs are about just what has been printed.
    invariant shown.size == printed and listing.is_up_to(shown)

    found = listing.next(proof_only(shown)) else break
    if printed == options.count and not options.all {
      print("There are more completions. To see them, use --count or --all.\n")
      return
    }

    throws = listing.start_to_show(found)
    printed += 1
    spec shown = shown + [throws]
    print("Completion {printed}\n{report.pattern(act, throws)}\n")
    if not options.brief { print(report.instructions(act, throws)) }
  }

  if printed == 0 { fail Failure.no_completion(obstacle.explain(act)) }
  print_total(proof_only(act), proof_only(options.distinct), proof_only(shown), printed)
}

fn complain(exit_code: u8, message: Str) -> u8 {
  io.report(exit_code, "passing: {system.unquoted_line(message)}")
}

fn main() -> u8 {
  options = cli.read<Options>("passing") catch e { return cli.report(e) }
  run(options) catch failure {
    return match failure {
      :no_completion(reason) => complain(1, "no completion: {reason}")
      :bad_input(message) => complain(2, message)
      :lost_output(e) if e.reason is :closed => 141  // as for any command that's piped to `head`
      :lost_output(e) => complain(3, "the output is incomplete: {e}")
    }
  }

  0
}
