import ./paper { line_breaks }
import ./shorthand { sheet_text }

const full_sheet = """
  clubs 7  # the trailing comment

  juggler Ann
    max 5
    selfs 2..4
    partners Zoë
    throws 3+1/3>Zoë ? 3 ?s
  juggler Zoë
    offset 1/3
    hand left
    passes 2.5..
    catches ..4
    selfs 3
    throws ?p ?>Ann 11/3p 0
  """

test "reads every part of a sheet, in sixths of a beat" {
  ann = Juggler {
    name: "Ann",
    limits: Limits { max: 30, selfs: Span { low: 12, high: 24 }, partners: [1] },
    wishes: [
      Wish { duration: 20, target: :only(1) },
      Wish {},
      Wish { duration: 18, target: :only(0) },
      Wish { target: :only(0) },
    ],
  }

  zoe = Juggler {
    name: "Zoë",
    offset: 2,
    first_hand: :left,
    limits: Limits {
      selfs: Span { low: 18, high: 18 },
      passes: Span { low: 15 },
      catches: Span { high: 24 },
    },
    wishes: [
      Wish { target: :any_partner },
      Wish { target: :only(0) },
      Wish { duration: 22, target: :any_partner },
      Wish { duration: 0, target: :only(1) },
    ],
  }

  expect parse(full_sheet) == Act { clubs: 7, ticks_per_beat: 6, period: 4, jugglers: [ann, zoe] }
  expect parse("\u{feff}" + full_sheet.replace("\n", "\r\n")) == parse(full_sheet)
}

// Takes a sheet with `;` between its lines.
fn complaint(sheet: Str) -> Text {
  _ = parse(sheet_text(sheet)) catch mistake {
    return if mistake.line is some(line) { "{line}: {mistake.message}" } else { mistake.message }
  }

  "none"
}

test "says what's wrong with the sheet's outline" {
  expect complaint("") == "there's no `clubs` line"
  expect complaint("clubs 3") == "there's no `juggler` line"
  expect complaint("clubs 3;clubs 4") == "2: `clubs` is given twice"
  expect complaint("clubs {each("0", "2.5", "1000001")}")
    == "1: `clubs` takes a whole number from 1 to 1,000,000"
  expect complaint("club 3").starts_with("1: `club` isn't one of clubs, juggler, ")
  expect complaint("clubs 3;max 4") == "2: `max` belongs below a `juggler` line"
  expect complaint("clubs 3;juggler A B") == "2: `juggler` takes one value, with no spaces in it"
  expect complaint("clubs 3;juggler A\u{1b}") == "2: a name can't have control characters in it"
  expect complaint("clubs 3;juggler A;juggler A") == "3: there are two jugglers called A"
  expect complaint("clubs 3;juggler A;throws") == "2: A has no `throws`"
  expect complaint("clubs 3;juggler A;throws ? ?;juggler B;throws ?")
    == "4: B has 1 throw, but A has 2"
}

fn complaint_about(lines: Str) -> Text { complaint("clubs 3;juggler A;{lines}") }

test "says what's wrong with a juggler's line" {
  expect complaint_about("max 4;max 5") == "4: `max` is given twice for one juggler"
  expect complaint_about("max -4") == "3: `-4` isn't a number such as 3, 3.5, 1/3 or 3+1/3"
  expect complaint_about("offset 1").starts_with("3: an offset is less than one beat")
  expect complaint_about("hand both") == "3: `hand` is `right` or `left`"
  expect complaint_about("selfs 4..2") == "3: `4..2` runs backward"
  expect complaint_about("selfs 1..2..3") == "3: `1..2..3` isn't a range such as 2..4"
  expect complaint_about(each("partners B", "throws 3>B")) == "3: there's no juggler called `B`"
  expect complaint_about(each("throws 3px", "throws p", "throws >A", "throws self"))
    .ends_with("` isn't a throw such as 3, 3p, 3>Ben, ?, ?s, ?p or ?>Ben")
  expect complaint_about("offset 1/1009;max 1/1013")
    == "4: with `1/1013`, the fractions divide a beat into more than 1,000,000 parts"
}

test "reads each kind of `want`, in half beats" {
  text = "clubs 3;juggler A;want 2..3 passes;want 1.. pass to of;throws ?;want ..1 throw of 4.5..;"
    + "juggler of;want 0 selfs of 3;want 1000000 catch of ..4 from A;throws ?"

  wants = [
    (3, Want { juggler: 0, fewest: 2, most: 3, kind: :passes(none) }),
    (4, Want { juggler: 0, fewest: 1, most: none, kind: :passes(1) }),
    (6, Want { juggler: 0, fewest: 0, most: 1, kind: :throws, durations: Span { low: 9 } }),
    (8, Want { juggler: 1, fewest: 0, most: 0, kind: :selfs, durations: Span { low: 6, high: 6 } }),
    (
      9,
      Want {
        juggler: 1,
        fewest: 1_000_000,
        most: 1_000_000,
        kind: :catches(0),
        durations: Span { high: 8 },
      },
    ),
  ]

  expect parse(sheet_text(text)).demands
    == wants.map(((line, want)) => Demand { line, goal: :want(want) })
}

fn complaint_about_want(values: Str) -> Text {
  complaint_about("want {values};throws ?;juggler B;throws ?")
}

test "says what's wrong with a `want`" {
  expect complaint("clubs 3;want 1 pass") == "2: `want` belongs below a `juggler` line"
  expect complaint_about_want("3..2 passes") == "3: `3..2` runs backward"
  expect complaint_about_want("1 pass of 4..3") == "3: `4..3` runs backward"
  expect complaint_about_want("1 pass of x").starts_with("3: `x` isn't a number")
  expect complaint_about_want("1 pass to C") == "3: there's no juggler called `C`"
  expect complaint_about_want("1 catch from A") == "3: `want` can only name another juggler, not A"
}

test "a `want` counts in whole numbers up to 1,000,000" {
  count = each("1.5", "2.0", "4/2", "-1", "+1", "two", "1000001", "99999999999999999999")
  expect complaint_about_want(each("{count} passes", "0..{count} passes"))
    == "3: `{count}` isn't a whole number up to 1,000,000"
}

test "any other form of `want` is a mistake" {
  values = each(
    "",
    "1",
    "passes",
    "1 drops",
    "1 pass of",
    "1 pass to",
    "1 pass B",
    "1 pass from B",
    "1 catch to B",
    "1 self to B",
    "1 throw to B",
    "1 throw from B",
    "1 pass to B of 3",
    "1 pass of 3 of 4",
    "1 pass to B B",
  )

  expect complaint_about_want(values).starts_with("3: `want` takes a count and ")
}

test "`together` may be anywhere, and doesn't end a juggler's lines" {
  var lines = ["clubs 3", "juggler A", "want 1 self", "throws ?"].map(line => line[..])
  at = each(0..=4)
  lines.insert(at, "together")
  demands = parse(lines.join("\n")).demands
  expect demands.size == 2
    and demands[if at <= 2 { 0 } else { 1 }] == Demand { line: at + 1, goal: :together }
}

test "says what's wrong with `together`" {
  expect complaint_about("together A") == "3: `together` goes on a line by itself"
  expect complaint_about("together;throws ?;together") == "5: `together` is given twice"
  expect complaint("apart").ends_with(", throws, want, together")
}

// What follows the text of a line: perhaps a comment, and then one of the `line_breaks`.
data Ending { comment: Text?, line_break: u8 }

fn Ending.text(self) -> Text {
  end = line_breaks[Int(@line_break) % line_breaks.size]
  var comment = @comment else return end
  for other in line_breaks { comment = comment.replace(other, " ") }
  "#{comment}{end}"
}

// Indenting each line keeps a CR apart from the LF that ends an empty line after it.
fn with_endings(lines: [Str], endings: [Ending]) -> Text {
  List.filled_by(lines.size, index => " {lines[index]}{endings[index].text()}").join("")
}

test "a sheet means the same with any line breaks, and any comments before them" (
  endings: [Ending; 14],
) {
  expect parse(with_endings(full_sheet.lines(), endings)) == parse(full_sheet)
}

fn mistaken_line(sheet: Str) -> Int? {
  _ = parse(sheet) catch mistake { return mistake.line }
  none
}

test "a mistake has the same line number with any line breaks" (endings: [Ending; 14]) {
  for index in 0..endings.size {
    var lines = full_sheet.lines()
    lines[index] = "oops"
    expect mistaken_line(with_endings(lines, endings)) == index + 1
  }
}

test "two line breaks in a row count as two, unless they make a CR LF" {
  (first, second) = (each(line_breaks), each(line_breaks))
  number = if first == "\r" and second == "\n" { 2 } else { 3 }
  expect complaint("clubs 3{first}{second}clubs 4") == "{number}: `clubs` is given twice"
}

// Some of these are next to a line break in Unicode, and some have one of its bytes in UTF-8.
test "nothing but a line break ends a comment" {
  other =
    each("\t", "\u{e}", "\u{1e}", "\u{84}", "\u{86}", "Å", "…", "\u{2027}", "\u{202a}", "\u{a028}")
  expect parse("{full_sheet} # {other}max 1") == parse(full_sheet)
}

test "a damaged sheet is read or refused, with no panic" (position: u16, new_text: Text, cut: u8) {
  var damaged = copy full_sheet.bytes
  at = Int(position) % damaged.size
  damaged = concat([damaged[..at], new_text, damaged[min(at + cut % 8, damaged.size)..]])
  _ = complaint(damaged.utf8_lossy())
}
