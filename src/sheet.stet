// Reads the coach's sheet, whose format README.md describes.
import ./act {
  Act, Count, Demand, Hand, Juggler, Kind, Limits, Span, Target, Ticks, Want, Wish, max_count,
}
import ./beats

pub data Mistake { line: Int?, message: Text }

type Keyword =
  | clubs
  | juggler
  | offset
  | hand
  | max
  | selfs
  | passes
  | catches
  | partners
  | throws
  | want
  | together

type Line { number: Int, keyword: Keyword, values: List<Str> }

// A `juggler` line, and the lines below it.
type Section { heading: Line, lines: List<Line> }

// What it takes to understand any one line.
type Context { names: List<Str>, ticks_per_beat: Count }

pub fn parse(text: Str) -> Act {
  plain_text = with_line_feeds(text)
  lines = split_lines(plain_text)
  clubs = read_clubs(lines)
  sections = group_by_juggler(lines)
  context = Context { names: read_names(sections), ticks_per_beat: common_denominator(lines) }
  var jugglers = List<Juggler>(), demands = read_together(lines)
  for index, section in sections {
    juggler = context.juggler(section, index)
    if jugglers.first() is some(first) and first.wishes.size != juggler.wishes.size {
      fail section.heading.mistake(
        "{juggler.name} has {juggler.wishes.size.with_noun("throw", "throws")}, "
          + "but {first.name} has {first.wishes.size}"
      )
    }

    jugglers.push(juggler)
    for line in section.lines.filter(line => line.keyword is :want) {
      demands.push(Demand { line: line.number, goal: :want(context.want(line, index)) })
    }
  }

  period = jugglers.first()?.wishes.size else fail whole_sheet("there's no `juggler` line")
  if period * jugglers.size > max_count { fail whole_sheet("there are more than 1,000,000 throws") }
  demands.sort_by(demand => demand.line)
  Act { clubs, ticks_per_beat: context.ticks_per_beat, period, jugglers, demands }
}

fn whole_sheet(message: Str) -> Mistake { Mistake { line: none, message } }
fn Line.mistake(self, message: Str) -> Mistake { Mistake { line: @number, message } }

fn Line.only_value(self) -> Str {
  [value] = @values else fail @mistake("`{@keyword.name}` takes one value, with no spaces in it")
  value
}

fn Line.hand(self) -> Hand {
  Hand.from_name(@only_value()) else fail @mistake("`hand` is `right` or `left`")
}

// Makes each line break an LF. CR LF goes first, so that it counts as one break and not two.
fn with_line_feeds(text: Str) -> Text {
  var plain_text = text.replace("\r\n", "\n")
  for line_break in ["\r", "\u{b}", "\u{c}", "\u{85}", "\u{2028}", "\u{2029}"] {
    plain_text = plain_text.replace(line_break, "\n")
  }

  plain_text
}

fn split_lines(text: Str) -> List<Line> {
  var lines = List<Line>()
  for index, line in text.trim_prefix("\u{feff}").lines() {
    words = line.cut('#').0.words().list()
    first = words.first() else continue
    keyword = Keyword.from_name(first) else {
      known = Keyword.all.map(each => each.name).join(", ")
      fail Mistake { line: index + 1, message: "`{first}` isn't one of {known}" }
    }

    lines.push(Line { number: index + 1, keyword, values: copy words[1..] })
  }

  lines
}

fn read_clubs(lines: [Line]) -> Count {
  given = lines.filter(line => line.keyword is :clubs)
  line = given.first() else fail whole_sheet("there's no `clubs` line")
  if given.get(1) is some(second) { fail second.mistake("`clubs` is given twice") }
  if line.only_value().to_int() is some(number) and Count.of(number) is some(clubs) { return clubs }
  fail line.mistake("`clubs` takes a whole number from 1 to 1,000,000")
}

// Returns the demand of the `together` line, if there is one.
fn read_together(lines: [Line]) -> List<Demand> {
  given = lines.filter(line => line.keyword is :together)
  line = given.first() else return []
  if not line.values.is_empty() { fail line.mistake("`together` goes on a line by itself") }
  if given.get(1) is some(second) { fail second.mistake("`together` is given twice") }
  [Demand { line: line.number, goal: :together }]
}

fn group_by_juggler(lines: [Line]) -> List<Section> {
  var sections = List<Section>()
  for line in lines {
    if line.keyword is :clubs | :together { continue }
    if line.keyword is :juggler {
      sections.push(Section { heading: line, lines: [] })
      continue
    }

    word = line.keyword.name
    edit section = sections.last() else fail line.mistake("`{word}` belongs below a `juggler` line")
    if line.keyword is not :want and section.lines.any(earlier => earlier.keyword == line.keyword) {
      fail line.mistake("`{word}` is given twice for one juggler")
    }

    section.lines.push(line)
  }

  sections
}

fn read_names(sections: [Section]) -> List<Str> {
  var names = List<Str>()
  for section in sections {
    name = section.heading.only_value()
    if name.chars.any(c => c.is_unsafe_to_print()) {
      fail section.heading.mistake("a name can't have control characters in it")
    }

    if names.has(name) {
      fail section.heading.mistake("there are two jugglers called {name}")
    }

    names.push(name)
  }

  names
}

// Splits a throw such as `3.5>Ben` or `?p` into its duration and what's said of its catcher.
fn Line.split_throw(self, word: Str) -> (Str, Str) {
  at = word.bytes.find_where(byte => byte is '>' | 'p' | 's') else word.size
  if at == 0 { fail @not_a_throw(word) }
  (word[..at], word[at..])
}

fn Line.not_a_throw(self, word: Str) -> Mistake {
  @mistake("`{word}` isn't a throw such as 3, 3p, 3>Ben, ?, ?s, ?p or ?>Ben")
}

// Returns the text of each number of beats on the line.
fn Line.numbers(self) -> List<Str> {
  match @keyword {
    :offset | :max => @values
    :selfs | :passes | :catches => @values.flat_map(span => given_ends(span))
    :want => if @values is [_, _, "of", span, ..] { given_ends(span) } else { [] }
    :throws => @values.map(word => @split_throw(word).0).filter(duration => duration != "?")
    :clubs | :juggler | :hand | :partners | :together => []
  }
}

fn given_ends(range: Str) -> List<Str> { range.split_text("..").filter(end => end != "") }

fn Line.beats(self, number: Str) -> beats.Beats {
  beats.parse(number) catch problem { fail @mistake("`{number}` {problem.text}") }
}

fn common_denominator(lines: [Line]) -> Count {
  var common: Count = 1
  for line in lines {
    for number in line.numbers() {
      denominator = line.beats(number).denominator
      common = Count.of(common / common.gcd(denominator) * denominator) else fail line.mistake(
        "with `{number}`, the fractions divide a beat into more than 1,000,000 parts"
      )
    }
  }

  common
}

fn Context.juggler(self, section: Section, index: Size) -> Juggler {
  var juggler = Juggler { name: @names[index], wishes: [] }
  for line in section.lines {
    match line.keyword {
      :offset => juggler.offset = @offset(line)
      :hand => juggler.first_hand = line.hand()
      :max => juggler.limits.max = @ticks(line, line.only_value())
      :selfs => juggler.limits.selfs = @span(line, line.only_value())
      :passes => juggler.limits.passes = @span(line, line.only_value())
      :catches => juggler.limits.catches = @span(line, line.only_value())
      :partners => juggler.limits.partners = line.values.map(name => @find(line, name))
      :throws => juggler.wishes = line.values.map(word => @wish(line, word, index))
      :want => {}  // This belongs to the act, which keeps all of its demands in order.
      :clubs | :juggler | :together => panic("a section doesn't hold these lines")
    }
  }

  if juggler.wishes.is_empty() {
    fail section.heading.mistake("{juggler.name} has no `throws`")
  }

  juggler
}

fn Context.ticks(self, line: Line, number: Str) -> Ticks {
  line.beats(number).in_ticks(@ticks_per_beat)
}

fn Context.find(self, line: Line, name: Str) -> Size {
  @names.find(name) else fail line.mistake("there's no juggler called `{name}`")
}

fn Context.offset(self, line: Line) -> Ticks {
  offset = @ticks(line, line.only_value())
  if offset >= @ticks_per_beat {
    fail line.mistake(
      "an offset is less than one beat; for whole beats, rotate the juggler's throws"
    )
  }

  offset
}

// Reads `2..4`, `2..`, `..4` or `3`, and returns its ends. One that's left open is none.
fn Line.range<T: Ordered + Copy>(
  self,
  text: Str,
  read_end: fn(Str) -> T fails Mistake,
) -> (T?, T?) {
  ends = text.split_text("..")
  if ends.size > 2 { fail @mistake("`{text}` isn't a range such as 2..4") }
  (first, last) = (ends[0], ends[ends.size - 1])
  low: T? = if first == "" { none } else { read_end(first) }
  high: T? = if last == "" { none } else { read_end(last) }
  if low is some(a) and high is some(b) and a > b { fail @mistake("`{text}` runs backward") }
  (low, high)
}

fn Context.span(self, line: Line, text: Str) -> Span {
  (low, high) = line.range(text, end => @ticks(line, end))
  Span { low, high }
}

fn Context.wish(self, line: Line, word: Str, thrower: Size) -> Wish {
  (number, suffix) = line.split_throw(word)
  duration: Ticks? = if number == "?" { none } else { @ticks(line, number) }
  target: Target = match suffix {
    "" if duration is none => :anyone
    "" | "s" => :only(thrower)
    "p" => :any_partner
    else => :only(@find(line, suffix.strip_prefix(">") else fail line.not_a_throw(word)))
  }

  Wish { duration, target }
}

fn Context.want(self, line: Line, juggler: Size) -> Want {
  (how_many, word, durations, rest) = match line.values {
    [count, noun, "of", span, ..] => (count, noun, @span(line, span), line.values[4..])
    [count, noun, ..] => (count, noun, Span {}, line.values[2..])
    else => fail line.not_a_want()
  }

  kind: Kind = match (word, rest) {
    ("self" | "selfs", []) => :selfs
    ("throw" | "throws", []) => :throws
    ("pass" | "passes", []) => :passes(none)
    ("pass" | "passes", ["to", name]) => :passes(@find_other(line, name, juggler))
    ("catch" | "catches", []) => :catches(none)
    ("catch" | "catches", ["from", name]) => :catches(@find_other(line, name, juggler))
    else => fail line.not_a_want()
  }

  (fewest, most) = line.range(how_many, end => line.count(end))
  Want { juggler, fewest: fewest else 0, most, kind, durations }
}

fn Line.not_a_want(self) -> Mistake {
  @mistake(
    "`want` takes a count and selfs, passes, throws or catches, as in `want 2..3 selfs`, "
      + "`want 1 pass of 4 to Ben` or `want 1 catch from Ben`"
  )
}

fn Line.count(self, text: Str) -> Size {
  if text.parse_digits(10) is some(number) and number <= max_count { return Int(number) }
  fail @mistake("`{text}` isn't a whole number up to 1,000,000")
}

fn Context.find_other(self, line: Line, name: Str, juggler: Size) -> Size {
  other = @find(line, name)
  if other == juggler {
    fail line.mistake("`want` can only name another juggler, not {name}")
  }

  other
}
