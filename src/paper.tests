// Writes sheets and reads printed patterns from README.md's words alone, with none of the program's
// functions, so that a test can follow an act from the text that goes in to the text that comes
// out.
import random
import ./act { Act, Span, Want, Wish }
import ./model { Toss }

pub const line_breaks = ["\n", "\r\n", "\r", "\u{b}", "\u{c}", "\u{85}", "\u{2028}", "\u{2029}"]

// Returns a sheet for the act. The seed picks the spellings, the line breaks, and the order of each
// juggler's lines. The demands stay in their order.
pub fn sheet(act: Act, seed: u32) -> Text {
  var rng = random.new(seed), lines = List<Text>()
  for index, juggler in act.jugglers {
    var section = juggler_lines(edit rng, act, index)
    rng.shuffle(edit section)
    lines.push("juggler {juggler.name}")
    lines.append(section)
  }

  insert_demands(edit rng, act, edit lines)
  lines.insert(rng.between(0, lines.size), "clubs {act.clubs}")
  lines.map(line => line + line_ending(edit rng)).join("")
}

fn insert_demands(edit rng: random.Rng, act: Act, edit lines: List<Text>) {
  var next = 0
  for demand in act.demands {
    match demand.goal {
      :together => lines.insert(next, "together")
      :want(want) => {
        heading = lines.find("juggler {act.jugglers[want.juggler].name}") else panic("no heading")
        below = lines[heading + 1..]
        size = below.find_where(line => line.starts_with("juggler ")) else below.size
        next = rng.between(max(next, heading + 1), heading + 1 + size)
        lines.insert(next, want_text(edit rng, act, want))
      }
    }

    next += 1
  }
}

fn want_text(edit rng: random.Rng, act: Act, want: Want) -> Text {
  fewest: Text = if want.fewest == 0 and rng.chance(0.5) { "" } else { "{want.fewest}" }
  most = want.most.map(count => "{count}") else ""
  how_many = if want.fewest == want.most and rng.chance(0.5) { most } else { "{fewest}..{most}" }
  (nouns, other) = match want.kind {
    :selfs => (["self", "selfs"], "")
    :throws => (["throw", "throws"], "")
    :passes(to) => (["pass", "passes"], to.map(it => " to {act.jugglers[it].name}") else "")
    :catches(from) =>
      (["catch", "catches"], from.map(it => " from {act.jugglers[it].name}") else "")
  }

  durations: Text = if want.durations == Span {} {
    ""
  } else {
    " of {span_text(edit rng, act, want.durations)}"
  }

  "want {how_many} {nouns[rng.below(2)]}{durations}{other}"
}

fn line_ending(edit rng: random.Rng) -> Text {
  end = line_breaks[rng.below(line_breaks.size)]
  match rng.below(3) {
    0 => end
    1 => "{end}{end}\t"
    else => " # max 1{end}"
  }
}

fn juggler_lines(edit rng: random.Rng, act: Act, index: Size) -> List<Text> {
  juggler = act.jugglers[index]
  limits = juggler.limits
  throws = juggler.wishes.map(wish => wish_text(edit rng, act, index, wish))
  var lines: List<Text> = ["throws {throws.join(" ")}"]
  if juggler.offset > 0 or rng.chance(0.5) {
    lines.push("offset {number(edit rng, act, juggler.offset)}")
  }

  if juggler.first_hand is :left {
    lines.push("hand left")
  } else if rng.chance(0.5) {
    lines.push("hand right")
  }

  if limits.max is some(highest) { lines.push("max {number(edit rng, act, highest)}") }
  for (keyword, span) in [
    ("selfs", limits.selfs),
    ("passes", limits.passes),
    ("catches", limits.catches),
  ] {
    if span != Span {} { lines.push("{keyword} {span_text(edit rng, act, span)}") }
  }

  if limits.partners is some(partners) {
    lines.push("partners" + partners.map(partner => " {act.jugglers[partner].name}").join(""))
  }

  lines
}

fn wish_text(edit rng: random.Rng, act: Act, thrower: Size, wish: Wish) -> Text {
  duration: Text = if wish.duration is some(fixed) { number(edit rng, act, fixed) } else { "?" }
  match wish.target {
    :anyone => {
      expect wish.duration is none  // A sheet has no way to fix a duration for just any catcher.
      duration
    }
    :any_partner => "{duration}p"
    :only(catcher) if catcher != thrower or rng.chance(0.2) =>
      "{duration}>{act.jugglers[catcher].name}"
    :only(_) => if wish.duration is none or rng.chance(0.2) { "{duration}s" } else { duration }
  }
}

fn span_text(edit rng: random.Rng, act: Act, span: Span) -> Text {
  low = span.low.map(ticks => number(edit rng, act, ticks)) else ""
  high = span.high.map(ticks => number(edit rng, act, ticks)) else ""
  if span.low == span.high and rng.chance(0.5) { low } else { "{low}..{high}" }
}

fn number(edit rng: random.Rng, act: Act, ticks: Int) -> Text {
  parts = act.ticks_per_beat
  (whole, part) = (ticks / parts, ticks % parts)
  match rng.below(4) {
    0 | 1 if part == 0 => "{whole}"
    0 | 1 if part * 100 % parts == 0 => "{whole}.{(part * 100 / parts).zero_pad(2)}"
    2 => "{ticks}/{parts}"
    else => "{whole}+{part}/{parts}"
  }
}

// Reads a printed number of beats, as ticks of the act.
pub fn read_ticks(act: Act, text: Str) -> Int {
  numbers = text.split_in(ascii_set("+/.")).map(digits => digits.to_int() else panic("not digits"))
  (above, below) = match numbers {
    [whole] => (whole, 1)
    [part, parts] if text.has('/') => (part, parts)
    [whole, decimals] => {
      parts = Int(10).pow(text.size - text.bytes.find_or_end('.') - 1)
      (whole * parts + decimals, parts)
    }
    [whole, part, parts] => (whole * parts + part, parts)
    else => panic("not a number of beats")
  }

  expect above * act.ticks_per_beat % below == 0
  above * act.ticks_per_beat / below
}

// Reads the rows of a printed pattern, and returns its tosses beat by beat.
pub fn read_pattern(act: Act, text: Str) -> List<Toss> {
  rows = text.lines().map(line => line.words().list())
  names = act.jugglers.map(juggler => juggler.name[..])
  expect rows.map(row => row[0]) == names and rows.all(row => row.size == 1 + act.period)

  var tosses = List<Toss>()
  for beat in 0..act.period {
    for row in rows {
      (duration, name) = row[1 + beat].cut('>')
      expect name != row[0]
      catcher = names.find(name else row[0]) else panic("nobody has that name")
      tosses.push(Toss { catcher, duration: read_ticks(act, duration) })
    }
  }

  tosses
}
