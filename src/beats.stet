// Reads and writes exact numbers of beats, such as 3, 3.5, 1/3 and 3+1/3.
import ./act { Count, Ticks, max_count }

// A fraction in its lowest terms.
pub type Beats { numerator: Ticks, pub readonly denominator: Count }

pub table Problem | text: Str {
  malformed       | "isn't a number such as 3, 3.5, 1/3 or 3+1/3"
  too_large       | "is more than 1,000,000 beats"
  too_fine        | "divides a beat into more than 1,000,000 parts"
}

pub fn parse(text: Str) -> Beats {
  if text.cut('/') is (above, some(below)) {
    if above.cut('+') is (whole, some(part)) {
      return mixed(digits(whole, :too_large), digits(part, :too_large), digits(below, :too_fine))
    }

    return mixed(0, digits(above, :too_large), digits(below, :too_fine))
  }

  (whole, some(decimals)) = text.cut('.') else return mixed(digits(text, :too_large), 0, 1)
  part = digits(decimals, :too_fine)
  mixed(
    digits(whole, :too_large),
    part,
    Int(10).checked_pow(decimals.size) else fail Problem.too_fine,
  )
}

fn digits(text: Str, overflow: Problem) -> Int {
  if text.is_empty() or not text.bytes.all(byte => byte.is_digit()) { fail Problem.malformed }
  text.to_int() else fail overflow
}

fn mixed(whole: Int, part: Int, parts: Int) -> Beats {
  if parts == 0 { fail Problem.malformed }
  common = part.gcd(parts)
  denominator = Count.of(parts / common) else fail Problem.too_fine
  numerator = i128(whole) * denominator + part / common
  if numerator > max_count * denominator { fail Problem.too_large }
  Beats { numerator: Int(numerator), denominator }
}

pub fn Beats.in_ticks(self, ticks_per_beat: Count) -> Ticks {
  require ticks_per_beat % @denominator == 0

  @numerator * (ticks_per_beat / @denominator)
}

// Writes a decimal if a short one is exact, and otherwise a fraction.
pub fn text(ticks: Int, ticks_per_beat: Count) -> Text {
  require ticks >= 0

  whole = ticks / ticks_per_beat
  part = ticks % ticks_per_beat
  if part == 0 { return "{whole}" }
  for places in 1..=3 {
    scaled = part * Int(10).pow(places)
    if scaled % ticks_per_beat == 0 {
      return "{whole}.{(scaled / ticks_per_beat).zero_pad(places)}"
    }
  }

  common = part.gcd(ticks_per_beat)
  fraction = "{part / common}/{ticks_per_beat / common}"
  if whole == 0 { fraction } else { "{whole}+{fraction}" }
}
