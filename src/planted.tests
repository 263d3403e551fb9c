// Acts of a real size, 12 to 60 slots, that are built around a pattern that's known to work.
import random
import ./act { Act, Juggler, Limits, Span, Ticks, Wish }
import ./model { Toss }

// Returns an act of blanks and one of its completions. Most limits are as tight as that allows,
// which leaves the search many dead ends.
pub fn act_and_pattern(seed: u32) -> (Act, List<Toss>) {
  var rng = random.new(seed)
  count = rng.between(2, 6)
  period = rng.between(Int(12).ceil_div(count), 60 / count)
  ticks = rng.between(1, 3)
  offsets = List.filled_by(count, _ => rng.below(ticks))
  heights = List.filled_by(count, _ => rng.between(2, 4))

  // Everyone starts with a plain cascade or fountain of their own.
  var tosses = List.filled_by(count * period, slot => Toss {
    catcher: slot % count,
    duration: heights[slot % count] * ticks,
  })

  // Two throws can trade landings, which keeps the pattern valid and its clubs the same.
  for _ in 0..rng.between(1, 2 * tosses.size) {
    early = rng.below(tosses.size)
    late = early + rng.between(1, 2 * count)
    gap = (late / count - early / count) * ticks + offsets[late % count] - offsets[early % count]
    (first, second) = (tosses[early], tosses[late % tosses.size])
    if late - early == tosses.size
        or [second.duration + gap, first.duration - gap].any(it => it < ticks or it > 5 * ticks) {
      continue
    }

    tosses[early] = Toss { ..second, duration: second.duration + gap }
    tosses[late % tosses.size] = Toss { ..first, duration: first.duration - gap }
  }

  jugglers = List.filled_by(count, index => Juggler {
    name: "J{index}",
    offset: offsets[index],
    limits: limits_around(edit rng, tosses, count, index),
    wishes: List.filled(period, Wish {}),
  })

  (Act { clubs: heights.sum(), ticks_per_beat: ticks, period, jugglers }, tosses)
}

fn limits_around(edit rng: random.Rng, tosses: [Toss], count: Int, juggler: Int) -> Limits {
  var selfs = List<Ticks>(), passes = List<Ticks>(), catches = List<Ticks>()
  var partners = List<Size>()
  for slot, toss in tosses {
    if slot % count != juggler {
      if toss.catcher == juggler { catches.push(toss.duration) }
    } else if toss.catcher == juggler {
      selfs.push(toss.duration)
    } else {
      passes.push(toss.duration)
      partners.push_unique(toss.catcher)
    }
  }

  Limits {
    max: (selfs + passes).max(),
    selfs: span_around(edit rng, selfs),
    passes: span_around(edit rng, passes),
    catches: span_around(edit rng, catches),
    partners: if rng.chance(0.8) { partners } else { none },
  }
}

fn span_around(edit rng: random.Rng, durations: [Ticks]) -> Span {
  if rng.chance(0.8) { Span { low: durations.min(), high: durations.max() } } else { Span {} }
}

// Fixes every throw of the pattern but those in the given slots.
pub fn with_blanks(act: Act, tosses: [Toss], blanks: [Int]) -> Act {
  var jugglers = copy act.jugglers
  for slot, toss in tosses {
    if blanks.has(slot) { continue }
    jugglers[slot % act.jugglers.size].wishes[slot / act.jugglers.size] = Wish {
      duration: toss.duration,
      target: :only(toss.catcher),
    }
  }

  Act { ..act, jugglers }
}
