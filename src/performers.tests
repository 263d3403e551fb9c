// Performers who know nothing but their printed cards act out each completion.
import ./act { Act }
import ./model { Toss }
import ./paper { read_ticks }

// A club that's due to leave a hand, at a time in ticks.
data Club { holder: Text, hand: Text, due: Int, source: Text? }

data Move { catcher: Text, hand: Text, duration: Int }
data Step { juggler: Text, time: Int, hand: Text, source: Text, move: Move? }
data Cards { clubs: List<Club> = [], steps: List<Step> = [] }

fn read_cards(act: Act, text: Str) -> Cards {
  var cards = Cards {}, juggler = "", numbers = List<(Int, Int, Int)>(), announced = 0
  for line in text.lines() {
    plain = line.replace(",", "").replace("'s", "")
    words = plain.words().list()
    match words {
      [] | ["and", "repeats"] | ["beat", ..] | [_, "hand", "nothing"] => {}
      [name, "starts", "with", count, _] => {
        expect cards.clubs.size == announced
        juggler = name
        announced += count.to_int() else panic("not a count")
      }
      [hand, "hand", ..] => for club in words[2..].chunks(5) {
        due = read_ticks(act, club[4])
        number = club[1].to_int() else panic("not a club's number")
        place = act.jugglers.find_where(each => each.name == juggler) else panic("not a juggler")
        numbers.push((place, due, number))
        cards.clubs.push(Club { holder: juggler, hand, due, source: none })
      }
      else => cards.steps.push(read_step(act, juggler, words))
    }
  }

  expect cards.clubs.size == announced

  // Clubs are numbered by juggler, and then by first throw.
  expect numbers.sorted().map(((_, _, number)) => number)
    == List.filled_by(announced, index => index + 1)
  cards
}

fn read_step(act: Act, juggler: Str, words: [Str]) -> Step {
  move: Move? = match words[3..] {
    ["empty", "hand"] => none
    [kind, duration, "to", whose, hand, "hand"] => {
      expect (kind == "self") == (whose == "your")
      catcher = if whose == "your" { juggler } else { whose }
      Move { catcher, hand, duration: read_ticks(act, duration) }
    }
    else => panic("not an instruction")
  }

  time = read_ticks(act, words[0])
  Step { juggler, time, hand: words[1], source: words[2], move }
}

// Each card has the offset and the first hand that the coach entered, and its row of the pattern.
fn compare_steps(act: Act, tosses: [Toss], steps: [Step]) {
  length = act.period * (1 + act.period % 2)
  expect steps.size == length * act.jugglers.size
  for index, juggler in act.jugglers {
    hands = if juggler.first_hand is :left { ["left", "right"] } else { ["right", "left"] }
    for beat in 0..length {
      step = steps[index * length + beat]
      expect step.juggler == juggler.name and step.hand == hands[beat % 2]
      expect step.time == (beat + 1) * act.ticks_per_beat + juggler.offset

      toss = tosses[beat % act.period * act.jugglers.size + index]
      expect (step.move?.duration else 0) == toss.duration
      expect (step.move?.catcher else juggler.name) == act.jugglers[toss.catcher].name
    }
  }
}

// Takes the rows of a printed pattern, and the cards that were printed with it.
pub fn perform(act: Act, pattern: Str, cards: Str) {
  Cards { clubs: starting, steps } = read_cards(act, cards)
  compare_steps(act, paper.read_pattern(act, pattern), steps)
  var clubs = starting
  expect clubs.size == act.clubs

  // No throw takes more laps than there are clubs, so this is time for every club to come round.
  routine_ticks = steps.size / act.jugglers.size * act.ticks_per_beat
  for repeat in 0..act.clubs + 2 {
    for step in steps.sorted_by(step => step.time) {
      now = step.time + repeat * routine_ticks
      expect clubs.all(club => club.due >= now)
      ready = clubs.count(club => club.holder == step.juggler and club.due == now)
      expect ready == if step.move is none { 0 } else { 1 }
      move = step.move else continue
      edit club = clubs.first_where(club => club.holder == step.juggler and club.due == now)
        else panic("it was counted")
      expect club.hand == step.hand and (club.source else step.source) == step.source
      club = Club {
        holder: move.catcher,
        hand: move.hand,
        due: now + move.duration,
        source: step.juggler,
      }
    }
  }
}
