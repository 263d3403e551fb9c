// Performers who know nothing but their printed cards act out each completion.
import ./model
import ./search { Search }
import ./sheet

// A club that's due to leave a hand, at a time in ticks.
data Club { holder: Text, hand: Text, due: Int, source: Text? }

data Move { catcher: Text, hand: Text, duration: Int }
data Step { juggler: Text, time: Int, hand: Text, source: Text, move: Move? }
data Cards { clubs: List<Club> = [], steps: List<Step> = [] }

fn read_cards(text: Str, ticks_per_beat: Int) -> Cards {
  var cards = Cards {}, juggler = "", numbers = Set<Text>(), announced = 0
  for line in text.lines() {
    plain = line.replace(",", "").replace("'s", "")
    words = plain.words().list()
    match words {
      [] | ["and", "repeats"] | ["beat", ..] | [_, "hand", "nothing"] => {}
      [name, "starts", "with", count, _] => {
        expect cards.clubs.size == announced
        juggler = name
        announced += count.to_int() else panic("not a count")
      }
      [hand, "hand", ..] => for club in words[2..].chunks(5) {
        numbers.add(club[1])
        due = beats.parse(club[4]).in_ticks(ticks_per_beat)
        cards.clubs.push(Club { holder: juggler, hand, due, source: none })
      }
      else => cards.steps.push(read_step(juggler, words, ticks_per_beat))
    }
  }

  expect cards.clubs.size == announced and numbers.size == announced
  cards
}

fn read_step(juggler: Str, words: [Str], ticks_per_beat: Int) -> Step {
  move: Move? = match words[3..] {
    ["empty", "hand"] => none
    [kind, duration, "to", whose, hand, "hand"] => {
      expect (kind == "self") == (whose == "your")
      catcher = if whose == "your" { juggler } else { whose }
      Move { catcher, hand, duration: beats.parse(duration).in_ticks(ticks_per_beat) }
    }
    else => panic("not an instruction")
  }

  time = beats.parse(words[0]).in_ticks(ticks_per_beat)
  Step { juggler, time, hand: words[1], source: words[2], move }
}

fn perform(act: Act, throws: [Throw]) {
  Cards { clubs: starting, steps } = read_cards(instructions(act, throws), act.ticks_per_beat)
  var clubs = starting
  expect clubs.size == act.clubs

  // No throw takes more laps than there are clubs, so this is time for every club to come round.
  routine_ticks = steps.size / act.jugglers.size * act.ticks_per_beat
  for round in 0..act.clubs + 2 {
    for step in steps.sorted_by(step => step.time) {
      now = step.time + round * routine_ticks
      expect clubs.all(club => club.due >= now)
      ready = clubs.count(club => club.holder == step.juggler and club.due == now)
      expect ready == if step.move is none { 0 } else { 1 }
      move = step.move else continue
      edit club = clubs.first_where(club => club.holder == step.juggler and club.due == now)
        else panic("it was counted")
      expect club.hand == step.hand and (club.source else step.source) == step.source
      club = Club {
        holder: move.catcher,
        hand: move.hand,
        due: now + move.duration,
        source: step.juggler,
      }
    }
  }
}

fn perform_first(act: Act, count: Int) -> Int {
  var search = Search.new(act), performed = 0
  while performed < count and search.next() is some(throws) {
    perform(act, throws)
    performed += 1
  }

  performed
}

test "every hand has its club on time, and none is left over" (seed: u32) {
  _ = perform_first(model.small_act(seed), 20)
}

test "showers, empty hands and a juggler with no clubs at first can be performed" {
  text = each(
    "clubs 3;juggler A;throws 5 1",
    "clubs 2;juggler A;throws 0 4 0 4",
    "clubs 1;juggler A;throws 0.5p;juggler B;offset 0.5;hand left;throws 0.5p",
    "clubs 10;juggler A;throws ?p 3 ?;juggler B;offset 1/3;throws ?p ? 1;juggler C;offset 2/3;throws ? ? ?p",
  )

  expect perform_first(sheet.parse(text.replace(";", "\n")), 50) > 0
}
