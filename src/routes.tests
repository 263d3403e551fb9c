import ./act { Juggler, Limits, Wish }

// Returns the (catcher, duration in half beats) of each throw that Ann may make on her first beat.
// Ben is half a beat behind her.
fn first_throws(wish: Wish, ann: Limits, ben: Limits = Limits {}) -> List<(Int, Int)> {
  act = Act {
    clubs: 3,
    ticks_per_beat: 2,
    period: 2,
    jugglers: [
      Juggler { name: "Ann", limits: ann, wishes: [wish, Wish {}] },
      Juggler { name: "Ben", offset: 1, limits: ben, wishes: [Wish {}, Wish {}] },
    ],
  }

  var throws = List<(Int, Int)>()
  for route in all(act)[0] {
    for laps in route.fewest_laps..=route.most_laps {
      duration = act.duration(0, Throw { landing: route.landing, laps })
      throws.push((act.juggler_of(route.landing), duration))
    }
  }

  throws.sorted()
}

test "selfs take whole beats, and passes make up the offset" {
  expect first_throws(Wish {}, Limits { max: 6 })
    == [(0, 2), (0, 4), (0, 6), (1, 1), (1, 3), (1, 5)]
}

test "a fixed throw has one route, or none if it misses the beat or breaks a limit" {
  expect first_throws(Wish { duration: 7, target: :only(1) }, Limits {}) == [(1, 7)]
  expect first_throws(Wish { duration: 6, target: :only(1) }, Limits {}).is_empty()
  expect first_throws(Wish { duration: 7, target: :only(1) }, Limits { max: 6 }).is_empty()
}

test "a pass is within the limits of both its thrower and its catcher" {
  pass = Wish { target: :any_partner }
  ann = Limits { passes: Span { low: 5, high: 11 } }
  expect first_throws(pass, ann, Limits { catches: Span { high: 8 } }) == [(1, 5), (1, 7)]
  expect first_throws(pass, Limits { partners: [] }).is_empty()
}

test "an empty hand has to be asked for" {
  own = Wish { target: :only(0) }
  expect first_throws(own, Limits { selfs: Span { high: 2 } }) == [(0, 2)]
  expect first_throws(own, Limits { selfs: Span { low: 0, high: 2 } }) == [(0, 0), (0, 2)]
  expect first_throws(Wish { duration: 0 }, Limits {}) == [(0, 0)]
}
