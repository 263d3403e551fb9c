import ./model
import ./performers
import ./search { Search }
import ./shorthand { act_of }

fn perform_first(act: Act, count: Int) -> Int {
  var search = Search.new(act), performed = 0
  while performed < count and search.next() is some(throws) {
    performers.perform(act, pattern(act, throws), instructions(act, throws))
    performed += 1
  }

  performed
}

test "every hand has its club on time, and none is left over" (seed: u32) {
  _ = perform_first(model.small_act(seed), 20)
}

test "showers, empty hands and a juggler with no clubs at first can be performed" {
  text = each(
    "clubs 3;juggler A;throws 5 1",
    "clubs 2;juggler A;throws 0 4 0 4",
    "clubs 1;juggler A;throws 0.5p;juggler B;offset 0.5;hand left;throws 0.5p",
    "clubs 10;juggler A;throws ?p 3 ?;juggler B;offset 1/3;throws ?p ? 1;juggler C;offset 2/3;throws ? ? ?p",
  )

  expect perform_first(act_of(text), 50) > 0
}
