import ./helpers { ring_of }
import ./turn { play }

fn told(ring: Ring, first: Int, second: Int, move: Move) -> List<Text> {
  serving = Serving { first, second }
  tell_turn(ring, serving, move, play(ring, serving, move))
}

test "a nudged puri goes before the chewing" {
  expect told(ring_of([0, 0, 1, 1, 2]), 1, 2, :nudge(:second)) == [
    "You nudge a puri out of bowl 3.",
    "  Bowl 3: Farhan, Gita and Dadi wave it on, and Chintu eats it.",
    "  A turn's chewing goes by.",
    "  Bowl 2: Meera eats it.",
  ]
}

test "after a swap, both puris go after the chewing" {
  expect told(ring_of([0, 0, 0, 0, 0]), 0, 0, :swap(4)) == [
    "Dadi and Chintu swap places.",
    "  A turn's chewing goes by.",
    "  Bowl 1: Dadi eats it.",
    "  Bowl 1: Dadi waves it on, and Meera eats it.",
  ]
}

test "a swap names the two friends who trade places" {
  names = ["Chintu", "Meera", "Farhan", "Gita", "Dadi", "Chintu"]
  place = each(0..5)
  expect told(ring_of([0; 5]), 0, 0, :swap(place))[0]
    == "{names[place]} and {names[place + 1]} swap places."
}

test "the winning puri goes through every hand" {
  expect told(ring_of([1, 1, 1, 1, 1]), 3, 4, :nudge(:first)) == [
    "You nudge a puri out of bowl 4.",
    "  Bowl 4: Gita > Dadi > Chintu > Meera > Farhan > UNCLE!",
  ]
}

test "a summary names the friend who eats before the other puri goes round" {
  turn = play(ring_of([0, 2, 2, 2, 2]), Serving { first: 0, second: 0 }, :swap(2))
  expect summarize(turn) == "feeds Chintu and UNCLE: you win!"
}
