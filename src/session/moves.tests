// Making moves, and taking them back.
import ../mistake { Mistake }
import ../session { is_untouched, lose_by_repeating, playing, say }

test "a line that's refused doesn't use up the move" {
  var session = playing("ring 1")
  before = copy session
  line = each("dance", "nudge", "nudge 3", "swap 1 3", "swap 2 2", "undo", "ring 0", "ring 6")
  expect session.respond(line).size == 1
  expect is_untouched(session, before)
}

test "careless play fills everyone up, and then no more moves are taken" {
  var session = playing("ring 2")
  expect lose_by_repeating(edit session, "swap 1 2").contains("UNCLE WINS")
  expect say(edit session, "swap 1 2") == Mistake.game_over.message()
}

test "undo takes back even the last move, and the same move then gets the same answer" {
  var session = playing("ring 2")
  while session.game.stage is :your_go(_) {
    before = say(edit session, "board")
    answer = say(edit session, "swap 1 2")
    expect say(edit session, "undo").ends_with(before)
    expect say(edit session, "swap 1 2") == answer
  }
}
