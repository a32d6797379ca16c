fn say(edit session: Session, line: Str) -> Text { session.respond(line).join("\n") }

test "a line that's refused doesn't use up the move" {
  var (session, _) = start(:after_school)
  before = session.game
  line = each("dance", "nudge", "nudge 3", "swap 1 3", "swap 2 2")
  expect session.respond(line).size == 1
  expect session.game == before
}

test "careless play fills everyone up, and then no more moves are taken" {
  var (session, _) = start(:office_crowd)
  var said = ""
  while session.game.stage is :your_go(_) { said = say(edit session, "swap 1 2") }
  expect said.contains("UNCLE WINS")
  expect say(edit session, "swap 1 2") == Mistake.game_over.message
}
