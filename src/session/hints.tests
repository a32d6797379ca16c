// What `hint` and `peek` print.
import ../levels { Level }
import ../session { follow_hint, is_untouched, opening_of, playing, say }

const slow_win_hint = "Psst: he can force a slow win, but he may miss it. Play on, or try undo."

test "hints count down to a win, and Uncle holds out for the whole of par" {
  level = each(Level.all)
  ring = "ring {level.number()}"
  var session = playing(ring)
  expect opening_of(ring)[1] == "It can be won in {level.par} moves, whatever Uncle does."
  for left in reverse 2..=Int(level.par) {
    expect say(edit session, "hint").ends_with(". You can win in {left} moves, counting that one.")
    _ = follow_hint(edit session)
  }

  expect say(edit session, "hint").ends_with(". Now!")
  expect follow_hint(edit session).contains("YOU WIN, in {level.par} moves")
}

test "a hint says when it's too late, and helps again after an undo" {
  var session = playing("ring 2", ["swap 1 2"])
  expect say(edit session, "hint") == "Psst: he has you now, whatever you do. Try undo, or again."
  _ = session.respond("undo")
  expect say(edit session, "hint") == "Psst: nudge 4. You can win in 4 moves, counting that one."
}

test "a hint on a very hungry ring may see no winner" {
  set_time_limit(120s)
  var session = playing("make c:9 r:9:2 z:9 g:9:3 m:9:2", ["s 4 5", "s 1 2"])
  expect say(edit session, "hint") == "Psst: there's no sure win in the next 10 moves."
}

test "a hint warns that Uncle may miss a slow win, and he then does" {
  var session = playing("make d:4:3 m:1:2 r:1:2 c:2 z:1", [
    "s 5 1", "s 3 4", "s 5 1", "n 1", "s 3 4", "s 4 5", "s 2 3", "s 3 4", "s 5 1", "s 5 1", "s 3 4",
    "n 1", "s 5 1",
  ])
  expect say(edit session, "hint") == slow_win_hint
  _ = session.respond("s 4 5")
  expect say(edit session, "hint") == "Psst: there's no sure win in the next 10 moves."
}

test "a hint doesn't give up on a game that you then win" {
  var session = playing("deal 5 26", ["invite farhan for gita", "swap 3 4", "nudge 5"])
  hint = say(edit session, "hint")
  _ = session.respond("swap 3 4")
  for _ in 0..7 { _ = follow_hint(edit session) }
  expect follow_hint(edit session).contains("YOU WIN, in 11 moves")
  expect hint == slow_win_hint
}

test "peek lists each different move once, and costs nothing" {
  var session = playing("ring 1")
  before = copy session
  expect session.respond("peek") == [
    "  nudge 1   feeds Meera and Chintu: 3 of 5 mouths busy",
    "  swap 1 2  feeds Meera and Chintu: 3 of 5 mouths busy",
    "  swap 2 3  feeds Chintu and Meera: 3 of 5 mouths busy",
    "  swap 3 4  feeds Chintu and Meera: 3 of 5 mouths busy",
    "  swap 4 5  feeds Chintu and Meera: 3 of 5 mouths busy",
    "  swap 5 1  feeds Dadi and Meera: 3 of 5 mouths busy",
  ]
  expect is_untouched(session, before)
}

test "peek says which move wins, and that the others don't" {
  var session = playing("ring 1", ["swap 5 1", "swap 1 2"])
  expect session.respond("peek") == [
    "  nudge 1   feeds UNCLE: you win!",
    "  swap 1 2  feeds Meera and Farhan: 4 of 5 mouths busy",
    "  swap 2 3  feeds Meera and Farhan: 4 of 5 mouths busy",
    "  swap 3 4  feeds Meera and Farhan: 4 of 5 mouths busy",
    "  swap 4 5  feeds Meera and Farhan: 4 of 5 mouths busy",
    "  swap 5 1  feeds Chintu and Farhan: 4 of 5 mouths busy",
  ]
}

test "peek says that a move loses, and leaves out a puri that wouldn't set off" {
  var session = playing("ring 2", ["swap 1 2", "swap 1 2", "swap 1 2"])
  expect session.respond("peek") == [
    "  nudge 1   feeds Meera and Gita: everyone is full, and Uncle wins",
    "  swap 1 2  feeds Gita: everyone is full, and Uncle wins",
    "  swap 2 3  feeds Gita: everyone is full, and Uncle wins",
    "  swap 3 4  feeds Gita: everyone is full, and Uncle wins",
    "  swap 4 5  feeds Gita: everyone is full, and Uncle wins",
    "  swap 5 1  feeds Zoya and Gita: everyone is full, and Uncle wins",
  ]
}
