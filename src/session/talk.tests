// When Uncle crows, and how the game's end is told.
import ../levels { Level }
import ../session { lose_by_repeating, opening_of, playing, say, win_by_hints }

test "he crows at the move that lets your win slip, and not before or after" {
  var session = playing("ring 2")
  expect opening_of("ring 2").any(line => line.contains("More tamarind for Meera"))
  expect say(edit session, "swap 1 2").contains("Such a clever plan!")
  expect say(edit session, "swap 1 2").contains("Nearly done, beta.")
}

test "he doesn't crow over a win that's only too slow for him to see, but does once it's gone" {
  var session = playing("ring 4", ["swap 2 3", "swap 1 2"])
  expect say(edit session, "nudge 1").contains("Extra spicy, Zoya.")
  expect say(edit session, "hint").contains("You can win in 8 moves")
  expect say(edit session, "swap 1 2").contains("Such a clever plan!")
  expect say(edit session, "hint").contains("he has you now")
}

test "he sits down only if you win, and next is offered only if there's another ring" {
  level = each(Level.all)
  var careful = playing("ring {level.number()}"), careless = copy careful
  won = win_by_hints(edit careful)
  expect won.contains("sits down") and not won.contains("washing up")
  expect won.contains("Type next for a harder ring") == (level != :closing_time)

  lost = lose_by_repeating(edit careless, "swap 2 3")
  expect lost.contains("washing up") and not lost.contains("sits down")
}

test "one move is never called 1 moves" {
  ring = "make c:9:1 z:1:1 m:1:2 g:1:4 d:1:5"
  var session = playing(ring)
  expect opening_of(ring)[1].contains("won in 1 move, whatever")
  expect say(edit session, "nudge 1").contains("YOU WIN, in 1 move. Uncle")
}
