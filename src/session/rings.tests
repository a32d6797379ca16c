// Starting a numbered, dealt or made ring, and sharing its recipe.
import random
import ../levels { Level }
import ../mistake { Mistake }
import ../ring { Person }
import ../session { follow_hint, hinted, is_untouched, opening_of, playing, say }

fn random_make(edit rng: random.Rng) -> Text {
  var people = copy Person.all
  rng.shuffle(edit people)
  var line = "make"
  for person in people[..5] {
    line.add(" {person.name}:{1 + rng.below(3)}:{rng.below(person.chew_time + 1)}")
  }

  line
}

test "again, next and ring each start afresh" {
  var session = playing("ring 1", ["swap 1 2"])
  expect session.respond("again") == opening_of("ring 1")
  expect say(edit session, "undo") == Mistake.nothing_to_undo.message()
  expect session.respond("next") == opening_of("ring 2")
  expect say(edit session, "ring 5").contains("Ring 5 of 5: Closing Time")
  expect say(edit session, "next") == Mistake.no_such_ring.message()
  expect session.respond("rings")[4] == "  ring 5  Closing Time       can be won in 7 moves"
}

test "a ring of your own is headed, announced and won with words of its own" {
  var session = playing("ring 5", ["swap 1 2"])
  opening = session.respond("make F:1 Gita:1:4 mee:1:0 z:2:1 DADI:1")
  expect opening[..2] == ["=== Your own ring ===", "It can be won in 3 moves, whatever Uncle does."]
  expect say(edit session, "undo") == Mistake.nothing_to_undo.message()
  for _ in 0..2 { _ = follow_hint(edit session) }
  won = follow_hint(edit session)
  expect won.contains("\"You arranged all this just to feed me? ...Arrange it again tomorrow.\"")
  expect won.ends_with("Uncle has eaten!\nType recipe to share this ring, or again, or quit.")
  expect say(edit session, "recipe") == "make farhan:1 gita:1:4 meera:1 zoya:2:1 dadi:1"
  expect say(edit session, "next") == Mistake.no_such_ring.message()
  expect session.respond("again") == opening
}

test "a made ring is won in just the moves that it announces, and its recipe starts it again" {
  set_time_limit(120s)
  var rng = random.new(1), session = playing("ring 1"), started = 0
  for _ in 0..40 {
    opening = session.respond(random_make(edit rng))
    if opening.size == 1 { continue }
    started += 1
    par = opening[1].words().get(5)?.to_int() else panic("no announcement")
    for _ in 1..par { expect not follow_hint(edit session).contains("WIN") }
    expect follow_hint(edit session).contains("YOU WIN, in {par} move")
    line = say(edit session, "recipe")
    expect session.respond(line) == opening
  }

  expect started >= 20
}

test "a dealt ring is headed, announced and won with words of its own" {
  var session = playing("ring 5", ["swap 1 2"])
  opening = session.respond("deal 4 12")
  expect opening[0] == "=== Dealt ring: deal 4 12 ==="
  expect opening[1] == "It can be won in 4 moves, whatever Uncle does."
  for _ in 0..3 { _ = follow_hint(edit session) }
  won = follow_hint(edit session)
  expect won.contains("\"You arranged all this just to feed me? ...Arrange it again tomorrow.\"")
  expect won.ends_with("Uncle has eaten!\nType next for another like it, or again, or quit.")
  expect session.respond("again") == opening

  // Its recipe gives the same serving, words and board, under another heading.
  line = say(edit session, "recipe")
  expect session.respond(line)[1..] == opening[1..]
}

test "next goes to the following deal, and from 100 to 1, which is the same however it's reached" {
  var session = playing("deal 3 99", ["swap 1 2"])
  expect session.respond("next")[0] == "=== Dealt ring: deal 3 100 ==="
  expect session.respond("next") == opening_of("deal 3 1")
  expect say(edit session, "undo") == Mistake.nothing_to_undo.message()
}

test "a refused ring leaves the game, and what can be undone, as they were" {
  (ring, line, message) = each(
    (2, "make", Mistake.make_whom.message()),
    (2, "deal 5 101", Mistake.deal_which.message()),
    (2, "make c:10 m:4 f:1 r:1 d:2", Mistake.out_of_range.message()),
    (2, "make d:1:5 m:1 r:1 z:1 c:1", Mistake.uncle_wins.message()),
    (2, "make g:2 m:1:1 r:1:2 c:1 z:1", Mistake.no_sure_win.message()),
    (2, "invite farhan for 5", Mistake.invite_whom.message()),
    (2, "invite dadi for raju", Mistake.already_in_ring.message()),
    (2, "invite farhan for chintu", Mistake.not_in_ring.message()),
    (
      2,
      "invite farhan for gita",
      "Gita started chewing for 4, and Farhan only chews 3. Try another invite.",
    ),
    (
      2,
      "invite chintu for dadi",
      "With Chintu for Dadi, Uncle can fill them all up first. Try another invite.",
    ),
    (1, "invite zoya for dadi", Mistake.no_sure_win.message()),
  )
  var session = playing("ring {ring}", ["swap 5 1", "swap 1 2"])
  before = copy session
  expect say(edit session, line) == message
  expect is_untouched(session, before)
}

test "recipe gives the ring as it started, however far the game has gone, and costs nothing" {
  moves = each(0..=3)
  var session = playing("ring 1", ["swap 5 1", "swap 1 2", "nudge 1"][..moves])
  before = copy session
  expect session.respond("Recipe") == ["make chintu:2:1 meera:4 farhan:1:3 raju:1 dadi:2"]
  expect is_untouched(session, before) and session.game.moves == moves
}

test "a numbered ring's recipe gives it back, with the same servings" {
  level = each(Level.all)
  is_careful = each(true, false)
  var numbered = playing("ring {level.number()}")
  var made = copy numbered
  _ = made.respond(say(edit numbered, "recipe"))
  expect made.game == numbered.game and made.puzzle.par == level.par
  while numbered.game.stage is :your_go(_) {
    line = if is_careful { hinted(edit numbered) } else { "swap 2 3" }
    told = numbered.respond(line)
    retold = made.respond(line)
    expect made.game == numbered.game

    // He talks as on ring 1, until he sits down.
    if level == :after_school and made.game.stage is not :over(:you, _) { expect retold == told }
  }
}
