// What `invite` starts, and why it's refused.
import ../command
import ../deals { Deal }
import ../recipe
import ../mistake { Mistake }
import ../ring { Person, Ring }
import ../session { Session, is_untouched, opening_of, playing, reply_to, sample_rings, say }
import ../turn { Move }

// What an invite should print, going by the ring as it started.
fn answer_to_invite(started: Ring, coming: Person, going: Person) -> List<Text> {
  if started.friends.any(friend => friend.person == coming) {
    return ["Invite someone who isn't in the ring yet."]
  }

  was = started.friends.first_where(friend => friend.person == going)
    else return ["Only someone in the ring can give up a place."]

  if was.chewing > coming.chew_time {
    return [
      "{going.title} started chewing for {was.chewing}, and {coming.title} only chews "
        + "{coming.chew_time}. Try another invite.",
    ]
  }

  // Otherwise it fares as the recipe would, with that one name changed. Each of make's refusals
  // needs words here that suit an invite.
  made = reply_to(recipe.spell(started).replace(going.name, coming.name))
  match made {
    ["=== Your own ring ===", ..] | ["There's no sure win in 7 moves. Try slower chewers."] => made
    ["Uncle can fill them all up first. Try bigger appetites."] => [
      "With {coming.title} for {going.title}, Uncle can fill them all up first. "
        + "Try another invite.",
    ]
    else => panic("an invite has no words for {made}")
  }
}

fn check_every_invite(session: Session) {
  for coming in Person.all {
    for going in Person.all {
      var trying = copy session
      answer = trying.respond("invite {coming.name} for {going.name}")
      expect answer == answer_to_invite(session.puzzle.origin.ring(), coming, going)
      expect answer.all(line => line.size < 80)
      if answer.size == 1 { expect is_untouched(trying, session) }
    }
  }
}

test "an invite starts the ring over as your own, however far the game has gone" {
  moves = each(0..=3)
  var session = playing("ring 1", ["swap 5 1", "swap 1 2", "nudge 1"][..moves])
  opening = session.respond("invite gita for chintu")
  expect opening[0] == "=== Your own ring ==="
  expect say(edit session, "undo") == Mistake.nothing_to_undo.message()
  _ = session.respond("swap 1 2")
  expect session.respond("again") == opening
  expect session.respond("make g:2:1 m:4 f:1:3 r:1 d:2") == opening
  expect session.respond("ring 1") == opening_of("ring 1")
}

test "an invite with too much to chew says whose chewing that was, even once it has gone by" {
  var session = playing("ring 1", ["swap 5 1", "swap 1 2", "nudge 1"][..each(0..=3)])
  expect say(edit session, each("invite zoya for farhan", "INVITE z FOR Far"))
    == "Farhan started chewing for 3, and Zoya only chews 1. Try another invite."
}

test "an invite that would let Uncle win suggests another invite, and not bigger appetites" {
  var session = playing("ring 2")
  expect say(edit session, each("invite chintu for dadi", "Invite C for d"))
    == "With Chintu for Dadi, Uncle can fill them all up first. Try another invite."
}

test "every invite starts its ring or gives the true reason, on each kind of ring" {
  set_time_limit(120s)
  check_every_invite(playing(each(sample_rings), ["swap 1 2"]))
}

test "every invite starts its ring or gives the true reason, in any game" (
  deal: Deal,
  moves: [Move?; 4],
) {
  set_time_limit(120s)
  var session = playing("deal {deal.moves} {deal.number}")
  for move in moves.filter_map(drawn => drawn) {
    if session.game.stage is :your_go(serving) { _ = session.respond(command.spell(move, serving)) }
  }

  check_every_invite(session)
}
