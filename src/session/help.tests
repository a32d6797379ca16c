// What tells the player what to type: `help`, `rings`, the prompt and the advice in other replies.
import ../command
import ../levels { Level }
import ../ring { Person, Place }
import ../session {
  Session, follow_hint, is_taken, playing, reply_to, sample_rings, say, win_by_hints,
}

type Typed = nudge(Place) | swap(Place) | undo | hint | peek | again

// The one-word commands in a line's advice, such as "Try undo, or again."
fn offered(line: Str, session: Session) -> List<Text> {
  advice = line.cut_text("Try ").1 else line.cut_text("Type ").1 else return []
  advice.words().filter_map(word => {
    bare = word.trim_chars(ascii_set(",."))
    _ = command.parse(bare, session.game.ring) catch _ { return none }
    Text(bare)
  })
}

test "help explains every command, within 80 columns" {
  lines = reply_to("help")
  word = each(
    "nudge",
    "swap",
    "peek",
    "hint",
    "undo",
    "again",
    "next",
    "deal",
    "make",
    "invite",
    "recipe",
    "board",
    "help",
    "quit",
  )
  expect lines.any(line => line.starts_with("  {word} "))
  expect lines.all(line => line.size < 80)
}

test "help warns of the two ways in which an invited ring is refused" {
  expect reply_to("help")
    .join("\n")
    .contains(each("too much to chew", "no sure win in seven moves"))
}

test "help lists the seven friends with their chews numbers" {
  person = each(Person.all)
  expect reply_to("help").join("\n").contains("{person.title} {person.chew_time}")
}

test "rings mentions the other ways to get one, within 80 columns" {
  lines = reply_to("rings")
  word = each("deal", "make", "recipe")
  expect lines.any(line => line.words().has(word))
  expect lines.all(line => line.size < 80)
}

test "the prompt counts the moves, and offers a nudge for each bowl that has a puri" {
  swapping = "or swap two neighbors, as in swap 1 2."
  var session = playing("ring 4", ["n 2"])
  expect session.respond("").last() == "Move 2: nudge 1, {swapping}"
  expect session.respond("s 5 1").last() == "Move 3: nudge 1, nudge 5, {swapping}"
}

test "after the last ring, a move that comes too late isn't answered with an offer of next" {
  var session = playing("ring 5")
  _ = win_by_hints(edit session)
  expect not say(edit session, "nudge 1").contains("next")
}

test "any command that the game suggests is taken, all through a game that's won or lost" {
  var session = playing(each(sample_rings))
  is_careful = each(true, false)
  var offers = 0
  loop {
    for typed in ["board", "hint", "peek", "nudge 3", "swap 1 3", "ring 6", "dance"] {
      var asking = copy session
      for word in asking.respond(typed).flat_map(line => offered(line, asking)) {
        if not is_taken(asking, word) {
          panic("{typed} led to an offer of {word}, which is refused")
        }

        offers += 1
      }
    }

    if session.game.stage is :over(_, _) { break }
    _ = if is_careful { follow_hint(edit session) } else { say(edit session, "swap 2 3") }
  }

  expect offers > 0
}

test "whatever is typed, it's answered within 80 columns" (level: Level, script: [Typed; 12]) {
  set_time_limit(120s)
  var session = playing("ring {level.number()}")
  for typed in script {
    lines = session.respond(match typed {
      :nudge(bowl) => "nudge {bowl + 1}"
      :swap(place) => "swap {place + 1} {(place + 1) % 5 + 1}"
      :undo => "undo"
      :hint => "hint"
      :peek => "peek"
      :again => "again"
    })

    expect not lines.is_empty() and lines.all(line => line.size < 80)
  }
}
