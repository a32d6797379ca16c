import tasks
import ./helpers { bowls_on, ring_of }
import ./ring { Person, Place, Ring }

fn start_on(ring: Str) -> (Session, List<Text>) {
  :choose_ring(origin) = command.parse(ring, ring_of([0; 5])) else panic("{ring} isn't a ring")
  start(origin)
}

// A session that starts on a ring, such as "ring 2" or "deal 5 12", and is then given these lines.
pub fn playing(ring: Str, lines: [Str] = []) -> Session {
  var (session, _) = start_on(ring)
  for line in lines { _ = session.respond(line) }
  session
}

// What's printed when a session starts on that ring.
pub fn opening_of(ring: Str) -> List<Text> { start_on(ring).1 }

// The reply to a line for which the game in progress doesn't matter.
pub fn reply_to(line: Str) -> List<Text> {
  var session = playing("ring 1")
  session.respond(line)
}

// Whether the ring, the game and what can be undone are all as they were.
pub fn is_untouched(session: Session, before: Session) -> Bool {
  (session.puzzle, session.game, session.past) == (before.puzzle, before.game, before.past)
}

pub fn say(edit session: Session, line: Str) -> Text { session.respond(line).join("\n") }

test "a line that's refused doesn't use up the move" {
  var session = playing("ring 1")
  before = copy session
  line = each("dance", "nudge", "nudge 3", "swap 1 3", "swap 2 2", "undo", "ring 0", "ring 6")
  expect session.respond(line).size == 1
  expect is_untouched(session, before)
}

test "careless play fills everyone up, and then no more moves are taken" {
  var session = playing("ring 2")
  expect lose_by_repeating(edit session, "swap 1 2").contains("UNCLE WINS")
  expect say(edit session, "swap 1 2") == Mistake.game_over.message
}

test "the prompt counts the moves, and offers a nudge for each bowl that has a puri" {
  swapping = "or swap two neighbors, as in swap 1 2."
  var session = playing("ring 4", ["n 2"])
  expect session.respond("").last() == "Move 2: nudge 1, {swapping}"
  expect session.respond("s 5 1").last() == "Move 3: nudge 1, nudge 5, {swapping}"
}

// The move that a hint names.
pub fn hinted(edit session: Session) -> Text {
  say(edit session, "hint").trim_prefix("Psst: ").cut('.').0
}

pub fn follow_hint(edit session: Session) -> Text {
  line = hinted(edit session)
  say(edit session, line)
}

// These two play a game to its end, and return the last reply.
pub fn win_by_hints(edit session: Session) -> Text {
  var said = ""
  while session.game.stage is :your_go(_) { said = follow_hint(edit session) }
  said
}

pub fn lose_by_repeating(edit session: Session, line: Str) -> Text {
  var said = ""
  while session.game.stage is :your_go(_) { said = say(edit session, line) }
  said
}

test "he crows at the move that lets your win slip, and not before or after" {
  var session = playing("ring 2")
  expect opening_of("ring 2").any(line => line.contains("More tamarind for Meera"))
  expect say(edit session, "swap 1 2").contains("Such a clever plan!")
  expect say(edit session, "swap 1 2").contains("Nearly done, beta.")
}

test "he doesn't crow over a win that's only too slow for him to see, but does once it's gone" {
  var session = playing("ring 4", ["swap 2 3", "swap 1 2"])
  expect say(edit session, "nudge 1").contains("Extra spicy, Zoya.")
  expect say(edit session, "hint").contains("You can win in 8 moves")
  expect say(edit session, "swap 1 2").contains("Such a clever plan!")
  expect say(edit session, "hint").contains("he has you now")
}

test "he sits down only if you win, and next is offered only if there's another ring" {
  level = each(Level.all)
  var careful = playing("ring {level.number()}"), careless = copy careful
  won = win_by_hints(edit careful)
  expect won.contains("sits down") and not won.contains("washing up")
  expect won.contains("Type next for a harder ring") == (level != :closing_time)

  lost = lose_by_repeating(edit careless, "swap 2 3")
  expect lost.contains("washing up") and not lost.contains("sits down")
}

test "after the last ring, a move that comes too late isn't answered with an offer of next" {
  var session = playing("ring 5")
  _ = win_by_hints(edit session)
  expect not say(edit session, "nudge 1").contains("next")
}

// The one-word commands in a line's advice, such as "Try undo, or again."
fn offered(line: Str, session: Session) -> List<Text> {
  advice = line.cut_text("Try ").1 else line.cut_text("Type ").1 else return []
  advice.words().filter_map(word => {
    bare = word.trim_chars(ascii_set(",."))
    _ = command.parse(bare, session.game.ring) catch _ { return none }
    Text(bare)
  })
}

// Every numbered ring, a dealt one and a made one.
pub const sample_rings: List<Str> = [
  "ring 1",
  "ring 2",
  "ring 3",
  "ring 4",
  "ring 5",
  "deal 3 100",
  "make m:2 d:1 f:1 g:1 r:1",
]

test "any command that the game suggests is taken, all through a game that's won or lost" {
  var session = playing(each(sample_rings))
  is_careful = each(true, false)
  var offers = 0
  loop {
    for typed in ["board", "hint", "peek", "nudge 3", "swap 1 3", "ring 6", "dance"] {
      var asking = copy session
      for word in asking.respond(typed).flat_map(line => offered(line, asking)) {
        var trying = copy asking
        _ = trying.obey(word) catch _ {
          panic("{typed} led to an offer of {word}, which is refused")
        }

        offers += 1
      }
    }

    if session.game.stage is :over(_, _) { break }
    _ = if is_careful { follow_hint(edit session) } else { say(edit session, "swap 2 3") }
  }

  expect offers > 0
}

test "undo takes back even the last move, and the same move then gets the same answer" {
  var session = playing("ring 2")
  while session.game.stage is :your_go(_) {
    before = say(edit session, "board")
    answer = say(edit session, "swap 1 2")
    expect say(edit session, "undo").ends_with(before)
    expect say(edit session, "swap 1 2") == answer
  }
}

test "a game of 30,000 moves fits in 100 MB, and can be undone to its start" {
  set_time_limit(120s)
  tasks.isolated(limits: tasks.Limits { memory: 100_000_000 }, () => {
    var session = playing("ring 4", ["n 2", "s 2 3"])
    for _ in 2..30_000 { _ = session.respond("n 1") }
    expect say(edit session, "board").contains("60002 served = 60000 eaten by friends + 2 in bowls")
    for _ in 0..30_000 { _ = session.respond("undo") }
    expect session.game == playing("ring 4").game
  })
}

test "nothing that was worked out for one ring is carried to the next" {
  var session = playing("ring 3", ["hint", "deal 4", "make m:2 d:1 f:1 g:1 r:1"])
  _ = session.respond("deal 3")
  expect session.foresight == playing("deal 3 1").foresight
}

test "rings mentions the other ways to get one, within 80 columns" {
  lines = reply_to("rings")
  word = each("deal", "make", "recipe")
  expect lines.any(line => line.words().has(word))
  expect lines.all(line => line.size < 80)
}

test "one move is never called 1 moves" {
  ring = "make c:9:1 z:1:1 m:1:2 g:1:4 d:1:5"
  var session = playing(ring)
  expect opening_of(ring)[1].contains("won in 1 move, whatever")
  expect say(edit session, "nudge 1").contains("YOU WIN, in 1 move. Uncle")
}

type Typed = nudge(Place) | swap(Place) | undo | hint | peek | again

test "whatever is typed, it's answered within 80 columns" (level: Level, script: [Typed; 12]) {
  set_time_limit(120s)
  var session = playing("ring {level.number()}")
  for typed in script {
    lines = session.respond(match typed {
      :nudge(bowl) => "nudge {bowl + 1}"
      :swap(place) => "swap {place + 1} {(place + 1) % 5 + 1}"
      :undo => "undo"
      :hint => "hint"
      :peek => "peek"
      :again => "again"
    })

    expect not lines.is_empty() and lines.all(line => line.size < 80)
  }
}

test "help explains every command, within 80 columns" {
  lines = reply_to("help")
  word = each(
    "nudge",
    "swap",
    "peek",
    "hint",
    "undo",
    "again",
    "next",
    "deal",
    "make",
    "invite",
    "recipe",
    "board",
    "help",
    "quit",
  )
  expect lines.any(line => line.starts_with("  {word} "))
  expect lines.all(line => line.size < 80)
}

test "help warns of the two ways in which an invited ring is refused" {
  expect reply_to("help")
    .join("\n")
    .contains(each("too much to chew", "no sure win in seven moves"))
}

test "help lists the seven friends with their chews numbers" {
  person = each(Person.all)
  expect reply_to("help").join("\n").contains("{person.title} {person.chew_time}")
}
