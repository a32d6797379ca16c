// The helpers that the tests in session/ share, and then the tests of a session's memory.
import tasks
import ./helpers { ring_of }

// Every numbered ring, a dealt one and a made one.
pub const sample_rings: List<Str> = [
  "ring 1",
  "ring 2",
  "ring 3",
  "ring 4",
  "ring 5",
  "deal 3 100",
  "make m:2 d:1 f:1 g:1 r:1",
]

fn start_on(ring: Str) -> (Session, List<Text>) {
  :choose_ring(origin) = command.parse(ring, ring_of([0; 5])) else panic("{ring} isn't a ring")
  start(origin)
}

// A session that starts on a ring, such as "ring 2" or "deal 5 12", and is then given these lines.
pub fn playing(ring: Str, lines: [Str] = []) -> Session {
  var (session, _) = start_on(ring)
  for line in lines { _ = session.respond(line) }
  session
}

// What's printed when a session starts on that ring.
pub fn opening_of(ring: Str) -> List<Text> { start_on(ring).1 }

// The reply to a line for which the game in progress doesn't matter.
pub fn reply_to(line: Str) -> List<Text> {
  var session = playing("ring 1")
  session.respond(line)
}

// Whether the ring, the game and what can be undone are all as they were.
pub fn is_untouched(session: Session, before: Session) -> Bool {
  (session.puzzle, session.game, session.past) == (before.puzzle, before.game, before.past)
}

// Whether the line would be obeyed, and not refused.
pub fn is_taken(session: Session, line: Str) -> Bool {
  var trying = copy session
  _ = trying.obey(line) catch _ { return false }
  true
}

pub fn say(edit session: Session, line: Str) -> Text { session.respond(line).join("\n") }

// The move that a hint names.
pub fn hinted(edit session: Session) -> Text {
  say(edit session, "hint").trim_prefix("Psst: ").cut('.').0
}

pub fn follow_hint(edit session: Session) -> Text {
  line = hinted(edit session)
  say(edit session, line)
}

// These two play a game to its end, and return the last reply.
pub fn win_by_hints(edit session: Session) -> Text {
  var said = ""
  while session.game.stage is :your_go(_) { said = follow_hint(edit session) }
  said
}

pub fn lose_by_repeating(edit session: Session, line: Str) -> Text {
  var said = ""
  while session.game.stage is :your_go(_) { said = say(edit session, line) }
  said
}

test "a game of 30,000 moves fits in 100 MB, and can be undone to its start" {
  set_time_limit(120s)
  tasks.isolated(limits: tasks.Limits { memory: 100_000_000 }, () => {
    var session = playing("ring 4", ["n 2", "s 2 3"])
    for _ in 2..30_000 { _ = session.respond("n 1") }
    expect say(edit session, "board").contains("60002 served = 60000 eaten by friends + 2 in bowls")
    for _ in 0..30_000 { _ = session.respond("undo") }
    expect session.game == playing("ring 4").game
  })
}

test "nothing that was worked out for one ring is carried to the next" {
  var session = playing("ring 3", ["hint", "deal 4", "make m:2 d:1 f:1 g:1 r:1"])
  _ = session.respond("deal 3")
  expect session.foresight == playing("deal 3 1").foresight
}
