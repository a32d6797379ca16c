// A visit to the cart. It takes the player's lines and returns the lines to print.
part session/promises

import ./advice
import ./command { Command }
import ./foresight { Foresight }
import ./fuss
import ./game { Game }
import ./invite { invite, reason_to_refuse, with_stand_in }
import ./levels { Level }
import ./mistake { Mistake }
import ./puzzle { Origin, Puzzle, Solved, is_playable, solve }
import ./recipe
import ./story
import ./turn { Move, Serving, Side }
import ./uncle
import ./wording

// What undo puts back.
data Snapshot { game: Game, favorite: Side? }

// An entry for each move. A plain value owns no memory, so a late entry is no bigger than an early
// one.
type History<Entry: Plain> = List<Entry>

pub type Session {
  pub readonly puzzle: Puzzle,
  pub readonly game: Game,
  favorite: Side? = none,        // who Uncle thought would win, when he last served
  past: History<Snapshot> = [],  // how things stood before each move
  foresight: Foresight,          // what has been worked out about this ring, and no other
  pub readonly has_left: Bool = false,
}
  claim is_fair(@puzzle, @game)
  // Undo can go back over every move since the start of the ring.
  claim @past.size == @game.moves
  claim every moves, earlier in @past {
    is_fair(@puzzle, earlier.game) and earlier.game.moves == moves
  }

// Returns the session and its opening lines.
pub fn start(origin: Origin) -> (Session, List<Text>) uses nothing {
  claim succeeds == is_playable(origin)
  claim if succeeds { is_at_start(result.0, origin) and not result.0.has_left }

  open(solve(origin))
}

// Every game begins here, with Uncle's first serving.
fn open(take solved: Solved) -> (Session, List<Text>) {
  claim is_at_start(result.0, (old solved).puzzle.origin) and not result.0.has_left

  Solved { puzzle, foresight } = take solved
  var session = Session { puzzle, game: Game.new(puzzle.origin.ring()), foresight }
  lines = wording.heading(puzzle) + session.serve() + session.show()
  (session, lines)
}

// With no ports, neither luck nor the clock can come into the game.
pub fn Session.respond(edit self, line: Str) -> List<Text> uses nothing {
  // A line changes nothing unless it's a command that's allowed, and then it does what it says.
  claim if command.parse(line, old @game.ring) returns asked and is_allowed(old self, asked) {
    is_obeyed(old self, asked, self)
  } else {
    identical(self, old self)
  }

  @obey(line) catch mistake { [mistake.message()] }
}

fn Session.obey(edit self, line: Str) -> List<Text> {
  // A line that's refused costs nothing.
  claim if fails { identical(self, old self) }

  // A line is refused only if it isn't understood or isn't allowed, and otherwise does what it
  // says.
  claim if command.parse(line, old @game.ring) returns asked {
    if is_allowed(old self, asked) { succeeds and is_obeyed(old self, asked, self) } else { fails }
  } else {
    fails
  }

  // A refused invite gives the reason that's true of the ring as it started.
  claim if command.parse(line, old @game.ring) returns :invite(coming, going)
      and reason_to_refuse(old @game.start, coming, going) is some(reason) {
    fails Mistake(given) and given == reason
  }

  match command.parse(line, @game.ring) {
    :nudge(bowl) => @play(command.nudge_from(bowl, @serving()))
    :swap(one, other) => @play(command.swap_between(one, other))
    :hint => [@hint()]
    :peek => wording.peek(@game.ring, @serving())
    :undo => @undo()
    :again => @again()
    :next_ring => @begin(solve(@puzzle.origin.next() else fail Mistake.no_such_ring))
    :choose_ring(origin) => @begin(solve(origin))
    :invite(coming, going) => @begin(invite(@game.start, coming, going))
    :list_rings => wording.list_rings()
    :recipe => [recipe.spell(@game.start)]
    :board => @show()
    :help => wording.help()
    :quit => {
      @has_left = true
      [wording.farewell]
    }
  }
}

fn Session.serving(self) -> Serving {
  :your_go(serving) = @game.stage else fail Mistake.game_over
  serving
}

// Leaves the game in progress for a new one.
fn Session.begin(edit self, take solved: Solved) -> List<Text> {
  claim is_at_start(self, (old solved).puzzle.origin) and @has_left == old @has_left

  (opened, lines) = open(solved)
  self = Session { ..opened, has_left: @has_left }
  lines
}

// What has been worked out about this ring still holds, so the new game takes it over.
fn Session.again(edit self) -> List<Text> {
  foresight = replace(edit @foresight, Foresight.new())
  @begin(Solved { puzzle: @puzzle, foresight })
}

fn Session.serve(edit self) -> List<Text> {
  claim @game.stage is :your_go(_) and @game.ring == old @game.ring
  claim @puzzle == old @puzzle and @past == old @past

  @foresight.make_room()
  plan = uncle.plan(edit @foresight, @game.ring)
  @game.serve(plan.serving)
  words = fuss.while_serving(@puzzle.origin, @game, plan, @favorite)
  @favorite = plan.favorite
  ["", story.tell_serving(plan.serving)] + words
}

fn Session.play(edit self, move: Move) -> List<Text> {
  claim if fails { identical(self, old self) }
  claim succeeds == (old @game.stage is :your_go(_))
  claim if succeeds { is_played(old self, move, self) }

  serving = @serving()
  before = @game.ring
  @past.push(Snapshot { game: @game, favorite: @favorite })
  outcome = @game.make_move(move)
  told = story.tell_turn(before, serving, move, outcome)
  answer = if outcome.winner is some(winner) {
    [""] + fuss.at_the_end(@puzzle.origin, winner)
  } else {
    @serve()
  }

  told + answer + @show()
}

fn Session.undo(edit self) -> List<Text> {
  claim if fails { identical(self, old self) }

  earlier = @past.pop() else fail Mistake.nothing_to_undo
  @game = earlier.game
  @favorite = earlier.favorite
  [wording.undone] + @show()
}

fn Session.hint(edit self) -> Text {
  claim if fails { identical(self, old self) }

  serving = @serving()
  @foresight.make_room()
  wording.hint(advice.advise(edit @foresight, @game.ring, serving), serving)
}

fn Session.show(self) -> List<Text> { wording.board_and_prompt(@puzzle.origin, @game) }
