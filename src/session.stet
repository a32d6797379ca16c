// A visit to the cart. It takes the player's lines and returns the lines to print.
import ./advice
import ./board
import ./command { Command }
import ./foresight { Foresight, is_forced }
import ./fuss
import ./game { Game }
import ./levels { Level }
import ./mistake { BadInvite, Mistake }
import ./puzzle { Origin, Puzzle, is_playable, solve }
import ./recipe
import ./ring { Person }
import ./story
import ./turn { Move, Serving, Side, all_moves }
import ./uncle
import ./wording

// An entry for each move. A plain value owns no memory, so a late entry is no bigger than an early
// one.
type History<Entry: Plain> = List<Entry>

pub type Session {
  pub readonly puzzle: Puzzle,
  pub readonly game: Game,
  favorite: Side? = none,             // who Uncle thought would win, when he last served
  past: History<(Game, Side?)> = [],  // those two before each move, for undo
  foresight: Foresight,               // what has been worked out about this ring, and no other
  pub readonly has_left: Bool = false,
}
  claim is_fair(@puzzle, @game)
  // Undo can go back over every move since the start of the ring.
  claim @past.size == @game.moves
  claim every moves, earlier in @past { is_fair(@puzzle, earlier.0) and earlier.0.moves == moves }

// Whether the game began with this puzzle's ring, and Uncle has served as well as he can.
spec fn is_fair(puzzle: Puzzle, game: Game) -> Bool {
  game.start == puzzle.origin.ring()
    and if game.stage is :your_go(serving) { uncle.is_his_choice(game.ring, serving) }
}

// Whether `after` is one turn on from `before`, and is ready for your next move unless it's over.
spec fn is_played(before: Session, move: Move, after: Session) -> Bool {
  :your_go(serving) = before.game.stage else return false
  outcome = turn.play(before.game.ring, serving, move)
  after.puzzle == before.puzzle
    and after.past == before.past + [(before.game, before.favorite)]
    and after.game.ring == outcome.ring
    and match after.game.stage {
      :your_go(_) => outcome.winner is none
      :over(winner, _) => outcome.winner == winner
      :uncles_go => false
    }
}

spec fn is_at_start(session: Session, origin: Origin) -> Bool {
  session.puzzle.origin == origin
    and session.game.ring == origin.ring()
    and session.game.moves == 0
    and session.game.stage is :your_go(_)
}

spec fn follows(before: Origin, after: Origin) -> Bool {
  match before {
    :numbered(level) => after is :numbered(next) and next.number() == level.number() + 1
    :dealt(deal) => after is :dealt(next)
      and next.moves == deal.moves
      and next.number == if deal.number == 100 { 1 } else { deal.number + 1 }
    :own(_) => false
  }
}

spec fn is_allowed(session: Session, asked: Command) -> Bool {
  stage = session.game.stage
  match asked {
    :nudge(bowl) => stage is :your_go(_) and stage.puris_in(bowl) > 0
    :swap(one, other) => stage is :your_go(_) and (one - other).abs() is 1 | 4
    :hint | :peek => stage is :your_go(_)
    :undo => session.game.moves > 0
    :next_ring => match session.puzzle.origin {
      :numbered(level) => level.number() < Level.all.size
      :dealt(_) => true
      :own(_) => false
    }
    :choose_ring(origin) => is_playable(origin)
    :invite(coming, going) => recipe.invite(session.game.start, coming, going) returns changed
      and is_playable(:own(changed))
    :again | :list_rings | :recipe | :board | :help | :quit => true
  }
}

spec fn is_obeyed(before: Session, asked: Command, after: Session) -> Bool {
  // You leave by quitting, and in no other way.
  if after.has_left != (before.has_left or asked == :quit) { return false }

  match asked {
    :nudge(bowl) => {
      is_first = before.game.stage is :your_go(serving) and serving.first == bowl
      is_played(before, :nudge(if is_first { :first } else { :second }), after)
    }
    :swap(one, other) =>
      is_played(before, :swap(if (one + 1) % 5 == other { one } else { other }), after)
    :undo =>
      before.past == after.past + [(after.game, after.favorite)] and after.puzzle == before.puzzle
    :again => is_at_start(after, before.puzzle.origin)
    :next_ring =>
      is_at_start(after, after.puzzle.origin) and follows(before.puzzle.origin, after.puzzle.origin)
    :choose_ring(origin) => is_at_start(after, origin)
    :invite(coming, going) => after.puzzle.origin is :own(_)
      and is_at_start(after, after.puzzle.origin)
      and recipe.stands_in(before.game.start, coming, going, after.game.ring)
    :hint | :peek | :list_rings | :recipe | :board | :help | :quit =>
      after.puzzle == before.puzzle and after.game == before.game and after.past == before.past
  }
}

// Returns the session and its opening lines.
pub fn start(origin: Origin) -> (Session, List<Text>) uses nothing {
  claim succeeds == is_playable(origin)
  claim if succeeds { is_at_start(result.0, origin) and not result.0.has_left }

  var foresight = Foresight.new()
  puzzle = solve(edit foresight, origin)
  var session = Session { puzzle, game: Game.new(origin.ring()), foresight }
  lines = session.begin(puzzle)
  (session, lines)
}

// With no ports, neither luck nor the clock can come into the game.
pub fn Session.respond(edit self, line: Str) -> List<Text> uses nothing {
  // A line changes nothing unless it's a command that's allowed, and then it does what it says.
  claim if command.parse(line, old @game.ring) returns asked and is_allowed(old self, asked) {
    is_obeyed(old self, asked, self)
  } else {
    identical(self, old self)
  }

  @obey(line) catch refusal {
    match refusal {
      Mistake(mistake) => [mistake.message]
      BadInvite(invite) => [invite.message()]
    }
  }
}

fn Session.obey(edit self, line: Str) -> List<Text> {
  // A line that's refused costs nothing.
  claim if fails { identical(self, old self) }

  // A line is refused only if it isn't understood or isn't allowed, and otherwise does what it
  // says.
  claim if command.parse(line, old @game.ring) returns asked {
    if is_allowed(old self, asked) { succeeds and is_obeyed(old self, asked, self) } else { fails }
  } else {
    fails
  }

  match command.parse(line, @game.ring) {
    :nudge(bowl) => @play(command.nudge_from(bowl, @serving()))
    :swap(one, other) => @play(command.swap_between(one, other))
    :hint => [@hint()]
    :peek => wording.peek(@game.ring, @serving())
    :undo => @undo()
    :again => @begin(@puzzle)
    :next_ring => @change_ring(@puzzle.origin.next() else fail Mistake.no_such_ring)
    :choose_ring(origin) => @change_ring(origin)
    :invite(coming, going) => @invite(coming, going)
    :list_rings => wording.list_rings()
    :recipe => [recipe.spell(@game.start)]
    :board => @show()
    :help => wording.help()
    :quit => {
      @has_left = true
      [wording.farewell]
    }
  }
}

fn Session.serving(self) -> Serving {
  :your_go(serving) = @game.stage else fail Mistake.game_over
  serving
}

// Each ring gets a new Foresight, so that memory doesn't pile up, even from rings that are refused.
fn Session.change_ring(edit self, origin: Origin) -> List<Text> {
  claim if fails { identical(self, old self) }
  claim succeeds == is_playable(origin)
  claim if succeeds { is_at_start(self, origin) and @has_left == old @has_left }

  var foresight = Foresight.new()
  puzzle = solve(edit foresight, origin)
  @foresight = foresight
  @begin(puzzle)
}

fn Session.invite(edit self, coming: Person, going: Person) -> List<Text> {
  claim if fails { identical(self, old self) }
  claim if succeeds { is_obeyed(old self, :invite(coming, going), self) }

  // A ring that can be seated is refused only for a reason that's true of it.
  claim if recipe.invite(old @game.start, coming, going) returns changed {
    if is_forced(:you, changed.ring, 7) {
      succeeds
    } else if is_forced(:uncle, changed.ring, 7) {
      fails :lets_uncle_win(newcomer, leaver) and (newcomer, leaver) == (coming, going)
    } else {
      fails :no_sure_win
    }
  }

  @change_ring(:own(recipe.invite(@game.start, coming, going))) catch Mistake.uncle_wins {
    fail BadInvite.lets_uncle_win(coming, going)
  }
}

fn Session.begin(edit self, puzzle: Puzzle) -> List<Text> {
  claim is_at_start(self, puzzle.origin) and @has_left == old @has_left

  @puzzle = puzzle
  @game = Game.new(puzzle.origin.ring())
  @favorite = none
  @past.clear()
  wording.heading(puzzle) + @serve() + @show()
}

fn Session.serve(edit self) -> List<Text> {
  claim @game.stage is :your_go(_) and @game.ring == old @game.ring
  claim @puzzle == old @puzzle and @past == old @past

  @foresight.make_room()
  plan = uncle.plan(edit @foresight, @game.ring)
  @game.serve(plan.serving)
  words = fuss.while_serving(@puzzle.origin, @game, plan, @favorite)
  @favorite = plan.favorite
  ["", story.tell_serving(plan.serving)] + words
}

fn Session.play(edit self, move: Move) -> List<Text> {
  claim if fails { identical(self, old self) }
  claim succeeds == (old @game.stage is :your_go(_))
  claim if succeeds { is_played(old self, move, self) }

  serving = @serving()
  before = @game.ring
  @past.push((@game, @favorite))
  outcome = @game.make_move(move)
  told = story.tell_turn(before, serving, move, outcome)
  answer = if outcome.winner is some(winner) {
    [""] + fuss.at_the_end(@puzzle.origin, winner)
  } else {
    @serve()
  }

  told + answer + @show()
}

fn Session.undo(edit self) -> List<Text> {
  claim if fails { identical(self, old self) }

  (game, favorite) = @past.pop() else fail Mistake.nothing_to_undo
  @game = game
  @favorite = favorite
  [wording.undone] + @show()
}

fn Session.hint(edit self) -> Text {
  claim if fails { identical(self, old self) }

  serving = @serving()
  @foresight.make_room()
  wording.hint(advice.advise(edit @foresight, @game.ring, serving), serving)
}

fn Session.show(self) -> List<Text> { wording.board_and_prompt(@puzzle.origin, @game) }
