// A visit to the cart. It takes the player's lines and returns the lines to print.
import ./advice
import ./board
import ./command { Command, Mistake }
import ./foresight { Foresight }
import ./fuss
import ./game { Game }
import ./levels { Level }
import ./story
import ./turn { Move, Serving, Side, all_moves }
import ./uncle

const rules: Str = embed "rules.txt"

pub type Session {
  level: Level,
  game: Game,
  favorite: Side? = none,          // who Uncle thought would win, when he last served
  past: List<(Game, Side?)> = [],  // those two before each move, for undo
  foresight: Foresight,
  pub readonly has_left: Bool = false,
}

// Returns the session and its opening lines.
pub fn start(level: Level) -> (Session, List<Text>) uses nothing {
  game = Game.new(level.ring())
  var session = Session { level, game, foresight: Foresight.new() }
  lines = session.begin(level)
  (session, lines)
}

// With no ports, neither luck nor the clock can come into the game.
pub fn Session.respond(edit self, line: Str) -> List<Text> uses nothing {
  @obey(line) catch mistake { [mistake.message] }
}

fn Session.obey(edit self, line: Str) -> List<Text> {
  // A line that's refused costs nothing.
  claim if fails { identical(self, old self) }

  match command.parse(line, @game.ring) {
    :nudge(bowl) => @play(command.nudge_from(bowl, @serving()))
    :swap(one, other) => @play(command.swap_between(one, other))
    :hint => [@hint()]
    :peek => @peek()
    :undo => @undo()
    :again => @begin(@level)
    :next_ring => @begin(Level.all.get(Int(@level) + 1) else fail Mistake.no_such_ring)
    :choose_ring(level) => @begin(level)
    :list_rings => list_rings()
    :board => @show()
    :help => rules.lines().map(rule => Text(rule))
    :quit => {
      @has_left = true
      ["Uncle waves his ladle. \"Come hungry tomorrow!\""]
    }
  }
}

fn Session.serving(self) -> Serving {
  :your_go(serving) = @game.stage else fail Mistake.game_over
  serving
}

fn Session.begin(edit self, level: Level) -> List<Text> {
  @level = level
  @game = Game.new(level.ring())
  @favorite = none
  @past.clear()
  heading: List<Text> = [
    "=== Ring {level.number()} of {Level.all.size}: {level.title} ===",
    "It can be won in {level.par} moves, whatever Uncle does.",
  ]
  heading + @serve() + @show()
}

fn Session.serve(edit self) -> List<Text> {
  plan = uncle.plan(edit @foresight, @game.ring)
  @game.serve(plan.serving)
  words = fuss.while_serving(@level, @game, plan, @favorite)
  @favorite = plan.favorite
  ["", story.tell_serving(plan.serving)] + words
}

fn Session.play(edit self, move: Move) -> List<Text> {
  claim if fails { identical(self, old self) }

  serving = @serving()
  before = @game.ring
  @past.push((@game, @favorite))
  outcome = @game.make_move(move)
  told = story.tell_turn(before, serving, move, outcome)
  answer = if outcome.winner is some(winner) {
    [""] + fuss.at_the_end(@level, winner)
  } else {
    @serve()
  }

  told + answer + @show()
}

fn Session.undo(edit self) -> List<Text> {
  claim if fails { identical(self, old self) }

  (game, favorite) = @past.pop() else fail Mistake.nothing_to_undo
  @game = game
  @favorite = favorite
  ["Uncle kindly looks the other way while you take that back."] + @show()
}

fn Session.hint(edit self) -> Text {
  claim if fails { identical(self, old self) }

  serving = @serving()
  match advice.advise(edit @foresight, @game.ring, serving) {
    :winning(move, 1) => "Psst: {command.spell(move, serving)}. Now!"
    :winning(move, moves) =>
      "Psst: {command.spell(move, serving)}. You can win in {moves} moves, counting that one."
    :too_late => "Psst: he has you now, whatever you do. Try undo, or again."
    :unclear => "Psst: there's no sure win in the next {advice.reach} moves."
  }
}

// A line for each move, saying who would get the puris.
fn Session.peek(self) -> List<Text> {
  serving = @serving()
  var lines = all_moves.map(move => {
    outcome = story.summarize(turn.play(@game.ring, serving, move))
    "  {command.spell(move, serving).pad_end(10)}{outcome}"
  })

  lines.dedup()  // Two puris in one bowl make the same nudge.
  lines
}

fn Session.show(self) -> List<Text> {
  blank: List<Text> = [""]
  blank + board.draw(@game) + blank + @prompt()
}

fn Session.prompt(self) -> List<Text> {
  match @game.stage {
    :your_go(serving) => {
      nudges = [serving.first, serving.second].map(bowl => "nudge {bowl + 1}")
      choices = Set.of(nudges).keys().join(", ")
      ["Move {@game.moves + 1}: {choices}, or swap two neighbors, as in swap 1 2."]
    }
    :over(:you, _) => [
      "YOU WIN, in {@game.moves} moves. Uncle has eaten!",
      if @level.number() < Level.all.size {
        "Type next for a harder ring, or again, or quit."
      } else {
        "That was the last ring. Type rings to pick another, or quit."
      },
    ]
    :over(:uncle, _) => [
      "UNCLE WINS. Everyone is full, and he still hasn't eaten.",
      "Type undo to take a move back, or again, or quit.",
    ]
    :uncles_go => panic("Uncle serves before the board is shown")
  }
}

fn list_rings() -> List<Text> {
  Level.all.map(
    level => "  ring {level.number()}  {level.title.pad_end(19)}can be won in {level.par} moves"
  )
}
