// What each command has to do, in the terms that the claims in session.stet use. None of this runs.
// It's kept apart from the code that obeys the commands, so that one slip can't change both.
part of session

// Whether the game began with this puzzle's ring, and Uncle has served as well as he can.
spec fn is_fair(puzzle: Puzzle, game: Game) -> Bool {
  game.start == puzzle.origin.ring()
    and recipe.is_well_seated(game.start)
    and if game.stage is :your_go(serving) { uncle.is_his_choice(game.ring, serving) }
}

// Whether `after` is one turn on from `before`, and is ready for your next move unless it's over.
spec fn is_played(before: Session, move: Move, after: Session) -> Bool {
  :your_go(serving) = before.game.stage else return false
  outcome = turn.play(before.game.ring, serving, move)
  after.puzzle == before.puzzle
    and after.past == before.past + [Snapshot { game: before.game, favorite: before.favorite }]
    and after.game.ring == outcome.ring
    and match after.game.stage {
      :your_go(_) => outcome.winner is none
      :over(winner, _) => outcome.winner == winner
      :uncles_go => false
    }
}

spec fn is_at_start(session: Session, origin: Origin) -> Bool {
  session.puzzle.origin == origin
    and session.game.ring == origin.ring()
    and session.game.moves == 0
    and session.game.stage is :your_go(_)
}

// Whether `after` is the ring that `next` should go to.
spec fn follows(before: Origin, after: Origin) -> Bool {
  match before {
    :numbered(level) => after is :numbered(next) and next.number() == level.number() + 1
    :dealt(deal) => after is :dealt(next)
      and next.moves == deal.moves
      and next.number == if deal.number == 100 { 1 } else { deal.number + 1 }
    :own(_) => false
  }
}

// Whether a command that was understood has to be obeyed. Any other is refused.
spec fn is_allowed(session: Session, asked: Command) -> Bool {
  stage = session.game.stage
  match asked {
    :nudge(bowl) => stage is :your_go(_) and stage.puris_in(bowl) > 0
    :swap(one, other) => stage is :your_go(_) and (one - other).abs() is 1 | 4
    :hint | :peek => stage is :your_go(_)
    :undo => session.game.moves > 0
    :next_ring => match session.puzzle.origin {
      :numbered(level) => level.number() < Level.all.size
      :dealt(_) => true
      :own(_) => false
    }
    :choose_ring(origin) => is_playable(origin)
    :invite(coming, going) => reason_to_refuse(session.game.start, coming, going) is none
    :again | :list_rings | :recipe | :board | :help | :quit => true
  }
}

// Whether `after` is what the command should make of `before`.
spec fn is_obeyed(before: Session, asked: Command, after: Session) -> Bool {
  // You leave by quitting, and in no other way.
  if after.has_left != (before.has_left or asked == :quit) { return false }

  match asked {
    :nudge(bowl) => {
      is_first = before.game.stage is :your_go(serving) and serving.first == bowl
      is_played(before, :nudge(if is_first { :first } else { :second }), after)
    }
    :swap(one, other) =>
      is_played(before, :swap(if (one + 1) % 5 == other { one } else { other }), after)
    :undo => before.past == after.past + [Snapshot { game: after.game, favorite: after.favorite }]
      and after.puzzle == before.puzzle
    :again => is_at_start(after, before.puzzle.origin)
    :next_ring =>
      is_at_start(after, after.puzzle.origin) and follows(before.puzzle.origin, after.puzzle.origin)
    :choose_ring(origin) => is_at_start(after, origin)
    :invite(coming, going) => after.puzzle.origin is :own(_)
      and is_at_start(after, after.puzzle.origin)
      and after.game.ring == with_stand_in(before.game.start, coming, going)
    :hint | :peek | :list_rings | :recipe | :board | :help | :quit =>
      after.puzzle == before.puzzle and after.game == before.game and after.past == before.past
  }
}
