# Notes

## Rules that must always hold
1. A puri passes a friend exactly when that friend is chewing.
2. Every puri that Uncle has served is in a bowl, in a friend or in Uncle.
3. You win exactly when a puri gets all the way round, and Uncle wins exactly when everyone is full
   first.
4. Uncle serves two puris for each move of yours.
5. A line that's mistyped or refused leaves your game, and what you can undo, untouched, so it never
   costs a move. A refused `invite` gives the true reason, with the right names and numbers.
6. Every ring that starts can be won in the moves that it announces, whatever Uncle does, and in no
   fewer.
7. Nothing is hidden: the board shows all that decides the game, and there's no luck in it.
8. Uncle really looks ahead: he never misses a win, or a way out, that's within his sight.
9. Once a hint says that he has you, he really does: unless you undo or start over, he wins, however
   you play on.
10. A deal is the same ring in every visit, whatever came before, and a ring's recipe always gives
    that ring back, with the same servings.
11. An invite changes just that one friend. The other four start as they did before.
12. Every reply comes within five seconds.
13. Memory grows no faster than a game's number of moves, and doesn't pile up from ring to ring.

## Other rules that a player would notice

### Playing
- A full friend with an empty mouth still eats, chews and stays full.
- After a swap, the puri in the lower-numbered bowl sets off first.
- Uncle wins as soon as the last friend is full, even if the other puri would then have gone round.
  That one stays in its bowl.
- You can't skip a move. A game can go on forever, even if a position repeats.
- Undo works after the game has ended, and goes back as far as the start of the ring.

### Uncle and the hints
- Among equally good servings, Uncle picks the one that leaves you the fewest quick wins: different
  moves that win as soon as you can. Two puris in one bowl make one nudge. Then he picks the one that
  fills people up the most, added up over a nudge of each puri and the five swaps, and then the one
  with the lowest bowls. The same moves always get the same servings and words.
- Uncle crows over a foiled plan once, when he first sees that he can force a win, and never while
  you can still force one.
- On your own or a dealt ring Uncle talks as on ring 1, but has other words for sitting down.
- A hint's warning of a slow win goes by the win's length alone, on every kind of ring. So it says
  that he may miss it even where, as it turns out, he never does.

### Rings
- Every ring is open from the start, and nothing is saved between runs.
- `next` goes to the following deal of the same length, and from 100 to 1. It's refused on your own
  ring, as on ring 5. A ring from `make` or `invite` is your own even if it's the same as a numbered
  or a dealt one.
- `deal 5` means `deal 5 1`. No two of the 500 deals are alike, even turned round the cart, and none
  is a numbered ring. `make` accepts each, and each hundred uses all seven friends. Each has a trap:
  a first move after which Uncle has won, or a hint says that he has you.
- `make` is refused for the first of these that applies: it isn't five well-formed words for five
  different friends; an appetite isn't 1 to 9, or a chewing isn't 0 to the friend's chews number;
  Uncle can force a win within seven turns; you can't force one within seven moves.
- `invite` works at any point in a game. It's refused for the first of these that applies: it isn't
  `invite`, a name, `for` and a name; the one who's coming is in the ring; the one who's going isn't;
  the one who's going started with more turns to chew than the newcomer's chews number; Uncle can
  force a win within seven turns; you can't force one within seven moves. The refusals for chewing
  and for Uncle's win name both friends as the board does, however they were typed, and suggest
  another invite.
- `recipe` gives the ring as it started, with whole names in lower case, and no chewing of 0.

### Typing
- Commands and names can be in any case, and a line can be of any length. A name can be cut down as
  far as its first letter. Of the commands, only nudge, swap, peek, hint, undo, board and quit can be
  typed as one letter. In an invite, `for` can't be cut short, and a place's number isn't a name.
- Restart means again, exit means quit, rules and ? mean help, ring alone means rings, and an empty
  line means board.
- A number may have a sign or leading zeros, as in `nudge +1` and `ring 02`. One in `make` that's
  negative or very long is out of range, and not a badly formed word.

### Arguments and exit codes
- Arguments that begin with `make` or `deal` are that command and nothing else, so
  `uncle deal --help` is a refused deal. One that's refused prints only its message, on standard
  error. No other command can be the arguments, not even `invite`.
- Quitting or ending the input exits with 0, unreadable input with 1, and a bad argument with 2.
  If output couldn't be written, the game goes on, and then exits with 101 and says so.
