# Notes

## Open questions
None.

## Rules that must always hold
1. A puri passes a friend exactly when that friend is chewing.
2. Every puri that Uncle has served is in a bowl, in a friend or in Uncle.
3. I win exactly when a puri gets all the way round, and Uncle wins exactly when everyone is full
   first.
4. Uncle serves two puris for each move of mine, and a mistyped line never costs me a move.
5. Every ring that starts can be won in the moves that it announces, whatever Uncle does, and in no
   fewer.
6. Nothing is hidden: the board shows all that decides the game, and there's no luck in it.
7. Uncle really looks ahead: he never misses a win, or a way out, that's within his sight.
8. A deal is the same ring in every visit, whatever came before, and a ring's recipe always gives
   that ring back, with the same servings.
9. A refused `make`, `deal` or `invite` leaves my game, and what I can undo, untouched.
10. Every reply comes within five seconds, and memory doesn't pile up from ring to ring.
11. An invite changes just that one friend. The other four start as they did before.
12. Once a hint says that he has me, he really does: unless I undo or start over, he wins, however I
    play on.
13. A refused `invite` gives the true reason, with the right names and numbers.
14. A game's memory grows no faster than its number of moves.

## Other rules that a player would notice
- A full friend with an empty mouth still eats, chews and stays full.
- A nudge never skips an empty mouth.
- Uncle wins as soon as the last friend is full, even if the other puri would then have gone round.
  That one stays in its bowl.
- A game can go on forever. Nothing ends it when a position repeats.
- Uncle looks only seven turns ahead, so he sometimes loses sooner than he had to.
- After a swap, the puri in the lower-numbered bowl sets off first.
- You can't skip a move, and there's no limit on the number of moves.
- Among equally good servings, Uncle picks the one that leaves you the fewest quick wins: different
  moves that win as soon as you can. Two puris in one bowl make one nudge. Then he picks the one that
  fills people up the most, added up over a nudge of each puri and the five swaps, and then the one
  with the lowest bowls. The same moves always get the same servings and words.
- Uncle crows over a foiled plan once, when he first sees that he can force a win, and never while
  you can still force one. A hint looks further than he does, so it may know before him.
- A hint's warning of a slow win goes by the win's length alone, on every kind of ring. So it says
  that he may miss it even where, as it turns out, he never does.
- Commands and names can be in any case. A name can be cut down to its first letter, and so can
  nudge, swap, peek, hint, undo, board and quit. An empty line shows the board again.
- Restart means again, exit means quit, rules and ? mean help, and ring alone means rings.
- Undo works after the game has ended, and goes back as far as the start of the ring.
- `make` is refused for the first of these that applies: it isn't five well-formed words for five
  different friends; an appetite isn't 1 to 9, or a chewing isn't 0 to the friend's chews number;
  Uncle can force a win within seven turns; you can't force one within seven moves.
- A number in `make` that's negative or very long is out of range, and not a badly formed word. A
  sign or leading zeros are allowed, as they are in `nudge +1` and `ring 02`.
- `invite gita for raju` starts the current ring over as your own, at any point. Gita has the place,
  appetite and chewing that Raju started with, and her own chews number. The names can be cut short,
  but `invite` and `for` can't, and a place's number isn't a name.
- `invite` is refused for the first of these that applies: it isn't `invite`, a name, `for` and a
  name; the one who's coming is in the ring; the one who's going isn't; the one who's going started
  with more turns to chew than the newcomer's chews number; Uncle can force a win within seven turns;
  you can't force one within seven moves. The refusals for chewing and for Uncle's win name both
  friends as the board does, however they were typed, and suggest another invite.
- `deal 5` means `deal 5 1`. No two of the 500 deals are alike, even turned round the cart, and none
  is a numbered ring. `make` accepts each, and each hundred uses all seven friends. Each has a trap:
  a first move after which Uncle has won, or a hint says that he has you.
- `recipe` gives the ring as it started, with whole names in lower case, and no chewing of 0.
- `next` goes to the following deal of the same length, and from 100 to 1. It's refused on your own
  ring, as on ring 5. A ring from `make` or `invite` is your own even if it's the same as a numbered
  or a dealt one.
- On your own or a dealt ring Uncle talks as on ring 1, but has other words for sitting down.
- Arguments that begin with `make` or `deal` are that command and nothing else, so
  `uncle deal --help` is a refused deal. No other command can be the arguments, not even `invite`.
- A `make` or `deal` in the arguments that's refused prints only its message, on standard error.
- A line can be of any length.
- Every ring is open from the start, and nothing is saved between runs.
- Quitting or ending the input exits with 0, unreadable input with 1, and a bad argument with 2.
  If output couldn't be written, the game goes on, and then exits with 101 and says so.
