# Notes

## Open questions
The brief leaves these open. Each has the answer that the program gives today.
- **Does a full friend still eat?** Yes. The brief says that a puri passes only those who are
  chewing, so a full friend with an empty mouth eats it, chews it and stays full.
- **What is a nudge?** It sends one of the two puris on its way at once, before the turn's chewing
  is done. It never skips an empty mouth, since that would break the first rule below.
- **Do bowls move in a swap?** No. They stand on the cart, so a swap changes who gets what's in them.
- **Who wins if one puri fills the last friend, and the other would then go round?** Uncle, since
  everyone was full first. The other puri stays in its bowl.
- **Can a game go on forever?** Yes, if you keep passing up a sure win. Some positions repeat, and
  nothing ends the game for that. The alternative is to give it to Uncle when one does.
- **Should Uncle play perfectly?** He looks seven turns ahead, and a few wins on rings 1 and 4 take
  eight or nine. So he sometimes loses a move sooner than he had to. The alternative is ten
  turns, which settle every game but would change some of his servings.

## Rules that must always hold
1. A puri passes a friend exactly when that friend is chewing.
2. Every puri that Uncle has served is in a bowl, in a friend or in Uncle.
3. I win exactly when a puri gets all the way round, and Uncle wins exactly when everyone is full
   first.
4. Uncle serves two puris for each move of mine, and a mistyped line never costs me a move.
5. Every starting ring can be won, whatever Uncle does.
6. Nothing is hidden: the board shows all that decides the game, and there's no luck in it.
7. Uncle really looks ahead: he never misses a win, or a way out, that's within his sight.

## Other rules that a player would notice
- After a swap, the puri in the lower-numbered bowl sets off first.
- You can't skip a move, and there's no limit on the number of moves.
- Among equally good servings, Uncle picks the one that leaves you the fewest quick wins: different
  moves that win as soon as you can. Two puris in one bowl make one nudge. Then he picks the one that
  fills people up the most, added up over a nudge of each puri and the five swaps, and then the one
  with the lowest bowls. The same moves always get the same servings and words.
- Uncle crows over a foiled plan once, when he first sees that he can force a win, and never while
  you can still force one. A hint looks further than he does, so it may know before him.
- Commands and names can be in any case. A name can be cut down to its first letter, and so can
  nudge, swap, peek, hint, undo, board and quit. An empty line shows the board again.
- Restart means again, exit means quit, rules and ? mean help, and ring alone means rings.
- Undo works after the game has ended, and goes back as far as the start of the ring.
- Every ring is open from the start, and nothing is saved between runs.
- Quitting or ending the input exits with 0, unreadable input with 1, and a bad argument with 2.
  If output couldn't be written, the game goes on, and then exits with 101 and says so.
