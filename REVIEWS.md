# Reviews

## 2027-01-06, after `invite` (94aa466)
No bug found.

### What was tried
- Random visits to the built program, checked against a separately written model of the rules and
  the search: about 4,900 makes and deals, 70,000 moves, 15,000 invites and 15,000 hints, mixed with
  peek, undo, again and recipe, before and after the game's end. Every board, tally, story, par,
  hint and refusal agreed, and no line passed 80 columns. Uncle's choice of serving is proved, and
  wasn't modeled. The slowest reply took 0.7 s, and the most memory was 68 MB, with appetites of 7 to 9.
- Odd lines: mixed case, tabs, a carriage return, bytes that aren't text, huge and signed numbers,
  and invites with a number, the same name twice, or a word too many.
- Bad arguments, a folder as the input, a full disk as the output, and the game piped into itself.
- One game of 30,000 moves.

### For the owner to decide
1. **A well-typed invite is often refused, with advice that's meant for `make`.** This is deliberate,
   and NOTES.md has it as two open questions. By its count it's a third of the invites on the
   numbered and dealt rings. The ticket lists neither refusal, and `help` doesn't warn of them.
   - On ring 1, `invite zoya for farhan` prints `Appetites go from 1 to 9, and chewing from 0 to the
     friend's chews number.` The player typed no number. The trouble is the chewing that Farhan
     started with, which the board no longer shows once a move has been made.
   - On ring 2, `invite chintu for dadi` prints `Uncle can fill them all up first. Try bigger
     appetites.` An invite can't change an appetite.

### Seen, and not counted as bugs
- README.md says that a hint may say `he has you now`, and Uncle then lets you off. From the position
  in the test of that, every way of playing on was tried (1,835 positions). None wins for the player,
  so there the hint's advice to undo costs nothing.
- Memory grows with the square of one game's length. On ring 4, `n 2`, `s 2 3` and then `n 1` over
  and over never ends. It takes 3 MB at 1,000 moves, 100 MB at 10,000 and 890 MB at 30,000. Nobody
  who types their moves would get that far.

### What README.md calls proved
Two slips, made in a throwaway copy, left all 108 claims proved: a `hint` that asks about the ring as
it started, and a `deal` that takes its ring from the wrong hundred. The committed code has neither.
README.md now says that those two jobs are only tested.
