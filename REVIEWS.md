# Reviews

## 2027-01-06, after `invite` (94aa466)
No bug found.

### What was tried
- Random visits to the built program, checked against a separately written model of the rules and
  the search: about 4,900 makes and deals, 70,000 moves, 15,000 invites and 15,000 hints, mixed with
  peek, undo, again and recipe, before and after the game's end. Every board, tally, story, par,
  hint and refusal agreed, and no line passed 80 columns. Uncle's choice of serving is proved, and
  wasn't modeled. The slowest reply took 0.7 s, and the most memory was 68 MB, with appetites of 7 to 9.
- Odd lines: mixed case, tabs, a carriage return, bytes that aren't text, huge and signed numbers,
  and invites with a number, the same name twice, or a word too many.
- Bad arguments, a folder as the input, a full disk as the output, and the game piped into itself.
- One game of 30,000 moves.

### For the owner to decide
1. **A well-typed invite is often refused, with advice that's meant for `make`.** This is deliberate,
   and NOTES.md has it as two open questions. By its count it's a third of the invites on the
   numbered and dealt rings. The ticket lists neither refusal, and `help` doesn't warn of them.
   - On ring 1, `invite zoya for farhan` prints `Appetites go from 1 to 9, and chewing from 0 to the
     friend's chews number.` The player typed no number. The trouble is the chewing that Farhan
     started with, which the board no longer shows once a move has been made.
   - On ring 2, `invite chintu for dadi` prints `Uncle can fill them all up first. Try bigger
     appetites.` An invite can't change an appetite.

### Seen, and not counted as bugs
- README.md says that a hint may say `he has you now`, and Uncle then lets you off. From the position
  in the test of that, every way of playing on was tried (1,835 positions). None wins for the player,
  so there the hint's advice to undo costs nothing.
- Memory grows with the square of one game's length. On ring 4, `n 2`, `s 2 3` and then `n 1` over
  and over never ends. It takes 3 MB at 1,000 moves, 100 MB at 10,000 and 890 MB at 30,000. Nobody
  who types their moves would get that far.

### What README.md calls proved
Two slips, made in a throwaway copy, left all 108 claims proved: a `hint` that asks about the ring as
it started, and a `deal` that takes its ring from the wrong hundred. The committed code has neither.
README.md now says that those two jobs are only tested.

## 2027-01-06, a second look (fe8d38c)
No bug found. This review looked where the one above didn't.

### What was tried
- Uncle's choice of serving, and his mood, against a separately written model: 15,000 servings of the
  built program on 1,200 rings, with undo mixed in. All agreed, and he only coaxed friends whose bowls
  he had just filled.
- In that model, every game that can be played on the 5 numbered and 500 dealt rings (3.7 million
  positions). A hint always has an answer there, and is never wrong that he has you.
- The same on 2,200 invited rings and 380 random ones, up to 30,000 positions each, which cut 560 of
  them short. See below for what that found.
- `next` through all 500 deals, and from 100 to 1. Each is the ring in the list, and takes the moves
  that its name says. No two are alike, even if friends with the same chews number count as one.
- A real terminal, with Ctrl-C, Ctrl-D, an arrow key, and stopping and resuming. Also a pipe that
  gives half a line at a time, a `make` of a million words, and a number of five million digits.
- A search for slow replies, over 390 `make` lines in three visits. Memory stayed under 90 MB, and
  twenty games of 5,000 moves took about as much as one.

### For the owner to decide
1. **You can go on to win after a hint says `he has you now, whatever you do`.** It isn't a bug, since
   the ticket settles that a hint speaks of Uncle's best play. But the review above found that this
   cost the player nothing in the one position that it tried, and elsewhere it can cost a win.
   - Type `deal 5 26`, `invite farhan for gita`, `swap 3 4`, `nudge 5` and `hint`. It prints `Psst: he
     has you now, whatever you do. Try undo, or again.`
   - Type `swap 3 4` and `hint`. It now prints `Psst: swap 1 2. You can win in 8 moves, counting that
     one.` Then `s 1 2`, `s 5 1`, `s 1 2`, `s 4 5`, `s 4 5`, `s 1 2`, `s 3 4` and `n 4` print `YOU WIN,
     in 11 moves.`
   - It's rare. Of the 2,591 invited and random rings, he can let you off on 52, and you can then win
     on 5. Each of those five wins was replayed on the built program.

### Seen, and not counted as bugs
- README.md says that the slowest hint that was found takes under a second. The last hint of
  `make c:9:1 z:9 m:9:2 r:7:2 d:9:3`, `n 1`, `hint`, `s 1 2`, `hint` took 1.2 to 1.4 s here, and 2 s on
  a busy machine. That's well within the five seconds that are promised.
