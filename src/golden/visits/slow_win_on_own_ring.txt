=== Your own ring ===
It can be won in 6 moves, whatever Uncle does.

Uncle drops a puri into bowl 1, and another into bowl 4.
  "Extra spicy, Zoya. No crying this time."

                              [1] Zoya (chews 1)
                              wants 2 more (had 0)
                              mouth empty
                            .-----> \__o__/ ------.
[5] Meera (chews 2)         |                     v      [2] Chintu (chews 1)
wants 1 more (had 0)     \_____/     (o~o)     \_____/   wants 4 more (had 0)
mouth empty                 ^    ____/   \____    |      chewing for 1 #
                            |    | PANI PURI |    |
[4] Farhan (chews 3)        |    |___________|    v      [3] Dadi (chews 5)
wants 1 more (had 0)     \__o__/  (O)     (O)  \_____/   wants 1 more (had 0)
mouth empty                 ^                     |      mouth empty
                            '---------------------'
Puris: 2 served = 0 eaten by friends + 2 in bowls + 0 for Uncle

Move 1: nudge 1, nudge 4, or swap two neighbors, as in swap 1 2.

Dadi and Farhan swap places.
  A turn's chewing goes by.
  Bowl 1: Zoya eats it.
  Bowl 4: Dadi eats it.

Uncle drops both puris into bowl 5.
  "More tamarind for Meera. You think I forget?"

                              [1] Zoya (chews 1)
                              wants 1 more (had 1)
                              chewing for 1 #
                            .-----> \_____/ ------.
[5] Meera (chews 2)         |                     v      [2] Chintu (chews 1)
wants 1 more (had 0)     \_o_o_/     (o~o)     \_____/   wants 4 more (had 0)
mouth empty                 ^    ____/   \____    |      mouth empty
                            |    | PANI PURI |    |
[4] Dadi (chews 5)          |    |___________|    v      [3] Farhan (chews 3)
FULL (had 1)             \_____/  (O)     (O)  \_____/   wants 1 more (had 0)
chewing for 5 #####         ^                     |      mouth empty
                            '---------------------'
Puris: 4 served = 2 eaten by friends + 2 in bowls + 0 for Uncle

Move 2: nudge 5, or swap two neighbors, as in swap 1 2.

You nudge a puri out of bowl 5.
  Bowl 5: Meera eats it.
  A turn's chewing goes by.
  Bowl 5: Meera waves it on, and Zoya eats it.

Uncle drops a puri into bowl 1, and another into bowl 5.
  "There is always a corner left, Zoya. Find it."

                              [1] Zoya (chews 1)
                              FULL (had 2)
                              chewing for 1 #
                            .-----> \__o__/ ------.
[5] Meera (chews 2)         |                     v      [2] Chintu (chews 1)
FULL (had 1)             \__o__/     (o~o)     \_____/   wants 4 more (had 0)
chewing for 1 #             ^    ____/   \____    |      mouth empty
                            |    | PANI PURI |    |
[4] Dadi (chews 5)          |    |___________|    v      [3] Farhan (chews 3)
FULL (had 1)             \_____/  (O)     (O)  \_____/   wants 1 more (had 0)
chewing for 4 ####          ^                     |      mouth empty
                            '---------------------'
Puris: 6 served = 4 eaten by friends + 2 in bowls + 0 for Uncle

Move 3: nudge 1, nudge 5, or swap two neighbors, as in swap 1 2.

Chintu and Farhan swap places.
  A turn's chewing goes by.
  Bowl 1: Zoya eats it.
  Bowl 5: Meera eats it.

Uncle drops both puris into bowl 2.
  "Farhan, finish the story later. Mouth is for puri."

                              [1] Zoya (chews 1)
                              FULL (had 3)
                              chewing for 1 #
                            .-----> \_____/ ------.
[5] Meera (chews 2)         |                     v      [2] Farhan (chews 3)
FULL (had 2)             \_____/     (o~o)     \_o_o_/   wants 1 more (had 0)
chewing for 2 ##            ^    ____/   \____    |      mouth empty
                            |    | PANI PURI |    |
[4] Dadi (chews 5)          |    |___________|    v      [3] Chintu (chews 1)
FULL (had 1)             \_____/  (O)     (O)  \_____/   wants 4 more (had 0)
chewing for 3 ###           ^                     |      mouth empty
                            '---------------------'
Puris: 8 served = 6 eaten by friends + 2 in bowls + 0 for Uncle

Move 4: nudge 2, or swap two neighbors, as in swap 1 2.

Psst: he has you now, whatever you do. Try undo, or again.

Uncle kindly looks the other way while you take that back.

                              [1] Zoya (chews 1)
                              FULL (had 2)
                              chewing for 1 #
                            .-----> \__o__/ ------.
[5] Meera (chews 2)         |                     v      [2] Chintu (chews 1)
FULL (had 1)             \__o__/     (o~o)     \_____/   wants 4 more (had 0)
chewing for 1 #             ^    ____/   \____    |      mouth empty
                            |    | PANI PURI |    |
[4] Dadi (chews 5)          |    |___________|    v      [3] Farhan (chews 3)
FULL (had 1)             \_____/  (O)     (O)  \_____/   wants 1 more (had 0)
chewing for 4 ####          ^                     |      mouth empty
                            '---------------------'
Puris: 6 served = 4 eaten by friends + 2 in bowls + 0 for Uncle

Move 3: nudge 1, nudge 5, or swap two neighbors, as in swap 1 2.

Psst: he can force a slow win, but he may miss it. Play on, or try undo.

You nudge a puri out of bowl 1.
  Bowl 1: Zoya waves it on, and Chintu eats it.
  A turn's chewing goes by.
  Bowl 5: Meera eats it.

Uncle drops both puris into bowl 2.
  "Shuffle, shuffle. All this exercise will only make them hungrier."

                              [1] Zoya (chews 1)
                              FULL (had 2)
                              mouth empty
                            .-----> \_____/ ------.
[5] Meera (chews 2)         |                     v      [2] Chintu (chews 1)
FULL (had 2)             \_____/     (o~o)     \_o_o_/   wants 3 more (had 1)
chewing for 2 ##            ^    ____/   \____    |      mouth empty
                            |    | PANI PURI |    |
[4] Dadi (chews 5)          |    |___________|    v      [3] Farhan (chews 3)
FULL (had 1)             \_____/  (O)     (O)  \_____/   wants 1 more (had 0)
chewing for 3 ###           ^                     |      mouth empty
                            '---------------------'
Puris: 8 served = 6 eaten by friends + 2 in bowls + 0 for Uncle

Move 4: nudge 2, or swap two neighbors, as in swap 1 2.

Psst: he has you now, whatever you do. Try undo, or again.
