=== Dealt ring: deal 6 81 ===
It can be won in 6 moves, whatever Uncle does.

Uncle drops both puris into bowl 3.
  "Chintu, do you chew them at all, or only post them?"

                              [1] Dadi (chews 5)
                              wants 1 more (had 0)
                              mouth empty
                            .-----> \_____/ ------.
[5] Farhan (chews 3)        |                     v      [2] Meera (chews 2)
wants 1 more (had 0)     \_____/     (o~o)     \_____/   wants 2 more (had 0)
chewing for 2 ##            ^    ____/   \____    |      chewing for 1 #
                            |    | PANI PURI |    |
[4] Zoya (chews 1)          |    |___________|    v      [3] Chintu (chews 1)
wants 3 more (had 0)     \_____/  (O)     (O)  \_o_o_/   wants 2 more (had 0)
chewing for 1 #             ^                     |      mouth empty
                            '---------------------'
Puris: 2 served = 0 eaten by friends + 2 in bowls + 0 for Uncle

Move 1: nudge 3, or swap two neighbors, as in swap 1 2.

You nudge a puri out of bowl 3.
  Bowl 3: Chintu eats it.
  A turn's chewing goes by.
  Bowl 3: Chintu eats it.

Uncle drops a puri into bowl 3, and another into bowl 4.
  "Zoya, the bus can wait. The puri cannot, it goes soggy."

                              [1] Dadi (chews 5)
                              wants 1 more (had 0)
                              mouth empty
                            .-----> \_____/ ------.
[5] Farhan (chews 3)        |                     v      [2] Meera (chews 2)
wants 1 more (had 0)     \_____/     (o~o)     \_____/   wants 2 more (had 0)
chewing for 1 #             ^    ____/   \____    |      mouth empty
                            |    | PANI PURI |    |
[4] Zoya (chews 1)          |    |___________|    v      [3] Chintu (chews 1)
wants 3 more (had 0)     \__o__/  (O)     (O)  \__o__/   FULL (had 2)
mouth empty                 ^                     |      chewing for 1 #
                            '---------------------'
Puris: 4 served = 2 eaten by friends + 2 in bowls + 0 for Uncle

Move 2: nudge 3, nudge 4, or swap two neighbors, as in swap 1 2.

Psst: he can force a slow win, but he may miss it. Play on, or try undo.

Uncle kindly looks the other way while you take that back.

                              [1] Dadi (chews 5)
                              wants 1 more (had 0)
                              mouth empty
                            .-----> \_____/ ------.
[5] Farhan (chews 3)        |                     v      [2] Meera (chews 2)
wants 1 more (had 0)     \_____/     (o~o)     \_____/   wants 2 more (had 0)
chewing for 2 ##            ^    ____/   \____    |      chewing for 1 #
                            |    | PANI PURI |    |
[4] Zoya (chews 1)          |    |___________|    v      [3] Chintu (chews 1)
wants 3 more (had 0)     \_____/  (O)     (O)  \_o_o_/   wants 2 more (had 0)
chewing for 1 #             ^                     |      mouth empty
                            '---------------------'
Puris: 2 served = 0 eaten by friends + 2 in bowls + 0 for Uncle

Move 1: nudge 3, or swap two neighbors, as in swap 1 2.

Chintu and Zoya swap places.
  A turn's chewing goes by.
  Bowl 3: Zoya eats it.
  Bowl 3: Zoya waves it on, and Chintu eats it.

Uncle drops both puris into bowl 1.
  "Yes, Dadi, my father's were better. Have one and make sure."

                              [1] Dadi (chews 5)
                              wants 1 more (had 0)
                              mouth empty
                            .-----> \_o_o_/ ------.
[5] Farhan (chews 3)        |                     v      [2] Meera (chews 2)
wants 1 more (had 0)     \_____/     (o~o)     \_____/   wants 2 more (had 0)
chewing for 1 #             ^    ____/   \____    |      mouth empty
                            |    | PANI PURI |    |
[4] Chintu (chews 1)        |    |___________|    v      [3] Zoya (chews 1)
wants 1 more (had 1)     \_____/  (O)     (O)  \_____/   wants 2 more (had 1)
chewing for 1 #             ^                     |      chewing for 1 #
                            '---------------------'
Puris: 4 served = 2 eaten by friends + 2 in bowls + 0 for Uncle

Move 2: nudge 1, or swap two neighbors, as in swap 1 2.

Psst: he can force a slow win, but he may miss it. Play on, or try undo.

Uncle kindly looks the other way while you take that back.

                              [1] Dadi (chews 5)
                              wants 1 more (had 0)
                              mouth empty
                            .-----> \_____/ ------.
[5] Farhan (chews 3)        |                     v      [2] Meera (chews 2)
wants 1 more (had 0)     \_____/     (o~o)     \_____/   wants 2 more (had 0)
chewing for 2 ##            ^    ____/   \____    |      chewing for 1 #
                            |    | PANI PURI |    |
[4] Zoya (chews 1)          |    |___________|    v      [3] Chintu (chews 1)
wants 3 more (had 0)     \_____/  (O)     (O)  \_o_o_/   wants 2 more (had 0)
chewing for 1 #             ^                     |      mouth empty
                            '---------------------'
Puris: 2 served = 0 eaten by friends + 2 in bowls + 0 for Uncle

Move 1: nudge 3, or swap two neighbors, as in swap 1 2.

Dadi and Meera swap places.
  A turn's chewing goes by.
  Bowl 3: Chintu eats it.
  Bowl 3: Chintu waves it on, and Zoya eats it.

Uncle drops both puris into bowl 4.
  "Zoya, the bus can wait. The puri cannot, it goes soggy."

                              [1] Meera (chews 2)
                              wants 2 more (had 0)
                              mouth empty
                            .-----> \_____/ ------.
[5] Farhan (chews 3)        |                     v      [2] Dadi (chews 5)
wants 1 more (had 0)     \_____/     (o~o)     \_____/   wants 1 more (had 0)
chewing for 1 #             ^    ____/   \____    |      mouth empty
                            |    | PANI PURI |    |
[4] Zoya (chews 1)          |    |___________|    v      [3] Chintu (chews 1)
wants 2 more (had 1)     \_o_o_/  (O)     (O)  \_____/   wants 1 more (had 1)
chewing for 1 #             ^                     |      chewing for 1 #
                            '---------------------'
Puris: 4 served = 2 eaten by friends + 2 in bowls + 0 for Uncle

Move 2: nudge 4, or swap two neighbors, as in swap 1 2.

Psst: he has you now, whatever you do. Try undo, or again.

Uncle kindly looks the other way while you take that back.

                              [1] Dadi (chews 5)
                              wants 1 more (had 0)
                              mouth empty
                            .-----> \_____/ ------.
[5] Farhan (chews 3)        |                     v      [2] Meera (chews 2)
wants 1 more (had 0)     \_____/     (o~o)     \_____/   wants 2 more (had 0)
chewing for 2 ##            ^    ____/   \____    |      chewing for 1 #
                            |    | PANI PURI |    |
[4] Zoya (chews 1)          |    |___________|    v      [3] Chintu (chews 1)
wants 3 more (had 0)     \_____/  (O)     (O)  \_o_o_/   wants 2 more (had 0)
chewing for 1 #             ^                     |      mouth empty
                            '---------------------'
Puris: 2 served = 0 eaten by friends + 2 in bowls + 0 for Uncle

Move 1: nudge 3, or swap two neighbors, as in swap 1 2.

Psst: swap 4 5. You can win in 6 moves, counting that one.
