=== Ring 3 of 5: First Rain ===
It can be won in 5 moves, whatever Uncle does.

Uncle drops both puris into bowl 2.
  "Chintu, my best customer. One day you will also pay."

                              [1] Gita (chews 4)
                              wants 1 more (had 0)
                              mouth empty
                            .-----> \_____/ ------.
[5] Farhan (chews 3)        |                     v      [2] Chintu (chews 1)
wants 1 more (had 0)     \_____/     (o~o)     \_o_o_/   wants 3 more (had 0)
mouth empty                 ^    ____/   \____    |      mouth empty
                            |    | PANI PURI |    |
[4] Dadi (chews 5)          |    |___________|    v      [3] Meera (chews 2)
wants 1 more (had 0)     \_____/  (O)     (O)  \_____/   wants 2 more (had 0)
mouth empty                 ^                     |      mouth empty
                            '---------------------'
Puris: 2 served = 0 eaten by friends + 2 in bowls + 0 for Uncle

Move 1: nudge 2, or swap two neighbors, as in swap 1 2.

Meera and Dadi swap places.
  A turn's chewing goes by.
  Bowl 2: Chintu eats it.
  Bowl 2: Chintu waves it on, and Dadi eats it.

Uncle drops both puris into bowl 1.
  "Yes, Doctor Gita, it's filtered water. Open wide."

                              [1] Gita (chews 4)
                              wants 1 more (had 0)
                              mouth empty
                            .-----> \_o_o_/ ------.
[5] Farhan (chews 3)        |                     v      [2] Chintu (chews 1)
wants 1 more (had 0)     \_____/     (o~o)     \_____/   wants 2 more (had 1)
mouth empty                 ^    ____/   \____    |      chewing for 1 #
                            |    | PANI PURI |    |
[4] Meera (chews 2)         |    |___________|    v      [3] Dadi (chews 5)
wants 2 more (had 0)     \_____/  (O)     (O)  \_____/   FULL (had 1)
mouth empty                 ^                     |      chewing for 5 #####
                            '---------------------'
Puris: 4 served = 2 eaten by friends + 2 in bowls + 0 for Uncle

Move 2: nudge 1, or swap two neighbors, as in swap 1 2.

Say the moves, 3 to 7, and the deal, 1 to 100, as in: deal 5 12

Say the moves, 3 to 7, and the deal, 1 to 100, as in: deal 5 12

Say the moves, 3 to 7, and the deal, 1 to 100, as in: deal 5 12

Say the moves, 3 to 7, and the deal, 1 to 100, as in: deal 5 12

Say the moves, 3 to 7, and the deal, 1 to 100, as in: deal 5 12

Say the moves, 3 to 7, and the deal, 1 to 100, as in: deal 5 12

Say the moves, 3 to 7, and the deal, 1 to 100, as in: deal 5 12

Uncle kindly looks the other way while you take that back.

                              [1] Gita (chews 4)
                              wants 1 more (had 0)
                              mouth empty
                            .-----> \_____/ ------.
[5] Farhan (chews 3)        |                     v      [2] Chintu (chews 1)
wants 1 more (had 0)     \_____/     (o~o)     \_o_o_/   wants 3 more (had 0)
mouth empty                 ^    ____/   \____    |      mouth empty
                            |    | PANI PURI |    |
[4] Dadi (chews 5)          |    |___________|    v      [3] Meera (chews 2)
wants 1 more (had 0)     \_____/  (O)     (O)  \_____/   wants 2 more (had 0)
mouth empty                 ^                     |      mouth empty
                            '---------------------'
Puris: 2 served = 0 eaten by friends + 2 in bowls + 0 for Uncle

Move 1: nudge 2, or swap two neighbors, as in swap 1 2.
