=== Dealt ring: deal 5 26 ===
It can be won in 5 moves, whatever Uncle does.

Uncle drops both puris into bowl 1.
  "Extra spicy, Zoya. No crying this time."

                              [1] Zoya (chews 1)
                              wants 2 more (had 0)
                              mouth empty
                            .-----> \_o_o_/ ------.
[5] Meera (chews 2)         |                     v      [2] Chintu (chews 1)
wants 1 more (had 0)     \_____/     (o~o)     \_____/   wants 4 more (had 0)
mouth empty                 ^    ____/   \____    |      chewing for 1 #
                            |    | PANI PURI |    |
[4] Gita (chews 4)          |    |___________|    v      [3] Dadi (chews 5)
wants 1 more (had 0)     \_____/  (O)     (O)  \_____/   wants 1 more (had 0)
mouth empty                 ^                     |      mouth empty
                            '---------------------'
Puris: 2 served = 0 eaten by friends + 2 in bowls + 0 for Uncle

Move 1: nudge 1, or swap two neighbors, as in swap 1 2.

=== Your own ring ===
It can be won in 6 moves, whatever Uncle does.

Uncle drops a puri into bowl 1, and another into bowl 4.
  "Extra spicy, Zoya. No crying this time."

                              [1] Zoya (chews 1)
                              wants 2 more (had 0)
                              mouth empty
                            .-----> \__o__/ ------.
[5] Meera (chews 2)         |                     v      [2] Chintu (chews 1)
wants 1 more (had 0)     \_____/     (o~o)     \_____/   wants 4 more (had 0)
mouth empty                 ^    ____/   \____    |      chewing for 1 #
                            |    | PANI PURI |    |
[4] Farhan (chews 3)        |    |___________|    v      [3] Dadi (chews 5)
wants 1 more (had 0)     \__o__/  (O)     (O)  \_____/   wants 1 more (had 0)
mouth empty                 ^                     |      mouth empty
                            '---------------------'
Puris: 2 served = 0 eaten by friends + 2 in bowls + 0 for Uncle

Move 1: nudge 1, nudge 4, or swap two neighbors, as in swap 1 2.

Dadi and Farhan swap places.
  A turn's chewing goes by.
  Bowl 1: Zoya eats it.
  Bowl 4: Dadi eats it.

Uncle drops both puris into bowl 5.
  "More tamarind for Meera. You think I forget?"

                              [1] Zoya (chews 1)
                              wants 1 more (had 1)
                              chewing for 1 #
                            .-----> \_____/ ------.
[5] Meera (chews 2)         |                     v      [2] Chintu (chews 1)
wants 1 more (had 0)     \_o_o_/     (o~o)     \_____/   wants 4 more (had 0)
mouth empty                 ^    ____/   \____    |      mouth empty
                            |    | PANI PURI |    |
[4] Dadi (chews 5)          |    |___________|    v      [3] Farhan (chews 3)
FULL (had 1)             \_____/  (O)     (O)  \_____/   wants 1 more (had 0)
chewing for 5 #####         ^                     |      mouth empty
                            '---------------------'
Puris: 4 served = 2 eaten by friends + 2 in bowls + 0 for Uncle

Move 2: nudge 5, or swap two neighbors, as in swap 1 2.

You nudge a puri out of bowl 5.
  Bowl 5: Meera eats it.
  A turn's chewing goes by.
  Bowl 5: Meera waves it on, and Zoya eats it.

Uncle drops a puri into bowl 1, and another into bowl 5.
  "There is always a corner left, Zoya. Find it."

                              [1] Zoya (chews 1)
                              FULL (had 2)
                              chewing for 1 #
                            .-----> \__o__/ ------.
[5] Meera (chews 2)         |                     v      [2] Chintu (chews 1)
FULL (had 1)             \__o__/     (o~o)     \_____/   wants 4 more (had 0)
chewing for 1 #             ^    ____/   \____    |      mouth empty
                            |    | PANI PURI |    |
[4] Dadi (chews 5)          |    |___________|    v      [3] Farhan (chews 3)
FULL (had 1)             \_____/  (O)     (O)  \_____/   wants 1 more (had 0)
chewing for 4 ####          ^                     |      mouth empty
                            '---------------------'
Puris: 6 served = 4 eaten by friends + 2 in bowls + 0 for Uncle

Move 3: nudge 1, nudge 5, or swap two neighbors, as in swap 1 2.

Psst: he can force a slow win, but he may miss it. Play on, or try undo.

Farhan and Dadi swap places.
  A turn's chewing goes by.
  Bowl 1: Zoya eats it.
  Bowl 5: Meera eats it.

Uncle drops both puris into bowl 2.
  "Chintu, do you chew them at all, or only post them?"

                              [1] Zoya (chews 1)
                              FULL (had 3)
                              chewing for 1 #
                            .-----> \_____/ ------.
[5] Meera (chews 2)         |                     v      [2] Chintu (chews 1)
FULL (had 2)             \_____/     (o~o)     \_o_o_/   wants 4 more (had 0)
chewing for 2 ##            ^    ____/   \____    |      mouth empty
                            |    | PANI PURI |    |
[4] Farhan (chews 3)        |    |___________|    v      [3] Dadi (chews 5)
wants 1 more (had 0)     \_____/  (O)     (O)  \_____/   FULL (had 1)
mouth empty                 ^                     |      chewing for 3 ###
                            '---------------------'
Puris: 8 served = 6 eaten by friends + 2 in bowls + 0 for Uncle

Move 4: nudge 2, or swap two neighbors, as in swap 1 2.

Psst: swap 1 2. You can win in 8 moves, counting that one.

Zoya and Chintu swap places.
  A turn's chewing goes by.
  Bowl 2: Zoya eats it.
  Bowl 2: Zoya and Dadi wave it on, and Farhan eats it.

Uncle drops both puris into bowl 1.
  "Growing boy, Chintu. Growing in which direction, we'll see."

                              [1] Chintu (chews 1)
                              wants 4 more (had 0)
                              mouth empty
                            .-----> \_o_o_/ ------.
[5] Meera (chews 2)         |                     v      [2] Zoya (chews 1)
FULL (had 2)             \_____/     (o~o)     \_____/   FULL (had 4)
chewing for 1 #             ^    ____/   \____    |      chewing for 1 #
                            |    | PANI PURI |    |
[4] Farhan (chews 3)        |    |___________|    v      [3] Dadi (chews 5)
FULL (had 1)             \_____/  (O)     (O)  \_____/   FULL (had 1)
chewing for 3 ###           ^                     |      chewing for 2 ##
                            '---------------------'
Puris: 10 served = 8 eaten by friends + 2 in bowls + 0 for Uncle

Move 5: nudge 1, or swap two neighbors, as in swap 1 2.

Meera and Chintu swap places.
  A turn's chewing goes by.
  Bowl 1: Meera eats it.
  Bowl 1: Meera waves it on, and Zoya eats it.

Uncle drops a puri into bowl 3, and another into bowl 4.
  "There is always a corner left, Farhan. Find it."

                              [1] Meera (chews 2)
                              FULL (had 3)
                              chewing for 2 ##
                            .-----> \_____/ ------.
[5] Chintu (chews 1)        |                     v      [2] Zoya (chews 1)
wants 4 more (had 0)     \_____/     (o~o)     \_____/   FULL (had 5)
mouth empty                 ^    ____/   \____    |      chewing for 1 #
                            |    | PANI PURI |    |
[4] Farhan (chews 3)        |    |___________|    v      [3] Dadi (chews 5)
FULL (had 1)             \__o__/  (O)     (O)  \__o__/   FULL (had 1)
chewing for 2 ##            ^                     |      chewing for 1 #
                            '---------------------'
Puris: 12 served = 10 eaten by friends + 2 in bowls + 0 for Uncle

Move 6: nudge 3, nudge 4, or swap two neighbors, as in swap 1 2.

Meera and Zoya swap places.
  A turn's chewing goes by.
  Bowl 3: Dadi eats it.
  Bowl 4: Farhan waves it on, and Chintu eats it.

Uncle drops both puris into bowl 1.
  "Full, Zoya? Full is only a feeling."

                              [1] Zoya (chews 1)
                              FULL (had 5)
                              mouth empty
                            .-----> \_o_o_/ ------.
[5] Chintu (chews 1)        |                     v      [2] Meera (chews 2)
wants 3 more (had 1)     \_____/     (o~o)     \_____/   FULL (had 3)
chewing for 1 #             ^    ____/   \____    |      chewing for 1 #
                            |    | PANI PURI |    |
[4] Farhan (chews 3)        |    |___________|    v      [3] Dadi (chews 5)
FULL (had 1)             \_____/  (O)     (O)  \_____/   FULL (had 2)
chewing for 1 #             ^                     |      chewing for 5 #####
                            '---------------------'
Puris: 14 served = 12 eaten by friends + 2 in bowls + 0 for Uncle

Move 7: nudge 1, or swap two neighbors, as in swap 1 2.

Farhan and Chintu swap places.
  A turn's chewing goes by.
  Bowl 1: Zoya eats it.
  Bowl 1: Zoya waves it on, and Meera eats it.

Uncle drops a puri into bowl 1, and another into bowl 2.
  "Last one, Meera. The other last one didn't count."

                              [1] Zoya (chews 1)
                              FULL (had 6)
                              chewing for 1 #
                            .-----> \__o__/ ------.
[5] Farhan (chews 3)        |                     v      [2] Meera (chews 2)
FULL (had 1)             \_____/     (o~o)     \__o__/   FULL (had 4)
mouth empty                 ^    ____/   \____    |      chewing for 2 ##
                            |    | PANI PURI |    |
[4] Chintu (chews 1)        |    |___________|    v      [3] Dadi (chews 5)
wants 3 more (had 1)     \_____/  (O)     (O)  \_____/   FULL (had 2)
mouth empty                 ^                     |      chewing for 4 ####
                            '---------------------'
Puris: 16 served = 14 eaten by friends + 2 in bowls + 0 for Uncle

Move 8: nudge 1, nudge 2, or swap two neighbors, as in swap 1 2.

Chintu and Farhan swap places.
  A turn's chewing goes by.
  Bowl 1: Zoya eats it.
  Bowl 2: Meera and Dadi wave it on, and Farhan eats it.

Uncle drops both puris into bowl 4.
  "There is always a corner left, Farhan. Find it."

                              [1] Zoya (chews 1)
                              FULL (had 7)
                              chewing for 1 #
                            .-----> \_____/ ------.
[5] Chintu (chews 1)        |                     v      [2] Meera (chews 2)
wants 3 more (had 1)     \_____/     (o~o)     \_____/   FULL (had 4)
mouth empty                 ^    ____/   \____    |      chewing for 1 #
                            |    | PANI PURI |    |
[4] Farhan (chews 3)        |    |___________|    v      [3] Dadi (chews 5)
FULL (had 2)             \_o_o_/  (O)     (O)  \_____/   FULL (had 2)
chewing for 3 ###           ^                     |      chewing for 3 ###
                            '---------------------'
Puris: 18 served = 16 eaten by friends + 2 in bowls + 0 for Uncle

Move 9: nudge 4, or swap two neighbors, as in swap 1 2.

Zoya and Meera swap places.
  A turn's chewing goes by.
  Bowl 4: Farhan waves it on, and Chintu eats it.
  Bowl 4: Farhan and Chintu wave it on, and Meera eats it.

Uncle drops both puris into bowl 3.
  "Full, Dadi? Full is only a feeling."

                              [1] Meera (chews 2)
                              FULL (had 5)
                              chewing for 2 ##
                            .-----> \_____/ ------.
[5] Chintu (chews 1)        |                     v      [2] Zoya (chews 1)
wants 2 more (had 2)     \_____/     (o~o)     \_____/   FULL (had 7)
chewing for 1 #             ^    ____/   \____    |      mouth empty
                            |    | PANI PURI |    |
[4] Farhan (chews 3)        |    |___________|    v      [3] Dadi (chews 5)
FULL (had 2)             \_____/  (O)     (O)  \_o_o_/   FULL (had 2)
chewing for 2 ##            ^                     |      chewing for 2 ##
                            '---------------------'
Puris: 20 served = 18 eaten by friends + 2 in bowls + 0 for Uncle

Move 10: nudge 3, or swap two neighbors, as in swap 1 2.

Dadi and Farhan swap places.
  A turn's chewing goes by.
  Bowl 3: Farhan and Dadi wave it on, and Chintu eats it.
  Bowl 3: Farhan, Dadi, Chintu and Meera wave it on, and Zoya eats it.

Uncle drops both puris into bowl 4.
  "Why is everyone chewing? Why is everyone looking at me?"

                              [1] Meera (chews 2)
                              FULL (had 5)
                              chewing for 1 #
                            .-----> \_____/ ------.
[5] Chintu (chews 1)        |                     v      [2] Zoya (chews 1)
wants 1 more (had 3)     \_____/     (o~o)     \_____/   FULL (had 8)
chewing for 1 #             ^    ____/   \____    |      chewing for 1 #
                            |    | PANI PURI |    |
[4] Dadi (chews 5)          |    |___________|    v      [3] Farhan (chews 3)
FULL (had 2)             \_o_o_/  (O)     (O)  \_____/   FULL (had 2)
chewing for 1 #             ^                     |      chewing for 1 #
                            '---------------------'
Puris: 22 served = 20 eaten by friends + 2 in bowls + 0 for Uncle

Move 11: nudge 4, or swap two neighbors, as in swap 1 2.

You nudge a puri out of bowl 4.
  Bowl 4: Dadi > Chintu > Meera > Zoya > Farhan > UNCLE!

Uncle looks at the puri. He looks round for one empty mouth. Then he wipes
his hands, turns over a crate, and sits down. Crunch.
  "You arranged all this just to feed me? ...Arrange it again tomorrow."

                              [1] Meera (chews 2)
                              FULL (had 5)
                              chewing for 1 #
                            .-----> \_____/ ------.
[5] Chintu (chews 1)        |                     v      [2] Zoya (chews 1)
wants 1 more (had 3)     \_____/     (^O^)     \_____/   FULL (had 8)
chewing for 1 #             ^    ____/   \____    |      chewing for 1 #
                            |    | PANI PURI |    |
[4] Dadi (chews 5)          |    |___________|    v      [3] Farhan (chews 3)
FULL (had 2)             \__o__/  (O)     (O)  \_____/   FULL (had 2)
chewing for 1 #             ^                     |      chewing for 1 #
                            '---------------------'
Puris: 22 served = 20 eaten by friends + 1 in bowls + 1 for Uncle

YOU WIN, in 11 moves. Uncle has eaten!
Type recipe to share this ring, or again, or quit.
