=== Ring 5 of 5: Closing Time ===
It can be won in 7 moves, whatever Uncle does.

Uncle drops both puris into bowl 4.
  "More tamarind for Meera. You think I forget?"

                              [1] Zoya (chews 1)
                              wants 2 more (had 0)
                              mouth empty
                            .-----> \_____/ ------.
[5] Chintu (chews 1)        |                     v      [2] Dadi (chews 5)
wants 4 more (had 0)     \_____/     (o~o)     \_____/   wants 1 more (had 0)
mouth empty                 ^    ____/   \____    |      mouth empty
                            |    | PANI PURI |    |
[4] Meera (chews 2)         |    |___________|    v      [3] Farhan (chews 3)
wants 1 more (had 0)     \_o_o_/  (O)     (O)  \_____/   wants 1 more (had 0)
mouth empty                 ^                     |      mouth empty
                            '---------------------'
Puris: 2 served = 0 eaten by friends + 2 in bowls + 0 for Uncle

Move 1: nudge 4, or swap two neighbors, as in swap 1 2.

Chintu and Zoya swap places.
  A turn's chewing goes by.
  Bowl 4: Meera eats it.
  Bowl 4: Meera waves it on, and Zoya eats it.

Uncle drops both puris into bowl 1.
  "Chintu, my best customer. One day you will also pay."

                              [1] Chintu (chews 1)
                              wants 4 more (had 0)
                              mouth empty
                            .-----> \_o_o_/ ------.
[5] Zoya (chews 1)          |                     v      [2] Dadi (chews 5)
wants 1 more (had 1)     \_____/     (o~o)     \_____/   wants 1 more (had 0)
chewing for 1 #             ^    ____/   \____    |      mouth empty
                            |    | PANI PURI |    |
[4] Meera (chews 2)         |    |___________|    v      [3] Farhan (chews 3)
FULL (had 1)             \_____/  (O)     (O)  \_____/   wants 1 more (had 0)
chewing for 2 ##            ^                     |      mouth empty
                            '---------------------'
Puris: 4 served = 2 eaten by friends + 2 in bowls + 0 for Uncle

Move 2: nudge 1, or swap two neighbors, as in swap 1 2.

Zoya and Chintu swap places.
  A turn's chewing goes by.
  Bowl 1: Zoya eats it.
  Bowl 1: Zoya waves it on, and Dadi eats it.

Uncle drops both puris into bowl 5.
  "Chintu, do you chew them at all, or only post them?"

                              [1] Zoya (chews 1)
                              FULL (had 2)
                              chewing for 1 #
                            .-----> \_____/ ------.
[5] Chintu (chews 1)        |                     v      [2] Dadi (chews 5)
wants 4 more (had 0)     \_o_o_/     (o~o)     \_____/   FULL (had 1)
mouth empty                 ^    ____/   \____    |      chewing for 5 #####
                            |    | PANI PURI |    |
[4] Meera (chews 2)         |    |___________|    v      [3] Farhan (chews 3)
FULL (had 1)             \_____/  (O)     (O)  \_____/   wants 1 more (had 0)
chewing for 1 #             ^                     |      mouth empty
                            '---------------------'
Puris: 6 served = 4 eaten by friends + 2 in bowls + 0 for Uncle

Move 3: nudge 5, or swap two neighbors, as in swap 1 2.

Farhan and Meera swap places.
  A turn's chewing goes by.
  Bowl 5: Chintu eats it.
  Bowl 5: Chintu waves it on, and Zoya eats it.

Uncle drops both puris into bowl 4.
  "No onion, Farhan. I know who you're meeting after."

                              [1] Zoya (chews 1)
                              FULL (had 3)
                              chewing for 1 #
                            .-----> \_____/ ------.
[5] Chintu (chews 1)        |                     v      [2] Dadi (chews 5)
wants 3 more (had 1)     \_____/     (o~o)     \_____/   FULL (had 1)
chewing for 1 #             ^    ____/   \____    |      chewing for 4 ####
                            |    | PANI PURI |    |
[4] Farhan (chews 3)        |    |___________|    v      [3] Meera (chews 2)
wants 1 more (had 0)     \_o_o_/  (O)     (O)  \_____/   FULL (had 1)
mouth empty                 ^                     |      mouth empty
                            '---------------------'
Puris: 8 served = 6 eaten by friends + 2 in bowls + 0 for Uncle

Move 4: nudge 4, or swap two neighbors, as in swap 1 2.

Chintu and Zoya swap places.
  A turn's chewing goes by.
  Bowl 4: Farhan eats it.
  Bowl 4: Farhan waves it on, and Zoya eats it.

Uncle drops a puri into bowl 1, and another into bowl 4.
  "Chintu, my best customer. One day you will also pay."

                              [1] Chintu (chews 1)
                              wants 3 more (had 1)
                              mouth empty
                            .-----> \__o__/ ------.
[5] Zoya (chews 1)          |                     v      [2] Dadi (chews 5)
FULL (had 4)             \_____/     (o~o)     \_____/   FULL (had 1)
chewing for 1 #             ^    ____/   \____    |      chewing for 3 ###
                            |    | PANI PURI |    |
[4] Farhan (chews 3)        |    |___________|    v      [3] Meera (chews 2)
FULL (had 1)             \__o__/  (O)     (O)  \_____/   FULL (had 1)
chewing for 3 ###           ^                     |      mouth empty
                            '---------------------'
Puris: 10 served = 8 eaten by friends + 2 in bowls + 0 for Uncle

Move 5: nudge 1, nudge 4, or swap two neighbors, as in swap 1 2.

Meera and Farhan swap places.
  A turn's chewing goes by.
  Bowl 1: Chintu eats it.
  Bowl 4: Meera eats it.

Uncle drops both puris into bowl 1.
  "Chintu, do you chew them at all, or only post them?"

                              [1] Chintu (chews 1)
                              wants 2 more (had 2)
                              chewing for 1 #
                            .-----> \_o_o_/ ------.
[5] Zoya (chews 1)          |                     v      [2] Dadi (chews 5)
FULL (had 4)             \_____/     (o~o)     \_____/   FULL (had 1)
mouth empty                 ^    ____/   \____    |      chewing for 2 ##
                            |    | PANI PURI |    |
[4] Meera (chews 2)         |    |___________|    v      [3] Farhan (chews 3)
FULL (had 2)             \_____/  (O)     (O)  \_____/   FULL (had 1)
chewing for 2 ##            ^                     |      chewing for 2 ##
                            '---------------------'
Puris: 12 served = 10 eaten by friends + 2 in bowls + 0 for Uncle

Move 6: nudge 1, or swap two neighbors, as in swap 1 2.

Chintu and Dadi swap places.
  A turn's chewing goes by.
  Bowl 1: Dadi waves it on, and Chintu eats it.
  Bowl 1: Dadi, Chintu, Farhan and Meera wave it on, and Zoya eats it.

Uncle drops both puris into bowl 1.
  "Why is everyone chewing? Why is everyone looking at me?"

                              [1] Dadi (chews 5)
                              FULL (had 1)
                              chewing for 1 #
                            .-----> \_o_o_/ ------.
[5] Zoya (chews 1)          |                     v      [2] Chintu (chews 1)
FULL (had 5)             \_____/     (o~o)     \_____/   wants 1 more (had 3)
chewing for 1 #             ^    ____/   \____    |      chewing for 1 #
                            |    | PANI PURI |    |
[4] Meera (chews 2)         |    |___________|    v      [3] Farhan (chews 3)
FULL (had 2)             \_____/  (O)     (O)  \_____/   FULL (had 1)
chewing for 1 #             ^                     |      chewing for 1 #
                            '---------------------'
Puris: 14 served = 12 eaten by friends + 2 in bowls + 0 for Uncle

Move 7: nudge 1, or swap two neighbors, as in swap 1 2.

You nudge a puri out of bowl 1.
  Bowl 1: Dadi > Chintu > Farhan > Meera > Zoya > UNCLE!

Uncle looks at the puri. He looks round for one empty mouth. Then he wipes
his hands, turns over a crate, and sits down. Crunch.
  "Thirty years I thought the best place was behind the cart. Here, beta, take
  the ladle. Thumb in the top, gently. ...Make me one more."

                              [1] Dadi (chews 5)
                              FULL (had 1)
                              chewing for 1 #
                            .-----> \__o__/ ------.
[5] Zoya (chews 1)          |                     v      [2] Chintu (chews 1)
FULL (had 5)             \_____/     (^O^)     \_____/   wants 1 more (had 3)
chewing for 1 #             ^    ____/   \____    |      chewing for 1 #
                            |    | PANI PURI |    |
[4] Meera (chews 2)         |    |___________|    v      [3] Farhan (chews 3)
FULL (had 2)             \_____/  (O)     (O)  \_____/   FULL (had 1)
chewing for 1 #             ^                     |      chewing for 1 #
                            '---------------------'
Puris: 14 served = 12 eaten by friends + 1 in bowls + 1 for Uncle

YOU WIN, in 7 moves. Uncle has eaten!
That was the last ring. Type rings to pick another, or quit.

There's no such ring. Type rings to see them all.

  ring 1  After School       can be won in 3 moves
  ring 2  The Office Crowd   can be won in 4 moves
  ring 3  First Rain         can be won in 5 moves
  ring 4  The Wedding Party  can be won in 6 moves
  ring 5  Closing Time       can be won in 7 moves
For more, deal 5 12 starts the 12th of 100 rings that take 5 moves (3 to 7),
make seats friends of your choice, and recipe shares a ring. See help.

Uncle kindly looks the other way while you take that back.

                              [1] Dadi (chews 5)
                              FULL (had 1)
                              chewing for 1 #
                            .-----> \_o_o_/ ------.
[5] Zoya (chews 1)          |                     v      [2] Chintu (chews 1)
FULL (had 5)             \_____/     (o~o)     \_____/   wants 1 more (had 3)
chewing for 1 #             ^    ____/   \____    |      chewing for 1 #
                            |    | PANI PURI |    |
[4] Meera (chews 2)         |    |___________|    v      [3] Farhan (chews 3)
FULL (had 2)             \_____/  (O)     (O)  \_____/   FULL (had 1)
chewing for 1 #             ^                     |      chewing for 1 #
                            '---------------------'
Puris: 14 served = 12 eaten by friends + 2 in bowls + 0 for Uncle

Move 7: nudge 1, or swap two neighbors, as in swap 1 2.

Psst: nudge 1. Now!
