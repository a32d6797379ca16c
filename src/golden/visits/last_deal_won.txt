=== Dealt ring: deal 3 100 ===
It can be won in 3 moves, whatever Uncle does.

Uncle drops a puri into bowl 2, and another into bowl 4.
  "Farhan, finish the story later. Mouth is for puri."

                              [1] Meera (chews 2)
                              wants 1 more (had 0)
                              chewing for 1 #
                            .-----> \_____/ ------.
[5] Gita (chews 4)          |                     v      [2] Farhan (chews 3)
wants 1 more (had 0)     \_____/     (o~o)     \__o__/   wants 1 more (had 0)
mouth empty                 ^    ____/   \____    |      chewing for 3 ###
                            |    | PANI PURI |    |
[4] Chintu (chews 1)        |    |___________|    v      [3] Raju (chews 2)
wants 2 more (had 0)     \__o__/  (O)     (O)  \_____/   wants 1 more (had 0)
mouth empty                 ^                     |      mouth empty
                            '---------------------'
Puris: 2 served = 0 eaten by friends + 2 in bowls + 0 for Uncle

Move 1: nudge 2, nudge 4, or swap two neighbors, as in swap 1 2.

Chintu and Gita swap places.
  A turn's chewing goes by.
  Bowl 2: Farhan waves it on, and Raju eats it.
  Bowl 4: Gita eats it.

Uncle drops both puris into bowl 2.
  "No onion, Farhan. I know who you're meeting after."

                              [1] Meera (chews 2)
                              wants 1 more (had 0)
                              mouth empty
                            .-----> \_____/ ------.
[5] Chintu (chews 1)        |                     v      [2] Farhan (chews 3)
wants 2 more (had 0)     \_____/     (o~o)     \_o_o_/   wants 1 more (had 0)
mouth empty                 ^    ____/   \____    |      chewing for 2 ##
                            |    | PANI PURI |    |
[4] Gita (chews 4)          |    |___________|    v      [3] Raju (chews 2)
FULL (had 1)             \_____/  (O)     (O)  \_____/   FULL (had 1)
chewing for 4 ####          ^                     |      chewing for 2 ##
                            '---------------------'
Puris: 4 served = 2 eaten by friends + 2 in bowls + 0 for Uncle

Move 2: nudge 2, or swap two neighbors, as in swap 1 2.

Meera and Farhan swap places.
  A turn's chewing goes by.
  Bowl 2: Meera eats it.
  Bowl 2: Meera, Raju and Gita wave it on, and Chintu eats it.

Uncle drops both puris into bowl 4.
  "Five mouths, and not one to spare. Somebody swallow, quickly!"

                              [1] Farhan (chews 3)
                              wants 1 more (had 0)
                              chewing for 1 #
                            .-----> \_____/ ------.
[5] Chintu (chews 1)        |                     v      [2] Meera (chews 2)
wants 1 more (had 1)     \_____/     (o~o)     \_____/   FULL (had 1)
chewing for 1 #             ^    ____/   \____    |      chewing for 2 ##
                            |    | PANI PURI |    |
[4] Gita (chews 4)          |    |___________|    v      [3] Raju (chews 2)
FULL (had 1)             \_o_o_/  (O)     (O)  \_____/   FULL (had 1)
chewing for 3 ###           ^                     |      chewing for 1 #
                            '---------------------'
Puris: 6 served = 4 eaten by friends + 2 in bowls + 0 for Uncle

Move 3: nudge 4, or swap two neighbors, as in swap 1 2.

You nudge a puri out of bowl 4.
  Bowl 4: Gita > Chintu > Farhan > Meera > Raju > UNCLE!

Uncle looks at the puri. He looks round for one empty mouth. Then he wipes
his hands, turns over a crate, and sits down. Crunch.
  "You arranged all this just to feed me? ...Arrange it again tomorrow."

                              [1] Farhan (chews 3)
                              wants 1 more (had 0)
                              chewing for 1 #
                            .-----> \_____/ ------.
[5] Chintu (chews 1)        |                     v      [2] Meera (chews 2)
wants 1 more (had 1)     \_____/     (^O^)     \_____/   FULL (had 1)
chewing for 1 #             ^    ____/   \____    |      chewing for 2 ##
                            |    | PANI PURI |    |
[4] Gita (chews 4)          |    |___________|    v      [3] Raju (chews 2)
FULL (had 1)             \__o__/  (O)     (O)  \_____/   FULL (had 1)
chewing for 3 ###           ^                     |      chewing for 1 #
                            '---------------------'
Puris: 6 served = 4 eaten by friends + 1 in bowls + 1 for Uncle

YOU WIN, in 3 moves. Uncle has eaten!
Type next for another like it, or again, or quit.

=== Dealt ring: deal 3 100 ===
It can be won in 3 moves, whatever Uncle does.

Uncle drops a puri into bowl 2, and another into bowl 4.
  "Farhan, finish the story later. Mouth is for puri."

                              [1] Meera (chews 2)
                              wants 1 more (had 0)
                              chewing for 1 #
                            .-----> \_____/ ------.
[5] Gita (chews 4)          |                     v      [2] Farhan (chews 3)
wants 1 more (had 0)     \_____/     (o~o)     \__o__/   wants 1 more (had 0)
mouth empty                 ^    ____/   \____    |      chewing for 3 ###
                            |    | PANI PURI |    |
[4] Chintu (chews 1)        |    |___________|    v      [3] Raju (chews 2)
wants 2 more (had 0)     \__o__/  (O)     (O)  \_____/   wants 1 more (had 0)
mouth empty                 ^                     |      mouth empty
                            '---------------------'
Puris: 2 served = 0 eaten by friends + 2 in bowls + 0 for Uncle

Move 1: nudge 2, nudge 4, or swap two neighbors, as in swap 1 2.

=== Dealt ring: deal 3 1 ===
It can be won in 3 moves, whatever Uncle does.

Uncle drops both puris into bowl 1.
  "Yes, Doctor Gita, it's filtered water. Open wide."

                              [1] Gita (chews 4)
                              wants 1 more (had 0)
                              chewing for 3 ###
                            .-----> \_o_o_/ ------.
[5] Raju (chews 2)          |                     v      [2] Zoya (chews 1)
wants 1 more (had 0)     \_____/     (o~o)     \_____/   wants 4 more (had 0)
chewing for 1 #             ^    ____/   \____    |      chewing for 1 #
                            |    | PANI PURI |    |
[4] Dadi (chews 5)          |    |___________|    v      [3] Chintu (chews 1)
wants 1 more (had 0)     \_____/  (O)     (O)  \_____/   wants 1 more (had 0)
chewing for 3 ###           ^                     |      mouth empty
                            '---------------------'
Puris: 2 served = 0 eaten by friends + 2 in bowls + 0 for Uncle

Move 1: nudge 1, or swap two neighbors, as in swap 1 2.

make gita:1:3 zoya:4:1 chintu:1 dadi:1:3 raju:1:1

=== Dealt ring: deal 4 1 ===
It can be won in 4 moves, whatever Uncle does.

Uncle drops both puris into bowl 1.
  "Chintu, do you chew them at all, or only post them?"

                              [1] Chintu (chews 1)
                              wants 4 more (had 0)
                              mouth empty
                            .-----> \_o_o_/ ------.
[5] Gita (chews 4)          |                     v      [2] Farhan (chews 3)
wants 1 more (had 0)     \_____/     (o~o)     \_____/   wants 1 more (had 0)
mouth empty                 ^    ____/   \____    |      mouth empty
                            |    | PANI PURI |    |
[4] Raju (chews 2)          |    |___________|    v      [3] Meera (chews 2)
wants 1 more (had 0)     \_____/  (O)     (O)  \_____/   wants 1 more (had 0)
chewing for 1 #             ^                     |      mouth empty
                            '---------------------'
Puris: 2 served = 0 eaten by friends + 2 in bowls + 0 for Uncle

Move 1: nudge 1, or swap two neighbors, as in swap 1 2.

  ring 1  After School       can be won in 3 moves
  ring 2  The Office Crowd   can be won in 4 moves
  ring 3  First Rain         can be won in 5 moves
  ring 4  The Wedding Party  can be won in 6 moves
  ring 5  Closing Time       can be won in 7 moves
For more, deal 5 12 starts the 12th of 100 rings that take 5 moves (3 to 7),
make seats friends of your choice, and recipe shares a ring. See help.
