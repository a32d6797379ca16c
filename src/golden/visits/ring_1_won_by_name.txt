=== Ring 1 of 5: After School ===
It can be won in 3 moves, whatever Uncle does.

Uncle drops both puris into bowl 1.
  "Chintu, do you chew them at all, or only post them?"

                              [1] Chintu (chews 1)
                              wants 2 more (had 0)
                              chewing for 1 #
                            .-----> \_o_o_/ ------.
[5] Dadi (chews 5)          |                     v      [2] Meera (chews 2)
wants 2 more (had 0)     \_____/     (o~o)     \_____/   wants 4 more (had 0)
mouth empty                 ^    ____/   \____    |      mouth empty
                            |    | PANI PURI |    |
[4] Raju (chews 2)          |    |___________|    v      [3] Farhan (chews 3)
wants 1 more (had 0)     \_____/  (O)     (O)  \_____/   wants 1 more (had 0)
mouth empty                 ^                     |      chewing for 3 ###
                            '---------------------'
Puris: 2 served = 0 eaten by friends + 2 in bowls + 0 for Uncle

Move 1: nudge 1, or swap two neighbors, as in swap 1 2.

Dadi and Chintu swap places.
  A turn's chewing goes by.
  Bowl 1: Dadi eats it.
  Bowl 1: Dadi waves it on, and Meera eats it.

Uncle drops both puris into bowl 5.
  "Growing boy, Chintu. Growing in which direction, we'll see."

                              [1] Dadi (chews 5)
                              wants 1 more (had 1)
                              chewing for 5 #####
                            .-----> \_____/ ------.
[5] Chintu (chews 1)        |                     v      [2] Meera (chews 2)
wants 2 more (had 0)     \_o_o_/     (o~o)     \_____/   wants 3 more (had 1)
mouth empty                 ^    ____/   \____    |      chewing for 2 ##
                            |    | PANI PURI |    |
[4] Raju (chews 2)          |    |___________|    v      [3] Farhan (chews 3)
wants 1 more (had 0)     \_____/  (O)     (O)  \_____/   wants 1 more (had 0)
mouth empty                 ^                     |      chewing for 2 ##
                            '---------------------'
Puris: 4 served = 2 eaten by friends + 2 in bowls + 0 for Uncle

Move 2: nudge 5, or swap two neighbors, as in swap 1 2.

Dadi and Meera swap places.
  A turn's chewing goes by.
  Bowl 5: Chintu eats it.
  Bowl 5: Chintu, Meera, Dadi and Farhan wave it on, and Raju eats it.

Uncle drops both puris into bowl 1.
  "Five mouths, and not one to spare. Somebody swallow, quickly!"

                              [1] Meera (chews 2)
                              wants 3 more (had 1)
                              chewing for 1 #
                            .-----> \_o_o_/ ------.
[5] Chintu (chews 1)        |                     v      [2] Dadi (chews 5)
wants 1 more (had 1)     \_____/     (o~o)     \_____/   wants 1 more (had 1)
chewing for 1 #             ^    ____/   \____    |      chewing for 4 ####
                            |    | PANI PURI |    |
[4] Raju (chews 2)          |    |___________|    v      [3] Farhan (chews 3)
FULL (had 1)             \_____/  (O)     (O)  \_____/   wants 1 more (had 0)
chewing for 2 ##            ^                     |      chewing for 1 #
                            '---------------------'
Puris: 6 served = 4 eaten by friends + 2 in bowls + 0 for Uncle

Move 3: nudge 1, or swap two neighbors, as in swap 1 2.

Psst: nudge 1. Now!

  nudge 1   feeds UNCLE: you win!
  swap 1 2  feeds Meera and Farhan: 4 of 5 mouths busy
  swap 2 3  feeds Meera and Farhan: 4 of 5 mouths busy
  swap 3 4  feeds Meera and Farhan: 4 of 5 mouths busy
  swap 4 5  feeds Meera and Farhan: 4 of 5 mouths busy
  swap 5 1  feeds Chintu and Farhan: 4 of 5 mouths busy

You nudge a puri out of bowl 1.
  Bowl 1: Meera > Dadi > Farhan > Raju > Chintu > UNCLE!

Uncle looks at the puri. He looks round for one empty mouth. Then he wipes
his hands, turns over a crate, and sits down. Crunch.
  "Oh. Oh, that's good. Is this what you people have been getting? I should be
  charging more."

                              [1] Meera (chews 2)
                              wants 3 more (had 1)
                              chewing for 1 #
                            .-----> \__o__/ ------.
[5] Chintu (chews 1)        |                     v      [2] Dadi (chews 5)
wants 1 more (had 1)     \_____/     (^O^)     \_____/   wants 1 more (had 1)
chewing for 1 #             ^    ____/   \____    |      chewing for 4 ####
                            |    | PANI PURI |    |
[4] Raju (chews 2)          |    |___________|    v      [3] Farhan (chews 3)
FULL (had 1)             \_____/  (O)     (O)  \_____/   wants 1 more (had 0)
chewing for 2 ##            ^                     |      chewing for 1 #
                            '---------------------'
Puris: 6 served = 4 eaten by friends + 1 in bowls + 1 for Uncle

YOU WIN, in 3 moves. Uncle has eaten!
Type next for a harder ring, or again, or quit.

This game is over. Try undo, again, rings or quit.

This game is over. Try undo, again, rings or quit.

This game is over. Try undo, again, rings or quit.

This game is over. Try undo, again, rings or quit.

=== Ring 2 of 5: The Office Crowd ===
It can be won in 4 moves, whatever Uncle does.

Uncle drops both puris into bowl 4.
  "More tamarind for Meera. You think I forget?"

                              [1] Gita (chews 4)
                              wants 1 more (had 0)
                              chewing for 4 ####
                            .-----> \_____/ ------.
[5] Zoya (chews 1)          |                     v      [2] Dadi (chews 5)
wants 3 more (had 0)     \_____/     (o~o)     \_____/   wants 1 more (had 0)
chewing for 1 #             ^    ____/   \____    |      mouth empty
                            |    | PANI PURI |    |
[4] Meera (chews 2)         |    |___________|    v      [3] Raju (chews 2)
wants 1 more (had 0)     \_o_o_/  (O)     (O)  \_____/   wants 1 more (had 0)
mouth empty                 ^                     |      mouth empty
                            '---------------------'
Puris: 2 served = 0 eaten by friends + 2 in bowls + 0 for Uncle

Move 1: nudge 4, or swap two neighbors, as in swap 1 2.

You haven't made a move yet.
