=== Ring 1 of 5: After School ===
It can be won in 3 moves, whatever Uncle does.

Uncle drops both puris into bowl 1.
  "Chintu, do you chew them at all, or only post them?"

                              [1] Chintu (chews 1)
                              wants 2 more (had 0)
                              chewing for 1 #
                            .-----> \_o_o_/ ------.
[5] Dadi (chews 5)          |                     v      [2] Meera (chews 2)
wants 2 more (had 0)     \_____/     (o~o)     \_____/   wants 4 more (had 0)
mouth empty                 ^    ____/   \____    |      mouth empty
                            |    | PANI PURI |    |
[4] Raju (chews 2)          |    |___________|    v      [3] Farhan (chews 3)
wants 1 more (had 0)     \_____/  (O)     (O)  \_____/   wants 1 more (had 0)
mouth empty                 ^                     |      chewing for 3 ###
                            '---------------------'
Puris: 2 served = 0 eaten by friends + 2 in bowls + 0 for Uncle

Move 1: nudge 1, or swap two neighbors, as in swap 1 2.

Dadi and Chintu swap places.
  A turn's chewing goes by.
  Bowl 1: Dadi eats it.
  Bowl 1: Dadi waves it on, and Meera eats it.

Uncle drops both puris into bowl 5.
  "Growing boy, Chintu. Growing in which direction, we'll see."

                              [1] Dadi (chews 5)
                              wants 1 more (had 1)
                              chewing for 5 #####
                            .-----> \_____/ ------.
[5] Chintu (chews 1)        |                     v      [2] Meera (chews 2)
wants 2 more (had 0)     \_o_o_/     (o~o)     \_____/   wants 3 more (had 1)
mouth empty                 ^    ____/   \____    |      chewing for 2 ##
                            |    | PANI PURI |    |
[4] Raju (chews 2)          |    |___________|    v      [3] Farhan (chews 3)
wants 1 more (had 0)     \_____/  (O)     (O)  \_____/   wants 1 more (had 0)
mouth empty                 ^                     |      chewing for 2 ##
                            '---------------------'
Puris: 4 served = 2 eaten by friends + 2 in bowls + 0 for Uncle

Move 2: nudge 5, or swap two neighbors, as in swap 1 2.

Farhan and Raju swap places.
  A turn's chewing goes by.
  Bowl 5: Chintu eats it.
  Bowl 5: Chintu, Dadi and Meera wave it on, and Raju eats it.

Uncle drops both puris into bowl 1.
  "Five mouths, and not one to spare. Somebody swallow, quickly!"

                              [1] Dadi (chews 5)
                              wants 1 more (had 1)
                              chewing for 4 ####
                            .-----> \_o_o_/ ------.
[5] Chintu (chews 1)        |                     v      [2] Meera (chews 2)
wants 1 more (had 1)     \_____/     (o~o)     \_____/   wants 3 more (had 1)
chewing for 1 #             ^    ____/   \____    |      chewing for 1 #
                            |    | PANI PURI |    |
[4] Farhan (chews 3)        |    |___________|    v      [3] Raju (chews 2)
wants 1 more (had 0)     \_____/  (O)     (O)  \_____/   FULL (had 1)
chewing for 1 #             ^                     |      chewing for 2 ##
                            '---------------------'
Puris: 6 served = 4 eaten by friends + 2 in bowls + 0 for Uncle

Move 3: nudge 1, or swap two neighbors, as in swap 1 2.

Chintu and Dadi swap places.
  A turn's chewing goes by.
  Bowl 1: Chintu eats it.
  Bowl 1: Chintu waves it on, and Meera eats it.

Uncle drops a puri into bowl 1, and another into bowl 5.
  "The softest one for you, Dadi. Take your time."

                              [1] Chintu (chews 1)
                              FULL (had 2)
                              chewing for 1 #
                            .-----> \__o__/ ------.
[5] Dadi (chews 5)          |                     v      [2] Meera (chews 2)
wants 1 more (had 1)     \__o__/     (o~o)     \_____/   wants 2 more (had 2)
chewing for 3 ###           ^    ____/   \____    |      chewing for 2 ##
                            |    | PANI PURI |    |
[4] Farhan (chews 3)        |    |___________|    v      [3] Raju (chews 2)
wants 1 more (had 0)     \_____/  (O)     (O)  \_____/   FULL (had 1)
mouth empty                 ^                     |      chewing for 1 #
                            '---------------------'
Puris: 8 served = 6 eaten by friends + 2 in bowls + 0 for Uncle

Move 4: nudge 1, nudge 5, or swap two neighbors, as in swap 1 2.

Psst: he has you now, whatever you do. Try undo, or again.
