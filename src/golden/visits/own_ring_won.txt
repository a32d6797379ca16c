=== Ring 1 of 5: After School ===
It can be won in 3 moves, whatever Uncle does.

Uncle drops both puris into bowl 1.
  "Chintu, do you chew them at all, or only post them?"

                              [1] Chintu (chews 1)
                              wants 2 more (had 0)
                              chewing for 1 #
                            .-----> \_o_o_/ ------.
[5] Dadi (chews 5)          |                     v      [2] Meera (chews 2)
wants 2 more (had 0)     \_____/     (o~o)     \_____/   wants 4 more (had 0)
mouth empty                 ^    ____/   \____    |      mouth empty
                            |    | PANI PURI |    |
[4] Raju (chews 2)          |    |___________|    v      [3] Farhan (chews 3)
wants 1 more (had 0)     \_____/  (O)     (O)  \_____/   wants 1 more (had 0)
mouth empty                 ^                     |      chewing for 3 ###
                            '---------------------'
Puris: 2 served = 0 eaten by friends + 2 in bowls + 0 for Uncle

Move 1: nudge 1, or swap two neighbors, as in swap 1 2.

=== Your own ring ===
It can be won in 3 moves, whatever Uncle does.

Uncle drops both puris into bowl 3.
  "Meera, all that studying, and so thin. Eat."

                              [1] Farhan (chews 3)
                              wants 1 more (had 0)
                              mouth empty
                            .-----> \_____/ ------.
[5] Dadi (chews 5)          |                     v      [2] Gita (chews 4)
wants 1 more (had 0)     \_____/     (o~o)     \_____/   wants 1 more (had 0)
mouth empty                 ^    ____/   \____    |      chewing for 4 ####
                            |    | PANI PURI |    |
[4] Zoya (chews 1)          |    |___________|    v      [3] Meera (chews 2)
wants 2 more (had 0)     \_____/  (O)     (O)  \_o_o_/   wants 1 more (had 0)
chewing for 1 #             ^                     |      mouth empty
                            '---------------------'
Puris: 2 served = 0 eaten by friends + 2 in bowls + 0 for Uncle

Move 1: nudge 3, or swap two neighbors, as in swap 1 2.

  nudge 3   feeds Meera and Zoya: 3 of 5 mouths busy
  swap 1 2  feeds Meera and Zoya: 3 of 5 mouths busy
  swap 2 3  feeds Zoya and Dadi: 3 of 5 mouths busy
  swap 3 4  feeds Zoya and Meera: 3 of 5 mouths busy
  swap 4 5  feeds Meera and Dadi: 3 of 5 mouths busy
  swap 5 1  feeds Meera and Zoya: 3 of 5 mouths busy

Zoya and Dadi swap places.
  A turn's chewing goes by.
  Bowl 3: Meera eats it.
  Bowl 3: Meera waves it on, and Dadi eats it.

Uncle drops both puris into bowl 2.
  "Thirty-two chews, Gita, I know, I know. Start now."

                              [1] Farhan (chews 3)
                              wants 1 more (had 0)
                              mouth empty
                            .-----> \_____/ ------.
[5] Zoya (chews 1)          |                     v      [2] Gita (chews 4)
wants 2 more (had 0)     \_____/     (o~o)     \_o_o_/   wants 1 more (had 0)
mouth empty                 ^    ____/   \____    |      chewing for 3 ###
                            |    | PANI PURI |    |
[4] Dadi (chews 5)          |    |___________|    v      [3] Meera (chews 2)
FULL (had 1)             \_____/  (O)     (O)  \_____/   FULL (had 1)
chewing for 5 #####         ^                     |      chewing for 2 ##
                            '---------------------'
Puris: 4 served = 2 eaten by friends + 2 in bowls + 0 for Uncle

Move 2: nudge 2, or swap two neighbors, as in swap 1 2.

Farhan and Gita swap places.
  A turn's chewing goes by.
  Bowl 2: Farhan eats it.
  Bowl 2: Farhan, Meera and Dadi wave it on, and Zoya eats it.

Uncle drops both puris into bowl 1.
  "Five mouths, and not one to spare. Somebody swallow, quickly!"

                              [1] Gita (chews 4)
                              wants 1 more (had 0)
                              chewing for 2 ##
                            .-----> \_o_o_/ ------.
[5] Zoya (chews 1)          |                     v      [2] Farhan (chews 3)
wants 1 more (had 1)     \_____/     (o~o)     \_____/   FULL (had 1)
chewing for 1 #             ^    ____/   \____    |      chewing for 3 ###
                            |    | PANI PURI |    |
[4] Dadi (chews 5)          |    |___________|    v      [3] Meera (chews 2)
FULL (had 1)             \_____/  (O)     (O)  \_____/   FULL (had 1)
chewing for 4 ####          ^                     |      chewing for 1 #
                            '---------------------'
Puris: 6 served = 4 eaten by friends + 2 in bowls + 0 for Uncle

Move 3: nudge 1, or swap two neighbors, as in swap 1 2.

You nudge a puri out of bowl 1.
  Bowl 1: Gita > Farhan > Meera > Dadi > Zoya > UNCLE!

Uncle looks at the puri. He looks round for one empty mouth. Then he wipes
his hands, turns over a crate, and sits down. Crunch.
  "You arranged all this just to feed me? ...Arrange it again tomorrow."

                              [1] Gita (chews 4)
                              wants 1 more (had 0)
                              chewing for 2 ##
                            .-----> \__o__/ ------.
[5] Zoya (chews 1)          |                     v      [2] Farhan (chews 3)
wants 1 more (had 1)     \_____/     (^O^)     \_____/   FULL (had 1)
chewing for 1 #             ^    ____/   \____    |      chewing for 3 ###
                            |    | PANI PURI |    |
[4] Dadi (chews 5)          |    |___________|    v      [3] Meera (chews 2)
FULL (had 1)             \_____/  (O)     (O)  \_____/   FULL (had 1)
chewing for 4 ####          ^                     |      chewing for 1 #
                            '---------------------'
Puris: 6 served = 4 eaten by friends + 1 in bowls + 1 for Uncle

YOU WIN, in 3 moves. Uncle has eaten!
Type recipe to share this ring, or again, or quit.

make farhan:1 gita:1:4 meera:1 zoya:2:1 dadi:1

There's no such ring. Type rings to see them all.

Uncle waves his ladle. "Come hungry tomorrow!"
