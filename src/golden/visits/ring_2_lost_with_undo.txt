=== Ring 2 of 5: The Office Crowd ===
It can be won in 4 moves, whatever Uncle does.

Uncle drops both puris into bowl 4.
  "More tamarind for Meera. You think I forget?"

                              [1] Gita (chews 4)
                              wants 1 more (had 0)
                              chewing for 4 ####
                            .-----> \_____/ ------.
[5] Zoya (chews 1)          |                     v      [2] Dadi (chews 5)
wants 3 more (had 0)     \_____/     (o~o)     \_____/   wants 1 more (had 0)
chewing for 1 #             ^    ____/   \____    |      mouth empty
                            |    | PANI PURI |    |
[4] Meera (chews 2)         |    |___________|    v      [3] Raju (chews 2)
wants 1 more (had 0)     \_o_o_/  (O)     (O)  \_____/   wants 1 more (had 0)
mouth empty                 ^                     |      mouth empty
                            '---------------------'
Puris: 2 served = 0 eaten by friends + 2 in bowls + 0 for Uncle

Move 1: nudge 4, or swap two neighbors, as in swap 1 2.

Gita and Dadi swap places.
  A turn's chewing goes by.
  Bowl 4: Meera eats it.
  Bowl 4: Meera waves it on, and Zoya eats it.

Uncle drops both puris into bowl 4.
  "Such a clever plan! Your mother must be so proud. Now, who's next?"

                              [1] Dadi (chews 5)
                              wants 1 more (had 0)
                              mouth empty
                            .-----> \_____/ ------.
[5] Zoya (chews 1)          |                     v      [2] Gita (chews 4)
wants 2 more (had 1)     \_____/     (o~o)     \_____/   wants 1 more (had 0)
chewing for 1 #             ^    ____/   \____    |      chewing for 3 ###
                            |    | PANI PURI |    |
[4] Meera (chews 2)         |    |___________|    v      [3] Raju (chews 2)
FULL (had 1)             \_o_o_/  (O)     (O)  \_____/   wants 1 more (had 0)
chewing for 2 ##            ^                     |      mouth empty
                            '---------------------'
Puris: 4 served = 2 eaten by friends + 2 in bowls + 0 for Uncle

Move 2: nudge 4, or swap two neighbors, as in swap 1 2.

Uncle kindly looks the other way while you take that back.

                              [1] Gita (chews 4)
                              wants 1 more (had 0)
                              chewing for 4 ####
                            .-----> \_____/ ------.
[5] Zoya (chews 1)          |                     v      [2] Dadi (chews 5)
wants 3 more (had 0)     \_____/     (o~o)     \_____/   wants 1 more (had 0)
chewing for 1 #             ^    ____/   \____    |      mouth empty
                            |    | PANI PURI |    |
[4] Meera (chews 2)         |    |___________|    v      [3] Raju (chews 2)
wants 1 more (had 0)     \_o_o_/  (O)     (O)  \_____/   wants 1 more (had 0)
mouth empty                 ^                     |      mouth empty
                            '---------------------'
Puris: 2 served = 0 eaten by friends + 2 in bowls + 0 for Uncle

Move 1: nudge 4, or swap two neighbors, as in swap 1 2.

Gita and Dadi swap places.
  A turn's chewing goes by.
  Bowl 4: Meera eats it.
  Bowl 4: Meera waves it on, and Zoya eats it.

Uncle drops both puris into bowl 4.
  "Such a clever plan! Your mother must be so proud. Now, who's next?"

                              [1] Dadi (chews 5)
                              wants 1 more (had 0)
                              mouth empty
                            .-----> \_____/ ------.
[5] Zoya (chews 1)          |                     v      [2] Gita (chews 4)
wants 2 more (had 1)     \_____/     (o~o)     \_____/   wants 1 more (had 0)
chewing for 1 #             ^    ____/   \____    |      chewing for 3 ###
                            |    | PANI PURI |    |
[4] Meera (chews 2)         |    |___________|    v      [3] Raju (chews 2)
FULL (had 1)             \_o_o_/  (O)     (O)  \_____/   wants 1 more (had 0)
chewing for 2 ##            ^                     |      mouth empty
                            '---------------------'
Puris: 4 served = 2 eaten by friends + 2 in bowls + 0 for Uncle

Move 2: nudge 4, or swap two neighbors, as in swap 1 2.

Dadi and Gita swap places.
  A turn's chewing goes by.
  Bowl 4: Meera waves it on, and Zoya eats it.
  Bowl 4: Meera, Zoya and Gita wave it on, and Dadi eats it.

Uncle drops both puris into bowl 5.
  "Nearly done, beta. Don't make that face."

                              [1] Gita (chews 4)
                              wants 1 more (had 0)
                              chewing for 2 ##
                            .-----> \_____/ ------.
[5] Zoya (chews 1)          |                     v      [2] Dadi (chews 5)
wants 1 more (had 2)     \_o_o_/     (o~o)     \_____/   FULL (had 1)
chewing for 1 #             ^    ____/   \____    |      chewing for 5 #####
                            |    | PANI PURI |    |
[4] Meera (chews 2)         |    |___________|    v      [3] Raju (chews 2)
FULL (had 1)             \_____/  (O)     (O)  \_____/   wants 1 more (had 0)
chewing for 1 #             ^                     |      mouth empty
                            '---------------------'
Puris: 6 served = 4 eaten by friends + 2 in bowls + 0 for Uncle

Move 3: nudge 5, or swap two neighbors, as in swap 1 2.

Uncle kindly looks the other way while you take that back.

                              [1] Dadi (chews 5)
                              wants 1 more (had 0)
                              mouth empty
                            .-----> \_____/ ------.
[5] Zoya (chews 1)          |                     v      [2] Gita (chews 4)
wants 2 more (had 1)     \_____/     (o~o)     \_____/   wants 1 more (had 0)
chewing for 1 #             ^    ____/   \____    |      chewing for 3 ###
                            |    | PANI PURI |    |
[4] Meera (chews 2)         |    |___________|    v      [3] Raju (chews 2)
FULL (had 1)             \_o_o_/  (O)     (O)  \_____/   wants 1 more (had 0)
chewing for 2 ##            ^                     |      mouth empty
                            '---------------------'
Puris: 4 served = 2 eaten by friends + 2 in bowls + 0 for Uncle

Move 2: nudge 4, or swap two neighbors, as in swap 1 2.

Dadi and Gita swap places.
  A turn's chewing goes by.
  Bowl 4: Meera waves it on, and Zoya eats it.
  Bowl 4: Meera, Zoya and Gita wave it on, and Dadi eats it.

Uncle drops both puris into bowl 5.
  "Nearly done, beta. Don't make that face."

                              [1] Gita (chews 4)
                              wants 1 more (had 0)
                              chewing for 2 ##
                            .-----> \_____/ ------.
[5] Zoya (chews 1)          |                     v      [2] Dadi (chews 5)
wants 1 more (had 2)     \_o_o_/     (o~o)     \_____/   FULL (had 1)
chewing for 1 #             ^    ____/   \____    |      chewing for 5 #####
                            |    | PANI PURI |    |
[4] Meera (chews 2)         |    |___________|    v      [3] Raju (chews 2)
FULL (had 1)             \_____/  (O)     (O)  \_____/   wants 1 more (had 0)
chewing for 1 #             ^                     |      mouth empty
                            '---------------------'
Puris: 6 served = 4 eaten by friends + 2 in bowls + 0 for Uncle

Move 3: nudge 5, or swap two neighbors, as in swap 1 2.

Gita and Dadi swap places.
  A turn's chewing goes by.
  Bowl 5: Zoya eats it.
  Bowl 5: Zoya, Dadi and Gita wave it on, and Raju eats it.

Uncle drops both puris into bowl 1.
  "I'll eat later, I'll eat later. Guests first."

                              [1] Dadi (chews 5)
                              FULL (had 1)
                              chewing for 4 ####
                            .-----> \_o_o_/ ------.
[5] Zoya (chews 1)          |                     v      [2] Gita (chews 4)
FULL (had 3)             \_____/     (o~o)     \_____/   wants 1 more (had 0)
chewing for 1 #             ^    ____/   \____    |      chewing for 1 #
                            |    | PANI PURI |    |
[4] Meera (chews 2)         |    |___________|    v      [3] Raju (chews 2)
FULL (had 1)             \_____/  (O)     (O)  \_____/   FULL (had 1)
mouth empty                 ^                     |      chewing for 2 ##
                            '---------------------'
Puris: 8 served = 6 eaten by friends + 2 in bowls + 0 for Uncle

Move 4: nudge 1, or swap two neighbors, as in swap 1 2.

  nudge 1   feeds Meera and Gita: everyone is full, and Uncle wins
  swap 1 2  feeds Gita: everyone is full, and Uncle wins
  swap 2 3  feeds Gita: everyone is full, and Uncle wins
  swap 3 4  feeds Gita: everyone is full, and Uncle wins
  swap 4 5  feeds Gita: everyone is full, and Uncle wins
  swap 5 1  feeds Zoya and Gita: everyone is full, and Uncle wins

Dadi and Gita swap places.
  A turn's chewing goes by.
  Bowl 1: Gita eats it.

Five friends hold their stomachs. Uncle beams, and starts the washing up.
  "Everyone is full? Then I am full. Go, go, get home safely."

                              [1] Gita (chews 4)
                              FULL (had 1)
                              chewing for 4 ####
                            .-----> \__o__/ ------.
[5] Zoya (chews 1)          |                     v      [2] Dadi (chews 5)
FULL (had 3)             \_____/     (o~o)     \_____/   FULL (had 1)
mouth empty                 ^    ____/   \____    |      chewing for 3 ###
                            |    | PANI PURI |    |
[4] Meera (chews 2)         |    |___________|    v      [3] Raju (chews 2)
FULL (had 1)             \_____/  (O)     (O)  \_____/   FULL (had 1)
mouth empty                 ^                     |      chewing for 1 #
                            '---------------------'
Puris: 8 served = 7 eaten by friends + 1 in bowls + 0 for Uncle

UNCLE WINS. Everyone is full, and he still hasn't eaten.
Type undo to take a move back, or again, or quit.

This game is over. Try undo, again, rings or quit.


                              [1] Gita (chews 4)
                              FULL (had 1)
                              chewing for 4 ####
                            .-----> \__o__/ ------.
[5] Zoya (chews 1)          |                     v      [2] Dadi (chews 5)
FULL (had 3)             \_____/     (o~o)     \_____/   FULL (had 1)
mouth empty                 ^    ____/   \____    |      chewing for 3 ###
                            |    | PANI PURI |    |
[4] Meera (chews 2)         |    |___________|    v      [3] Raju (chews 2)
FULL (had 1)             \_____/  (O)     (O)  \_____/   FULL (had 1)
mouth empty                 ^                     |      chewing for 1 #
                            '---------------------'
Puris: 8 served = 7 eaten by friends + 1 in bowls + 0 for Uncle

UNCLE WINS. Everyone is full, and he still hasn't eaten.
Type undo to take a move back, or again, or quit.

=== Ring 2 of 5: The Office Crowd ===
It can be won in 4 moves, whatever Uncle does.

Uncle drops both puris into bowl 4.
  "More tamarind for Meera. You think I forget?"

                              [1] Gita (chews 4)
                              wants 1 more (had 0)
                              chewing for 4 ####
                            .-----> \_____/ ------.
[5] Zoya (chews 1)          |                     v      [2] Dadi (chews 5)
wants 3 more (had 0)     \_____/     (o~o)     \_____/   wants 1 more (had 0)
chewing for 1 #             ^    ____/   \____    |      mouth empty
                            |    | PANI PURI |    |
[4] Meera (chews 2)         |    |___________|    v      [3] Raju (chews 2)
wants 1 more (had 0)     \_o_o_/  (O)     (O)  \_____/   wants 1 more (had 0)
mouth empty                 ^                     |      mouth empty
                            '---------------------'
Puris: 2 served = 0 eaten by friends + 2 in bowls + 0 for Uncle

Move 1: nudge 4, or swap two neighbors, as in swap 1 2.

Uncle waves his ladle. "Come hungry tomorrow!"
