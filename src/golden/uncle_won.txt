                              [1] Chintu (chews 1)
                              FULL (had 1)
                              chewing for 1 #
                            .-----> \_____/ ------.
[5] Dadi (chews 5)          |                     v      [2] Meera (chews 2)
FULL (had 0)             \__o__/     (o~o)     \_____/   FULL (had 0)
mouth empty                 ^    ____/   \____    |      mouth empty
                            |    | PANI PURI |    |
[4] Farhan (chews 3)        |    |___________|    v      [3] Gita (chews 4)
FULL (had 0)             \_____/  (O)     (O)  \_____/   FULL (had 0)
mouth empty                 ^                     |      mouth empty
                            '---------------------'
Puris: 2 served = 1 eaten by friends + 1 in bowls + 0 for Uncle
