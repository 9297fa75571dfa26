round 1: total 1000000000000000000, change 618616161817579680, a3a5650ffafc46b0
round 2: total 1000000000000000000, change 221587729073179958, 43f9ab16214e019d
round 3: total 1000000000000000000, change 94094771054983658, 71f7319c14a79013
round 1: total 1000000000000000000, change 1054202348951766928, 1455c8e716505763
round 2: total 1000000000000000000, change 251347231762602472, 1b1e80a93a6c994d
round 3: total 1000000000000000000, change 60810869086541990, 33ab0e536f62b199
round 1: total 1000000000000000000, change 1200741718003969102, c0257bd8fbe4eb1c
round 2: total 1000000000000000000, change 254641685437528762, 74b52375fc221719
round 3: total 1000000000000000000, change 55134794516682882, a75fa64021cb01fd
round 1: total 1000000000000000000, change 535759671842700528, 3d531662852a9a61
round 2: total 1000000000000000000, change 190486579173529286, e07c968e9545d683
round 3: total 1000000000000000000, change 71261884525204648, b44987cd1821682d
round 1: total 1000000000000000000, change 1509149445695539312, ae09d31bd5b3aff8
round 2: total 1000000000000000000, change 166251436329912126, 6e77c61c02dd1da9
round 3: total 1000000000000000000, change 18493021089196626, 7b9ee68c15256713
