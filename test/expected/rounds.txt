round 1: total 1000000000000000000, change 478293799944899480, d64d755ed02ba52e
round 2: total 1000000000000000000, change 181150293684677738, 4baa4ebf9b0ec34c
round 3: total 1000000000000000000, change 78758734701049732, d9be84702e1d6d13
round 1: total 1000000000000000000, change 983656550018204036, 30b81fc6f8dfeff2
round 2: total 1000000000000000000, change 208652877205059392, 9d9dd23176e48bec
round 3: total 1000000000000000000, change 47021527989700650, 4401c69cca32ff55
round 1: total 1000000000000000000, change 1114824051908481958, 253975ff35e3b1f0
round 2: total 1000000000000000000, change 194579503400189616, 8d73b1157a555aa8
round 3: total 1000000000000000000, change 38194789614845662, 544c1505720e453b
round 1: total 1000000000000000000, change 265458892166399040, ffaa511d7587fadc
round 2: total 1000000000000000000, change 85861600290679474, 4c6ba96bd3a24a4a
round 3: total 1000000000000000000, change 28441830338575746, 6ae788c3395d9bb2
round 1: total 1000000000000000000, change 1528614799524243150, 905fa3e0f71e9f5c
round 2: total 1000000000000000000, change 131091662727881720, 2aae5185d2f4f80b
round 3: total 1000000000000000000, change 11201188595273370, e926d1f8f5b34b03
