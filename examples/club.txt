// Three robots map a maze, with noisy sensors and a patchy radio.
###########
#.....#...#
#.###.#.#.#
#.#.....#.#
#.#.#####.#
#...#.....#
###.#.###.#
#.........#
###########

set noise 5
set loss 30
set duplicates 30
set delay 3
set range 7

robot ada 1 1
robot bob 9 1
robot cy 1 7

route ada L E4 S2 W2
route bob L W2 S2 N2 E2
route cy L E2 N2 S2 E2
run
draw each has only heard from those nearby

// Somebody picks cy up, and it maps the east side as if it were in the middle.
carry cy 9 7
route cy L N6 S6 W4
route ada S2 W2 N4 E4 S2
route bob S4 W4
run
run 30
draw cy's misplaced evidence has spread
score 5 4

// bob is down when cy finds out, and afterward hears all that ada ever told it.
crash bob
locate cy
run 30
restart bob
run 30
repeat ada bob
repeat bob cy
score 5 4

route bob E4 W4 S2 W4 L E4
route ada E2 W2
run
run 30
draw all three agree
