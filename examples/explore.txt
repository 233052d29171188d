// Three robots explore a maze by themselves, with noisy sensors and a patchy radio.
#####################
#...#...#...........#
###.#.#.#########.#.#
#.#...#.........#.#.#
#.#############.#.#.#
#.....#.......#.#.#.#
#.#####.#.#####.###.#
#.#.....#.......#...#
#.#.#############.#.#
#.#.....#.........#.#
#.#####.#.#####.###.#
#.......#.#...#...#.#
#.#########.#.###.#.#
#...........#.....#.#
#####################

set noise 10
set loss 30
set duplicates 30
set delay 3

robot ada 1 1
robot bob 19 1
robot cy 9 13

explore ada 60
explore bob 60
explore cy 60
run
draw after sixty moves each

// bob's stretch waits while it's down, and the others go on.
explore ada 2000
explore bob 2000
explore cy 2000
run 40
crash bob
run 40
restart bob
run
run 30
draw nothing is left to explore
