#########################################
#.....#...#...........#.............#...#
#####.###.#.###.#####.#.###.#######.###.#
#...#...#...#...#.#...#.#.#.#.....#.....#
#.#####.#####.###.#.###.#.#.#.#.#######.#
#...#...#.....#...#...#.#.#.#.#.#.....#.#
###.#.###.#####.#####.#.#.#.#.#.#.###.#.#
#...#.#...#...#.......#...#.#.#.#.#.#.#.#
#.###.#.#.#.#.###.#######.#.#.#.#.#.#.#.#
#.....#.#.#.#...#...#...#.#.#.#...#.#...#
#.#######.#.###.#.###.#.#.#.#####.#.#####
#.#.......#.#.#.#.#...#...#.....#.#.....#
#.###.###.#.#.#.###.###########.#.#.###.#
#...#.#...#.#.#...#.#.#...#...#.#.#.#.#.#
###.#.#.###.#.###.#.#.#.#.#.#.#.#.#.#.#.#
#...#.#.#.....#...#.#.#.#.#.#...#...#...#
#.###.###.#####.###.#.#.#.#.#########.###
#.#.......#...#...#.#.#.#...#.....#...#.#
#.#####.###.#.###.#.#.#.#####.###.#.###.#
#.#...#...#.#...#.....#...#...#...#.#...#
#.#.#.#####.###.#####.###.#.#######.###.#
#...#.......#.#.#...#.#...#.#.....#...#.#
#############.#.#.#.###.###.#.###.###.#.#
#...#.........#...#.#...#.#...#.....#.#.#
#.#.#.#######.#####.#.###.#.###.#####.#.#
#.#.#.#...........#.#...#.....#.......#.#
#.#.###.###########.###.#####.#########.#
#.#.....#.....#...#...#...#.#.#.......#.#
#.#######.###.#.#.###.###.#.#.###.###.#.#
#...........#...#.........#.......#.....#
#########################################
