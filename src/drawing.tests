import ./body { Leg }
import ./grid { Offset }
import ./helpers { look, wait, world_of }

fn corridor(length: Size) -> World {
  wall = "#".repeat(length + 2)
  world_of([wall, "#{".".repeat(length)}#", wall], [("ada", Square { x: 1, y: 1 })])
}

test "squares that were seen once, or never, are uncertain, even under the robot" {
  var world = corridor(4)
  expect draw(world, Thresholds {})[3] == "1 ██·a· · · ██    ░░░a░░░░░░░░"

  world.body("ada").extend_route([Leg { move: :look, times: 2 }, Leg { move: :east, times: 1 }])
  wait(edit world, 3)
  expect draw(world, Thresholds {}) == [
    "  the real maze   ada",
    "  0         5     0         5",
    "0 ████████████    ██████░░░░░░",
    "1 ██· ·a· · ██    ██· ·a░░░░░░",
    "2 ████████████    ██████░░░░░░",
  ]
}

test "evidence that's misplaced outside the maze is drawn" {
  var world = corridor(4)
  look(edit world, "ada", 2)
  _ = world.correct("ada", 1, Square { x: 0, y: 0 })
  world.crash("ada")
  expect draw(world, Thresholds {}) == [
    "   the real maze    ada (crashed)",
    "     0         5      0         5",
    "-1 ██████████████   ██████░░░░░░░░",
    " 0 ██████████████   ██·a· ░░░░░░░░",
    " 1 ████·a· · · ██   ██████░░░░░░░░",
    " 2 ██████████████   ░░░░░░░░░░░░░░",
  ]
}

test "a robot that thinks it's outside the maze is drawn there, even if it has seen nothing" {
  var world = corridor(4)
  world.body("ada").robot.travel(Offset { south: 2 })
  expect draw(world, Thresholds {}).last() == "3 ████████████    ░░░a░░░░░░░░"
}

test "panels that don't fit the page go below, and robots on one square are a plus" {
  var world = corridor(18)
  world.add_robot("bob", Square { x: 1, y: 1 })
  page = draw(world, Thresholds {})
  expect page.size == 11 and page[6] == "  bob"
  expect page[3].starts_with("1 ██·+")
}

test "the team is drawn over the same area as the robots, even where only a crashed one has been" {
  var world = corridor(4)
  look(edit world, "ada", 2)
  _ = world.correct("ada", 1, Square { x: 0, y: 0 })
  world.crash("ada")
  expect draw_team(world, Thresholds {}) == [
    "   the real maze    the team",
    "     0         5      0         5",
    "-1 ██████████████   ░░░░░░░░░░░░░░",
    " 0 ██████████████   ░░░░░░░░░░░░░░",
    " 1 ████·a· · · ██   ░░░░░░░░░░░░░░",
    " 2 ██████████████   ░░░░░░░░░░░░░░",
  ]
}

test "the team has a plus where several running robots think they are" {
  var world = corridor(4)
  world.add_robot("bob", Square { x: 1, y: 1 })
  world.carry("bob", Square { x: 3, y: 1 })
  expect draw_team(world, Thresholds {})[3] == "1 ██·a· ·b· ██    ░░░+░░░░░░░░"

  world.crash("ada")
  expect draw_team(world, Thresholds {})[3] == "1 ██·a· ·b· ██    ░░░b░░░░░░░░"
}

test "the team goes below a wide maze" {
  page = draw_team(corridor(30), Thresholds {})
  expect page.size == 11 and page[6] == "  the team"
}
