import random
import ./body { Leg, Move }
import ./evidence { Tally }
import ./radio { Conditions }

const rows = [".....", ".#.#.", "...#."]
const names = ["ada", "bob", "cy"]
const starts = [Square { x: 0, y: 0 }, Square { x: 2, y: 0 }, Square { x: 4, y: 0 }]

fn three_robots(seed: Int = 1) -> World {
  var maze = Maze {}
  for row in rows { maze.add_row(row) }
  var world = World(maze, seed)
  for who, name in names { world.add_robot(name, starts[who]) }
  world
}

fn World.wait(edit self, ticks: Int) {
  for _ in 0..ticks { @tick() }
}

// How many observations each robot has of the square where ada starts.
fn World.sightings(self) -> List<Int> {
  @bodies.map((_, body) => Int(body.robot.atlas.tallies().at(starts[0]).free))
}

test "an observation reaches a robot that's out of range, but only while the relay is running" {
  var world = three_robots()
  world.radio.conditions.range = 2
  world.body("ada").extend_route([Leg { move: :look, times: 1 }])
  world.crash("bob")
  world.wait(20)
  expect world.sightings() == [1, 0, 0]

  world.restart("bob")
  world.wait(20)
  expect world.sightings() == [1, 1, 1]
  expect world.repeat("bob", "cy").news == 0

  for name in names { world.crash(name) }
  expect world.sightings() == [1, 0, 0]
}

test "a correction spreads from a robot that lost the map in a crash, even if its author is down" {
  var world = three_robots()
  world.body("ada").extend_route([Leg { move: :look, times: 2 }])
  world.wait(10)
  world.cut("ada", "cy")
  world.cut("bob", "cy")
  _ = world.correct("ada", 1, starts[2])
  world.wait(10)
  expect world.sightings() == [0, 0, 2]

  world.crash("ada")
  world.crash("bob")
  world.restart("bob")
  world.join("bob", "cy")
  world.wait(10)
  expect world.sightings() == [0, 0, 0]

  // The corrected map is still welcome when its author comes back.
  world.restart("ada")
  world.wait(10)
  expect world.body("cy").robot.atlas.tallies().at(starts[2]) == Tally { free: 2 }
}

type Who = Int where 0 <= it <= 2

type Event =
  | drive(Move, Move, Move)
  | carry(Who, Who)
  | miscorrect(Who, Who)
  | locate(Who)
  | switch_power(Who)
  | cut(Who)
  | repeat(Who)

// What the robots really saw, worked out with no maps and no radio.
data Ledger { positions: [Square; 3] = starts, tallies: Map<Square, Tally> = Map() }

fn is_free(x: Int, y: Int) -> Bool { 0 <= x < 5 and 0 <= y < 3 and rows[y][x] == '.' }

fn Ledger.drive(edit self, who: Who, move: Move) {
  Square { x, y } = @positions[who]
  (to_x, to_y) = match move {
    :north => (x, y - 1)
    :east => (x + 1, y)
    :south => (x, y + 1)
    :west => (x - 1, y)
    :look => (x, y)
  }

  if is_free(to_x, to_y) { @positions[who] = Square { x: to_x, y: to_y } }
  for index in 0..9 {
    seen = Square { x: @positions[who].x + index % 3 - 1, y: @positions[who].y + index / 3 - 1 }
    edit tally = @tallies.get_or_insert(seen, Tally {})
    if is_free(seen.x, seen.y) { tally.free += 1 } else { tally.blocked += 1 }
  }
}

fn World.undergo(edit self, event: Event, edit ledger: Ledger) {
  match event {
    :drive(a, b, c) => for who, move in [a, b, c] {
      if not @body(names[who]).is_running { continue }
      @body(names[who]).extend_route([Leg { move, times: 1 }])
      ledger.drive(who, move)
    }
    :carry(who, to) => @carry(names[who], starts[to])
    :miscorrect(who, to) => _ = @correct(names[who], @body(names[who]).robot.map_count, starts[to])
    :locate(who) => _ = @locate(names[who])
    :switch_power(who) => if @body(names[who]).is_running {
      @crash(names[who])
    } else {
      @restart(names[who])
    }
    :cut(who) => @cut(names[who], names[(who + 1) % 3])
    :repeat(who) => _ = @repeat(names[who], names[(who + 1) % 3])
  }

  if event is :carry(who, to) { ledger.positions[who] = starts[to] }
}

fn total(tallies: Map<Square, Tally>) -> Int {
  tallies.values().sum(tally => tally.blocked + tally.free)
}

fn check_against_ledger(events: [Event], seed: Int) {
  var world = three_robots(seed), ledger = Ledger {}
  world.radio.conditions = Conditions { loss: 30, duplicates: 50, delay: 5, range: 3 }
  for event in events {
    world.undergo(event, edit ledger) catch :crashed(_) {}
    world.tick()
    for _, body in world.bodies {
      expect total(body.robot.atlas.tallies().by_square) <= total(ledger.tallies)
    }
  }

  // The radio stays bad, and ada and cy may only be able to talk through bob.
  world.radio.conditions.range = none
  world.join("ada", "bob")
  world.join("bob", "cy")
  for name in names {
    if not world.body(name).is_running { world.restart(name) }
    _ = world.locate(name)
  }

  world.wait(60)
  for _, body in world.bodies {
    expect body.robot.atlas.tallies().by_square == ledger.tallies
  }
}

test "every robot ends up with exactly what was seen" (events: List<Event>, seed: Int) {
  check_against_ledger(events, seed)
}

test "they do in long runs too, with many full maps" {
  seed = each(0..20)
  var rng = random.new(seed)
  events = List.filled_by(200, _ => {
    who = rng.below(3)
    match rng.below(24) {
      0 => Event.carry(who, rng.below(3))
      1 => Event.miscorrect(who, rng.below(3))
      2 => Event.locate(who)
      3 => Event.switch_power(who)
      4 => Event.repeat(who)
      else => Event.drive(Move.all[rng.below(5)], Move.all[rng.below(5)], Move.all[rng.below(5)])
    }
  })

  check_against_ledger(events, seed)
}
