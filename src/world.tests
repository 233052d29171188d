import random { Rng }
import ./body { Leg }
import ./evidence { Reading, Tally }
import ./grid { Move }
import ./helpers { look, names, wait, world_of }
import ./local_map { MapId }
import ./lookout { View }
import ./radio { Conditions }
import ./tallies { Tallies }
import ./team

const rows = [".....", ".#.#.", "...#."]
const starts = [Square { x: 0, y: 0 }, Square { x: 2, y: 0 }, Square { x: 4, y: 0 }]

// Three robots along the top of that maze, two steps apart.
fn robots_in_a_row(seed: Int = 1) -> World {
  world_of(rows, List.filled_by(3, who => (names[who], starts[who])), seed)
}

// How many free readings each robot has of the square where ada starts.
fn World.readings_of_start(self) -> List<Int> {
  @bodies.map((_, body) => Int(body.robot.atlas.tallies().at(starts[0]).free))
}

test "an observation reaches a robot that's out of range, but only while the relay is running" {
  var world = robots_in_a_row()
  world.radio.conditions.range = 2
  world.body("ada").extend_route([Leg { move: :look, times: 1 }])
  world.crash("bob")
  wait(edit world, 20)
  expect world.readings_of_start() == [1, 0, 0]

  world.restart("bob")
  wait(edit world, 20)
  expect world.readings_of_start() == [1, 1, 1]
  expect world.repeat("bob", "cy").news == 0

  for name in names { world.crash(name) }
  expect world.readings_of_start() == [1, 0, 0]
}

test "a robot that's down neither asks, answers nor hears what was already on its way" {
  var world = robots_in_a_row()
  world.body("ada").extend_route([Leg { move: :look, times: 1 }])
  wait(edit world, each(0, 2))
  world.crash("bob")
  from_bob = world.radio.recording("bob", "ada")
  wait(edit world, 1)  // Its last announcement may still be answered.
  to_bob = world.radio.recording("ada", "bob")

  wait(edit world, 10)
  expect world.radio.recording("bob", "ada") == from_bob
  expect world.radio.recording("ada", "bob") == to_bob
  expect world.readings_of_start() == [1, 0, 1]
}

test "a correction spreads from a robot that lost the map in a crash, even if its author is down" {
  var world = robots_in_a_row()
  look(edit world, "ada", 2)
  world.cut("ada", "cy")
  world.cut("bob", "cy")
  _ = world.correct("ada", 1, starts[2])
  wait(edit world, 10)
  expect world.readings_of_start() == [0, 0, 2]

  world.crash("ada")
  world.crash("bob")
  world.restart("bob")
  world.join("bob", "cy")
  wait(edit world, 10)
  expect world.readings_of_start() == [0, 0, 0]

  // The corrected map is still welcome when its author comes back.
  world.restart("ada")
  wait(edit world, 10)
  expect world.body("cy").robot.atlas.tallies().at(starts[2]) == Tally { free: 2 }
}

test "a robot that hears of a correction stops showing and relaying the old copy at once" {
  var world = robots_in_a_row()
  world.cut("ada", "cy")
  world.cut("bob", "cy")
  look(edit world, "ada", 2)
  world.cut("ada", "bob")
  wait(edit world, 10)
  _ = world.correct("ada", 1, starts[2])
  expect world.readings_of_start() == [0, 2, 0]

  // The link lasts long enough for ada's announcement, but not for the corrected map.
  world.join("ada", "bob")
  wait(edit world, 1)
  world.cut("ada", "bob")
  world.join("bob", "cy")
  wait(edit world, 10)
  expect world.readings_of_start() == [0, 0, 0]

  world.join("ada", "bob")
  wait(edit world, 10)
  expect world.body("cy").robot.atlas.tallies().at(starts[2]) == Tally { free: 2 }
}

test "a repeat gives retracted evidence to a robot that was down, until it hears of the correction" {
  var world = robots_in_a_row()
  look(edit world, "ada", 2)
  world.crash("bob")
  _ = world.correct("ada", 1, starts[2])
  world.restart("bob")
  _ = world.repeat("ada", "bob")
  expect world.readings_of_start() == [0, 2, 2]

  wait(edit world, 10)
  world.crash("bob")
  world.restart("bob")
  _ = world.repeat("ada", "bob")
  expect world.readings_of_start() == [0, 0, 0]
}

test "an explorer goes back over the squares of a peer's map once it hears of the retraction" {
  var world = robots_in_a_row()
  is_retracted = each(false, true)
  world.add_robot("dee", starts[0])
  look(edit world, "ada", 5)
  if is_retracted { _ = world.correct("ada", 1, starts[2]) }
  wait(edit world, 2)

  world.body("dee").add_stretch(1)
  wait(edit world, 1)
  expect world.body("dee").position == if is_retracted { starts[0] } else { Square { x: 1, y: 0 } }
}

type Who = Int where 0 <= it <= 2

type Event =
  | drive(Move, Move, Move)
  | explore
  | carry(Who, Who)
  | miscorrect(Who, map: u8, to: Who)
  | locate(Who)
  | switch_power(Who)
  | cut(Who)
  | join(Who)
  | repeat(Who)

// What a robot really saw while it kept one map, and each position that it has given that map.
data Page { origin: Square, positions: List<Square>, seen: List<(Square, Reading)> = [] }

// One robot's history, worked out with no atlas and no radio.
data Ledger { position: Square, sensor: Rng, pages: List<Page> }

fn Ledger.new(who: Who, seed: Int) -> Ledger {
  start = starts[who]
  first = Page { origin: start, positions: [start] }
  Ledger { position: start, sensor: chance.for_sensor(seed, who), pages: [first] }
}

// Where a real square appears to be, after so many corrections.
fn Page.place(self, square: Square, corrections: Int) -> Square {
  Square { x, y } = @positions[corrections]
  Square { x: x + square.x - @origin.x, y: y + square.y - @origin.y }
}

fn Page.corrections(self) -> Int { @positions.size - 1 }

fn Ledger.believed_position(self) -> Square {
  page = @pages[@pages.size - 1]
  page.place(@position, page.corrections())
}

// The robot is put on this square, and goes on believing what it did.
fn Ledger.turn_page(edit self, square: Square) {
  @pages.push(Page { origin: square, positions: [@believed_position()] })
  @position = square
}

fn is_free(x: Int, y: Int) -> Bool { 0 <= x < 5 and 0 <= y < 3 and rows[y][x] == '.' }

fn Ledger.drive(edit self, move: Move, noise: Percent) {
  Square { x, y } = @position
  (to_x, to_y) = match move {
    :north => (x, y - 1)
    :east => (x + 1, y)
    :south => (x, y + 1)
    :west => (x - 1, y)
    :look => (x, y)
  }

  if is_free(to_x, to_y) { @position = Square { x: to_x, y: to_y } }
  if @pages[@pages.size - 1].seen.size == 8 * 9 { @turn_page(@position) }
  for index in 0..9 {
    seen = Square { x: @position.x + index % 3 - 1, y: @position.y + index / 3 - 1 }
    is_wrong = @sensor.below(100) < noise
    reading = if is_free(seen.x, seen.y) != is_wrong { Reading.free } else { Reading.blocked }
    @pages[@pages.size - 1].seen.push((seen, reading))
  }
}

fn tallies_of(seen: [(Square, Reading)]) -> Map<Square, Tally> {
  var tallies = Map<Square, Tally>()
  for (square, reading) in seen {
    edit tally = tallies.get_or_insert(square, Tally {})
    if reading is :free { tally.free += 1 } else { tally.blocked += 1 }
  }

  tallies
}

// A world, and beside it what should have happened there.
data Trial {
  world: World,
  ledgers: List<Ledger>,
  // Where each robot that's down has been carried to.
  carried: Map<Int, Square> = Map(),
  // The most corrections that each robot has been seen to hold for each map.
  corrections_held: Map<(Int, MapId), Int> = Map(),
}

fn Trial.is_running(self, who: Int) -> Bool { @world.bodies[names[who]].is_running }

fn Trial.undergo(edit self, event: Event) {
  match event {
    :drive(a, b, c) => for who, move in [a, b, c] {
      if not @is_running(who) { continue }
      @world.body(names[who]).extend_route([Leg { move, times: 1 }])
      @ledgers[who].drive(move, @world.noise)
    }
    // A robot goes by the tallies and the position that were checked after the last tick.
    :explore => for who in 0..3 {
      if not @is_running(who) { continue }
      @world.body(names[who]).add_stretch(1)
      tallies = Tallies { by_square: @tallies(who) }
      position = @ledgers[who].believed_position()
      picked = View { tallies, thresholds: Thresholds {}, position }.pick_move(who)
      if picked is some(move) { @ledgers[who].drive(move, @world.noise) }
    }
    :carry(who, to) => {
      @world.carry(names[who], starts[to])
      if @is_running(who) {
        @ledgers[who].turn_page(starts[to])
      } else {
        @carried[who] = starts[to]
      }
    }
    :miscorrect(who, map, to) => {
      count = @ledgers[who].pages.size
      number = count - Int(map) % count
      _ = @world.correct(names[who], number, starts[to])
      @ledgers[who].pages[number - 1].positions.push(starts[to])
    }
    :locate(who) => {
      _ = @world.locate(names[who])
      for edit page in @ledgers[who].pages {
        if page.positions.last() != page.origin { page.positions.push(page.origin) }
      }
    }
    :switch_power(who) => if @is_running(who) {
      @world.crash(names[who])
    } else {
      @world.restart(names[who])
      square = @carried.swap_remove(who) else @ledgers[who].position
      @ledgers[who].turn_page(square)
    }
    :cut(who) => @world.cut(names[who], names[(who + 1) % 3])
    :join(who) => @world.join(names[who], names[(who + 1) % 3])
    :repeat(who) => _ = @world.repeat(names[who], names[(who + 1) % 3])
  }
}

fn Trial.tallies(self, who: Int) -> Map<Square, Tally> {
  @world.bodies[names[who]].robot.atlas.tallies().by_square
}

// The radio decides how much of each page a robot has heard. The ledgers decide all the rest.
fn Trial.check_robot(edit self, who: Int) {
  robot = @world.bodies[names[who]].robot
  expect robot.believed_position() == @ledgers[who].believed_position()

  var heard = List<(Square, Reading)>()
  for author, ledger in @ledgers {
    for index, page in ledger.pages {
      id = MapId { author: names[author], number: index + 1 }
      map = robot.atlas.maps.get(id) else {
        expect author != who
        continue
      }

      (count, corrections) = (map.observations.size, map.corrections)
      if author == who {
        expect count == page.seen.size and corrections == page.corrections()
      }

      expect count % 9 == 0
      expect corrections >= (@corrections_held.get((who, id)) else 0)
      @corrections_held[(who, id)] = corrections

      // Each copy is one that its author made, which the proofs in agreement.stet rely on.
      placed =
        page.seen[..count].map(((square, reading)) => (page.place(square, corrections), reading))
      expect map.position == page.positions[corrections]
      expect map.observations.map(seen => (map.position.plus(seen.offset), seen.reading)) == placed
      expect robot.atlas.latest_correction(id) <= page.corrections()
      heard.append(placed)
    }
  }

  expect @tallies(who) == tallies_of(heard)
}

// The team has as much of each page as any running robot has at the latest position they know of.
fn Trial.check_team(self) {
  running = @world.bodies.values().filter(body => body.is_running).map(body => body.robot.atlas)
  var pooled = List<(Square, Reading)>()
  for author, ledger in @ledgers {
    for index, page in ledger.pages {
      id = MapId { author: names[author], number: index + 1 }
      corrections = running.map(known => known.latest_correction(id)).max() else continue
      held = running
        .filter_map(known => known.version_of(id))
        .filter(it => it.corrections == corrections)
      count = held.map(it => it.observations).max() else continue
      for (square, reading) in page.seen[..count] {
        pooled.push((page.place(square, corrections), reading))
      }
    }
  }

  tallies = team.pooled_atlas(@world).tallies()
  expect tallies.by_square == tallies_of(pooled)
  if running is [only] { expect tallies == only.tallies() }
}

fn Trial.step(edit self, event: Event) {
  @undergo(event) catch :crashed(_) {}
  wait(edit @world, 1)
  for who in 0..3 { @check_robot(who) }
  @check_team()
}

fn check_against_ledger(events: [Event], seed: Int, noise: Percent) {
  var trial = Trial {
    world: robots_in_a_row(seed),
    ledgers: [Ledger(0, seed), Ledger(1, seed), Ledger(2, seed)],
  }

  trial.world.noise = noise
  trial.world.radio.conditions = Conditions { loss: 30, duplicates: 50, delay: 5, range: 3 }
  for event in events { trial.step(event) }

  // Two robots agree even though the third, which has maps that they lack, is down.
  trial.world.radio.conditions.range = none
  trial.step(:join(1))
  if trial.is_running(0) { trial.step(:switch_power(0)) }
  for who in 1..=2 {
    if not trial.is_running(who) { trial.step(:switch_power(who)) }
  }

  wait(edit trial.world, 60)
  expect trial.tallies(1) == trial.tallies(2)

  // The radio stays bad, and ada and cy may only be able to talk through bob.
  trial.step(:join(0))
  trial.step(:switch_power(0))
  for who in 0..=2 { trial.step(:locate(who)) }
  wait(edit trial.world, 60)
  really_seen = trial.ledgers.flat_map(ledger => ledger.pages.flat_map(page => copy page.seen))
  for who in 0..3 { expect trial.tallies(who) == tallies_of(really_seen) }
}

test "every square's tally is right after every tick, and ends up as all that was seen" (
  events: List<Event>,
  seed: Int,
  noise: Percent,
) {
  check_against_ledger(events, seed, noise)
}

test "every square's tally is right after every tick of long runs with many full maps" {
  seed = each(0..20)
  var rng = random.new(seed)
  events = List.filled_by(270, _ => {
    who = rng.below(3)
    match rng.below(38) {
      0 => Event.carry(who, rng.below(3))
      1 | 2 => Event.miscorrect(who, u8(rng.below(6)), rng.below(3))
      3 => Event.locate(who)
      4 => Event.switch_power(who)
      5 => Event.repeat(who)
      6 => Event.cut(who)
      7 => Event.join(who)
      8..=17 => Event.explore
      else => Event.drive(Move.all[rng.below(5)], Move.all[rng.below(5)], Move.all[rng.below(5)])
    }
  })

  check_against_ledger(events, seed, noise: seed % 4 * 10)
}
