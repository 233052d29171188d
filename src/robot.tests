import random
import ./evidence { Tally }
import ./helpers { column, names, wall_ahead, walls }

const east = Offset { east: 1 }

test "a full map is followed by a new one, from where the robot has got to" {
  var ada = Robot("ada", column(0))
  for _ in 0..72 { ada.record([wall_ahead]) }
  expect ada.map_count == 1

  ada.travel(east)
  ada.record([wall_ahead])
  expect ada.map_count == 2
  expect walls(ada.atlas) == [0, 72, 1, 0, 0]
}

test "a correction moves the robot and what it saw while lost, but not what it saw before" {
  var ada = Robot("ada", column(0))
  ada.record([wall_ahead])
  ada.lose_track()
  ada.travel(east)
  ada.record([wall_ahead])
  expect walls(ada.atlas) == [0, 1, 1, 0, 0]

  expect ada.correct(2, column(2))
    == Correction { id: ada.own_id(2), from: column(0), to: column(2) }
  expect walls(ada.atlas) == [0, 1, 0, 0, 1]
  expect ada.believed_position() == column(3)

  ada.record([wall_ahead])
  expect walls(ada.atlas) == [0, 1, 0, 0, 2]
}

test "a map that doesn't exist can't be corrected" {
  var ada = Robot("ada", column(0))
  expect ada.correct(each(-1, 0, 2), column(1)) is none
}

// Announces to a peer, and takes in its answer. Returns how many maps that had.
fn Robot.learn_from(edit self, take peer: Robot) -> Int {
  maps = peer.receive(@announcement())
  for map in maps { _ = @receive(:map(map)) }
  maps.size
}

test "a map is relayed by robots that didn't make it, and only to those that lack it" {
  var ada = Robot("ada", column(0)), bob = Robot("bob", column(1)), cy = Robot("cy", column(2))
  ada.record([wall_ahead])
  expect bob.learn_from(ada) == 1
  expect cy.learn_from(bob) == 2
  expect cy.learn_from(ada) == 0
  expect ada.learn_from(cy) == 2
  for robot in [ada, bob, cy] { expect walls(robot.atlas) == [0, 1, 0, 0, 0] }
}

// The rest of this file plays three robots against a network that can deliver any message that was
// ever sent, to anyone, at any time. The model has no versions, and goes by when a copy was made.
type Who = Int where 0 <= it <= 2
type Small = Int where 0 <= it <= 3

type Step =
  | see(Who, Reading, Small)
  | move(Who)
  | get_lost(Who)
  | correct(Who, Small, Small)
  | crash(Who)
  | deliver(Who, u8)
  | announce(Who)
  | overhear(Who, u8)
  | use_running_total(Who)

// A map as it was at some time, with its observations on the floor's own squares.
data Snapshot { time: Int = 0, corrected_at: Int = 0, x: Int, seen: List<(Int, Reading)> = [] }

data ModelRobot {
  x: Int = 0,
  own: List<Snapshot> = [Snapshot { x: 0 }],
  heard: Map<(Int, Int), Snapshot> = Map(),
  corrected_at: Map<(Int, Int), Int> = Map(),
}

fn ModelRobot.hear(edit self, key: (Int, Int), snapshot: Snapshot) {
  if snapshot.corrected_at < (@corrected_at.get(key) else 0) { return }
  if @heard.get(key) is some(held) and held.time > snapshot.time { return }
  @corrected_at[key] = snapshot.corrected_at
  @heard[key] = snapshot
}

// When each map was last corrected, as far as the robot knows.
fn ModelRobot.corrections(self, who: Int) -> Map<(Int, Int), Int> {
  var known = copy @corrected_at
  for index, snapshot in @own { known[(who, index)] = snapshot.corrected_at }
  known
}

fn ModelRobot.hear_of_correction(edit self, key: (Int, Int), time: Int) {
  @corrected_at[key] = max(time, @corrected_at.get(key) else 0)
  @heard.retain((held, snapshot) => held != key or snapshot.corrected_at >= time)
}

fn ModelRobot.correct(edit self, index: Int, x: Int, time: Int) {
  shift = x - @own[index].x
  seen = @own[index].seen.map(((at, reading)) => (at + shift, reading))
  @own[index] = Snapshot { corrected_at: time, x, seen }
  if index == @own.size - 1 { @x += shift }
}

fn ModelRobot.tallies(self) -> Map<Square, Tally> {
  var tallies = Map<Square, Tally>()
  for snapshot in @own + @heard.values() {
    for (x, reading) in snapshot.seen {
      edit tally = tallies.get_or_insert(column(x), Tally {})
      if reading is :blocked { tally.blocked += 1 } else { tally.free += 1 }
    }
  }

  tallies
}

data Sent { author: Int, index: Int, message: Message, snapshot: Snapshot }
data Announced { message: Message, corrections: Map<(Int, Int), Int> }

fn check_against_model(steps: [Step]) {
  var robots = names.map(name => Robot(name, column(0)))
  var models = List.filled(3, ModelRobot {}), sent = List<Sent>(), announced = List<Announced>()
  for before, step in steps {
    time = before + 1
    match step {
      :see(who, reading, size) => {
        count = 1 + size * 24  // The largest scan fills a map.
        robots[who].record(List.filled(count, Observation { offset: east, reading }))
        edit model = models[who]
        if model.own[model.own.size - 1].seen.size >= 72 { model.own.push(Snapshot { x: model.x }) }
        model.own[model.own.size - 1].seen.grow_by(count, (model.x + 1, reading))
      }
      :move(who) => {
        robots[who].travel(east)
        models[who].x += 1
      }
      :get_lost(who) => {
        robots[who].lose_track()
        models[who].own.push(Snapshot { x: models[who].x })
      }
      :correct(who, index, x) => if robots[who].correct(index + 1, column(x)) is not none {
        models[who].correct(index, x, time)
      } else {
        expect index >= models[who].own.size
      }
      :crash(who) => {
        robots[who].crash()
        models[who].heard.clear()
      }
      :deliver(who, age) => if not sent.is_empty() {
        chosen = sent[sent.size - 1 - Int(age) % sent.size]
        _ = robots[who].receive(chosen.message)
        if chosen.author != who {
          models[who].hear((chosen.author, chosen.index), chosen.snapshot)
        }
      }
      :announce(who) => {
        corrections = models[who].corrections(who)
        announced.push(Announced { message: robots[who].announcement(), corrections })
      }
      :overhear(who, age) => if not announced.is_empty() {
        chosen = announced[announced.size - 1 - Int(age) % announced.size]
        _ = robots[who].receive(chosen.message)
        for key, corrected_at in chosen.corrections {
          if key.0 != who { models[who].hear_of_correction(key, corrected_at) }
        }
      }
      :use_running_total(who) => {
        counts = robots[who].running_tallies().by_square.filter((_, tally) => tally != Tally {})
        expect counts == models[who].tallies()
      }
    }

    for author, robot in robots {
      expect robot.atlas.tallies().by_square == models[author].tallies()
      for index, snapshot in models[author].own {
        message = Message.map(robot.atlas.maps[robot.own_id(index + 1)])
        if not sent.any(earlier => earlier.message == message) {
          sent.push(Sent { author, index, message, snapshot: Snapshot { ..snapshot, time } })
        }
      }
    }
  }
}

test "every robot's tallies match the model's after every step" (steps: List<Step>) {
  check_against_model(steps)
}

test "every robot's tallies match the model's in long runs that are mostly deliveries" {
  var rng = random.new(each(0..10))
  check_against_model(List.filled_by(300, _ => {
    (who, small) = (rng.below(3), rng.below(4))
    match rng.below(18) {
      0 => Step.see(who, :free, small)
      1 => Step.see(who, :blocked, small)
      2 => Step.move(who)
      3 => Step.get_lost(who)
      4 => Step.correct(who, small, rng.below(4))
      5 => Step.crash(who)
      6 => Step.announce(who)
      7 | 8 => Step.overhear(who, u8(small))
      9..=11 => Step.use_running_total(who)
      else => Step.deliver(who, u8(rng.below(256)))
    }
  }))
}
