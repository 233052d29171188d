import random
import ./evidence { Tally }
import ./tallies { Tallies }

// The move that's picked at @, which is free like a dot, or at !, which is a sure wall like #. A
// digit is a wall with that score, and ? is unseen.
fn pick(rows: [Str], robot_index: Size = 0) -> Move? {
  var tallies = Tallies {}, position = Square { x: 0, y: 0 }
  for y, row in rows {
    for x, symbol in row.bytes {
      if symbol is '@' | '!' { position = Square { x, y } }
      tallies.by_square[Square { x, y }] = match symbol {
        '.' | '@' => Tally { free: 2 }
        '#' | '!' => Tally { blocked: 9 }
        '?' => Tally {}
        else => Tally { blocked: symbol - '0' }
      }
    }
  }

  View { tallies, thresholds: Thresholds {}, position }.pick_move(robot_index)
}

test "a robot stays and looks if any of its nine squares is uncertain, or a wall below 5" {
  expect pick(["###", "#@#", "##{each("?", "1", "2", "4")}"]) == :look
  expect pick(["###", "#@#", "##5"]) is none
  expect pick([]) == :look
}

test "a far uncertain square comes before a near doubtful wall, unless it's out of reach" {
  expect pick(["######", "2@...?", "######"]) == :east
  expect pick(["######", "2.@#.?", "######"]) == :west
}

test "a robot can leave a square that it shows as blocked, but not by a diagonal" {
  expect pick(["#####", "#!..?", "#####"]) == :east
  expect pick(["####", "#@##", "##.?", "####"]) is none
}

test "each robot has its own preference, which only breaks ties" {
  crossing = ["##?##", "##.##", "?.@.?", "##.##", "##?##"]
  expect List.filled_by(5, index => pick(crossing, index))
    == [some(Move.north), :east, :south, :west, :north]
  expect pick(["######", "?.@..?", "######"], each(0..4)) == :west
}

// The rest of this file compares the search with a slow model, which works from the other end. It
// spreads out from all the lookouts until one of the robot's steps would meet it.
const orders = ["NESW", "ESWN", "SWNE", "WNES"]

fn beside(square: Square, letter: u8) -> Square {
  Square { x, y } = square
  match letter {
    'N' => Square { x, y: y - 1 }
    'E' => Square { x: x + 1, y }
    'S' => Square { x, y: y + 1 }
    else => Square { x: x - 1, y }
  }
}

fn model_step(view: View, order: Str, is_wanted: fn(Tally) -> Bool) -> u8? {
  open = view.tallies.by_square.filter((_, tally) => tally.verdict(view.thresholds) is :free).keys()
  var near = (open + [view.position]).filter(square => {
    List
      .filled_by(9, index => Square { x: square.x + index % 3 - 1, y: square.y + index / 3 - 1 })
      .any(seen => is_wanted(view.tallies.at(seen)))
  })

  if near.has(view.position) { return 'L' }
  loop {
    if order.bytes.first_where(letter => near.has(beside(view.position, letter))) is some(letter) {
      return letter
    }

    further = open.filter(
      square => near.has(square) or order.bytes.any(letter => near.has(beside(square, letter)))
    )

    if further.size == near.size { return none }
    near = further
  }
}

// A walled room with a few doubts in it, so that lookouts are often far away or tied.
fn check_against_model(seed: Int) {
  var rng = random.new(seed), tallies = Tallies {}
  walls = rng.below(40)
  for y in -1..=8 {
    for x in -1..=8 {
      is_wall = x is -1 | 8 or y is -1 | 8 or rng.below(100) < walls
      tallies.by_square[Square { x, y }] = if is_wall {
        Tally { blocked: 5 }
      } else {
        Tally { free: 4 }
      }
    }
  }

  for _ in 0..rng.below(6) {
    tallies.by_square[Square { x: rng.between(-1, 8), y: rng.between(-1, 8) }] = Tally {
      blocked: rng.below(8),
      free: rng.below(3),
    }
  }

  thresholds = Thresholds { min_observations: rng.between(1, 4), majority: rng.between(51, 100) }
  view = View { tallies, thresholds, position: Square { x: rng.below(8), y: rng.below(8) } }
  for index, order in orders {
    expected = model_step(view, order, tally => tally.verdict(thresholds) is :uncertain)
      else model_step(
        view,
        order,
        tally => tally.verdict(thresholds) is :blocked and tally.blocked - tally.free <= 4,
      )

    expect view.pick_move(index).map(move => move.letter[0]) == expected
  }
}

test "an explorer picks the same move as the slow model, in generated rooms" (seed: Int) {
  check_against_model(seed)
}

test "an explorer picks the same move as the slow model, in 500 fixed rooms" {
  for seed in 0..500 { check_against_model(seed) }
}
