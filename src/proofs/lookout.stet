// Why the search for a lookout misses no path, and why its first step is onto a free square.
part of lookout

spec fn Way.cost_after(self, move: Move, robot_index: Int) -> Int {
  cost_of(if @steps == 0 { move } else { @first }, @steps + 1, robot_index)
}

// Whether one of the ways gets to the square for no more than this cost.
spec fn covers(ways: [Way], square: Square, limit: Int, robot_index: Int) -> Bool {
  any way in ways { way.to == square and way.cost(robot_index) <= limit }
}

spec fn View.is_extended(self, way: Way, move: Move, ways: [Way], robot_index: Int) -> Bool {
  every next: Square {
    if is_step(way.to, move, next) and @shows_free(next) {
      covers(ways, next, way.cost_after(move, robot_index), robot_index)
    }
  }
}

// The ways are real and in order of cost, and every step has been tried from those that are done.
spec fn View.is_search(self, ways: [Way], done: Int, robot_index: Int) -> Bool {
  0 <= done <= ways.size
    and ways.size > 0
    and ways[0].steps == 0
    and (every way in ways {
      @has_path(way.first, way.steps, way.to) and (way.steps == 0) == (way.first is :look)
    })
    and (every j in 0..ways.size, i in 0..j {
      ways[i].cost(robot_index) <= ways[j].cost(robot_index)
    })
    and every i in 0..done, move: Move { @is_extended(ways[i], move, ways, robot_index) }
}

// Any path either ends on a square that's done, or costs at least as much as the next way.
proof fn nothing_is_missed(
  view: View,
  ways: [Way],
  done: Int,
  robot_index: Size,
  first: Move,
  steps: Int,
  to: Square,
) {
  require view.is_search(ways, done, robot_index), view.has_path(first, steps, to)
  claim covers(ways[..done], to, cost_of(first, steps, robot_index), robot_index)
    or (done < ways.size and ways[done].cost(robot_index) <= cost_of(first, steps, robot_index))

  if steps <= 0 { return }
  before = if steps == 1 { Move.look } else { first }
  prove every from: Square, move: Move {
    if is_step(from, move, to)
        and (steps > 1 or first == move)
        and view.has_path(before, steps - 1, from) {
      covers(ways, to, cost_of(first, steps, robot_index), robot_index)
        or (done < ways.size and ways[done].cost(robot_index) <= cost_of(first, steps, robot_index))
    }
  } by {
    nothing_is_missed(view, ways, done, robot_index, before, steps - 1, from)
  }
}

// `has_path` is defined by a path's last step, so it takes an induction to say anything of its
// first. `pick_move` needs this for its claim that a robot only steps onto a free square. It never
// calls it: the `about` line has the prover apply it wherever a proof mentions both of those calls.
proof fn first_step_is_free(view: View, first: Move, steps: Int, to: Square, next: Square) {
  require view.has_path(first, steps, to), is_step(view.position, first, next)

  about view.has_path(first, steps, to), is_step(view.position, first, next)
  claim view.shows_free(next)

  if steps <= 1 { return }
  prove every from: Square {
    if view.has_path(first, steps - 1, from) { view.shows_free(next) }
  } by {
    first_step_is_free(view, first, steps - 1, from, next)
  }
}
