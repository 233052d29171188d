// Carries out a script's commands, and reports what happened. notice.stet has the wording.
import ./drawing
import ./evidence { Thresholds }
import ./grid { Square }
import ./notice { Notice }
import ./reports
import ./script { Adjustment, Command, Mistake }
import ./world { World }

type Session { world: World, thresholds: Thresholds = Thresholds {} }

// Passes each line of output to `print` as the run goes on, and calls `flush` between any line and
// the next tick. Nothing runs unless the whole script can be read.
pub fn play(source: [u8], seed: Int, print: fn(Str), flush: fn()) {
  parsed = script.parse(source)
  var session = Session { world: World(parsed.maze, seed) }
  for step in parsed.steps {
    session.perform(step.command, print, flush) catch refusal {
      fail Mistake { line_number: step.line_number, message: refusal.text() }
    }
  }
}

fn Session.perform(edit self, command: Command, print: fn(Str), flush: fn()) {
  // Asking the team changes nothing, not even the random numbers that are still to come.
  claim if command is :team_draw(_) | :team_score(_) { succeeds and identical(self, old self) }

  match command {
    :robot(name, start) => @world.add_robot(name, start)
    :route(name, legs) => @world.body(name).extend_route(legs)
    :explore(name, moves) => @world.body(name).add_stretch(moves)
    :run(ticks) => @run(ticks, print, flush)
    :set(adjustment) => @adjust(adjustment)
    :carry(name, to) => {
      @world.carry(name, to)
      @say(:carried(name, to, @world.body(name).robot.believed_position()), print)
    }
    :locate(name) => @locate(name, print)
    :correct(name, number, to) => @correct(name, number, to, print)
    :crash(name) => {
      @world.crash(name)
      @say(:crashed(name), print)
    }
    :restart(name) => {
      @world.restart(name)
      @say(:restarted(name), print)
    }
    :cut(a, b) => {
      @world.cut(a, b)
      @say(:link_cut(a, b), print)
    }
    :join(a, b) => {
      @world.join(a, b)
      @say(:link_joined(a, b), print)
    }
    :repeat(sender, receiver) => {
      repeated = @world.repeat(sender, receiver)
      @say(:repeated(sender, receiver, repeated), print)
    }
    :draw(caption) => @show(:drawing(caption), drawing.draw(@world, @thresholds), print)
    :score(square) => @show(:scores(square), reports.scores(@world, square, @thresholds), print)
    :maps(name) => @show(:holdings(name), reports.holdings(@world.body(name).robot), print)
    :team_draw(caption) => @show(:drawing(caption), drawing.draw_team(@world, @thresholds), print)
    :team_score(square) =>
      @show(:scores(square), reports.team_score(@world, square, @thresholds), print)
  }
}

fn Session.run(edit self, ticks: Size?, print: fn(Str), flush: fn()) {
  // A run may be long, and be stopped, so what earlier commands printed goes out before it begins.
  // Flushing each line instead would slow large drawings.
  flush()
  match ticks {
    none => while @world.is_anyone_driving() { @tick(print, flush) }
    some(count) => for _ in 0..count { @tick(print, flush) }
  }
}

fn Session.tick(edit self, print: fn(Str), flush: fn()) {
  for (name, ending) in @world.tick(@thresholds) {
    @say(:stretch_ended(name, ending), print)

    // This is the only line that's printed during a run. Flushing on every tick instead would slow
    // the many that print nothing.
    flush()
  }
}

fn Session.locate(edit self, name: Str, print: fn(Str)) {
  corrections = @world.locate(name)
  if corrections.is_empty() { @say(:all_in_place(name), print) }
  for correction in corrections { @say(:map_moved(correction), print) }
}

fn Session.correct(edit self, name: Str, number: Int, to: Square, print: fn(Str)) {
  correction = @world.correct(name, number, to)
  @say(:map_moved(correction), print)

  // A robot only moves with its latest map.
  robot = @world.body(name).robot
  if number != robot.map_count {
    @say(:robot_unmoved(name, robot.believed_position(), robot.map_count), print)
  }
}

fn Session.adjust(edit self, adjustment: Adjustment) {
  match adjustment {
    :noise(chance) => @world.noise = chance
    :loss(chance) => @world.radio.conditions.loss = chance
    :duplicates(chance) => @world.radio.conditions.duplicates = chance
    :delay(ticks) => @world.radio.conditions.delay = ticks
    :range(steps) => @world.radio.conditions.range = steps
    :evidence(count) => @thresholds.min_observations = count
    :majority(share) => @thresholds.majority = share
  }
}

fn Session.say(self, notice: Notice, print: fn(Str)) { print(notice.line(@world.radio.now)) }

// Prints a drawing or a table, with a blank line after it.
fn Session.show(self, heading: Notice, lines: [Text], print: fn(Str)) {
  @say(heading, print)
  for line in lines { print(line) }
  print("")
}
