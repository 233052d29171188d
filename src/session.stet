// Carries out a script's commands, and says what happened.
import ./drawing
import ./evidence { Thresholds }
import ./reports
import ./robot { Correction, Robot }
import ./script { Adjustment, Command, Mistake }
import ./stretch { Ending }
import ./world { World }

type Session { world: World, thresholds: Thresholds = Thresholds {} }

// Passes each line of output to `print` as the run goes on, and calls `flush` between any line and
// the next tick. Nothing runs unless the whole script can be read.
pub fn play(source: [u8], seed: Int, print: fn(Str), flush: fn()) {
  parsed = script.parse(source)
  var session = Session { world: World(parsed.maze, seed) }
  for step in parsed.steps {
    session.perform(step.command, print, flush) catch refusal {
      fail Mistake { line_number: step.line_number, message: refusal.text() }
    }
  }
}

fn Session.perform(edit self, command: Command, print: fn(Str), flush: fn()) {
  // Asking the team changes nothing, not even the random numbers that are still to come.
  claim if command is :team_draw(_) | :team_score(_) { succeeds and identical(self, old self) }

  match command {
    :robot(name, start) => @world.add_robot(name, start)
    :route(name, legs) => @world.body(name).extend_route(legs)
    :explore(name, moves) => @world.body(name).add_stretch(moves)
    :run(ticks) => @run(ticks, print, flush)
    :set(adjustment) => @adjust(adjustment)
    :carry(name, to) => {
      @world.carry(name, to)
      believed = @world.body(name).robot.believed_position()
      print(@event("{name} is carried to {to}, and thinks it's at {believed}"))
    }
    :locate(name) => {
      corrections = @world.locate(name)
      if corrections.is_empty() { print(@event("{name} finds all its maps in place")) }
      for correction in corrections { print(@event(describe(correction))) }
    }
    :correct(name, number, to) => {
      correction = @world.correct(name, number, to)
      print(@event(describe(correction)))
      robot = @world.body(name).robot
      if number != robot.map_count { print(@event(describe_unmoved(robot))) }
    }
    :crash(name) => {
      @world.crash(name)
      print(@event("{name} crashes, and loses its peers' maps"))
    }
    :restart(name) => {
      @world.restart(name)
      print(@event("{name} restarts"))
    }
    :cut(a, b) => {
      @world.cut(a, b)
      print(@event("the link between {a} and {b} is cut"))
    }
    :join(a, b) => {
      @world.join(a, b)
      print(@event("the link between {a} and {b} is joined"))
    }
    :repeat(sender, receiver) => {
      repeated = @world.repeat(sender, receiver)
      messages = repeated.maps.with_noun("message", "messages")
      print(@event("{sender} repeats {messages} to {receiver}, {repeated.news} of them news"))
    }
    :draw(caption) => print_block(@heading(caption), drawing.draw(@world, @thresholds), print)
    :score(square) => {
      print_block(@event("square {square}"), reports.scores(@world, square, @thresholds), print)
    }
    :maps(name) => {
      print_block(@event("{name} holds"), reports.holdings(@world.body(name).robot), print)
    }
    :team_draw(caption) => {
      print_block(@heading(caption), drawing.draw_team(@world, @thresholds), print)
    }
    :team_score(square) => {
      print_block(@event("square {square}"), reports.team_score(@world, square, @thresholds), print)
    }
  }
}

fn Session.run(edit self, ticks: Size?, print: fn(Str), flush: fn()) {
  flush()
  match ticks {
    none => while @world.is_anyone_driving() { @tick(print, flush) }
    some(count) => for _ in 0..count { @tick(print, flush) }
  }
}

fn Session.tick(edit self, print: fn(Str), flush: fn()) {
  for (name, ending) in @world.tick(@thresholds) {
    print(@event(describe_ending(name, ending)))
    flush()
  }
}

fn Session.adjust(edit self, adjustment: Adjustment) {
  match adjustment {
    :noise(chance) => @world.noise = chance
    :loss(chance) => @world.radio.conditions.loss = chance
    :duplicates(chance) => @world.radio.conditions.duplicates = chance
    :delay(ticks) => @world.radio.conditions.delay = ticks
    :range(steps) => @world.radio.conditions.range = steps
    :evidence(count) => @thresholds.min_observations = count
    :majority(share) => @thresholds.majority = share
  }
}

fn Session.event(self, what: Str) -> Text { "tick {@world.radio.now}: {what}" }

fn Session.heading(self, caption: Str) -> Text {
  title = if caption.is_empty() { "the maps" } else { caption }
  @event("{title}   ({drawing.legend()})")
}

fn describe(correction: Correction) -> Text {
  Correction { id, from, to } = correction
  "{id.author} moves its map {id.number} from {from} to {to}"
}

fn describe_unmoved(robot: Robot) -> Text {
  believed = robot.believed_position()
  "{robot.name} still thinks it's at {believed}, since its latest map is {robot.map_count}"
}

fn describe_ending(name: Str, ending: Ending) -> Text {
  (what, moves) = match ending {
    :out_of_moves(made) => ("stops exploring", made)
    :no_lookout(made) => ("finds nothing more to explore", made)
  }

  noun = if moves == 1 { "move" } else { "moves" }
  "{name} {what}, after {moves} {noun}"
}

fn print_block(heading: Str, lines: [Text], print: fn(Str)) {
  print(heading)
  for line in lines { print(line) }
  print("")
}
