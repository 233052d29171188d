// The simulation: a maze, the robots in it and the radio between them.
import ./body { Body }
import ./chance { Percent }
import ./evidence { Thresholds }
import ./grid { Square }
import ./maze { Maze }
import ./radio { Packet, Radio }
import ./robot { Correction }
import ./stretch { Ending }

pub type World {
  pub readonly maze: Maze,
  pub bodies: Map<Text, Body> = Map(),
  pub radio: Radio,
  pub noise: Percent = 0,
  seed: Int,
}

// Why something can't be done.
pub type Refusal =
  | no_such_robot(Text)
  | name_taken(Text)
  | not_free(Square)
  | outside_maze(Square)
  | crashed(Text)
  | running(Text)
  | no_such_map(Text, Int)
  | same_robot

pub Refusal is Shown {
  fn text(self) -> Text {
    match self {
      :no_such_robot(name) => "there's no robot called {name}"
      :name_taken(name) => "there's already a robot called {name}"
      :not_free(square) => "{square} isn't a free square of the maze"
      :outside_maze(square) => "{square} is outside the maze"
      :crashed(name) => "{name} has crashed, and hasn't been restarted"
      :running(name) => "{name} is already running"
      :no_such_map(name, number) => "{name} has no local map {number}"
      :same_robot => "this needs two different robots"
    }
  }
}

pub fn World.new(take maze: Maze, seed: Int) -> World { World { maze, radio: Radio(seed), seed } }

pub fn World.body(self, name: Str) -> edit Body fails Refusal {
  @bodies.get(name) else fail Refusal.no_such_robot(name)
}

fn World.check_running(self, name: Str) {
  if not @body(name).is_running { fail Refusal.crashed(name) }
}

fn World.check_free(self, square: Square) {
  if not @maze.free.has(square) { fail Refusal.not_free(square) }
}

fn World.check_pair(self, a: Str, b: Str) {
  if @body(a).robot.name == @body(b).robot.name { fail Refusal.same_robot }
}

pub fn World.add_robot(edit self, name: Str, start: Square) {
  if @bodies.has(name) { fail Refusal.name_taken(name) }
  @check_free(start)
  @bodies[name] = Body(name, @bodies.size, start, chance.for_sensor(@seed, @bodies.size))
}

pub fn World.carry(edit self, name: Str, to: Square) {
  @check_free(to)
  @body(name).carry_to(to)
}

pub fn World.locate(edit self, name: Str) -> List<Correction> {
  @check_running(name)
  @body(name).locate()
}

pub fn World.correct(edit self, name: Str, number: Int, to: Square) -> Correction {
  @check_running(name)
  if not @maze.contains(to) { fail Refusal.outside_maze(to) }
  @body(name).robot.correct(number, to) else fail Refusal.no_such_map(name, number)
}

pub fn World.crash(edit self, name: Str) {
  @check_running(name)
  @body(name).crash()
}

pub fn World.restart(edit self, name: Str) {
  if @body(name).is_running { fail Refusal.running(name) }
  @body(name).restart()
}

pub fn World.cut(edit self, a: Str, b: Str) {
  @check_pair(a, b)
  @radio.cut(a, b)
}

pub fn World.join(edit self, a: Str, b: Str) {
  @check_pair(a, b)
  @radio.join(a, b)
}

// How many maps were repeated, and how many of them changed what the receiver holds.
pub data Repeated { maps: Size, news: Size }

// Plays back every map that one robot has sent another, at once and whatever the radio is like.
pub fn World.repeat(edit self, sender: Str, receiver: Str) -> Repeated {
  @check_pair(sender, receiver)
  @check_running(receiver)

  maps = @radio.recording(sender, receiver)
  edit robot = @body(receiver).robot
  var news = 0
  for map in maps {
    before = robot.atlas.version_of(map.id)
    _ = robot.receive(:map(map))
    if robot.atlas.version_of(map.id) != before { news += 1 }
  }

  Repeated { maps: maps.size, news }
}

// Each running robot moves and scans, hears what has arrived, and then announces what it has.
// Returns the stretches that ended, with their robots' names.
pub fn World.tick(edit self, thresholds: Thresholds) -> List<(Text, Ending)> {
  var endings = List<(Text, Ending)>()
  for name, edit body in @bodies {
    if body.drive(@maze, @noise, thresholds) is some(ending) { endings.push((name, ending)) }
  }

  for packet in @radio.tick() { @deliver(packet) }
  for name in @bodies.keys() { @announce(name) }
  endings
}

pub fn World.is_anyone_driving(self) -> Bool { @bodies.any((_, body) => body.is_driving()) }

fn World.deliver(edit self, packet: Packet) {
  edit body = @bodies[packet.receiver]
  if not body.is_running { return }
  for map in body.robot.receive(packet.message) {
    @send(Packet { sender: packet.receiver, receiver: packet.sender, message: :map(map) })
  }
}

fn World.announce(edit self, sender: Str) {
  if not @bodies[sender].is_running { return }
  message = @bodies[sender].robot.announcement()
  for receiver in @bodies.keys() {
    if receiver != sender { @send(Packet { sender, receiver, message }) }
  }
}

fn World.send(edit self, packet: Packet) {
  distance = @bodies[packet.sender].position.distance_to(@bodies[packet.receiver].position)
  @radio.send(packet, distance)
}
