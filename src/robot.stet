// The rules that each robot follows. Nothing here can see the maze, or where the robot really is.
//
// A robot keeps announcing which maps it has, and whoever hears it answers with those that it
// lacks. So nothing needs acknowledging: the next announcement makes up for a lost message or a
// crash.
import ./atlas { Atlas }
import ./evidence { Reading }
import ./grid { Offset, Square, scan_offsets }
import ./local_map { LocalMap, MapId, Observation, votes_from }
import ./summary { Summary }
import ./tallies { Tallies }

// A local map takes no more scans than this, which keeps messages small.
const scans_per_map = 8

// A map doesn't count its scans, so it's full once it has as many observations as they would make.
const full_map_size = scans_per_map * scan_offsets.size

pub type Message = summary(Frozen<Summary>) | map(Frozen<LocalMap>)

pub type Robot {
  pub readonly name: Text,
  pub readonly atlas: Atlas,
  // Its own maps are numbered from 1 to this, and it records in the last.
  pub readonly map_count: Int = 1,
  // It only knows where it is within that map, so correcting the map corrects the robot too.
  traveled: Offset = Offset {},
}
  // A robot always holds all of its own maps, and a map's number is never used again.
  claim @map_count >= 1
  claim every number: Int {
    @atlas.maps.has(@own_id(number)) == (1 <= number <= @map_count)
  }

  // So a new map can't be mistaken for a retracted one.
  claim every number: Int {
    number <= @map_count or @atlas.latest_correction(@own_id(number)) == 0
  }

  // No correction is forgotten, even in a crash.
  claim every method {
    every id: MapId {
      @atlas.latest_correction(id) >= (old @atlas).latest_correction(id)
    }
  }

  // Only recording a scan changes the robot's own observations.
  claim every pub method except [record] {
    @name == old @name and every number: Int {
      @own_observations(number) == (old self).own_observations(number)
    }
  }

  // Only correcting a map moves it, and only recording changes it in any other way.
  claim every pub method except [correct] {
    every number in 1..=old @map_count {
      @own_map(number).position == (old self).own_map(number).position
    }
  }
  claim every pub method except [correct, record] {
    every number in 1..=old @map_count { @own_map(number) == (old self).own_map(number) }
  }

  // Each change to a map raises its version, so two copies with one version are the same.
  claim every pub method {
    @name == old @name and @map_count >= old @map_count and every number in 1..=old @map_count {
      (before, after) = ((old self).own_map(number), @own_map(number))
      after == before or after.version() > before.version()
    }
  }

  // Only traveling and correcting change where the robot thinks it is.
  claim every pub method except [travel, correct] { @whereabouts() == (old self).whereabouts() }

pub spec fn Robot.own_map(self, number: Int) -> LocalMap {
  require 1 <= number <= @map_count

  @atlas.maps[@own_id(number)].value
}

// The x and y of the square where the robot thinks it is.
pub spec fn Robot.whereabouts(self) -> (Int, Int) {
  origin = @own_map(@map_count).position
  (origin.x + @traveled.east, origin.y + @traveled.south)
}

pub spec fn Robot.own_observations(self, number: Int) -> [Observation] {
  if @atlas.maps.get(@own_id(number)) is some(map) { map.observations } else { [] }
}

pub fn Robot.new(name: Str, start: Square) -> Robot {
  var atlas = Atlas()
  _ = atlas.merge(Frozen.of(LocalMap { id: MapId { author: name, number: 1 }, position: start }))
  Robot { name, atlas }
}

pub fn Robot.own_id(self, number: Int) -> MapId { MapId { author: @name, number } }

fn Robot.current_map(self) -> Frozen<LocalMap> {
  claim never panics

  @atlas.maps[@own_id(@map_count)]
}

pub fn Robot.believed_position(self) -> Square {
  claim result.coordinates() == @whereabouts()

  @current_map().position.plus(@traveled)
}

pub fn Robot.running_tallies(edit self) -> Tallies { @atlas.running_tallies() }

fn Robot.begin_map(edit self, position: Square) {
  claim @whereabouts() == position.coordinates()
  claim every square: Square, reading: Reading {
    @atlas.votes(square, reading) == (old @atlas).votes(square, reading)
  }

  id = @own_id(@map_count + 1)
  _ = @atlas.merge(Frozen.of(LocalMap { id, position }))
  @map_count = id.number
  @traveled = Offset {}
}

pub fn Robot.travel(edit self, step: Offset) {
  claim @whereabouts().0 == (old self).whereabouts().0 + step.east
  claim @whereabouts().1 == (old self).whereabouts().1 + step.south
  claim identical(@atlas, old @atlas)

  @traveled = @traveled.plus(step)
}

// The robot may have been moved, and can't tell how far. It begins a new map, so that a correction
// won't drag along what it saw before.
pub fn Robot.lose_track(edit self) {
  claim @map_count == old @map_count + 1
  claim every square: Square, reading: Reading {
    @atlas.votes(square, reading) == (old @atlas).votes(square, reading)
  }

  @begin_map(@believed_position())
}

// Adds a scan, whose offsets are from the robot.
pub fn Robot.record(edit self, scan: [Observation]) {
  // Each observation adds one vote, on the square that the robot thinks it saw.
  claim every square: Square, reading: Reading {
    added = votes_from(scan, (old self).whereabouts(), square, reading)
    @atlas.votes(square, reading) == (old @atlas).votes(square, reading) + added
  }

  // The scan goes once on the end of one map, and all that was recorded before stays.
  claim every number: Int {
    added = if number == @map_count { shifted(scan, @traveled) } else { [] }
    @own_observations(number) == (old self).own_observations(number) + added
  }

  // No other map changes.
  claim every id: MapId {
    id == @own_id(@map_count) or @atlas.maps.get(id) == (old @atlas).maps.get(id)
  }

  if @current_map().observations.size >= full_map_size { @begin_map(@believed_position()) }
  @extend_map(scan)
}

fn Robot.extend_map(edit self, scan: [Observation]) {
  claim every square: Square, reading: Reading {
    added = votes_from(scan, (old self).whereabouts(), square, reading)
    @atlas.votes(square, reading) == (old @atlas).votes(square, reading) + added
  }

  map = @current_map()
  _ = @atlas.merge(Frozen.of(map.value.extended(shifted(scan, @traveled))))
}

fn shifted(scan: [Observation], offset: Offset) -> List<Observation> {
  claim result.size == scan.size
  claim every index, seen in scan {
    result[index].reading == seen.reading
      and result[index].offset.east == seen.offset.east + offset.east
      and result[index].offset.south == seen.offset.south + offset.south
  }

  claim every origin: Square, square: Square, reading: Reading {
    votes_from(result, origin.coordinates(), square, reading)
      == votes_from(scan, (origin.x + offset.east, origin.y + offset.south), square, reading)
  }

  scan.map(seen => Observation { ..seen, offset: seen.offset.plus(offset) })
}

pub data Correction { id: MapId, from: Square, to: Square }

// Moves one of the robot's own maps. Returns none if it has no map with that number.
pub fn Robot.correct(edit self, number: Int, position: Square) -> Correction? {
  claim (result is not none) == (1 <= number <= @map_count)

  // All of the map's evidence leaves the old squares for the new ones, and nothing else moves.
  claim if (old @atlas).maps.get(@own_id(number)) is some(misplaced) {
    every square: Square, reading: Reading {
      retracted = misplaced.value.votes(square, reading)
      added = votes_from(misplaced.observations, position.coordinates(), square, reading)
      @atlas.votes(square, reading) == (old @atlas).votes(square, reading) - retracted + added
    }
  }

  // No other map changes, and the robot moves with its latest map and no other.
  claim if result is none {
    identical(self, old self)
  } else {
    @own_map(number).position == position
  }

  claim every id: MapId {
    id == @own_id(number) or @atlas.maps.get(id) == (old @atlas).maps.get(id)
  }

  claim @map_count == old @map_count and @traveled == old @traveled

  // Peers can tell that it's a new correction.
  claim if result is not none {
    @atlas.latest_correction(@own_id(number)) > (old @atlas).latest_correction(@own_id(number))
  }

  map = try @atlas.maps.get(@own_id(number))
  _ = @atlas.merge(Frozen.of(map.value.corrected(position)))
  Correction { id: map.id, from: map.position, to: position }
}

// The robot's own maps are in flash memory, but its peers' are lost with the power.
pub fn Robot.crash(edit self) {
  claim never panics
  claim every id, _ in @atlas.maps { id.author == @name }

  @atlas.keep_only(@name)
}

pub fn Robot.announcement(self) -> Message {
  claim never panics
  claim result is :summary(summary) and summary.value.describes(@atlas)

  :summary(Frozen.of(Summary.of(@atlas)))
}

// Returns the maps to send back.
pub fn Robot.receive(edit self, message: Message) -> List<Frozen<LocalMap>> {
  claim never panics

  // A robot's own map changes nothing when a peer repeats it.
  claim if message is :map(map) and map.id.author == @name { identical(self, old self) }

  // A peer's map is kept if it's news, and otherwise changes nothing.
  claim if message is :map(map) and map.id.author != @name {
    if (old @atlas).is_news(map.value) {
      @atlas.maps.get(map.id) == map
    } else {
      identical(self, old self)
    }
  }

  // A map affects no other.
  claim if message is :map(map) {
    every id: MapId {
      id == map.id or @atlas.maps.get(id) == (old @atlas).maps.get(id)
    }
  }

  // An announcement only takes away the copies of peers' maps that it shows to be retracted.
  claim if message is :summary(summary) {
    every id: MapId {
      is_retracted = id.author != @name
        and (summary.retractions.get(id) else 0) > (old @atlas).latest_correction(id)
      @atlas.maps.get(id) == if is_retracted { none } else { (old @atlas).maps.get(id) }
    }
  }

  // The robot learns the corrections of its peers' maps that a message tells of, and no others.
  claim every id: MapId {
    told = match message {
      :summary(summary) => summary.retractions.get(id) else 0
      :map(map) => if map.id == id { map.corrections } else { 0 }
    }

    known = (old @atlas).latest_correction(id)
    @atlas.latest_correction(id) == if id.author == @name { known } else { max(known, told) }
  }

  // It answers an announcement with exactly the maps that it holds and the sender lacks.
  claim if message is :summary(summary) {
    (every map in result {
      @atlas.maps.get(map.id) == map and summary.value.lacks(map.value)
    })
      and every _, map in @atlas.maps {
        if summary.value.lacks(map.value) { result.has(map) }
      }
  } else {
    result.is_empty()
  }

  match message {
    :summary(summary) => {
      @hear_retractions(summary.retractions)
      @answer(summary.value)
    }
    :map(map) => {
      if map.id.author != @name { _ = @atlas.merge(map) }
      []
    }
  }
}

fn Robot.hear_retractions(edit self, retractions: Map<MapId, Size>) {
  claim every id: MapId {
    (told, known) = (retractions.get(id) else 0, (old @atlas).latest_correction(id))
    if id.author != @name and told > known {
      not @atlas.maps.has(id) and @atlas.latest_correction(id) == told
    } else {
      @atlas.maps.get(id) == (old @atlas).maps.get(id) and @atlas.latest_correction(id) == known
    }
  }

  for id, corrections in retractions {
    if id.author != @name { @atlas.retract(id, corrections) }
  }
}

fn Robot.answer(self, summary: Summary) -> List<Frozen<LocalMap>> {
  @atlas.maps.values().filter(map => summary.lacks(map.value))
}
