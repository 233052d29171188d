// A local map is a few of one robot's observations, and the position that they're measured from.
//
// Robots exchange these and never their scores, so an observation keeps its identity however far it
// travels. Only a map's author changes it, by adding observations or by correcting its position.
import ./evidence { Reading }
import ./grid { Offset, Square }

// Each robot numbers its maps from 1.
pub data MapId { author: Text, number: Int }

pub data Observation { offset: Offset, reading: Reading }

pub data LocalMap {
  id: MapId,
  position: Square,
  corrections: Size = 0,
  observations: List<Observation> = [],
}

// Says which of two copies of a map is the later one. Neither count ever goes down, and every
// change raises one of them, so no clock is needed.
pub data Version { corrections: Size, observations: Size }

pub Version is Ordered

pub fn LocalMap.version(self) -> Version {
  Version { corrections: @corrections, observations: @observations.size }
}

pub fn LocalMap.extended(self, scan: [Observation]) -> LocalMap {
  claim scan.is_empty() or result.version() > @version()
  claim every square: Square, reading: Reading {
    result.votes(square, reading)
      == @votes(square, reading) + votes_from(scan, @position.coordinates(), square, reading)
  }

  LocalMap { ..self, observations: @observations + scan }
}

pub fn LocalMap.corrected(self, position: Square) -> LocalMap {
  claim result.version() > @version()

  LocalMap { ..self, position, corrections: @corrections + 1 }
}

// How many of the observations give this reading for this square, if their offsets are from
// `origin`. That's a map's position, or for a scan, where the robot thinks it is.
pub spec fn votes_from(
  observations: [Observation],
  origin: (Int, Int),
  square: Square,
  reading: Reading,
) -> Int {
  observations.count(
    seen => seen.reading == reading
      and origin.0 + seen.offset.east == square.x
      and origin.1 + seen.offset.south == square.y
  )
}

pub spec fn LocalMap.votes(self, square: Square, reading: Reading) -> Int {
  votes_from(@observations, @position.coordinates(), square, reading)
}
