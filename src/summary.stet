// What a robot announces about its atlas, so that its peers can tell which maps it lacks.
import ./atlas { Atlas }
import ./local_map { LocalMap, MapId, Version }

pub data Summary {
  // Which version of each map an atlas holds.
  versions: Map<MapId, Version>,
  // The latest correction of each corrected map, whether it's held or not. Peers drop their earlier
  // copies on hearing this, since the corrected one may never reach them.
  retractions: Map<MapId, Size>,
}

pub spec fn Summary.describes(self, atlas: Atlas) -> Bool {
  every id: MapId {
    (@retractions.get(id) else 0) == atlas.latest_correction(id)
      and if atlas.maps.get(id) is some(map) {
        @versions.get(id) is some(version)
          and version.corrections == map.corrections
          and version.observations == map.observations.size
      } else {
        not @versions.has(id)
      }
  }
}

pub fn Summary.of(atlas: Atlas) -> Summary {
  claim every id: MapId { result.versions.get(id) == atlas.version_of(id) }
  claim result.describes(atlas)

  var versions = Map<MapId, Version>()
  for id, map in atlas.maps { versions[id] = map.value.version() }

  Summary { versions, retractions: atlas.corrections_heard }
}

pub fn Summary.lacks(self, map: LocalMap) -> Bool {
  claim result
    == not (@versions.get(map.id) is some(held)
      and (held.corrections > map.corrections
        or (held.corrections == map.corrections and held.observations >= map.observations.size)))

  version = @versions.get(map.id) else return true
  version < map.version()
}
