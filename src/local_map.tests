test "a map that's moved back is still later than its first copy" {
  first = LocalMap { id: MapId { author: "ada", number: 1 }, position: Square { x: 1, y: 1 } }
  longer = first.extended([Observation { offset: Offset { east: 1 }, reading: :blocked }])
  moved = longer.corrected(Square { x: 4, y: 1 })
  back = moved.corrected(first.position)

  expect first.version() < longer.version() < moved.version() < back.version()
  expect back.observations == longer.observations
}
