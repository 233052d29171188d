// Reads back what `draw` and `score` print, and compares it with a count of the observations in
// each robot's maps. It does its own counting and judging, so as not to share the program's slips.
import random
import ./body { Body }
import ./evidence { Majority, Reading }
import ./grid { Square }
import ./helpers { names }
import ./session { Playback }

// Noisy robots wander and are misplaced in a maze whose drawings may not fit side by side.
pub fn wandering_script(seed: Int) -> Text {
  var rng = random.new(seed)
  (width, height) = (1 + rng.below(20), 1 + rng.below(12))
  var source = "{".".repeat(width)}\n".repeat(height) + "set noise {rng.below(50)}\nset loss 50\n"
  for name in names {
    source.add("robot {name} {rng.below(width)} {rng.below(height)}\n")
  }

  for _ in 0..12 {
    name = names[rng.below(3)]
    square = "{rng.below(width)} {rng.below(height)}"
    source.add(match rng.below(5) {
      0 => "carry {name} {square}\n"
      1 => "correct {name} 1 {square}\n"
      else =>
        "route {name} {["N", "E", "S", "W"][rng.below(4)]}{rng.below(9)} L{rng.below(6)}\nrun\n"
    })
  }

  source + ["", "crash bob\n"][rng.below(2)]
}

pub fn readings_by_square(body: Body) -> Map<Square, List<Reading>> {
  var readings = Map<Square, List<Reading>>()
  for _, map in body.robot.atlas.maps {
    for seen in map.observations {
      square = Square {
        x: map.position.x + seen.offset.east,
        y: map.position.y + seen.offset.south,
      }

      readings.get_or_insert(square, []).push(seen.reading)
    }
  }

  readings
}

fn verdict_on(readings: [Reading], evidence: Int, majority: Int) -> Text {
  if readings.size < evidence { return "uncertain" }
  for reading in Reading.all {
    if readings.count(other => other == reading) * 100 / readings.size >= majority {
      return reading.name
    }
  }

  "uncertain"
}

// The squares in the panel with this title, going by the page's own ruler and row numbers.
pub fn read_panel(page: [Text], title: Str) -> Map<Square, Text> {
  top = page.find_where(line => line.words().has(title)) else panic("no panel for {title}")
  start = page[top].find_bytes(title) else panic("the title was just found")
  zero = " {page[top + 1][start..]} ".find_bytes(" 0 ") else panic("the ruler has no 0")

  var shown = Map<Square, Text>()
  for line in page[top + 2..] {
    label = line.words().first() else break
    y = label.to_int() else panic("a row has no number")
    for column, pair in line.char_list()[start..].chunks(2) {
      shown[Square { x: column - zero / 2, y }] = match pair[0] {
        '█' => "blocked"
        '·' => "free"
        '░' => "uncertain"
        else => break
      }
    }
  }

  shown
}

pub type Evidence = Int where 1 <= it <= 6

fn check_output(seed: Int, evidence: Evidence, majority: Majority) {
  var playback =
    Playback(wandering_script(seed) + "set evidence {evidence}\nset majority {majority}")
  page = playback.output("draw")
  for who, name in names {
    readings = readings_by_square(playback.world().bodies[name])
    shown = read_panel(page, name)
    expect readings.all((square, _) => shown.has(square))
    expect playback.world().maze.free.all(square => shown.has(square))
    for square, verdict in shown {
      expect verdict == verdict_on(readings.get(square) else [], evidence, majority)
    }

    // Scoring a square takes as long as drawing them all, so only some are tried.
    for square in readings.keys().first_items(5)
        + readings.keys().last_items(5)
        + shown.keys().first_items(1) {
      seen = readings.get(square) else []
      (blocked, free) = (seen.count(it => it is :blocked), seen.count(it => it is :free))
      table_lines = playback.output("score {square.x} {square.y}")
      expect table_lines[1].words().list().join(" ") == "robot blocked free score verdict"
      expect table_lines[2 + who].words().list().join(" ")
        == "{name} {blocked} {free} {blocked - free} {verdict_on(seen, evidence, majority)}"
    }
  }
}

test "draw and score show all of the evidence, and are uncertain where it's thin or close" (
  seed: Int,
  evidence: Evidence,
  majority: Majority,
) {
  check_output(seed, evidence, majority)
}

test "draw and score show all of the evidence with the loosest, usual and strictest settings" {
  (evidence, majority) = each((1, 51), (2, 70), (6, 100))
  check_output(each(0..10), evidence, majority)
}
