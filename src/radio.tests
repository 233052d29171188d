import ./grid { Square }
import ./local_map { MapId }

fn numbered(number: Int) -> Packet {
  map = LocalMap { id: MapId { author: "ada", number }, position: Square { x: 0, y: 0 } }
  Packet { sender: "ada", receiver: "bob", message: :map(Frozen.of(map)) }
}

const in_order = List.filled_by(100, number => Int(number))

// Sends 100 numbered packets five steps, and returns the numbers that arrive within four ticks.
fn Radio.try_out(edit self) -> List<Int> {
  for number in in_order { @send(numbered(number), 5) }
  var numbers = List<Int>()
  for _ in 0..4 {
    for packet in @tick() {
      if packet.message is :map(map) { numbers.push(map.id.number) }
    }
  }

  numbers
}

fn heard_under(conditions: Conditions) -> List<Int> {
  var radio = Radio(1)
  radio.conditions = conditions
  radio.try_out()
}

test "packets arrive once and in order, as far as the range" {
  expect heard_under(Conditions {}) == in_order
  expect heard_under(Conditions { range: 5 }) == in_order
  expect heard_under(Conditions { range: 4 }).is_empty()
}

test "a bad radio loses, duplicates and reorders packets" {
  expect heard_under(Conditions { loss: 100 }).is_empty()
  expect 55 < heard_under(Conditions { loss: 30 }).size < 85
  expect heard_under(Conditions { duplicates: 100 }) == (in_order + in_order).sorted()

  delayed = heard_under(Conditions { delay: 3 })
  expect delayed != in_order and delayed.sorted() == in_order
}

test "a cut link carries nothing until it's joined, whichever end is named first" {
  var radio = Radio(1)
  radio.cut("bob", "ada")
  expect radio.try_out().is_empty()
  expect radio.recording("ada", "bob").map(map => map.id.number) == in_order.reversed()
  expect radio.recording("bob", "ada").is_empty()

  radio.join("ada", "bob")
  expect radio.try_out() == in_order
}
