// The simulated network, which loses, delays, reorders and duplicates messages.
import random { Rng }
import ./chance { Percent, happens }
import ./local_map { LocalMap }
import ./robot { Message }

pub data Packet { sender: Text, receiver: Text, message: Message }

pub data Conditions {
  loss: Percent = 0,
  duplicates: Percent = 0,
  delay: Size = 0,      // The most ticks that a packet may be late.
  range: Size? = none,  // In steps. With none, it reaches everywhere.
}

pub type Radio {
  pub conditions: Conditions = Conditions {},
  rng: Rng,
  pub readonly now: Size = 0,
  arrivals: Map<Int, List<Packet>> = Map(),  // By tick.
  cut_links: Set<(Text, Text)> = Set(),
  sent_maps: Map<(Text, Text), List<Frozen<LocalMap>>> = Map(),  // By sender and receiver.
}

pub fn Radio.new(seed: Int) -> Radio { Radio { rng: chance.for_radio(seed) } }

// A link is the same in both directions.
fn link(a: Str, b: Str) -> (Text, Text) {
  if a < b { (a, b) } else { (b, a) }
}

pub fn Radio.cut(edit self, a: Str, b: Str) { @cut_links.add(link(a, b)) }
pub fn Radio.join(edit self, a: Str, b: Str) { _ = @cut_links.swap_remove(link(a, b)) }

pub fn Radio.send(edit self, packet: Packet, distance: Int) {
  if packet.message is :map(map) {
    @sent_maps.get_or_insert((packet.sender, packet.receiver), []).push(map)
  }

  if @conditions.range is some(range) and distance > range { return }
  if @cut_links.has(link(packet.sender, packet.receiver)) { return }
  if happens(edit @rng, @conditions.loss) { return }

  @schedule(packet)
  if happens(edit @rng, @conditions.duplicates) { @schedule(packet) }
}

fn Radio.schedule(edit self, packet: Packet) {
  arrival = @now + 1 + @rng.between(0, @conditions.delay)
  @arrivals.get_or_insert(arrival, []).push(packet)
}

// Moves on one tick, and returns the packets that arrive in it.
pub fn Radio.tick(edit self) -> List<Packet> {
  @now += 1
  @arrivals.swap_remove(@now) else []
}

// Every map that one robot has sent another, even those that were lost. The oldest comes last,
// where it could do the most harm.
pub fn Radio.recording(self, sender: Str, receiver: Str) -> List<Frozen<LocalMap>> {
  sent = @sent_maps.get((sender, receiver)) else return []
  sent.reversed()
}
