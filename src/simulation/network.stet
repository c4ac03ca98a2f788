// A network that loses, repeats, delays and reorders packets.
import random
import ../replica { Message, NodeId }
import ../signals { Command, Reading }

pub type Percent = Int where 0 <= it <= 100

pub type Packet = message(Message) | reading(to: NodeId, reading: Reading) | command(Command)

const percent_repeated = 1
const percent_held_up = 1
const min_delay_ms = 5
const usual_max_delay_ms = 30
const held_up_max_delay_ms = 2000

data InFlight { arrives_at: Duration, packet: Packet }

pub type Network { loss: Percent, rng: random.Rng, in_flight: Heap<InFlight> = Heap() }

// The packets that are on their way.
pub spec fn Network.packets(self) -> [Packet] { @in_flight.items().map(each => each.packet) }

pub fn Network.new(loss: Percent, take rng: random.Rng) -> Network { Network { loss, rng } }

fn arrives_before(a: InFlight, b: InFlight) -> Bool { a.arrives_at < b.arrives_at }

pub fn Network.send(edit self, take packet: Packet, now: Duration) {
  claim every each in @packets() { (old self).packets().has(each) or each == old packet }

  if @happens(@loss) { return }
  if @happens(percent_repeated) { @launch(packet, now) }
  @launch(packet, now)
}

// Returns the next packet that has arrived by now.
pub fn Network.receive(edit self, now: Duration) -> Packet? {
  // No packet is made up or changed.
  claim if result is some(packet) { (old self).packets().has(packet) }
  claim every each in @packets() { (old self).packets().has(each) }

  next = try @in_flight.peek()
  if next.arrives_at > now { return none }
  @in_flight.pop(arrives_before)?.packet
}

fn Network.launch(edit self, take packet: Packet, now: Duration) {
  max_delay_ms = if @happens(percent_held_up) { held_up_max_delay_ms } else { usual_max_delay_ms }
  delay = Duration.from_ms(@rng.between(min_delay_ms, max_delay_ms))
  @in_flight.push(InFlight { arrives_at: now + delay, packet }, arrives_before)
}

fn Network.happens(edit self, chance: Percent) -> Bool { @rng.below(100) < chance }
