// A simulated network, which loses and delays the messages that it's told to.
import random
import ./node { Id, Message }
import ./times { Seconds, Span }

// How long a message takes when nothing delays it.
pub const travel_time = 1

pub type Percent = Int where 0 <= it <= 100
pub type Effect = lose | delay(Span)

// A fault strikes some share of the messages that match it. A field that's none matches anything.
pub data Fault {
  effect: Effect,
  share: Percent = 100,
  from: Id? = none,
  to: Id? = none,
  at: Seconds = 0,
  until: Seconds? = none,
}

fn Fault.matches(self, message: Message) -> Bool {
  (@from is none or @from == message.from)
    and (@to is none or @to == message.to)
    and @at <= message.sent
    and (@until is none or (@until is some(until) and message.sent < until))
}

// Messages that arrive in the same second are delivered by `number`, the order they were sent in.
// The message is boxed because moving it through the heap would take most of a long run's time.
data Flight { arrives: Int, number: Int, message: Box<Message> }

fn is_sooner(a: Flight, b: Flight) -> Bool { (a.arrives, a.number) < (b.arrives, b.number) }

pub type Network {
  faults: List<Fault>,
  dice: random.Rng,
  flights: Heap<Flight> = Heap(),
  sent_count: Int = 0,
}

pub fn Network.new(take faults: List<Fault>, seed: Int) -> Network {
  Network { faults, dice: random.new(seed) }
}

// Returns when the message will arrive, or none if it's lost. Several delays add up.
pub fn Network.send(edit self, message: Message) -> ignorable Int? {
  var arrives = message.sent + travel_time
  for fault in @faults {
    if not fault.matches(message) or @dice.below(100) >= fault.share { continue }
    match fault.effect {
      :lose => return none
      :delay(delay) => arrives += delay
    }
  }

  @flights.push(Flight { arrives, number: @sent_count, message: Box.of(message) }, is_sooner)
  @sent_count += 1
  arrives
}

pub fn Network.next_arrival(self) -> Int? { @flights.peek()?.arrives }

// Takes the next message that has arrived by now.
pub fn Network.receive(edit self, now: Int) -> Message? {
  if (try @next_arrival()) > now { return none }
  (try @flights.pop(is_sooner)).message.value
}
