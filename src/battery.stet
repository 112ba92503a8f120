// A battery that recharges. Its charge is the number of seconds that it would last.
import ./node { News }
import ./times { Span }

pub type BatteryTime = Span where it >= 1

pub data Battery { full: BatteryTime, recharge_time: BatteryTime }

// The charge at `now`, given each change to the power in order of time. It begins full.
pub fn Battery.charge(self, power: [News], now: Int) -> Int {
  changes = power[..power.partition_point(change => change.at <= now)]
  latest = changes.last() else return @full
  if latest.outage is some(outage) { return max(outage.dark - now, 0) }

  ended = changes[changes.size - 2].outage else panic("the power only returns after a cut")
  @recharged(max(ended.dark - latest.at, 0), now - latest.at)
}

// What the battery holds `elapsed` seconds after the power returned, if it had `left` then.
fn Battery.recharged(self, left: Size, elapsed: Size) -> Int {
  // It never holds more than full, or gains faster than its rate, and it's full in time.
  claim result <= @full and (result - left) * @recharge_time <= @full * elapsed
  claim result == @full or (result + 1 - left) * @recharge_time > @full * elapsed
  claim if elapsed >= @recharge_time { result == @full }

  min(left + @full * elapsed / @recharge_time, @full)
}
