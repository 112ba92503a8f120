// How a machine moves from one phase to the next, and when it next needs a turn.
part of node

// A machine can only be switched on while there's mains power, so that is its first news.
// One that `is_running` already has no start to go through.
pub fn Node.new(take machine: Machine, now: Int, is_running: Bool = false) -> Node {
  claim result.machine == machine and result.room == 0
  claim result.phase == (if is_running { Phase.running } else { Phase.waiting })
  claim result.has_changed and result.repeat_at == now

  links = Map.of(machine.needs, id => (id, Link { is_dependency: true }))
  news = News { at: now, outage: none }
  Node {
    machine,
    phase: if is_running { :running } else { :waiting },
    up_since: now,
    news,
    news_heard_at: now,
    plan: news,
    agreed: now,
    links,
    repeat_at: now,
    charge_since: now,
  }
}

// Switches a machine on again. Its disk has kept its neighbors and their figures, but it has
// forgotten all that they said about the power.
pub fn Node.switch_on(edit self, now: Int) {
  require @phase is :off, now >= @news.at
  claim @phase is :waiting and @up_since == now
  claim every _, link in @links { link.latest is none }
  claim @charge == (if old @charge is some(held) and held.at >= now { old @charge } else { none })

  @phase = :waiting
  @up_since = now
  @news = News { at: now, outage: none }
  @news_heard_at = now
  @plan = @news
  @charge_since = now

  // A reader that has just finished a stop would read this second's charge again.
  if @charge is some(held) and held.at < now { @charge = none }
  @unsettled = []
  @heard = proof_only([])
  for _, edit link in @links { link.latest = none }
  @learn(now, @news)
  @has_changed = true
}

// The battery has run out, which leaves no time for a last message.
pub fn Node.lose_power(edit self) {
  @phase = :off
  @has_changed = false
  @has_new_charge = false
  for _, edit link in @links { link.is_owed_message = false }
}

// Moves to the next phase if it's time to. A machine can move several times in one second, as when
// a stop is due at the end of its start, so call this until it returns none.
pub fn Node.advance(edit self, now: Int) -> Change? {
  claim @plan == old @plan and @news == old @news and identical(@links, old @links)

  // Rule 6: it reports each move that it makes, and a start or a stop takes its full time.
  claim match result {
    none => identical(self, old self)
    some(:began_starting) =>
      old @phase is :waiting and @phase is :starting(until) and until == now + @machine.start_time
    some(:started) => @phase is :running and match old @phase {
      :waiting => @machine.start_time == 0
      :starting(until) => now >= until
      :running | :stopping(_) | :off => false
    }
    some(:began_stopping(_)) =>
      old @phase is :running and @phase is :stopping(until) and until == now + @machine.stop_time
    some(:stopped) => old @phase is :stopping(until) and now >= until and @phase is :off
  }

  // --- Stopping ---

  // Rules 1 and 3: it stops only for an outage that it has word of from since it started, and only
  // if each dependent has said that it's down for that outage, or no time is left to wait.
  claim if old @phase is :running and @phase is not :running {
    @plan.outage is some(outage)
      and @plan.at >= old @up_since
      and (now + @machine.stop_time + @room >= outage.dark or every _, link in @links {
        link.is_dependency or says_down_for(link.latest, outage.began)
      })
  }

  // Rule 1: the reason that it gives is the true one.
  claim if result is some(:began_stopping(reason)) and @plan.outage is some(outage) {
    match reason {
      :last_safe_moment => now + @machine.stop_time + @room >= outage.dark
      :confirmed | :no_fresh_reading | :long_cut => every id, link in @links {
        @machine.needs.has(id) or says_down_for(link.latest, outage.began)
      }
    }
  }

  // Rules 3, 7 and 9: it stops before a shutdown is due only if it's blind, or else its time is
  // up, and says which just then.
  claim if result is some(:began_stopping(reason)) and @plan.outage is some(outage) {
    (reason is :no_fresh_reading | :long_cut) == (now < outage.dark - @lead())
      and (if reason is :no_fresh_reading { is_blind(self, now) and @news.at >= @up_since })
      and (if reason is :long_cut {
        is_time_up(self, now) and not is_blind(self, now) and @news.at >= @up_since
      })
  }

  // Rules 7 and 9: once either is so and its dependents have confirmed, it does stop.
  claim if old @phase is :running and (is_blind(old self, now) or is_time_up(old self, now)) {
    @plan.outage is some(outage)
      and (@phase is :stopping(_) or any id, link in @links {
        not @machine.needs.has(id) and not says_down_for(link.latest, outage.began)
      })
  }

  // Rule 4: it doesn't wait past its last safe moment.
  claim if old @phase is :running and @plan.outage is some(outage) {
    if now + @machine.stop_time + @room >= outage.dark {
      @phase is :stopping(until) and until == now + @machine.stop_time
    }
  }

  // --- Starting ---

  // Rule 5: it starts only if it knows of no outage, and all that it needs have said in time that
  // they're ready.
  claim if old @phase is :waiting and @phase is not :waiting {
    @up_since == now
      and @news.outage is none
      and every id in @machine.needs { @links.get(id) is some(link) and gives_leave(link, @news) }
  }

  // Rule 8: and only on a fresh reading of enough charge, taken since it was switched on and after
  // each outage reading that it has heard.
  claim if old @phase is :waiting and @phase is not :waiting and @machine.waits_for_charge {
    is_charged(old self, now)
      and @charge is some(charge)
      and charge.at >= old @up_since
      and every reading in @heard { reading.outage is none or reading.at < charge.at }
  }

  // A start ends just when its time is up. Outage readings count from its beginning.
  claim if old @phase is :starting(until) {
    @phase == (if now >= until { Phase.running } else { old @phase }) and @up_since == old @up_since
  }

  // Rule 5: given all that, it does start, once it holds no deadline.
  claim if old @phase is :waiting and @news.outage is none and @plan.outage is none {
    @phase is :starting(_) | :running
      or (@machine.waits_for_charge and not is_charged(old self, now))
      or any id, link in @links { @machine.needs.has(id) and not gives_leave(link, @news) }
  }

  change: Change = match @phase {
    :waiting if @may_start(now) => if @machine.start_time == 0 { :started } else { :began_starting }
    :starting(until) if now >= until => :started
    :running => :began_stopping(try @reason_to_stop(now))
    :stopping(until) if now >= until => :stopped
    :waiting | :starting(_) | :stopping(_) | :off => return none
  }

  if @phase is :waiting { @up_since = now }
  @phase = match change {
    :began_starting => :starting(now + @machine.start_time)
    :started => :running
    :began_stopping(_) => :stopping(now + @machine.stop_time)
    :stopped => :off
  }

  @has_changed = true
  change
}

// Whether a wake comes in time for this moment, if that's still ahead.
spec fn wakes_by(wake: Int?, now: Int, moment: Int) -> Bool {
  moment <= now or (wake is some(time) and time <= moment)
}

// The next second after `now` in which this machine may act, even if it hears nothing.
pub fn Node.next_wake(self, now: Int) -> Int? {
  claim if result is some(wake) { wake > now }

  // Rule 4: it doesn't sleep through its last safe moment, or the end of a start or a stop.
  claim if @phase is :running and @plan.outage is some(outage) {
    wakes_by(result, now, outage.dark - @room - @machine.stop_time)
  }

  claim if @phase is :starting(until) | :stopping(until) { wakes_by(result, now, until) }

  // Rule 7: nor through the moment when it gives up on a cut.
  claim if @phase is :running and @news.outage is not none {
    wakes_by(result, now, @news_heard_at + 30)
  }

  // Rule 9: nor through the moment when that cut has lasted too long.
  claim if @phase is :running and @news.outage is some(outage) {
    if @machine.ride_out_time is some(limit) { wakes_by(result, now, outage.began + limit) }
  }

  // Nor through a reading or a repeat that's due.
  claim if @phase is not :off and @machine.is_reader and @news.outage is not none {
    wakes_by(result, now, @news.at + 5)
  }

  claim every _, link in @links {
    if @phase is not :off and (is_behind(link, @news) or is_awaited(link, @phase, @news)) {
      wakes_by(result, now, max(@repeat_at, now + 1))
    }
  }

  // Rule 5: whatever was lost, a running machine that knows of no cut doesn't fall silent for good
  // while its dependents can't start on it.
  claim if @phase is :running and @news.outage is none and result is none { @is_ready() }

  if @phase is :off { return none }
  var wakes = List<Int>()
  if @has_changed { wakes.push(now + 1) }
  if @links.any((_, link) => @wants_answer(link)) { wakes.push(max(@repeat_at, now + 1)) }
  if @phase is :starting(until) | :stopping(until) { wakes.push(until) }
  if @machine.is_reader and @news.outage is not none { wakes.push(@news.at + repeat_time) }
  if @plan.outage is some(outage) { wakes.push(outage.dark - @lead()) }
  if @gives_up_at() is some(moment) { wakes.push(moment) }
  if @ride_ends_at() is some(moment) { wakes.push(moment) }
  if @last_safe_moment() is some(moment) { wakes.push(moment) }
  wakes.filter(wake => wake > now).min()
}
