// What a machine takes from a message, and what it sends, answers and repeats.
part of node

// Takes in a message, which may be late, repeated or out of order.
pub fn Node.hear(edit self, now: Int, message: Message) {
  // Rule 3: a message about an outage from before the machine came up changes nothing at all.
  spec is_old = message.news.outage is not none and message.news.at < old @up_since
  claim if is_old { identical(self, old self) }

  // Rule 2: any other is heeded.
  claim if not is_old and old @phase is not :off {
    @news == (if message.news.at > old @news.at { message.news } else { old @news })
      and @heard.has(message.news)
      and (if message.timing is :deadline(window) { @room >= window.closes })
  }

  // Rule 8: it keeps the newest charge, and an outage in the sender's plan counts as known.
  claim @charge == old @charge or @charge == message.charge
  claim if not is_old and old @phase is not :off {
    @charge == newer_charge(old @charge, message.charge)
      and (message.plan.outage is none or message.plan.at < @charge_since)
  }

  // Rule 7: a silence counts from when a reading arrives, however old it is by then.
  claim if @news.at > old @news.at { @news_heard_at == now }

  // It allows for each dependent's duration, and for each dependency's call to begin.
  claim if not is_old and old @phase is not :off {
    match message.timing {
      :duration(duration) => @dependents_time >= duration + 2
      :deadline(window) => @called_lead >= window.opens
    }
  }

  // Rule 2: it takes no more room than it's asked to.
  claim @room == old @room or (message.timing is :deadline(window) and @room == window.closes)

  // Rule 1: the sender becomes a neighbor, and the later of its messages is the one that counts.
  // The exception is slow word that it's ready, if that was sent only to pass on the charge.
  spec is_passed_over = message.is_charge_only and message.is_ready and now > message.sent + 30
  claim if not is_old and old @phase is not :off {
    @links.get(message.from)?.latest is some(kept)
      and kept == match (old @links).get(message.from)?.latest {
        some(held) if held.sent > message.sent or is_passed_over => held
        else => message
      }
  }

  // A question is owed an answer.
  claim if not is_old and old @phase is not :off and message.wants_answer {
    @links.get(message.from)?.is_owed_message == true
  }

  // What it holds from a neighbor is what that neighbor sent, with the time that it arrived.
  claim every id, link in @links {
    (link.latest == (old @links).get(id)?.latest and link.arrived == (old @links).get(id)?.arrived)
      or (id == message.from and link.latest == message and link.arrived == now)
  }

  if @phase is :off or @is_stale(message.news) { return }
  @learn_timing(message.timing)
  if message.charge is some(charge) { @learn_charge(charge) }
  if message.plan.outage is not none { @charge_since = max(@charge_since, message.plan.at + 1) }

  // It has had a link to each dependency from the start, so a new neighbor is a dependent.
  edit link = @links.get_or_insert(message.from, Link { is_dependency: false })
  if message.wants_answer { link.is_owed_message = true }
  keeps_latest = link.latest is some(latest)
    and (latest.sent > message.sent or is_slow_charge_only(message, now))
  if not keeps_latest {
    link.latest = message
    link.arrived = now
  }

  @learn(now, message.news)
}

// Readings mustn't hold up a start, as they would if such a message replaced timely word.
fn is_slow_charge_only(message: Message, now: Int) -> Bool {
  message.is_charge_only and message.is_ready and now - message.sent > max_travel_time
}

// Returns the messages to send now. A machine's last act is to say that it's off, just once.
pub fn Node.send(edit self, now: Int) -> List<Message> {
  // Rule 2: each dependent gets a deadline that leaves just the room that this machine keeps, the
  // time for its own stop, and 2 s for the confirmation. Each dependency gets a duration.
  claim every message in result {
    match message.timing {
      :deadline(window) =>
        not @machine.needs.has(message.to) and window.closes == @room + @machine.stop_time + 2
      :duration(duration) =>
        @machine.needs.has(message.to) and duration == @dependents_time + @machine.stop_time
    }
  }

  // Rules 1 and 5: it never says that it's down, or running, when it isn't.
  claim every message in result { message.from == @machine.id and message.phase == @phase }

  // Rule 5: it says that it's ready just when it's running, and all it needs said they're ready.
  claim every message in result {
    message.is_ready
      == (@phase is :running
        and every id in @machine.needs { @links.get(id)?.latest?.is_ready == true })
  }

  // Rule 3: it passes on each reading with the time that it was taken, and sending changes none.
  claim every message in result {
    (message.sent, message.news, message.plan, message.agreed) == (now, @news, @plan, @agreed)
  }

  claim (@news, @plan, @agreed, @phase) == old (@news, @plan, @agreed, @phase)

  // Rule 8: the charge goes out unchanged, and a new one to each neighbor that hasn't shown it.
  claim every message in result { message.charge == @charge }
  claim every id, link in old @links {
    if old @has_new_charge and link.latest?.charge != @charge {
      result.any(message => message.to == id)
    }
  }

  // It writes only to neighbors. It tells each of them any change, answers each that has asked,
  // and asks again every 5 s of each that is behind, or whose word a start may hang on.
  claim every message in result { @links.has(message.to) }
  claim every id, link in old @links {
    if old @has_changed or link.is_owed_message { result.any(message => message.to == id) }
  }

  claim every id, link in old @links {
    if @phase is not :off
        and (is_behind(link, @news) or is_awaited(link, @phase, @news))
        and (now >= old @repeat_at or @repeat_at != old @repeat_at) {
      result.any(message => message.to == id and message.wants_answer)
    }
  }

  claim @repeat_at <= max(old @repeat_at, now + 5)

  is_time_to_repeat = now >= @repeat_at
  var messages = List<Message>()
  for id, link in @links {
    is_repeat = is_time_to_repeat and @wants_answer(link)
    if @has_changed or link.is_owed_message or is_repeat {
      messages.push(@message_to(id, link, now))
    } else if @has_new_charge and link.latest?.charge != @charge {
      messages.push(Message {
        ..@message_to(id, link, now),
        wants_answer: false,
        is_charge_only: true,
      })
    }
  }

  for _, edit link in @links { link.is_owed_message = false }
  if not messages.is_empty() and (@has_changed or is_time_to_repeat) {
    @repeat_at = now + repeat_time
  }

  @has_changed = false
  @has_new_charge = false
  messages
}

fn Node.message_to(self, to: Id, link: Link, now: Int) -> Message {
  timing: Timing = if link.is_dependency {
    :duration(@duration())
  } else {
    :deadline(@window_for_dependents())
  }

  Message {
    from: @machine.id,
    to,
    sent: now,
    news: @news,
    plan: @plan,
    agreed: @agreed,
    phase: @phase,
    is_ready: @is_ready(),
    timing,
    wants_answer: @wants_answer(link),
    charge: @charge,
  }
}

// A machine repeats itself to a neighbor until that neighbor shows that it has the same news, and
// to a dependency until everything beneath has it too, or while a start may hang on its word.
fn Node.wants_answer(self, link: Link) -> Bool {
  if @phase is :off { return false }
  latest = link.latest else return true
  if not link.is_dependency { return latest.news.at < @news.at }
  if latest.agreed < @news.at { return true }
  if @news.outage is not none { return false }
  if @phase is :waiting { return not link.allows_start(@news) }

  // A dependency can become ready long after the news is agreed, and doesn't repeat that unasked.
  // This machine has to learn of it, for the sake of any that are waiting above.
  @phase is :starting(_) | :running and not latest.is_ready
}

// What the claims mean by these rules, written apart from the code that they judge.

// Whether a neighbor has yet to show that it has this news, and for a dependency, all beneath it.
spec fn is_behind(link: Link, news: News) -> Bool {
  latest = link.latest else return true
  (if link.is_dependency { latest.agreed } else { latest.news.at }) < news.at
}

// Whether a start may hang on this dependency's word: the machine's own, or one above it.
spec fn is_awaited(link: Link, phase: Phase, news: News) -> Bool {
  link.is_dependency and news.outage is none and match phase {
    :waiting => not gives_leave(link, news)
    :starting(_) | :running => link.latest?.is_ready != true
    :stopping(_) | :off => false
  }
}
