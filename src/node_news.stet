// What a machine believes of the power, and which reading it acts on.
//
// Bad news counts at once, but good news has to wait. A dependency that missed it will still stop
// at the old time, and this machine has to be off by then. Four fields see to that:
// - `news` is the newest reading that it has heard. A silence and `rides out` go by this one.
// - `agreed` is a time. It and everything beneath it have news from then or later, so none of them
//   still acts on an older reading. It's the earliest of its news's time and of what each
//   dependency has said is agreed, so it begins at the machines that need nothing, and passes up.
// - `unsettled` has the readings that are worse than its news, but no older than `agreed`.
//   Something beneath it may still act on any of them.
// - `plan` is the reading that its deadline comes from. It's the most urgent of its news, those
//   unsettled, its last plan and its dependencies' plans, leaving out any older than `agreed`.
//
// Say that a web server and its NAS have a reading of a cut, from second 95. The web server then
// hears that the power came back at 100, which becomes its news. But only 95 is agreed, so the old
// reading is unsettled, and stays its plan. Once the NAS says that 100 is agreed, that reading is
// dropped, the news becomes the plan, and the deadline is lifted.
part of node

// Gives the reader the battery's state. It makes news of a change, and of a continuing outage.
pub fn Node.read_battery(edit self, now: Int, outage: Outage?) {
  require @machine.is_reader, now >= @up_since

  // Rule 3: the only news that it makes is what the battery says, with the time that it said so.
  claim @news == old @news or (@news == News { at: now, outage } and @heard.has(@news))

  // A reader that's on takes in each change at once, and its word of an outage is under 5 s old.
  claim if @phase is not :off and now > old @news.at {
    @news.outage == outage and (outage is none or @news.at > now - 5)
  }

  claim if @news.at > old @news.at { @news_heard_at == now }
  claim if old @phase is :off { identical(self, old self) }

  if @phase is :off { return }
  is_time_to_repeat = outage is not none and now >= @news.at + repeat_time
  if outage != @news.outage or is_time_to_repeat { @learn(now, News { at: now, outage }) }
}

// Whether this is word of an outage from before the machine last came up. That outage may be over,
// and if it isn't, the reader should soon say so again. README.md's limits say when that fails.
pub fn Node.is_stale(self, news: News) -> Bool { news.outage is not none and news.at < @up_since }

// Takes in a reading, and revises the plan in the light of it and of what the neighbors have said.
fn Node.learn(edit self, now: Int, reading: News) {
  proved require not @is_stale(reading)

  (news, earlier) = if reading.at > @news.at { (reading, @news) } else { (@news, reading) }
  agreed = max(@agreed, @agreed_by_dependencies(news))
  var unsettled = @unsettled
  keep_if_worse(edit unsettled, earlier, news)
  unsettled.retain(kept => kept.at >= agreed)
  plan = @choose_plan(news, agreed, unsettled)
  if (news, plan, agreed) != (@news, @plan, @agreed) { @has_changed = true }
  if news.at > @news.at { @news_heard_at = now }
  if reading.outage is not none { @charge_since = max(@charge_since, reading.at + 1) }
  @news = news
  @plan = plan
  @agreed = agreed
  @unsettled = unsettled
  @heard = proof_only(@heard + [reading])
}

fn Node.agreed_by_dependencies(self, news: News) -> Int {
  claim result <= news.at
  claim every _, link in @links {
    if link.is_dependency { result <= (link.latest?.agreed else @agreed) }
  }

  var agreed = news.at
  for _, link in @links {
    if link.is_dependency { agreed = min(agreed, link.latest?.agreed else @agreed) }
  }

  agreed
}

// Whether `a` leaves less time than `b`, or the same time and is newer.
fn is_more_urgent(a: News, b: News) -> Bool {
  match (a.outage, b.outage) {
    (some(first), some(second)) if first.dark != second.dark => first.dark < second.dark
    (some(_), none) => true
    (none, some(_)) => false
    else => a.at > b.at
  }
}

// Keeps the newest reading of each estimate that's worse than the news. The worst alone isn't
// enough, since a dependency can move on from that one and get no further than the next.
fn keep_if_worse(edit unsettled: List<News>, reading: News, news: News) {
  if not is_more_urgent(reading, news) { return }
  if unsettled.any(kept => kept.outage == reading.outage and kept.at >= reading.at) { return }
  unsettled.retain(kept => kept.outage != reading.outage)
  unsettled.push(reading)
}

// The most urgent reading that this machine, or anything beneath it, may still act on.
fn Node.choose_plan(self, news: News, agreed: Int, unsettled: [News]) -> News {
  proved require every kept in unsettled { kept.at >= agreed and not @is_stale(kept) }
  claim result == news or not @is_stale(result)

  // Rule 3: a plan is a reading that it was given, and none from before the agreed time.
  claim result == news
    or result == @plan
    or unsettled.has(result)
    or any _, link in @links { link.latest?.plan == result }
  claim result == news or result.at >= agreed
  claim if news.outage is some(newest) {
    result.outage is some(planned) and planned.dark <= newest.dark
  }

  claim every kept in unsettled { not is_relaxed(kept, result) }

  var plan = news
  for kept in unsettled {
    if is_more_urgent(kept, plan) { plan = kept }
  }

  if @plan.at >= agreed and is_more_urgent(@plan, plan) { plan = @plan }
  for _, link in @links {
    if link.is_dependency and link.latest?.plan is some(theirs) {
      is_live = theirs.at >= agreed and not @is_stale(theirs)
      if is_live and is_more_urgent(theirs, plan) { plan = theirs }
    }
  }

  plan
}
