// Moves the clock on, and drops what has expired or is over.
part of schedule

pub fn Schedule.advance(edit self, now: Moment) -> Progress {
  proved require @is_settled()
  claim @remembers_sent(old self)
  claim @is_settled()
  claim is_expiry(old @messages, @messages, now, result.expired)
  claim every tag: Tag {
    @parcel(tag) == if @messages.has(tag.id) { (old self).parcel(tag) } else { none }
  }

  claim @now == now and @holds_nothing_back() and is_in_turn(result.released)
  claim every release in result.released { @may_send(release) }
  claim every tag: Tag {
    if @status(tag) is some(:released(_)) and @status(tag) != (old self).status(tag) {
      any release in result.released { tag_of(release) == tag }
    }
  }

  claim every tag: Tag {
    (old self).is_overdue(tag, now) or @is_fair_by(result.notices, tag, old self)
  }

  claim room.keeps_open_contacts(old @plan.timelines, @plan.timelines, now)

  // A message can have room beyond its expiry, where a revised contact has put it.
  may_gain_room = now < @now
    or @entries.any((_, entry) => not entry.is_without_room() and entry.parcel.expires <= now)
  last_advance = replace(edit @now, now)
  expired = @remove_expired()

  missed = @tags_where(entry => @has_missed_window(entry.status))

  // Without this step, the proof that the others are untouched needs a long search.
  prove every tag in missed { (old self).is_overdue(tag, now) }
  @unbook(missed, _ => :missed_window)
  spec unbooked = self
  prove every tag: Tag { not @is_stranded(tag) }
  prove every tag: Tag {
    (old self).is_overdue(tag, now) or @status(tag) == (old self).status(tag)
  }

  if @has_canceled_room {
    @share_canceled_room(missed, last_advance)
  } else if may_gain_room or not missed.is_empty() {
    @rebook(missed)
  }

  prove if not unbooked.has_canceled_room and not may_gain_room and missed.is_empty() {
    @flags_rightly()
  } by {
    still_flags_rightly(old self, self)
  }

  prove every tag: Tag { not @is_stranded(tag) } by { hops_are_in_window(self, tag) }
  spec rebooked = self
  proof stays_fair(old self, unbooked, rebooked)
  released = @release_due()
  proof stays_fair(old self, rebooked, self)
  prove @leaves_sent(old self)
  @forget_past()
  Progress { released, expired, notices: @notices.take() }
}

fn Schedule.remove_expired(edit self) -> List<Expiry> {
  proved require @is_sound()
  claim @leaves_sent(old self)
  claim @is_sound()
  claim is_expiry(old @messages, @messages, @now, result)
  claim every tag: Tag {
    @entries.get(tag) == if @messages.has(tag.id) { (old @entries).get(tag) } else { none }
  }

  claim has_same_terms(old @plan.timelines, @plan.timelines)
  claim identical(@plan, old @plan)
    or any _, entry in old @entries { not entry.is_without_room() and entry.parcel.expires <= @now }

  var expired = List<Expiry>()
  for id, message in @messages {
    invariant every each in expired {
      @message(each.id) == each.message and each.message.expires <= @now
    }

    invariant every each, held in @messages {
      _rest.has(each) or held.expires > @now or any gone in expired { gone.id == each }
    }

    if message.expires <= @now {
      expired.push(Expiry { id, message, confirmed: @confirmed(id) })
    }
  }

  expired.sort_by(gone => gone.id)
  prove every each in expired {
    @message(each.id) == each.message and each.message.expires <= @now
  }

  for at, gone in expired {
    invariant every each in expired[..at] { not @messages.has(each.id) }
    invariant identical(@plan, old @plan) or any _, entry in old @entries {
      not entry.is_without_room() and entry.parcel.expires <= @now
    }

    invariant @is_sound()
    invariant has_same_terms(old @plan.timelines, @plan.timelines)
    invariant every id, message in old @messages { @messages.has(id) or message.expires <= @now }
    invariant every id, message in @messages { (old @messages).get(id) == message }
    invariant every tag: Tag {
      @entries.get(tag) == if @messages.has(tag.id) { (old @entries).get(tag) } else { none }
    }

    _ = @remove_message(gone.id)
  }

  expired
}

fn Schedule.has_missed_window(self, status: Status) -> Bool {
  match status {
    :booked(route) => @now - route.departs() > @options.grace or @closing_time(route) <= @now
    :released(route) => @closing_time(route) <= @now
    :flagged => false
  }
}

fn Schedule.forget_past(edit self) {
  proved require @is_sound() and @flags_rightly() and @holds_nothing_back()
  proved require every tag: Tag { not @is_stranded(tag) }
  claim @is_settled()
  claim room.has_forgotten(old @plan.timelines, @plan.timelines, @station, @now)

  prove every tag: Tag { @is_ahead(tag) } by { hops_are_in_window(self, tag) }
  @plan.forget_past(@station, @now)
  prove every tag: Tag { @has_its_room(tag) } by { keeps_its_future(old self, self, tag) }
  prove every tag: Tag {
    if (old self).has_no_route(tag) { @has_no_route(tag) }
  } by {
    forgetting_makes_no_route(old self, self, tag)
  }
}

// The next time at which `advance` will have something to do.
pub fn Schedule.next_due(self) -> Moment? {
  if @has_canceled_room or not @notices.is_empty() { return @now }
  max(@now, try @entries.map((_, entry) => @due_time(entry)).min())
}

fn Schedule.due_time(self, entry: Entry) -> Moment {
  match entry.status {
    :booked(route) => @release_time(route)
    :released(route) => min(@closing_time(route), entry.parcel.expires)
    :flagged => entry.parcel.expires
  }
}

fn Schedule.closing_time(self, route: Route) -> Moment {
  timeline = @plan.timeline(route.first_hop().contact) else panic("a booked contact is planned")
  timeline.contact.end
}
