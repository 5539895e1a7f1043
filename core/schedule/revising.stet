// Adds, cancels and revises contacts, and unbooks the parcels that lose by it.
//
// Every revision goes the same way. It's described in a Revision, which the plan carries out. Each
// parcel that depends on the contact has then failed, been displaced, or kept its turn. The first
// two kinds are unbooked, and waiting ones of the third are retimed. Last, room is offered again.
part of schedule

pub fn Schedule.add_contacts(edit self, contacts: [Contact]) {
  proved require every contact in contacts { terms(@plan.timelines, contact.id) is none }
  proved require @is_settled()
  claim @remembers_sent(old self)
  claim @is_settled()
  claim @follows_fairly(old self)
  claim is_added(old @plan.timelines, @plan.timelines, contacts)

  @plan.add(contacts)
  @share_room([])
}

// Returns false if the plan has no contact with that id.
pub fn Schedule.cancel_contact(edit self, contact: Str) -> Bool {
  proved require @is_settled()
  claim @remembers_sent(old self)
  claim @is_settled()
  claim has_same_parcels(old @entries, @entries)
  claim every tag: Tag {
    (old self).depends_on(tag, contact) or @is_fair_to(tag, old self)
  }

  claim is_replanned(old @plan.timelines, @plan.timelines, contact, none)

  if @plan.timeline(contact) is none { return false }
  @plan.remove(contact)
  failed = @dependents(contact)
  @unbook(failed, _ => :plan_changed)
  @rebook(failed)
  true
}

fn Schedule.dependents(self, contact: Str) -> List<Tag> {
  claim every tag: Tag { result.has(tag) == @depends_on(tag, contact) }

  @tags_where(entry => entry.needs(contact))
}

// Whether a parcel has to be rebooked if a contact fails it. A released one may be leaving at this
// moment, so it only comes back if its first hop fails. Trouble further on is for the next station
// to mend.
fn Entry.needs(self, contact: Str) -> Bool {
  match @status {
    :booked(route) => route.hops.any(hop => hop.contact == contact)
    :released(route) => route.first_hop().contact == contact
    :flagged => false
  }
}

// Returns false if the plan has no contact with that id.
pub fn Schedule.revise_contact(edit self, contact: Contact) -> Bool {
  proved require @is_settled()
  claim @remembers_sent(old self)
  claim @is_settled()
  claim has_same_parcels(old @entries, @entries)
  claim every tag: Tag {
    (old self).is_broken_by(tag, contact) or @is_fair_after(contact, tag, old self)
  }

  claim every tag: Tag { @is_in_time_after(contact, tag, old self) }
  claim result == (terms(old @plan.timelines, contact.id) is not none)
  claim is_replanned(
    old @plan.timelines,
    @plan.timelines,
    contact.id,
    if result { some(contact) } else { none },
  )

  planned = @plan.timeline(contact.id) else return false
  only_shrinks = contact.is_within(planned.contact)
  unbooked = @take_new_terms(contact, max(contact.delay - planned.contact.delay, 0s))
  spec revised = self
  if only_shrinks { @rebook(unbooked) } else { @share_room(unbooked) }
  proof stays_fair_after(contact, old self, revised, self)
  proof still_remembers_sent(old self, revised, self)
  prove every tag: Tag { @is_in_time_after(contact, tag, old self) } by {
    stays_in_time(contact, tag, old self, revised, self)
  }

  true
}

// Revises a contact in the plan, and returns the parcels that lose their bookings by it.
fn Schedule.take_new_terms(edit self, contact: Contact, added_delay: Duration) -> List<Tag> {
  proved require @is_sound() and @is_up_to_date() and added_delay == @added_delay(contact)
  claim @remembers_sent(old self)
  claim @is_sound() and @is_up_to_date() and @follows(old self)
  claim is_replanned(old @plan.timelines, @plan.timelines, contact.id, contact)
  claim every tag: Tag {
    (old self).is_broken_by(tag, contact) or @is_fair_after(contact, tag, old self)
  }

  claim every tag: Tag { @is_in_time_after(contact, tag, old self) }

  revision = @revision_to(contact)
  Losses { failed, displaced } = @replan(revision)
  spec replanned = self
  unbooked = displaced.map(each => each.loser) + failed
  kept = @still_booked(revision.crossings.keys(), unbooked)
  prove every tag: Tag { unbooked.has(tag) or kept.has(tag) or @has_its_room(tag) }

  @retime_all(kept, contact.id, added_delay)
  spec retimed = self
  @unbook(unbooked, at => {
    if displaced.get(at) is some(each) { :displaced(each.winner.id) } else { :plan_changed }
  })

  prove every at, each in displaced { @gave_way(each.loser, contact, old self) } by {
    prove @notices[retimed.notices.size + at]
      == notice_of(each.loser, :unbooked(:displaced(each.winner.id)))
  }

  prove every tag: Tag { @is_in_time_after(contact, tag, old self) } by {
    if @status(tag) is some(:released(_)) {
      prove not unbooked.has(tag) and @status(tag) == replanned.status(tag)
      stays_in_time(contact, tag, old self, replanned, retimed)
      stays_in_time(contact, tag, old self, retimed, self)
    }
  }

  proof still_remembers_sent(old self, replanned, self)
  unbooked
}

// Tells a contact's timeline what it needs to know of the parcels on it.
fn Schedule.revision_to(self, revised: Contact) -> Revision {
  claim result.revised == revised and @is_described_by(result)

  was = @plan.timelines[revised.id].contact
  var crossings = Map<Tag, Crossing>()
  for tag, entry in @entries {
    invariant every each: Tag {
      crossings.has(each) == (not _rest.has(each) and @crosses(each, was))
    }

    invariant every each, crossing in crossings { @is_its_crossing(crossing, each, was.id) }

    crossings[tag] = @crossing(tag, entry, was) else continue
  }

  is_own = was.from == @station and (revised.from, revised.to) == (was.from, was.to)
  Revision { was, revised, now: @now, is_own, crossings }
}

fn Schedule.crossing(self, tag: Tag, entry: Entry, contact: Contact) -> Crossing? {
  proved require @entries.get(tag) == entry
  claim (result is not none) == @crosses(tag, contact)
  claim if result is some(crossing) { @is_its_crossing(crossing, tag, contact.id) }

  expires = entry.parcel.expires
  match entry.status {
    :booked(route) => {
      at = try route.hops.find_where(hop => hop.contact == contact.id)
      Hop { departs, arrives, .. } = route.hops[at]
      Crossing { departs, arrives, deadline: route.deadline_of(at, expires) }
    }
    :released(route) if contact.from == @station => {
      if not route.hops.any(hop => hop.contact == contact.id) { return none }

      // Its route is as it was released, but its room on the next hop may have been put off since.
      connection = @next_departure(tag, route) else route.deadline_of(0, expires)
      Hop { departs, arrives, .. } = route.first_hop()
      Crossing { departs, arrives, deadline: min(connection, expires) }
    }
    else => none
  }
}

// When a released message is to leave the first relay, if it has room to.
fn Schedule.next_departure(self, tag: Tag, route: Route) -> Moment? {
  next = try route.hops.get(1)
  (try @plan.timeline(next.contact)).departure_of(next, tag)
}

// Revises the plan, and leaves every status as it was. Of the parcels that lose their turns, it
// returns as failed just those that depend on the contact, in order.
fn Schedule.replan(edit self, revision: Revision) -> Losses {
  spec contact = revision.revised

  proved require @is_sound() and @is_described_by(revision)
  claim @remembers_sent(old self)
  claim identical(self, Schedule { ..old self, plan: @plan }) and @accounts_for_slots()
  claim is_replanned(old @plan.timelines, @plan.timelines, contact.id, contact)
  claim every tag in result.failed { (old self).is_broken_by(tag, contact) }
  claim every each in result.displaced {
    @status(each.loser) is some(:booked(route))
      and route.takes(contact.id)
      and (old self).must_give_way(each.loser, each.winner.id, contact)
  }

  claim every tag: Tag { @has_its_other_room(tag, contact.id) }
  claim every tag: Tag {
    result.failed.has(tag)
      or (revision.crossings.has(tag) and @status(tag) is some(:booked(_)))
      or (@has_its_room(tag) and @is_in_time_after(contact, tag, old self))
  }

  losses = @plan.revise(revision)
  proof accounts_for_revision(old self, self, revision, losses)
  proof revision_remembers_sent(old self, self, revision, losses)
  prove every tag in losses.failed {
    not @depends_on(tag, contact.id) or (old self).is_broken_by(tag, contact)
  } by {
    fails_for_a_reason(old self, self, revision, losses, tag)
  }

  prove every each in losses.displaced {
    @status(each.loser) is some(:booked(route))
      and route.takes(contact.id)
      and (old self).must_give_way(each.loser, each.winner.id, contact)
  } by {
    has_to_give_way(old self, each, revision)
  }

  prove every tag: Tag {
    losses.failed.has(tag) or @keeps_its_time(tag, contact, old self)
  } by {
    is_kept_in_time(old self, self, revision, losses, tag)
  }

  prove every tag: Tag { @has_its_other_room(tag, contact.id) } by {
    keeps_its_other_room(old self, self, tag, contact.id)
  }

  prove every tag: Tag { @depends_on(tag, contact.id) or @has_its_room(tag) } by {
    if not @depends_on(tag, contact.id) { keeps_its_room(old self, self, tag) }
  }

  failed = losses.failed.filter(tag => {
    @entries.get(tag) is some(entry) and entry.needs(revision.revised.id)
  })

  Losses { failed: failed.sorted(), displaced: losses.displaced }
}

// Those of some parcels that are waiting and aren't to be unbooked, in order.
fn Schedule.still_booked(self, tags: [Tag], unbooked: [Tag]) -> List<Tag> {
  claim is_increasing(result)
  claim every tag: Tag {
    result.has(tag)
      == (tags.has(tag) and not unbooked.has(tag) and @status(tag) is some(:booked(_)))
  }

  left_out = Set.of(unbooked)
  var booked = tags.filter(tag => not left_out.has(tag) and @status(tag) is some(:booked(_)))
  booked.sort()
  booked.dedup()
  booked
}

// Updates the routes of waiting messages that have kept their slots on a revised contact, since it
// may now bring them to its far end at another time.
fn Schedule.retime_all(edit self, tags: [Tag], contact: Str, added_delay: Duration) {
  proved require @accounts_for_slots() and @is_up_to_date() and added_delay >= 0s
  proved require is_increasing(tags) and every tag in tags { @has_its_other_room(tag, contact) }
  claim @accounts_for_slots() and @is_up_to_date() and @follows(old self)
  claim every tag: Tag {
    if tags.has(tag) {
      @has_its_room(tag) and @is_put_off(tag, old self, added_delay)
    } else {
      @entries.get(tag) == (old @entries).get(tag)
    }
  }

  for at, tag in tags {
    invariant every each: Tag {
      if tags[..at].has(each) {
        @has_its_room(each) and @is_put_off(each, old self, added_delay)
      } else {
        @entries.get(each) == (old @entries).get(each)
      }
    }

    @retime(tag, contact, added_delay)
  }
}

fn Schedule.retime(edit self, tag: Tag, contact: Str, added_delay: Duration) {
  proved require @accounts_for_slots() and @is_up_to_date() and @has_its_other_room(tag, contact)
  proved require added_delay >= 0s
  claim @accounts_for_slots() and @is_up_to_date() and @follows(old self)
  claim @is_put_off(tag, old self, added_delay)
  claim @has_its_room(tag)
  claim every other: Tag {
    other == tag or @entries.get(other) == (old @entries).get(other)
  }

  :booked(was) = @entries[tag].status else panic("only booked messages were chosen")
  deadline = min(was.arrives() + added_delay, @entries[tag].parcel.expires)
  route = @plan.retime(tag, was, contact, deadline)
  prove every at in 0..route.hops.size {
    carries(@plan.timelines, route.hops[at], @entries[tag].request(tag))
  }

  if route != was { @notify(tag, :booked(route)) }
  @entries[tag].status = :booked(route)
}
