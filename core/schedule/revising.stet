// Adds, cancels and revises contacts, and unbooks the parcels that lose by it.
part of schedule

pub fn Schedule.add_contacts(edit self, contacts: [Contact]) {
  proved require every contact in contacts { terms(@plan.timelines, contact.id) is none }
  proved require @is_settled()
  claim @remembers_sent(old self)
  claim @is_settled()
  claim @follows_fairly(old self)
  claim is_added(old @plan.timelines, @plan.timelines, contacts)

  @plan.add(contacts)
  @share_room([])
}

// Returns false if the plan has no contact with that id.
pub fn Schedule.cancel_contact(edit self, contact: Str) -> Bool {
  proved require @is_settled()
  claim @remembers_sent(old self)
  claim @is_settled()
  claim has_same_parcels(old @entries, @entries)
  claim every tag: Tag {
    (old self).depends_on(tag, contact) or @is_fair_to(tag, old self)
  }

  claim is_replanned(old @plan.timelines, @plan.timelines, contact, none)

  if @plan.timeline(contact) is none { return false }
  @plan.remove(contact)
  broken = @dependents(contact)
  @unbook(broken, _ => :plan_changed)
  @rebook(broken)
  true
}

// Returns false if the plan has no contact with that id.
pub fn Schedule.revise_contact(edit self, contact: Contact) -> Bool {
  proved require @is_settled()
  claim @remembers_sent(old self)
  claim @is_settled()
  claim has_same_parcels(old @entries, @entries)
  claim every tag: Tag {
    (old self).is_broken_by(tag, contact) or @is_fair_after(contact, tag, old self)
  }

  claim every tag: Tag { @is_in_time_after(contact, tag, old self) }
  claim result == (terms(old @plan.timelines, contact.id) is not none)
  claim is_replanned(
    old @plan.timelines,
    @plan.timelines,
    contact.id,
    if result { some(contact) } else { none },
  )

  planned = @plan.timeline(contact.id) else return false
  only_shrinks = contact.is_within(planned.contact)
  unbooked = @take_new_terms(contact, max(contact.delay - planned.contact.delay, 0s))
  spec revised = self
  if only_shrinks { @rebook(unbooked) } else { @share_room(unbooked) }
  proof stays_fair_after(contact, old self, revised, self)
  proof still_remembers_sent(old self, revised, self)
  prove every tag: Tag { @is_in_time_after(contact, tag, old self) } by {
    stays_in_time(contact, tag, old self, revised, self)
  }

  true
}

// Revises a contact in the plan, and returns the parcels that lose their bookings by it.
fn Schedule.take_new_terms(edit self, contact: Contact, added_delay: Duration) -> List<Tag> {
  proved require @is_sound() and @is_up_to_date() and added_delay == @added_delay(contact)
  claim @remembers_sent(old self)
  claim @is_sound() and @is_up_to_date() and @follows(old self)
  claim is_replanned(old @plan.timelines, @plan.timelines, contact.id, contact)
  claim every tag: Tag {
    (old self).is_broken_by(tag, contact) or @is_fair_after(contact, tag, old self)
  }

  claim every tag: Tag { @is_in_time_after(contact, tag, old self) }

  dependents = @dependents(contact.id)
  late = if added_delay > 0s { @made_late(dependents, contact) } else { Set<Tag>() }
  var displaced = List<Displacement>()
  broken = @replan(contact, dependents, late, edit displaced)
  spec replanned = self
  losers = displaced.map(each => each.loser)
  unbooked = Set.of(broken + losers)
  kept =
    Set.of(dependents.filter(tag => not unbooked.has(tag) and @entries[tag].status is :booked(_)))
  prove every tag: Tag { unbooked.has(tag) or kept.has(tag) or @has_its_room(tag) }

  @retime_all(kept, contact.id, added_delay)
  spec retimed = self
  @unbook(losers + broken, at => {
    if displaced.get(at) is some(each) { :displaced(each.winner.id) } else { :plan_changed }
  })

  prove every at, each in displaced { @gave_way(each.loser, contact, old self) } by {
    prove @notices[retimed.notices.size + at]
      == notice_of(each.loser, :unbooked(:displaced(each.winner.id)))
  }

  prove every tag: Tag { @is_in_time_after(contact, tag, old self) } by {
    if @status(tag) is some(:released(_)) {
      prove not broken.has(tag) and not losers.has(tag) and @status(tag) == replanned.status(tag)
      stays_in_time(contact, tag, old self, replanned, retimed)
      stays_in_time(contact, tag, old self, retimed, self)
    }
  }

  proof still_remembers_sent(old self, replanned, self)
  broken + losers
}

// Gives the plan a contact's new terms, and leaves every status as it was. Returns those of its
// dependents that it fails, and adds any slots that are taken from others to `displaced`.
fn Schedule.replan(
  edit self,
  contact: Contact,
  dependents: [Tag],
  late: Set<Tag>,
  edit displaced: List<Displacement>,
) -> List<Tag> {
  proved require @is_sound() and displaced.is_empty()
  proved require every tag: Tag { dependents.has(tag) == @depends_on(tag, contact.id) }
  proved require every tag in late { @is_broken_by(tag, contact) and @added_delay(contact) > 0s }
  claim @remembers_sent(old self)
  claim identical(self, Schedule { ..old self, plan: @plan }) and @accounts_for_slots()
  claim is_replanned(old @plan.timelines, @plan.timelines, contact.id, contact)
  claim every tag in result { (old self).is_broken_by(tag, contact) }
  claim every each in displaced {
    @status(each.loser) is some(:booked(route))
      and route.takes(contact.id)
      and (old self).must_give_way(each.loser, each.winner.id, contact)
  }

  claim every tag: Tag { @has_its_other_room(tag, contact.id) }
  claim every tag: Tag {
    result.has(tag)
      or (dependents.has(tag) and @status(tag) is some(:booked(_)))
      or (@has_its_room(tag) and @is_in_time_after(contact, tag, old self))
  }

  failed = late.union(Set.of(dependents.filter(tag => @entries[tag].is_let_down_by(contact))))
  prove every tag in failed { @is_broken_by(tag, contact) }
  was = @plan.timelines[contact.id].contact
  is_own = was.from == @station and (contact.from, contact.to) == (was.from, was.to)
  lost = Set.of(
    if is_own { @replan_own(contact, failed) } else { @plan.revise(contact, late, edit displaced) }
  )

  prove every tag: Tag { @has_its_other_room(tag, contact.id) } by {
    keeps_its_other_room(old self, self, tag, contact.id)
  }

  prove every tag: Tag { dependents.has(tag) or @has_its_room(tag) } by {
    if not dependents.has(tag) { keeps_its_room(old self, self, tag) }
  }

  prove every each in displaced {
    any slot: Slot {
      holds(old @plan.timelines, contact.id, slot) and slot.tag == each.loser and not slot.is_firm
    }
  }

  prove every each in displaced {
    @status(each.loser) is some(:booked(route))
      and route.takes(contact.id)
      and (old self).must_give_way(each.loser, each.winner.id, contact)
  } by {
    has_to_give_way(old self, each, contact, late)
  }

  dependents.filter(tag => lost.has(tag) or failed.has(tag))
}

// The same for a contact from this station, whose stations stay as they were.
fn Schedule.replan_own(edit self, contact: Contact, failed: Set<Tag>) -> List<Tag> {
  proved require @is_sound() and every tag in failed { @is_broken_by(tag, contact) }
  proved require terms(@plan.timelines, contact.id) is some(was)
    and was.from == @station
    and (contact.from, contact.to) == (was.from, was.to)
  claim @remembers_sent(old self)
  claim identical(self, Schedule { ..old self, plan: @plan }) and @accounts_for_slots()
  claim is_replanned(old @plan.timelines, @plan.timelines, contact.id, contact)
  claim every id: Text {
    id == contact.id or @plan.timelines.get(id) == (old @plan.timelines).get(id)
  }

  claim every tag in result {
    not @depends_on(tag, contact.id) or (old self).is_broken_by(tag, contact)
  }

  claim every tag: Tag { result.has(tag) or @keeps_its_time(tag, contact, old self) }

  was = @plan.timelines[contact.id].contact
  change = Revision { was, now: @now, failed, released: @deadlines(contact.id) }
  lost = @plan.revise_own(contact, change)
  proof accounts_for_revision(old self, self, contact, change, lost)
  proof revision_remembers_sent(old self, self, contact, change, lost)
  prove every tag in lost {
    not @depends_on(tag, contact.id) or (old self).is_broken_by(tag, contact)
  } by {
    loses_for_a_reason(old self, self, contact, change, lost, tag)
  }

  prove every tag: Tag { lost.has(tag) or @keeps_its_time(tag, contact, old self) } by {
    is_kept_in_time(old self, self, contact, change, lost, tag)
  }

  lost
}

// Those of a contact's dependents that are waiting, and that its longer delay would make late.
fn Schedule.made_late(self, tags: [Tag], revised: Contact) -> Set<Tag> {
  require revised.flaw() is none
  proved require @is_sound() and @added_delay(revised) > 0s
  proved require every tag in tags { @depends_on(tag, revised.id) }
  claim every tag in result { @is_broken_by(tag, revised) }

  var late = Set<Tag>()
  for tag in tags {
    if @would_be_late(tag, revised) { late.add(tag) }
  }

  late
}

// Whether a waiting message that kept its turn on a revised contact would miss its next hop or its
// expiry.
fn Schedule.would_be_late(self, tag: Tag, revised: Contact) -> Bool {
  proved require @is_sound() and @depends_on(tag, revised.id)
  proved require revised.rate > 0 and @added_delay(revised) > 0s
  claim if result { @is_broken_by(tag, revised) }

  entry = @entries[tag]
  Parcel { size, expires, .. } = entry.parcel
  :booked(route) = entry.status else return false
  at = route.hops.find_where(hop => hop.contact == revised.id) else return false
  offset = @plan.timelines[revised.id].offset(route.hops[at], tag)
  proof timeline.has_the_slack(
    @plan.timelines[revised.id].contact,
    revised,
    route.hops[at],
    offset,
    size,
    route.deadline_of(at, expires),
  )
  not is_in_time(revised, route.hops[at], offset, size, route.deadline_of(at, expires))
}

// By when each parcel that's released, and takes a contact, has to have crossed its first hop.
fn Schedule.deadlines(self, contact: Str) -> Map<Tag, Moment> {
  claim every tag: Tag { result.has(tag) == @is_released_over(tag, contact) }
  claim every tag, deadline in result { @is_its_deadline(deadline, tag) }

  var deadlines = Map<Tag, Moment>()
  for tag, entry in @entries {
    invariant every each: Tag {
      deadlines.has(each) == (not _rest.has(each) and @is_released_over(each, contact))
    }

    :released(route) = entry.status else continue
    if not route.hops.any(hop => hop.contact == contact) { continue }
    expires = entry.parcel.expires

    // Its route is as it was released, but its room on the next hop may have been put off since.
    connection = @next_departure(tag, route) else route.deadline_of(0, expires)
    deadlines[tag] = min(connection, expires)
  }

  deadlines
}

// When a released message is to leave the first relay, if it has room to.
fn Schedule.next_departure(self, tag: Tag, route: Route) -> Moment? {
  next = try route.hops.get(1)
  (try @plan.timeline(next.contact)).departure_of(next, tag)
}

// Whether a message has been released for a turn that its contact turns out not to have.
fn Entry.is_let_down_by(self, first_contact: Contact) -> Bool {
  @status is :released(route) and not can_send(first_contact, route.first_hop(), @parcel.size)
}

// Updates the routes of waiting messages that have kept their slots on a revised contact, since it
// may now bring them to its far end at another time.
fn Schedule.retime_all(edit self, tags: Set<Tag>, contact: Str, added_delay: Duration) {
  proved require @accounts_for_slots() and @is_up_to_date() and added_delay >= 0s
  proved require every tag in tags { @has_its_other_room(tag, contact) }
  claim @accounts_for_slots() and @is_up_to_date() and @follows(old self)
  claim every tag: Tag {
    if tags.has(tag) {
      @has_its_room(tag) and @is_put_off(tag, old self, added_delay)
    } else {
      @entries.get(tag) == (old @entries).get(tag)
    }
  }

  for tag in tags {
    invariant every each: Tag {
      if tags.has(each) and not _rest.has(each) {
        @has_its_room(each) and @is_put_off(each, old self, added_delay)
      } else {
        @entries.get(each) == (old @entries).get(each)
      }
    }

    @retime(tag, contact, added_delay)
  }
}

fn Schedule.retime(edit self, tag: Tag, contact: Str, added_delay: Duration) {
  proved require @accounts_for_slots() and @is_up_to_date() and @has_its_other_room(tag, contact)
  proved require added_delay >= 0s
  claim @accounts_for_slots() and @is_up_to_date() and @follows(old self)
  claim @is_put_off(tag, old self, added_delay)
  claim @has_its_room(tag)
  claim every other: Tag {
    other == tag or @entries.get(other) == (old @entries).get(other)
  }

  :booked(was) = @entries[tag].status else panic("only booked messages were chosen")
  deadline = min(was.arrives() + added_delay, @entries[tag].parcel.expires)
  route = @plan.retime(tag, was, contact, deadline)
  prove every at in 0..route.hops.size {
    carries(@plan.timelines, route.hops[at], @entries[tag].request(tag))
  }

  if route != was { @notify(tag, :booked(route)) }
  @entries[tag].status = :booked(route)
}

// The parcels to rebook if a contact fails them. A released one may be leaving at this moment, so
// it only comes back if its first hop fails. Trouble further on is for the next station to mend.
fn Schedule.dependents(self, contact: Str) -> List<Tag> {
  claim every tag: Tag { result.has(tag) == @depends_on(tag, contact) }

  @tags_where(entry => match entry.status {
    :booked(route) => route.hops.any(hop => hop.contact == contact)
    :released(route) => route.first_hop().contact == contact
    :flagged => false
  })
}
