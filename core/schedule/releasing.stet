// Hands parcels to the caller as their first contacts open.
part of schedule

// Returns them in the order that they should be sent.
fn Schedule.release_due(edit self) -> List<Release> {
  proved require @is_sound() and @flags_rightly() and every tag: Tag { not @is_stranded(tag) }
  claim @is_sound() and @flags_rightly()
  claim has_same_terms(old @plan.timelines, @plan.timelines)
  claim @holds_nothing_back() and is_in_turn(result)
  claim every tag: Tag { not @is_stranded(tag) }
  claim every release in result { @may_send(release) }
  claim every tag: Tag { @is_same_or_released(old self, tag, result) }
  claim @follows_fairly(old self)

  due = @tags_where(entry => entry.status is :booked(route) and @release_time(route) <= @now)
  prove every tag: Tag {
    due.has(tag) == (@status(tag) is some(:booked(route)) and @is_due(route))
  }

  var released = List<Release>()
  for at, tag in due {
    invariant @is_sound() and @flags_rightly() and has_same_parcels(old @entries, @entries)
    invariant has_same_terms(old @plan.timelines, @plan.timelines)
    invariant every each in due[..at] { @status(each) is some(:released(_)) }
    invariant every release in released { @may_send(release) }
    invariant every each: Tag { @is_same_or_released(old self, each, released) }

    released.push(@release(tag))
  }

  // On a fast contact, several turns can fall in the same microsecond.
  released.sorted_by(release => {
    (release.hop.departs, release.hop.arrives, -i128(@entries[tag_of(release)].parcel.priority))
  })
}

fn Schedule.release(edit self, tag: Tag) -> Release {
  proved require @is_sound() and @flags_rightly()
  claim @is_sound() and @flags_rightly()
  claim has_same_parcels(old @entries, @entries)
  claim has_same_terms(old @plan.timelines, @plan.timelines)
  claim (old self).status(tag) is some(:booked(route))
    and @status(tag) is some(:released(same))
    and same == route
    and tag_of(result) == tag
    and result.hop == route.hops[0]
  claim every other: Tag {
    other == tag or @entries.get(other) == (old @entries).get(other)
  }

  claim @keeps_firm(old self)

  :booked(route) = @entries[tag].status else panic("only booked messages were chosen")
  hop = copy route.first_hop()
  proof room.has_time_to_carry(@plan.timelines, hop, @entries[tag].request(tag))
  @plan.make_firm(tag, route)
  @entries[tag].status = :released(route)
  proof still_flags_rightly(old self, self)
  Release { id: tag.id, hop, piece: piece_of(@messages[tag.id], tag.piece) }
}

fn Schedule.release_time(self, route: Route) -> Moment {
  timeline = @plan.timeline(route.first_hop().contact) else panic("a booked contact is planned")
  lead = @options.lead else return timeline.contact.start
  max(timeline.contact.start, route.departs() - lead)
}
