// Lays out a revised contact that isn't from this station, or whose stations change. Each slot
// keeps its turn or loses it, and a parcel that's on its way here then looks for another.
part of timeline

// Fills an empty timeline from what it was before.
fn Timeline.lay_out_later_hop(edit self, before: Timeline, revision: Revision) -> Losses {
  proved require @is_empty() and @contact == revision.revised
  proved require before.is_revised_by(revision) and not revision.is_own
  claim @has_terms_of(old self) and @is_revision_of(before, revision, result)

  // A parcel displaces others only if it gets room.
  claim every each in result.displaced { @has_firm_slot(each.winner) }

  // A slot keeps its turn if the rate is no lower, the window has room there, and it's not late.
  claim every slot in before.slots.items() {
    if revision.keeps(slot) {
      (any kept in @slots.items() { is_carried_over(kept, slot, revision.was, revision.revised) })
        or any each in result.displaced { each.loser == slot.tag }
    }
  }

  failed = @carry_all_over(before.slots.list(), revision)
  has_same_stations = (@contact.from, @contact.to) == (revision.was.from, revision.was.to)
  displaced = if has_same_stations { @book_all_again(failed, revision.was) } else { [] }
  Losses { failed: failed.map(slot => slot.tag), displaced }
}

// Fills an empty timeline with the slots that keep their turns. Returns the rest.
fn Timeline.carry_all_over(edit self, slots: [Slot], revision: Revision) -> List<Slot> {
  proved require @is_empty() and @contact == revision.revised and is_in_sequence(slots)
  proved require every slot in slots { slot.is_firm or slot.lag == 0 }
  claim @has_terms_of(old self) and @is_made_from(slots, revision)
  claim every slot in result { slots.has(slot) and not revision.keeps(slot) }
  claim every slot in slots {
    if revision.keeps(slot) {
      any kept in @slots.items() { is_carried_over(kept, slot, revision.was, revision.revised) }
    } else {
      result.has(slot)
    }
  }

  Revision { was, revised, .. } = revision
  var failed = List<Slot>()
  for at, slot in slots {
    invariant @has_terms_of(old self)
    invariant every each in failed { slots.has(each) and not revision.keeps(each) }
    invariant every each in slots[..at] {
      if revision.keeps(each) {
        any kept in @slots.items() { is_carried_over(kept, each, was, revised) }
      } else {
        failed.has(each)
      }
    }

    invariant every kept in @slots.items() {
      any i in 0..at {
        outlasts(slots[i], was, revised) and is_carried_over(kept, slots[i], was, revised)
      }
    }

    if carry_over(slot, was, revised) is some(kept) and kept.end <= revision.latest_end(slot) {
      prove every i in 0..at {
        revised_start(slots[i], was, revised) + slots[i].size * ticks_per_byte <= kept.start
      } by {
        stays_in_order(slots[i], slot, was, revised)
      }

      @add_slot(kept)
    } else {
      failed.push(slot)
    }
  }

  failed
}

// A parcel that has left will still come this way, so it gets some room if it can.
fn Timeline.book_all_again(edit self, failed: [Slot], was: Contact) -> List<Displacement> {
  claim @has_terms_of(old self) and @has_made_way(old self, failed, result)

  var displaced = List<Displacement>()
  for slot in failed {
    invariant @has_terms_of(old self) and @has_made_way(old self, failed, displaced)

    if not slot.is_firm { continue }
    losers = @book_again(slot, departure(was, slot))
    spec told = displaced
    displaced.append(losers.map(loser => Displacement { loser, winner: slot.tag }))
    prove every at, loser in losers { displaced[told.size + at].loser == loser }
    prove every loser in losers {
      any one in displaced { one.loser == loser }
    }
  }

  displaced
}

// Gives a parcel that has left the earliest room there is. Returns those whose slots it takes.
fn Timeline.book_again(edit self, slot: Slot, ready: Moment) -> List<Tag> {
  claim @has_terms_of(old self)
  claim every each in (old @slots).items() {
    @slots.has(each) or (not each.is_firm and result.has(each.tag))
  }

  claim every loser in result {
    @has_firm_slot(slot.tag) and any each in (old @slots).items() {
      each.tag == loser and not each.is_firm and each.priority < slot.priority
    }
  }

  claim every each in @slots.items() {
    (old @slots).has(each) or stands_for(each, firmed(slot, slot.tag))
  }

  Slot { tag, size, priority, .. } = slot
  deadline = @contact.end + @contact.delay
  request = Request { tag, size, priority, deadline }
  found = @earliest_slot(request, ready) else return []
  @slots.put(Slot { ..found, is_firm: true }).map(loser => loser.tag)
}
