// Lays out a revised contact from this station. What has left by it can't look for room as it
// does on a later hop: it has taken the contact's time already, or is taking it now.
part of timeline

// Fills an empty timeline from what it was before.
fn Timeline.lay_out_own(edit self, before: Timeline, revision: Revision) -> Losses {
  proved require @is_empty() and @contact == revision.revised
  proved require before.is_revised_by(revision) and revision.is_own
  claim @contact == old @contact and @is_revision_of(before, revision, result)

  slots = before.slots.list()
  if before.squeezes_sent(revision) {
    return Losses { failed: @put_sent_first(slots + before.overflow, revision) }
  }

  prove every slot in slots {
    if revision.has_sent(slot) { outlasts(slot, revision.was, revision.revised) }
  }

  failed = @keep_in_order(slots, revision)
  @add_sent(before.overflow, revision)
  Losses { failed }
}

// Whether a slot's parcel has been sent by this contact, and still counts against it.
pub fn Revision.has_sent(self, slot: Slot) -> Bool {
  @is_own and slot.is_firm and not @crossings.has(slot.tag)
}

// Whether new terms may leave the sent parcels short of time.
fn Timeline.squeezes_sent(self, revision: Revision) -> Bool {
  proved require @is_revised_by(revision) and revision.is_own
  claim if result {
    @is_squeezed(revision)
  } else {
    not revision.is_slower() and every slot in @slots.items() {
      if revision.has_sent(slot) { outlasts(slot, revision.was, revision.revised) }
    }
  }

  Revision { was, revised, .. } = revision
  if revision.is_slower() { return true }
  if revised.start <= was.start and was.end <= revised.end {
    // Without this step, a program that imports the package can't prove the claim.
    prove every slot in @slots.items() { outlasts(slot, was, revised) } by {
      outlasts_good_news(slot, was, revised)
    }

    return false
  }

  @is_full()
    or @slots.list().any(slot => revision.has_sent(slot) and carry_over(slot, was, revised) is none)
}

// Fills an empty timeline where nobody is in a sent parcel's way, so none has to start later than
// it did. Returns those that it has no time for.
fn Timeline.keep_in_order(edit self, slots: [Slot], revision: Revision) -> List<Tag> {
  proved require @is_empty() and @contact == revision.revised
  proved require sends_as_fast(@contact, revision.was) and is_in_sequence(slots)
  proved require every slot in slots { slot.is_firm or slot.lag == 0 }
  claim @has_terms_of(old self) and @is_made_from(slots, revision)
  claim every slot in slots { result.has(slot.tag) or @has_refitted(slot, revision) }
  claim every slot in slots { revision.rules_out(slot) or @has_refitted(slot, revision) }

  claim every tag in result {
    any slot in slots { slot.tag == tag and revision.rules_out(slot) }
  }

  var failed = List<Tag>()
  for at, slot in slots {
    invariant @has_terms_of(old self) and @is_made_from(slots, revision)
    invariant every each in slots[..at] {
      @has_refitted(each, revision) or (failed.has(each.tag) and revision.rules_out(each))
    }

    invariant every kept in @slots.items() {
      any i in 0..at {
        kept.end <= revised_start(slots[i], revision.was, @contact) + slots[i].size * ticks_per_byte
      }
    }

    prove every i in 0..at {
      revised_start(slots[i], revision.was, @contact) + slots[i].size * ticks_per_byte
        <= revised_start(slot, revision.was, @contact)
    } by {
      stays_in_order(slots[i], slot, revision.was, @contact)
    }

    if @refit(slot, revision) is some(refitted) {
      spec before = self
      @add_slot(refitted)
      proof keeps_refitted(before, self, revision)
    } else {
      failed.push(slot.tag)
    }
  }

  failed
}

// Fills an empty timeline with the sent parcels, and then with what others it can. Returns the
// rest.
fn Timeline.put_sent_first(edit self, slots: [Slot], revision: Revision) -> List<Tag> {
  proved require @is_empty() and @contact == revision.revised
  proved require every slot in slots { slot.is_firm or slot.lag == 0 }
  claim @contact == old @contact and @is_made_from(slots, revision)
  claim every slot in slots {
    if revision.has_sent(slot) {
      @has_kept(slot, revision)
    } else {
      result.has(slot.tag) or @has_refitted(slot, revision)
    }
  }

  claim every tag in result {
    any slot in slots { slot.tag == tag and not revision.has_sent(slot) }
  }

  sent = slots.filter(slot => revision.has_sent(slot)).sorted_by(slot => slot.turn())
  @add_sent(sent, revision)

  var others = slots.filter(slot => not revision.has_sent(slot)), failed = List<Tag>()
  if revision.is_slower() { others.sort_by(slot => slot.turn()) }
  var ticks_left: i128 = tick_at(@contact, @contact.end) - tick_at(@contact, @contact.start)
  for slot in sent { ticks_left -= slot.length() }
  for at, slot in others {
    invariant @contact == old @contact and @is_made_from(slots, revision)
    invariant every each in sent { @has_kept(each, revision) }
    invariant every each in others[..at] { failed.has(each.tag) or @has_refitted(each, revision) }
    invariant every tag in failed {
      any each in others { each.tag == tag }
    }

    if @refit(slot, revision) is some(refitted) and @can_still_carry(refitted, ticks_left) {
      spec before = self
      @add_slot(refitted)
      proof keeps_refitted(before, self, revision)
      prove @has_refitted(slot, revision)
      ticks_left -= slot.length()
    } else {
      failed.push(slot.tag)
    }
  }

  failed
}

// Gives each sent parcel its time from its turn, or after all the others. Once the window is too
// short for that, the contact is full.
fn Timeline.add_sent(edit self, sent: [Slot], revision: Revision) {
  proved require @contact == revision.revised and every slot in sent { revision.has_sent(slot) }
  proved require sent.is_empty() or every slot in @slots.items() { slot.is_firm }
  claim @contact == old @contact and every slot in sent { @has_kept(slot, revision) }
  claim @adds_only(old self, sent)

  for at, slot in sent {
    invariant @contact == old @contact and every each in sent[..at] { @has_kept(each, revision) }
    invariant @adds_only(old self, sent)

    turn = revised_tick(slot.turn(), revision.was, @contact)
    refitted = slot.moved(turn, max(turn, @slots.end() else tick_at(@contact, @contact.start)))
    if not @is_full() and fits(@contact, refitted) {
      @add_slot(refitted)
    } else {
      @overflow.push(slot.moved(turn, turn))
    }
  }
}

// A full contact keeps only a released parcel that's ahead of the sent ones that don't fit, and
// only if it has the ticks for all of them.
fn Timeline.can_still_carry(self, refitted: Slot, ticks_left: i128) -> Bool {
  first_over = @overflow.first() else return true
  refitted.is_firm and refitted.end <= first_over.start and refitted.length() <= ticks_left
}

// The time that a parcel has on the revised contact, among those that have theirs already.
fn Timeline.refit(self, slot: Slot, revision: Revision) -> Slot? {
  proved require @contact == revision.revised and (slot.is_firm or slot.lag == 0)
  claim if result is some(refitted) {
    is_refitted(refitted, slot, revision)
      and is_in_window(@contact, refitted.start, refitted.end)
      and (refitted.is_firm or refitted.lag == 0)
      and (revision.is_slower() or refitted.start <= revised_start(slot, revision.was, @contact))
      and every other in @slots.items() { not overlap(other, refitted) }
  } else {
    revision.rules_out(slot)
      or any other in @slots.items() { other.end > revised_start(slot, revision.was, @contact) }
  }

  if revision.opens_too_late_for(slot) { return none }
  if revision.is_slower() and not revision.spares(slot) { return none }

  Slot { tag, size, priority, .. } = slot
  request = Request { tag, size, priority, deadline: @contact.end, may_displace: false }
  turn = revised_tick(slot.turn(), revision.was, @contact)
  earliest = max(turn, tick_at(@contact, @contact.start))
  start = try @slots.first_room(request, earliest, revision.latest_start(slot))
  Slot { ..slot.moved(turn, start), is_spared: slot.is_spared or revision.is_slower() }
}

// Whether a parcel was released for a turn before the contact turns out to have opened.
pub fn Revision.opens_too_late_for(self, slot: Slot) -> Bool {
  slot.is_firm and @crossings.get(slot.tag) is some(crossing) and crossing.departs < @revised.start
}

// A lower rate fails every parcel but those that are released, and whose turns are over.
fn Revision.spares(self, slot: Slot) -> Bool {
  slot.is_firm and (slot.is_spared or slot.end <= tick_at(@was, @now))
}

// How far a slot may be put off. Only a lower rate puts one off at all.
fn Revision.latest_start(self, slot: Slot) -> i128 {
  in_time = @latest_end(slot) - slot.length()
  if @is_slower() { in_time } else { min(in_time, revised_tick(slot.start, @was, @revised)) }
}

fn Slot.length(self) -> i128 { i128(@size) * ticks_per_byte }

fn Slot.turn(self) -> Tick { @start - @lag }

fn Slot.moved(self, turn: Tick, start: Tick) -> Slot {
  Slot { ..self, start, end: start + @length(), lag: start - turn }
}
