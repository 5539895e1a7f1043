// Revises a contact from this station. What has left by it can't look for room as it does on a
// later hop: it has taken the contact's time already, or is taking it now.
part of timeline

// What a contact is revised from, when, and what's known of the parcels on it.
pub data Revision {
  was: Contact,
  now: Moment,
  // These lose their turns whatever room there is.
  failed: Set<Tag>,
  // By when each released parcel has to reach the far end. Any other that's firm has been sent.
  released: Map<Tag, Moment>,
} where was.rate > 0

pub fn Revision.has_sent(self, slot: Slot) -> Bool { slot.is_firm and not @released.has(slot.tag) }

// Takes on new terms between the same stations. Returns the parcels that lose their turns.
pub fn Timeline.revise_own(edit self, take contact: Contact, change: Revision) -> List<Tag> {
  require contact.flaw() is none
  proved require @is_revised_by(contact, change)
  claim @contact == old contact and @is_revision_of(old self, change, result)

  was = replace(edit self, Timeline(contact))
  slots = was.slots.list()
  if was.squeezes_sent(@contact, change) { return @put_sent_first(slots + was.overflow, change) }

  prove every slot in slots {
    if change.has_sent(slot) { outlasts(slot, was.contact, @contact) }
  }

  lost = @keep_in_order(slots, change)
  @add_sent(was.overflow, change)
  lost
}

// Whether new terms may leave the sent parcels short of time.
fn Timeline.squeezes_sent(self, revised: Contact, change: Revision) -> Bool {
  proved require (revised.from, revised.to) == (@contact.from, @contact.to)
  claim if result {
    @is_squeezed(revised, change)
  } else {
    revised.rate >= @contact.rate and every slot in @slots.items() {
      if change.has_sent(slot) { outlasts(slot, @contact, revised) }
    }
  }

  if revised.rate < @contact.rate { return true }
  if revised.start <= @contact.start and @contact.end <= revised.end { return false }
  @is_full()
    or @slots.list()
      .any(slot => change.has_sent(slot) and carry_over(slot, @contact, revised) is none)
}

// Fills an empty timeline where nobody is in a sent parcel's way, so none has to start later than
// it did. Returns those that have no place.
fn Timeline.keep_in_order(edit self, slots: [Slot], change: Revision) -> List<Tag> {
  proved require @is_empty() and sends_as_fast(@contact, change.was) and is_in_sequence(slots)
  proved require every slot in slots { slot.is_firm or slot.lag == 0 }
  claim @has_terms_of(old self) and @is_made_from(slots, change)
  claim every slot in slots { result.has(slot.tag) or @has_refitted(slot, change) }
  claim every slot in slots {
    is_failed(slot, @contact, change) or @has_refitted(slot, change)
  }

  claim every tag in result {
    any slot in slots { slot.tag == tag and is_failed(slot, @contact, change) }
  }

  var lost = List<Tag>()
  for at, slot in slots {
    invariant @has_terms_of(old self) and @is_made_from(slots, change)
    invariant every each in slots[..at] {
      @has_refitted(each, change) or (lost.has(each.tag) and is_failed(each, @contact, change))
    }

    invariant every kept in @slots.items() {
      any i in 0..at {
        kept.end <= revised_start(slots[i], change.was, @contact) + slots[i].size * ticks_per_byte
      }
    }

    prove every i in 0..at {
      revised_start(slots[i], change.was, @contact) + slots[i].size * ticks_per_byte
        <= revised_start(slot, change.was, @contact)
    } by {
      stays_in_order(slots[i], slot, change.was, @contact)
    }

    if @refit(slot, change) is some(refitted) {
      spec before = self
      @add_slot(refitted)
      proof keeps_refitted(before, self, change)
    } else {
      lost.push(slot.tag)
    }
  }

  lost
}

// Fills an empty timeline with the sent parcels, and then with what others it can. Returns the
// rest.
fn Timeline.put_sent_first(edit self, slots: [Slot], change: Revision) -> List<Tag> {
  proved require @is_empty() and every slot in slots { slot.is_firm or slot.lag == 0 }
  claim @contact == old @contact and @is_made_from(slots, change)
  claim every slot in slots {
    if change.has_sent(slot) {
      @has_kept(slot, change)
    } else {
      result.has(slot.tag) or @has_refitted(slot, change)
    }
  }

  claim every tag in result {
    any slot in slots { slot.tag == tag and not change.has_sent(slot) }
  }

  sent = slots.filter(slot => change.has_sent(slot)).sorted_by(slot => slot.turn())
  @add_sent(sent, change)

  var others = slots.filter(slot => not change.has_sent(slot)), lost = List<Tag>()
  if @contact.rate < change.was.rate { others.sort_by(slot => slot.turn()) }
  var ticks_left: i128 = tick_at(@contact, @contact.end) - tick_at(@contact, @contact.start)
  for slot in sent { ticks_left -= slot.length() }
  for at, slot in others {
    invariant @contact == old @contact and @is_made_from(slots, change)
    invariant every each in sent { @has_kept(each, change) }
    invariant every each in others[..at] { lost.has(each.tag) or @has_refitted(each, change) }
    invariant every tag in lost {
      any each in others { each.tag == tag }
    }

    if @refit(slot, change) is some(refitted) and @can_still_carry(refitted, ticks_left) {
      spec before = self
      @add_slot(refitted)
      proof keeps_refitted(before, self, change)
      prove @has_refitted(slot, change)
      ticks_left -= slot.length()
    } else {
      lost.push(slot.tag)
    }
  }

  lost
}

// Gives each sent parcel its time from its turn, or after all the others. Once the window is too
// short for that, the contact is full.
fn Timeline.add_sent(edit self, sent: [Slot], change: Revision) {
  proved require every slot in sent { change.has_sent(slot) }
  proved require sent.is_empty() or every slot in @slots.items() { slot.is_firm }
  claim @contact == old @contact and every slot in sent { @has_kept(slot, change) }
  claim @adds_only(old self, sent)

  for at, slot in sent {
    invariant @contact == old @contact and every each in sent[..at] { @has_kept(each, change) }
    invariant @adds_only(old self, sent)

    turn = revised_tick(slot.turn(), change.was, @contact)
    refitted = slot.moved(turn, max(turn, @slots.end() else tick_at(@contact, @contact.start)))
    if not @is_full() and fits(@contact, refitted) {
      @add_slot(refitted)
    } else {
      @overflow.push(slot.moved(turn, turn))
    }
  }
}

fn Timeline.add_slot(edit self, refitted: Slot) {
  proved require is_in_window(@contact, refitted.start, refitted.end)
  proved require refitted.is_firm or (not @is_full() and refitted.lag == 0)
  proved require every slot in @slots.items() { not overlap(slot, refitted) }
  claim @has_terms_of(old self)
  claim every slot: Slot {
    @slots.has(slot) == (slot == refitted or (old @slots).has(slot))
  }

  claim @slots.has(refitted) and every slot in (old @slots).items() { @slots.has(slot) }

  _ = @slots.put(refitted)
}

// A full contact keeps only a released parcel that's ahead of the sent ones that don't fit, and
// only if it has the ticks for all of them.
fn Timeline.can_still_carry(self, refitted: Slot, ticks_left: i128) -> Bool {
  first_over = @overflow.first() else return true
  refitted.is_firm and refitted.end <= first_over.start and refitted.length() <= ticks_left
}

// The time that a parcel has on the revised contact, among those that have theirs already.
fn Timeline.refit(self, slot: Slot, change: Revision) -> Slot? {
  proved require slot.is_firm or slot.lag == 0
  claim if result is some(refitted) {
    is_refitted(refitted, slot, @contact, change)
      and is_in_window(@contact, refitted.start, refitted.end)
      and (refitted.is_firm or refitted.lag == 0)
      and (@contact.rate < change.was.rate
        or refitted.start <= revised_start(slot, change.was, @contact))
      and every other in @slots.items() { not overlap(other, refitted) }
  } else {
    is_failed(slot, @contact, change)
      or any other in @slots.items() { other.end > revised_start(slot, change.was, @contact) }
  }

  if change.failed.has(slot.tag) { return none }
  was = change.was
  is_slower = @contact.rate < was.rate
  is_over = slot.is_spared or slot.end <= tick_at(was, change.now)
  if is_slower and not (slot.is_firm and is_over) { return none }

  // Only a lower rate puts a parcel off.
  Slot { tag, size, priority, .. } = slot
  request = Request { tag, size, priority, deadline: @contact.end, may_displace: false }
  var latest = tick_at(@contact, @contact.end) - request.length()
  if not is_slower {
    latest = min(latest, revised_tick(slot.start, was, @contact))
  }

  if (is_slower or @contact.delay > was.delay) and change.released.get(tag) is some(deadline) {
    latest = min(latest, @last_tick(Request { ..request, deadline }) - request.length())
  }

  turn = revised_tick(slot.turn(), was, @contact)
  start = try @slots.first_room(request, max(turn, tick_at(@contact, @contact.start)), latest)
  Slot { ..slot.moved(turn, start), is_spared: slot.is_spared or is_slower }
}

fn Slot.length(self) -> i128 { i128(@size) * ticks_per_byte }

fn Slot.turn(self) -> Tick { @start - @lag }

fn Slot.moved(self, turn: Tick, start: Tick) -> Slot {
  Slot { ..self, start, end: start + @length(), lag: start - turn }
}
