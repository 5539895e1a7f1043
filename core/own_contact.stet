// Revises a contact from this station. What has left by it can't look for room as it does on a
// later hop: it has taken the contact's time already, or is taking it now.
part of timeline

// By when each released message has to reach the far end. Any other that's firm has been sent.
pub type Deadlines = Map<Tag, Moment>

fn is_sent(slot: Slot, released: Deadlines) -> Bool {
  slot.is_firm and not released.has(slot.message)
}

// Takes on new terms between the same stations, which are known to fail some messages. Returns
// those that lose their turns. Sent messages never do.
pub fn Timeline.revise_own(
  edit self,
  take contact: Contact,
  now: Moment,
  failed: Set<Tag>,
  released: Deadlines,
) -> List<Tag> {
  require contact.flaw() is none

  was = replace(edit self, Timeline(contact))
  change = Revision { was: was.contact, now, failed, released }
  if was.squeezes_sent(@contact, released) {
    return @put_sent_first(was.slots.list() + was.overflow, change)
  }

  // Nobody is in a sent message's way, so all keep their order, and none starts later.
  var lost = List<Tag>()
  for slot in was.slots.list() {
    if @place_for(slot, change) is some(place) {
      _ = @slots.put(place)
    } else {
      lost.push(slot.message)
    }
  }

  for slot in was.overflow { @add_sent(slot, was.contact) }
  lost
}

type Revision { was: read Contact, now: Moment, failed: read Set<Tag>, released: read Deadlines }

// Whether new terms may leave the sent messages short of time.
fn Timeline.squeezes_sent(self, revised: Contact, released: Deadlines) -> Bool {
  if revised.rate < @contact.rate { return true }
  if revised.start <= @contact.start and @contact.end <= revised.end { return false }
  @is_full()
    or @slots.list()
      .any(slot => is_sent(slot, released) and carry_over(slot, @contact, revised) is none)
}

// Fills an empty timeline with the sent messages, and then with what others it can. Returns the
// rest.
fn Timeline.put_sent_first(edit self, slots: [Slot], change: Revision) -> List<Tag> {
  sent = slots.filter(slot => is_sent(slot, change.released)).sorted_by(slot => slot.turn())
  var others = slots.filter(slot => not is_sent(slot, change.released)), lost = List<Tag>()
  if @contact.rate < change.was.rate { others.sort_by(slot => slot.turn()) }

  var spare: i128 = tick_at(@contact, @contact.end) - tick_at(@contact, @contact.start)
  for slot in sent {
    @add_sent(slot, change.was)
    spare -= slot.end - slot.start
  }

  for slot in others {
    if @place_for(slot, change) is some(place) and @can_spare(place, spare) {
      _ = @slots.put(place)
      spare -= slot.end - slot.start
    } else {
      lost.push(slot.message)
    }
  }

  lost
}

// Gives a sent message its time from its turn, or after all the others. If the window is too short
// for that, the contact is full.
fn Timeline.add_sent(edit self, slot: Slot, was: Contact) {
  turn = revised_tick(slot.turn(), was, @contact)
  opens = tick_at(@contact, @contact.start)
  place = slot.moved(turn, max(turn, @slots.end() else opens))
  if not @is_full() and fits(@contact, place) {
    _ = @slots.put(place)
  } else {
    @overflow.push(slot.moved(turn, turn))
  }
}

// A full contact keeps only a released message that's ahead of the sent ones that don't fit, and
// only if it has the ticks for all of them.
fn Timeline.can_spare(self, place: Slot, spare: i128) -> Bool {
  first_over = @overflow.first() else return true
  place.is_firm and place.end <= first_over.start and place.end - place.start <= spare
}

// The time that a message has on the revised contact, among those that have theirs already.
fn Timeline.place_for(self, slot: Slot, change: Revision) -> Slot? {
  if change.failed.has(slot.message) { return none }
  was = change.was
  is_slower = @contact.rate < was.rate
  is_over = slot.is_spared or slot.end <= tick_at(was, change.now)
  if is_slower and not (slot.is_firm and is_over) { return none }

  // Only a lower rate puts a message off.
  Slot { message, size, priority, .. } = slot
  request = Request { message, size, priority, deadline: @contact.end, may_displace: false }
  var latest = tick_at(@contact, @contact.end) - request.length()
  if not is_slower {
    latest = min(latest, revised_tick(slot.start, was, @contact))
  }

  if (is_slower or @contact.delay > was.delay) and change.released.get(message) is some(deadline) {
    latest = min(latest, @last_tick(Request { ..request, deadline }) - request.length())
  }

  turn = revised_tick(slot.turn(), was, @contact)
  start = try @slots.first_room(request, max(turn, tick_at(@contact, @contact.start)), latest)
  Slot { ..slot.moved(turn, start), is_spared: slot.is_spared or is_slower }
}

fn Slot.turn(self) -> Tick { @start - @lag }

fn Slot.moved(self, turn: Tick, start: Tick) -> Slot {
  Slot { ..self, start, end: start + (@end - @start), lag: start - turn }
}
