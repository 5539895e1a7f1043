// Draws the steps of a random history.
import contacts { Contact, Message, Split }
import random { Rng }
import ../core/tag { Tag }
import ./books { Books }

const stations: List<Text> = ["a", "b", "c", "d"]

// In bytes a beat. At 3 or 7, a message seldom takes a whole number of microseconds.
const rates = [1, 2, 3, 5, 7]

pub type Step =
  | add_contact(Contact)
  | revise_contact(Contact)
  | cut_short(Text, Moment)
  | queue(Message)
  | set_priority(Int, Int)
  | confirm(Tag)
  | retry(Tag)
  | cancel(Int)
  | advance(Moment)
  | advance_when_due

pub data Dice {
  rng: Rng,
  // The unit of the history's times. With a short one, rounding often decides what fits.
  beat: Duration,
  has_pieces: Bool,
  contacts_made: Int = 0,
}

// Returns none if there's nothing for the kind of step that it draws to act on.
pub fn Dice.any_step(edit self, books: Books) -> Step? {
  match @rng.below(20) {
    0..=7 => @new_message(books.now)
    8..=10 => @new_contact(books.now)
    11..=12 => @change_of_plan(books)
    13..=15 => @settlement(books)
    16..=17 => Step.advance_when_due
    else => Step.advance(books.now + @beat / 2 * @rng.between(-2, 10))
  }
}

pub fn Dice.new_contact(edit self, now: Moment) -> Step {
  from = max(0, @rng.between(-1, 3))
  to = (from + @rng.between(1, 3)) % 4
  @contacts_made += 1
  :add_contact(@contact("c{@contacts_made}", stations[from], stations[to], now))
}

// It raises or lowers a message, or gives it the priority that it has.
pub fn Dice.change_of_priority(edit self, books: Books) -> Step? {
  id = try @rng.choice(books.queued.keys())
  Step.set_priority(id, @rng.below(4))
}

fn Dice.new_message(edit self, now: Moment) -> Step {
  destination = stations[@rng.between(1, 3)]
  size = @rng.between(1, 12)
  priority = @rng.below(3)
  var message = Message { destination, size, priority, expires: now + @beat * @rng.between(1, 50) }
  if @has_pieces and @rng.chance(0.6) {
    message.split = Split { piece_size: @rng.between(1, 6), header: max(0, @rng.between(-2, 2)) }
  }

  :queue(message)
}

// Cutting a contact short cancels it, if that leaves it no window.
fn Dice.change_of_plan(edit self, books: Books) -> Step? {
  was = try @rng.choice(books.plan.values())
  end = was.start + @beat * @rng.between(-2, 8)
  if @rng.chance(0.4) { return Step.cut_short(was.id, end) }
  Step.revise_contact(@revision(was, books.now))
}

// It confirms, retries or cancels something, which is usually released.
fn Dice.settlement(edit self, books: Books) -> Step? {
  released = books.statuses.keys().filter(tag => books.statuses[tag] is :released(_))
  tag = try @rng.choice(if @rng.chance(0.7) { released } else { books.parcels.keys() })
  match @rng.below(4) {
    0 => Step.retry(tag)
    1 => Step.cancel(tag.id)
    else => Step.confirm(tag)
  }
}

fn Dice.contact(edit self, id: Str, from: Str, to: Str, now: Moment) -> Contact {
  start = now + @beat * @rng.between(-3, 25)
  end = start + @beat * @rng.between(1, 12)
  rate = rates[@rng.below(rates.size)] * 1_000_000 / @beat.micros()
  Contact { id, from, to, start, end, rate, delay: @beat * max(0, @rng.between(-4, 4)) }
}

fn Dice.revision(edit self, was: Contact, now: Moment) -> Contact {
  other = @contact(was.id, was.from, was.to, now)
  third = stations.filter(name => name != was.from and name != was.to)[@rng.below(2)]
  shift = @beat * @rng.between(-1, 4)
  longer = was.delay + if @rng.chance(0.3) { 1us } else { @beat * @rng.between(1, 6) }
  match @rng.below(15) {
    0..=3 => Contact { ..was, start: other.start, end: other.end }
    4 => if @rng.chance(0.5) {
      Contact { ..was, from: third }
    } else {
      Contact { ..was, to: third }
    }
    5..=7 => Contact { ..was, rate: other.rate, delay: other.delay }
    8..=9 => Contact { ..was, delay: longer }
    10 => Contact { ..was, rate: max(was.rate, other.rate), delay: longer }
    11 => Contact { ..was, start: was.start + shift, end: was.end + shift, delay: longer }
    else => Contact { ..was, start: was.start + shift, end: was.end + shift }
  }
}
