# contacts
This Stet package holds messages for links that exist only at scheduled times, such as a satellite's
passes or a ferry's crossings. You give an `Outbox` a timetable of those links, and queue messages
in it. It finds each message the way that arrives earliest, tells you when to send it, and finds
another way if urgent traffic gets ahead of it or a link falls short.

The outbox sends nothing and reads no clock. You tell it the time, and you do the sending.

## The words that it uses
- A **contact** is a window of time in which one station can send to another. It has a rate, in
  bytes a second, and may have a delay for the crossing. The contacts together are the **plan**.
- A message's **route** is a chain of contacts from this station to its destination. Each step is a
  **hop**, and a station on the way is a **relay**, which forwards a message once it has all of it.
- A contact carries one message at a time. A message's **turn** is the stretch of the window in
  which it's to be sent.
- **Room** is time on a contact. A message has room when it has a turn on every hop. Each turn is
  unbroken, so a message that isn't split can't use several small gaps.
- A message with a higher priority is more urgent, and may **displace** one with a lower priority by
  taking its room. A message **moves up** when it's given a route that arrives sooner.

A message is in one of four states. In the first two, it's said to be **waiting**.
- It's **booked** when it has room on a route that arrives by its expiry. It can still be displaced.
- It's **flagged** when it has no such route. It's kept, and tried again, until it expires.
- It's **released** once its first contact has opened and the outbox has told you to send it. It can
  no longer be displaced, but it **comes back** to be booked again if that contact fails it.
- It's **sent** once you confirm that it has gone. The outbox then hands back its body, but its room
  stays taken.

## Using it
Add the package to your project with `stet add PATH_TO_THIS_FOLDER local/contacts`. This program
sends a message from a camp to a city, by way of an island. Save it as src/main.stet, and run it
with `stet run src/main.stet`.

```stet
import local/contacts { Contact, Message, Options, Outbox }

fn main() {
  now = Clock.now()
  var outbox = Outbox<Text>.new("camp", now, Options { grace: 1s })
  outbox.add_contacts([
    Contact { id: "radio", from: "camp", to: "island", start: now + 2s, end: now + 1m, rate: 1200 },
    Contact { id: "ferry", from: "island", to: "city", start: now + 1h, end: now + 2h, rate: 9600 },
  ])

  id = outbox.queue(Message { destination: "city", size: 800, expires: now + 24h }, "tide readings")
  if outbox.status(id) is some(:booked(route)) {
    Console.print("booked on {route.hops.map(hop => hop.contact).join(" and ")}")
  }

  while outbox.next_due() is some(due) {
    _ = Timer.sleep(due - Clock.now())
    report = outbox.advance(Clock.now())
    for release in report.released {
      body = outbox.body(release.id) else panic("a released message is held")
      Console.print("to {release.hop.to}: {body}")  // Send it here.
      outbox.confirm(release.id)
    }

    for gone in report.expired { Console.print("expired: {gone.body}") }
  }
}
```

It prints the first line at once, and the second when the radio opens, two seconds later.

```text
booked on radio and ferry
to island: tide readings
```

The body can be of any type. Run an outbox at each station, and have a relay queue what it receives.
For a longer example, `stet run demo/main.stet` plays a day with an alarm and a canceled ferry.

| Call | What it does |
|-|-|
| `add_contacts(contacts)` | Adds to the plan, and moves messages up where it can. |
| `queue(message, body)` | Books or flags a message, and returns its id. |
| `advance(now)` | Sets the time. Returns what to send, what has expired, and each change of booking. |
| `next_due()` | Says when to call `advance` next. Ask again after any change. |
| `confirm(id)` | Says that a message was sent. If its contact closes first, it's rebooked. |
| `retry(id)` | Rebooks a released message that you couldn't send. |
| `confirm_piece(id, number)`, `retry_piece(id, number)` | Do the same for a piece of a split message. |
| `set_priority(id, priority)` | Raises or lowers a message, and says whether it's held. |
| `cancel(id)` | Withdraws a message. Others move up in the next `advance`, which is due at once. |
| `cut_short(id, end)`, `revise_contact(contact)`, `cancel_contact(id)` | Say that a contact falls short, and rebook what it can't carry. |
| `status(id)` | Returns `:booked(route)`, `:released(route)` or `:flagged`. |
| `arrival(id)` | Says when a message arrives, unless it's flagged. |
| `pieces(id)` | Returns `:booked(route)`, `:released(route)`, `:sent` or `:without_room` for each piece. |
| `ids()`, `flagged()`, `message(id)`, `body(id)`, `contact(id)`, `booked_bytes(id)` | Look inside. |

Every call acts at the time of the last `advance`, so call that first if time has passed. But
`confirm` what you've sent before that, or it may be released again. There are two options, and
neither may be negative:
- `grace` is how late `advance` may be before a message has missed its turn. You have to choose it.
  0 suits only a simulated clock, since on a real one, messages would miss their turns. One that's
  released late keeps its booking, so end each contact that much earlier and add as much to its
  `delay`, or it may miss a connection or expire.
- `lead` releases each message only that long before its turn, and not all as the contact opens. A
  released message can't be displaced, so set it if urgent traffic comes up during long contacts.

## Revising a contact that's open
You revise a contact by giving it new terms with `revise_contact`.

**A revision holds for the whole window,** even the part that's past. Halve a contact's rate halfway
through, and it carries half as much in all. To slow one only from now on, cut it short and add
another. The new one starts empty, so it doesn't count what you had confirmed for later turns.

When a contact from this station is revised or cut short, and its stations stay the same:
- Sent messages and pieces come first, in the order of their turns, even turns that are over. Each
  has the time that it needs at the revised rate, from its turn, or as soon after as the window and
  the earlier ones allow. While one doesn't fit, the contact is **full**, and nothing more is booked
  or released on it.
- A lower rate **spares** a released message whose turn is over, if it then gets its time in the
  same way, and still makes its connection and its expiry. It stays released, with its route and no
  notice. Otherwise it comes back.
- Any other message in their way loses its turn, and is rebooked. On a full contact, so does each
  that's waiting, and any released one that it hasn't the bytes for.

## Sending a large message in pieces
Give a message a `split`, with a piece size and any header. It keeps one id and one body, but each
piece is booked and released on its own, and takes its bytes plus the header on every contact.

```stet
import local/contacts { Contact, Message, Options, Outbox, Split }

fn main() {
  start = Moment.epoch()  // This clock is simulated.
  var outbox = Outbox<Text>.new("camp", start, Options { grace: 0s })
  pass = Contact { id: "first", from: "camp", to: "city", start, end: start + 2s, rate: 10 }
  later = Contact { ..pass, id: "second", start: pass.start + 1h, end: pass.end + 1h }
  outbox.add_contacts([pass, later])

  text = "tides:1.2,1.9,2.4,1.7"
  split = Split { piece_size: 14, header: 4 }
  message = Message { destination: "city", size: text.size, expires: start + 24h, split }
  _ = outbox.queue(message, text)

  while outbox.next_due() is some(now) {
    for release in outbox.advance(now).released {
      piece = release.piece else panic("the only message is split")
      body = outbox.body(release.id) else panic("a released message is held")
      Console.print("{release.hop.contact}: {body[piece.offset..piece.offset + piece.length]}")
      if outbox.confirm_piece(release.id, piece.number) is :complete(_) { Console.print("done") }
    }
  }
}
```

It prints:

```text
first: tides:1.2,1.9,
second: 2.4,1.7
done
```

- Pieces are numbered from 1, and the last holds what's left. `queue` fails with `:bad_split(why)`
  for a piece size under 1, a negative header, more than 1,000 pieces, or a piece that with its
  header is too large for an Int.
- Pieces may take different chains, and arrive out of order. You write the headers, a relay queues
  each piece as an ordinary message, and the receiver joins them.
- The waiting pieces all have room, or none has. If one loses its room and can't be rebooked, the
  others give up theirs, and the message is flagged. Released and sent pieces stay as they are.
- A notice of booking or unbooking names its `piece`. A notice of flagging names none, and stands
  for all the waiting pieces.
- `confirm_piece` returns `:complete(body)` for the last unconfirmed piece, `:more_to_send` for any
  other, and `:unchanged` for one that's unknown or already confirmed. A piece that isn't released
  counts as sent, and frees its room as a cancellation does. `confirm` and `retry` do nothing to a
  split message, and return none and false.
- `status` is `:flagged` if any piece is without room. Otherwise it and `arrival` go by the booked
  or released piece that arrives last.
- Canceling or expiry withdraws the whole message, though sent pieces keep their room. An expired
  one's `confirmed` lists the pieces that were.

## Changing a message's priority
`outbox.set_priority(id, 9)` makes all of a held message one of priority 9, and returns true. It
keeps its id, body, age, expiry and confirmed pieces, and what's released stays released, with its
route. The priority that it already has changes nothing. Nor does an id that isn't held, for which
the call returns false.
- **Raising** acts at once. A flagged message is tried, with no second notice if that fails. A
  booked one moves up, piece by piece, and then whoever it displaced is rebooked. Flagged messages
  may take the room that it leaves, but booked ones don't move up for it.
- **Lowering** leaves a message's booking as it is, until a higher priority displaces it. A flagged
  message that now outranks it may do so in the same call.
- Released and sent pieces get the new priority too, and use it if they have to look for room on a
  later hop.

## Limits
- **Everything is in memory.** To outlive a restart, save the messages and queue them again. The
  room that sent messages had is then forgotten, and so is which pieces were sent.
- **An outbox counts only its own station's traffic.** If other stations use a contact too, give
  each its share of the window or the rate.
- **A message may go twice** if you send it and don't confirm it before its contact closes.
- **A message that has left can't be called back for trouble on a later hop.** Its route stays as it
  was released. If a revision takes away its turn there, it gets other room on that contact, and
  displaces waiting messages of lower priority to do so. But it gets none if there's no such room
  from its old departure on, if its turn was already over, or if the contact is canceled or has
  other ends. No notice says so, and a later revision doesn't give it any. The relay may then be
  sent more than that contact can carry, and has to cope by rebooking.
- **Booking pieces in order may miss a cleverer fit.** Each piece takes its earliest chain with no
  thought for those after it. So a message can be flagged though its pieces would fit in another
  order, or on other chains.
- **A contact from this station remembers all that it has sent until it closes,** at about 100 bytes
  a message. To keep that small, plan a link that's always open as a series of contacts, such as one
  a day.

## Timings
These times are rough. The programs in bench/ and test/ measure most of them.

| Load | Work | Time |
|-|-|-|
| 5,000 contacts and 10,000 messages, a quarter of them flagged (bench/main.stet) | Queueing a message | under 1 ms |
| | Changing a priority | 2 to 4 ms |
| | Adding contacts | 0.3 s a call |
| | 100 cancellations and their `advance` | 1 s |
| 10,000 messages on one contact | A revision that flags 6,600 and moves 3,400 up | 1 s |
| 200 messages of 100 pieces, half of them flagged, over 348 satellite passes (bench/pieces.stet) | Queueing them all | 0.2 s |
| | A revision that flags one, whichever hop the passes are | under 1 s |
| The same messages among 5,000 contacts and 50 stations | Queueing them all | 3.5 s |
| A message of 1,000 pieces over the satellite passes | Raising it | under 0.1 s |
| 100 messages of 1,000 pieces on one contact | Queueing them all, adding a contact, or releasing them | under 1 s |
| | A revision that flags half and moves the rest | 6 s |
| Split messages that each have pieces on two contacts | Canceling one contact, which flags 1,000 of them | 1 s |
| | The same, if it flags 2,500 | 7 s |
| A contact that has sent 200,000 messages | Queueing and sending another | 10 µs |
| | A revision | 0.1 s |

- The flagged messages are tried again whenever room is freed, so a large backlog slows most calls.
- A revision's time grows with the number that it flags times the number that it moves up.
- The `advance` after any number of cancellations costs as much as adding contacts that move as many
  messages, so cancel in batches.
- Use only a few priorities, as one message can displace another at each. Queueing is several times
  slower with 10 of them than with 3, and far slower if each message has its own.
- Each time that a split message gives up its room, the equals that have just failed are tried
  again, so a call in which very many do is slow.
- The first release of a program that uses the package proves much of it again, which takes a minute
  or two.

## What's proved
These hold after any series of calls that return. It isn't proved that a call never panics, or that
it ends, and the proofs use Int as the body's type. Unless a rule says otherwise, what it says of a
message's room, route and release goes for each piece too. The claims are in contacts.stet and
core/, and core/rules/ defines most of their terms.

**Less is proved once a message is released.** Its route and `arrival` stay as they were, even if a
change of plan makes them impossible. That it keeps its room on later hops is only tested, and
[Limits](#limits) says when it doesn't.

- **Capacity.** The turns that are booked on a contact lie inside its window and never overlap. Each
  hop of a waiting message has a turn that's long enough for all of it, at the contact's current
  rate. So has the first hop of a released one, even once its turn is over.
- **What's been sent.** A contact from this station never forgets a message that was sent on it,
  while it has the same stations. Either that has such a turn too, or the contact is full, and no
  message waits on it. Just when those turns are, and that a full contact has the bytes for what's
  still released on it, are only tested.
- **Order.** Each hop of a route departs no sooner than the previous one arrives, and the last
  arrives by the message's expiry.
- **The earliest chain.** When a message is booked or rebooked, the outbox works out an arrival that
  no chain could beat, in room that's free or that a waiting message of lower priority has. That the
  booking meets this time is checked on every call. That a booked message moves up later, when an
  earlier chain comes free, is only tested.
- **Displacing.** A message displaces only waiting messages of lower priority, even after it has
  been sent.
- **Keeping a booking.** Every call leaves a released message as it was. It leaves a booked one
  arriving no later, unless a notice names a message of higher priority that displaced it, or it's a
  piece and a notice says that its message is flagged. A revision that's no worse in any way is like
  any other call. The rule leaves out a message:
  - that you confirm, retry or cancel;
  - that has expired or missed its turn, or whose contact closes before it's confirmed;
  - whose contact is canceled, gets a lower rate or other ends, or no longer covers its turn;
  - whose contact is from this station, and gets a window that no longer covers a sent message's
    time, or a narrower one while it's full;
  - whose contact gets a longer delay, which is covered next.
- **Longer delays.** If a message still makes its connection and its expiry, a longer delay alone
  keeps its booking as above, but a waiting one may arrive later. That it's later by no more than
  was added is checked on every call. Three cases are only tested: a margin of less than a
  microsecond, a connection that has been put off since the release, and a higher rate that makes up
  for a waiting message's delay.
- **Calling back.** If a message is still released after its first contact gets a lower rate or a
  longer delay, its time on that contact brings it in for its connection and its expiry. That a
  lower rate spares those that it should is only tested.
- **Flagging.** A message that isn't split is flagged only while no chain can bring it in on time,
  in room that it may take. That a split one is booked if its pieces fit in order when it's tried is
  only tested. It isn't tried after every change, so it can stay flagged though they've come to fit.
- **All or none.** A split message's waiting pieces all have room, or none has. It gives up its room
  only while one of them has none. A try that fails displaces nobody.
- **Cutting.** Cutting a body puts every byte in exactly one piece, and each is booked for its bytes
  plus the header. A confirmed piece is never booked or released again. That a release carries its
  piece's offset and length is only tested.
- **Releasing.** A message is released only while its first contact, which leaves from this station,
  is open. `advance` reports each release, in order of departure, and holds back none that's due.
  A message stays released only while that contact, as it's now planned, could send it from the
  start of its turn if it had nothing else to send.
- **Keeping a message.** A message and its body stay until you confirm or cancel it, or `advance`
  hands it back, which it does as soon as the message has expired, and no sooner. Confirming a piece
  hands back the body when no other is left, and no sooner.
- **Changing priority.** `set_priority` says whether a message is held, and gives the priority to it
  and to each of its unconfirmed pieces. The message keeps its id, age, body, expiry and confirmed
  pieces. Raising it costs none of it a booking, and makes none of it arrive later. The rules above
  hold of this call too, by the new priority. That raising moves a booked message up, or has a
  flagged split one tried, is only tested.

## What's checked as it runs
The proofs rest on these checks, so a bug that broke one of them would panic.
- The chain that the search gives joins up, from this station to the destination.
- It has room on each contact, and arrives by the time that the search said.
- Pieces that all found room in a trial find it again when they're booked.
- A waiting message's hop whose delay gets longer has the times of its slot.
- A waiting message's hop that a revision keeps departs when it did, and arrives in time for the
  next hop or the expiry. The message arrives later by no more than the delay that was added.

## What's only tested
A brute-force model, in model/, checks the rules above after each step of random histories, with
rates that need rounding. It reads each booking from the outbox, and then judges it. It also checks
these:
- A new or revised contact, or the `advance` after a cancellation, moves each booked message up, at
  least as far as the room that no equal or better held during that call allows. Equals get room in
  the order that NOTES.md gives.
- A revision fails just the messages that NOTES.md says. Each other keeps its turn, and if it's
  waiting, gets a notice of any new arrival.
- On a revised contact from this station, sent and spared messages have the times that this page
  says.
- A message that misses its turn is rebooked, as is a released one whose contact closes or fails it.
- A released or sent message keeps its room, or gets the earliest that it may on a revised later
  hop, and displaces just those in its way.
- Each message's last notice matches its status, releases that depart together are in the order
  that NOTES.md gives, and `next_due` is when `advance` next has something to report, or is at once
  after a cancellation.
- `pieces`, `arrival` and an expired message's `confirmed` are right, and a split message has one
  notice each time that it comes to be flagged.
- Where nobody is displaced, pieces get the routes that they would if they were queued by hand. A
  split message isn't flagged while its only piece without room has a route, or direct contacts have
  room for all such pieces.
- A raised message's pieces each move to their earliest arrival, in order, before anybody is
  rebooked, with no notice for one that stays. No other booked message moves unless it has lost its
  room. Lowering changes no booking unless a flagged message is booked first.

Other random histories (tests/carrying.tests) keep an operator's own books, and check that no
contact from this station is overloaded, and that what's released can make its connection. Two more
compare the shortcuts that turn away a message or its pieces with a full search.

Examples check who gets room first, that nobody is displaced when free room does as well, that fewer
hops win a tie at a station, that `retry` rebooks, which turns a late `advance` can move a message
up to, and that a sent piece looks for room at its message's new priority. The scripts in test/
time large inputs. They check that a backlog is no slower for its expiries or the order of its
sizes, that a crowded contact or a full hop anywhere in the plan doesn't slow a call, that a hundred
cancellations don't cost a hundred rounds of moving up, and that a program has to choose its
`grace`. slow/release_an_app.sh checks that a program that imports the package can be released,
and that this page's examples print what it says.
