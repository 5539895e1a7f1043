# contacts
A Stet package that holds messages for links that exist only at scheduled times, such as a
satellite's passes or a ferry's crossings. Give an `Outbox` a plan of contacts, and queue messages
in it. It books each on the chain of contacts that arrives earliest, releases it when its local
contact opens, and rebooks it if it's displaced or its window is missed. One with no timely route is
kept and flagged until it expires.

It sends nothing and reads no clock: you tell it the time, and send what it releases. It keeps
everything in memory, so to outlive a restart, save the messages and queue them again.

## Using it
Add it to your project with `stet add PATH_TO_THIS_FOLDER local/contacts`.

```stet
import local/contacts { Contact, Message, Options, Outbox }

fn main() {
  now = Clock.now()
  var outbox = Outbox<Text>.new("camp", now, Options { grace: 1s })
  outbox.add_contacts([
    Contact { id: "radio", from: "camp", to: "island", start: now + 2s, end: now + 1m, rate: 1200 },
    Contact { id: "ferry", from: "island", to: "city", start: now + 1h, end: now + 2h, rate: 9600 },
  ])

  _ = outbox.queue(Message { destination: "city", size: 800, expires: now + 24h }, "tide readings")

  while outbox.next_due() is some(due) {
    _ = Timer.sleep(due - Clock.now())
    report = outbox.advance(Clock.now())
    for release in report.released {
      body = outbox.body(release.id) else panic("a released message is held")
      Console.print("to {release.hop.to}: {body}")  // Send it here.
      outbox.confirm(release.id)
    }

    for gone in report.expired { Console.print("expired: {gone.body}") }
  }
}
```

A rate is in bytes a second, a contact may have a `delay` for the crossing, and a higher `priority`
is more urgent. The body can be of any type. Run an outbox at each station, and have a relay queue
what it receives. demo/main.stet plays a day with an alarm and a canceled ferry.

| Call | What it does |
|-|-|
| `add_contacts(contacts)` | Adds to the plan, and moves messages up where it can. |
| `queue(message, body)` | Books or flags a message, and returns its id. |
| `advance(now)` | Sets the time. Returns what to send, what has expired, and each change of booking. |
| `next_due()` | Says when to call `advance` next. Ask again after any change. |
| `confirm(id)` | Says that a message was sent. If its contact closes first, it's rebooked. |
| `retry(id)` | Rebooks a released message that you couldn't send. |
| `cancel(id)` | Withdraws a message. |
| `cut_short(id, end)`, `revise_contact(contact)`, `cancel_contact(id)` | Say that a contact falls short, and rebook what it can't carry. |
| `status(id)` | Returns `:booked(route)`, `:released(route)` or `:flagged`. |
| `ids()`, `flagged()`, `message(id)`, `body(id)`, `contact(id)`, `booked_bytes(id)` | Look inside. |

Every call acts at the time of the last `advance`, so call that first if time has passed. There are
two options, and neither may be negative:
- `grace` is how late `advance` may be before a message has missed its turn. It's 0 unless you set
  it, and on a real clock you should. Leave that much slack in the plan's windows.
- `lead` releases each message only that long before its turn, and not all as the contact opens. A
  released message can't be displaced, so set it if urgent traffic comes up during long contacts.

With 5,000 contacts and 10,000 messages, a quarter of them flagged, queueing takes about 1 ms a
message, and adding contacts about 0.4 s a call (bench/main.stet). The larger the flagged backlog,
the slower it gets, since that's tried again whenever room is freed.

## What's proved
- A contact's bookings lie inside its window and never overlap, and their bytes are at most its rate
  times its length. When a hop is booked, its times cover a slot for the whole message.
- Each hop of a route departs no sooner than the previous one arrives, and the last arrives by the
  message's expiry.
- On one contact, the search finds the earliest slot that a message may have, if there is one.
- A booking takes only slots that have a lower priority and aren't marked as released.
- A message's body stays in the outbox until you confirm or cancel it, or `advance` hands it back,
  which it does only once the message has expired. This is proved with Int as the body's type.

## What's checked as it runs
A bug that broke one of these would panic.
- A route's hops join up, from this station to the destination.
- A message that's displaced has a lower priority and hasn't been released. With that check, it's
  proved that `queue` changes no booking of the same or a higher priority.

## What's only tested
A brute-force model checks these after each step of random histories:
- The whole chain is the earliest at the time that it's booked. (Moves to a new or revised contact
  are only checked by examples, and for being sound.)
- A message is flagged only while it has no timely route.
- Messages are released when they're due, and only while their contact is open.
- Missed windows and changes to the plan rebook the right messages, and every booked message still
  has its room afterward.
