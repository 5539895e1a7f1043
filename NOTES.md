# Notes

## Open questions
These are about revising a contact from this station. Each says what the outbox does for now.
- Does a full contact keep a released message that's ahead of the sent ones that don't fit? It's in
  nobody's way, but rule 13 counts it. So such messages stay, in the order of their turns, while the
  contact has the bytes for them and for all that's sent. The rest come back.
- Is a message's turn still the one that it was released for, once a revision has put it off? It is,
  so undoing a revision gives the time back. But a sent message takes an earlier time from another
  only if the rate is lowered, or the window no longer has room for every sent one where it is.
  Otherwise good news, or a longer delay alone, could call a released message back.
- Does a lower rate spare a released message if the contact now also opens after its turn? It
  doesn't, since the later opening alone would call it back.
- Do sent messages count once the contact has other stations? They don't, even if it's changed back.

## Rules that must always hold
Rules 1 to 4, 7, 8, 13 and 14 hold for each piece of a split message, though rule 9 may cost one its
room.
1. No contact is booked beyond what it can carry, and each booked route has its room.
2. Each hop starts after the previous one arrives, and the last arrives by the message's expiry.
3. A message is booked on the chain of contacts that arrives earliest.
4. A message displaces only waiting messages of lower priority, even after it has been sent.
5. No message is lost: it's kept until I say that all of it has gone, or cancel it, or it expires
   and is handed back.
6. A message is flagged only while it has no timely route. A split one is flagged only if a piece
   found none when they were last tried, in order, and it's tried whenever flagged messages are.
7. A message is released only while its local contact is open.
8. A longer delay alone never costs a message a booking that still makes its connection and its
   expiry, nor keeps one that doesn't.
9. A split message's waiting pieces all have room, or none has, and nobody is displaced by a try
   that fails.
10. Every byte is in exactly one piece, and a confirmed piece is never released again.
11. A message keeps its id, body, age, expiry and confirmed pieces through any change of priority.
    What's released stays released, with its route.
12. Raising a message's priority never costs it a booking, or makes it arrive later.
13. Nothing is booked or released on a contact from this station unless, as it's now planned, it can
    carry that as well as all that's sent or still released on it.
14. A revision of its first contact never leaves a message released if that makes it miss its
    connection or its expiry.

## Other rules
- A message without a piece size isn't split. If it's larger than any gap, it's flagged, even if the
  gaps add up to enough.
- An outbox counts only its own station's traffic. If other stations use a contact too, give each
  its share of the window or the rate.
- A contact carries one message at a time, and a relay forwards one only when it has all of it.
- Contacts that overlap are separate channels, even between the same stations.
- A message may arrive at the moment that it expires. A contact is closed from the moment of its
  end.
- Urgent traffic displaces to arrive sooner, and not only to arrive in time, even if the other
  message is then flagged. Nobody is displaced if free room gets it there just as early. But if it
  has to displace on one hop, it takes the earliest slot on every hop.
- A chain reaches each station on its way as early as it can, and in a tie, by the fewest hops. So
  a longer chain to a relay may be taken, though a shorter one would make the same connection.
- Room goes to the highest priority first, then to one that has just lost its booking, and then to
  the oldest.
- After a new or revised contact, flagged messages are booked before their equals move up. Room that
  one of those then leaves goes to a message that has just lost its booking, then to the next to
  move up, and last to one that was flagged before, which may expire as a result.
- A report lists releases by departure, then by arrival, then most urgent first, and then oldest.
- A message that misses its turn is rebooked like any other, and doesn't push back its equals.
- When room is freed, flagged messages are tried again at once. Booked ones move up only when a
  contact is added, or revised in some way other than shrinking its window, or when a booked or
  released message is canceled. One that's raised moves up too, but alone.
- After a cancellation, they move up in the same order as after a new contact, but in the next
  `advance`, which is due at once, and before it releases anything. Until then, a flagged, new or
  raised message may take the room. It keeps it from its equals, and a higher priority displaces it.
- That `advance` may move a message to a turn that began up to `grace` ago, but not to one from
  before the last `advance`, or before the end of any contact that has closed since.
- A revision that changes a station fails every message on the contact. So does one that lowers the
  rate, but for those that README.md says it spares. Otherwise each keeps its turn, unless that's
  now outside the window or in a sent message's way, or a longer delay has it arrive after its next
  hop's departure or its expiry. A waiting one that keeps its turn gets a notice of its new arrival,
  and may move up.
- Spared messages get their time in the order of their turns, each in the first gap that holds it.
  One that comes back takes none. A later revision goes by that time, and only a lower rate puts it
  off again.
- A released message that's retried or canceled, or that expires, no longer counts on its contact.
- If a revision has put off a released message's room on its second hop, that's the departure that
  it has to make, though its route still shows the old one.
- A released message comes back only if its first hop fails, its contact closes before it's
  confirmed, or it's retried. So one that was sent and never confirmed may be sent twice. Until
  then, its route stays as it was when it was released. A longer delay on a later hop doesn't call
  it back, even if that makes it late, and it keeps its turn there.
- Confirming a message that isn't released, as when it has already come back, cancels it.
- A released or sent message keeps its room on later hops. If a revision takes away its turn on one
  before that's over, it gets the earliest room there, from its old departure on, that's free or
  that waiting messages of lower priority have. Those are told that it displaced them, and are
  rebooked. It displaces nobody unless it gets room. If several lose their turns, they look for room
  in the order of those turns.
- A message is refused if it's empty, has already expired or is addressed to this station. One for
  an unknown station is flagged.
- `advance` forgets the contacts that have closed, and their ids can then be used again.
- If the clock is put back, the outbox follows it, but what has expired or closed stays gone, and
  the turns of sent and released messages stay taken.
- What's said above of a message's turns and room holds for each piece. Pieces take their message's
  place in each of those orders, lowest number first.
- Room that a split message gives up is offered at once to the flagged messages of its priority and
  lower. That includes the message itself, as one that has just lost its booking. So if its waiting
  pieces fit when they're booked afresh, it's flagged and booked in the same call. Booked messages
  don't move up just for that room.
- A flagged message isn't tried again just because a lower priority is displaced or gives up its
  room, which it could already have taken.
- If a released piece comes back while its message is flagged, there's no second notice of flagging.
  The message counts as having just lost its booking.
- Confirming a piece that has no room has the rest of its message tried again at once. If it was the
  last without room, the message stops being flagged, with no notice.
- A message without a piece size has no pieces, so naming one of them changes nothing.
- A change of priority holds for released and sent pieces too. If one loses its turn on a later hop,
  it looks for room at the new priority.
- Once a raised message has moved up, those that it displaced and the flagged messages take their
  turns in the usual order. A flagged one isn't tried if it outranks both the old priority and all
  who were displaced, since it could already have taken their room.
- Lowering a booked message has the flagged messages of its old priority and lower tried at once.
  One that now outranks it takes its room in that call. Booked messages that now outrank it don't
  move up just for that.
