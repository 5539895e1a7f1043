# Notes
README.md explains the words that are used here. What a rule says of a message's turns, room, route
and release goes for each piece of a split message, though rule 9 may cost a piece its room.

## Rules that must always hold
1. No contact is booked beyond what it can carry, and each booked route has its room. On a contact
   from this station, as it's now planned, all that's sent or still released counts too.
2. Each hop starts after the previous one arrives, and the last arrives by the message's expiry.
3. A message is booked on the chain of contacts that arrives earliest.
4. A message displaces only waiting messages of lower priority, even after it has been sent.
5. No message is lost: it's kept until I say that all of it has gone, or cancel it, or it expires
   and is handed back.
6. A message is flagged only while it has no timely route. A split one is flagged only if a piece
   found none when they were last tried, in order, and it's tried whenever flagged messages are.
7. A message is released only while its local contact is open, and can carry it as rule 1 says.
8. A longer delay alone never costs a message a booking that still makes its connection and its
   expiry, nor keeps one that doesn't.
9. A split message's waiting pieces all have room, or none has, and nobody is displaced by a try
   that fails.
10. Every byte is in exactly one piece, and a confirmed piece is never released again.
11. A message keeps its id, body, age, expiry and confirmed pieces through any change of priority,
    and what's released stays released, with its route. Raising it never costs it a booking, or
    makes it arrive later.
12. A revision of its first contact never leaves a message released if that makes it miss its
    connection or its expiry.

## Other rules
### Contacts and chains
- Contacts that overlap are separate channels, even between the same stations.
- A message may arrive at the moment that it expires. A contact is closed from the moment of its
  end, and its id can be used again once `advance` has reached that.
- A message is refused if it's empty, has already expired or is addressed to this station. One for
  an unknown station is flagged.
- A chain reaches each station on its way as early as it can, and in a tie, by the fewest hops. So
  a longer chain to a relay may be taken, though a shorter one would make the same connection.
- Urgent traffic displaces to arrive sooner, and not only to arrive in time, even if the other
  message is then flagged. Nobody is displaced if free room gets it there just as early. But if it
  has to displace on one hop, it takes the earliest turn on every hop.
- If the clock is put back, the outbox follows it, but what has expired or closed stays gone, and
  the turns of sent and released messages stay taken.

### Who gets room
- Room goes to the highest priority first, then to a message that has just lost its booking or had
  a piece come back, and then to the oldest. Pieces go in their message's place, lowest number
  first. One that has missed its turn doesn't push back its equals.
- Flagged messages are tried again at once when room is freed, or a booked message is lowered. If
  that room was left by a message that's displaced, raised, lowered or giving up, only those that
  didn't outrank it are tried, since the rest could already have taken it. One that gives up is
  among them, so it may be flagged and booked in the same call. A split message is also tried when
  a piece of it that has no room is confirmed.
- Booked messages move up only when a contact is added, or revised in some way other than shrinking
  its window, or a booked or released message is canceled. They do so after their flagged equals
  are tried. Room that one then leaves goes to a message that has just lost its booking, then to
  the next to move up, and last to one that was flagged before, which may expire as a result.
- After a cancellation, they move before the next `advance` releases anything. Until then, a
  flagged, new or raised message may take the room, and keeps it from its equals. That `advance` may
  move a message to a turn that began up to `grace` ago, but not to one from before the last
  `advance`, or before the end of any contact that has closed since.

### Revisions
- A revision that changes a station fails every message on the contact, and what was sent on it no
  longer counts, even if it's changed back. A lower rate fails all but those that it spares.
  Otherwise each keeps its turn, unless that's now outside the window or in a sent message's way, or
  rule 8 fails it. A waiting one that keeps its turn gets a notice of any new arrival.
- Spared messages get their time in the order of their turns, each in the first gap that holds it,
  and one that comes back takes none. None is spared if the contact now opens after its turn.
- A later revision goes by the time that a message has been put off to, and only a lower rate puts
  a released one off again. Its turn is still the one that it was released for, so undoing a
  revision gives the time back. But a sent message takes an earlier time from another only if the
  rate is lowered, or the window no longer has room for every sent one where it is.
- A full contact keeps the released messages that are ahead of the sent ones that don't fit, in the
  order of their turns, while it has the bytes for them and for all that's sent. The rest come back.
- A contact from this station forgets nothing that it has sent, even if it never closes. The memory
  and time that this costs are accepted.
- A released or sent message that loses its turn on a later hop gets the earliest room that it may
  there, and displaces nobody unless it gets some. If several lose their turns, they look in the
  order of those turns. A longer delay there leaves it its turn, even if that makes it late.

### Releasing and confirming
- A report lists releases by departure, then by arrival, then most urgent first, then oldest, and
  then by piece.
- A released message comes back only if its first hop fails, its contact closes before it's
  confirmed, or it's retried. If it comes back, is canceled or expires, it no longer counts on its
  contacts.
- Confirming a message that isn't released, as when it has already come back, cancels it. Naming a
  piece of a message that isn't split changes nothing.
- A flagged message gets no second notice of flagging if a released piece comes back. If its last
  piece without room is confirmed, it stops being flagged, with no notice.
