# Notes

## Open questions
- **May a message be split across contacts?** SPEC.md books each on "the chain", so it isn't. One
  that's larger than any gap is flagged, even if the gaps add up to enough.
- **Does urgent traffic displace to arrive sooner, or only to arrive in time?** SPEC.md asks for the
  earliest chain, so it displaces to arrive sooner, even if the other message is then flagged.
- **Whose traffic is counted?** An outbox runs at one station and knows only its own messages. If
  other stations use a contact too, give each its share of the window or the rate.

## Rules that must always hold
1. No contact is booked beyond what it can carry.
2. Each hop starts after the previous one arrives, and the last arrives by the message's expiry.
3. A message is booked on the chain of contacts that arrives earliest.
4. A message displaces only messages of lower priority.
5. No message is lost: it's kept until I say that it has gone, or it expires and is handed back.
6. A message is flagged only while it has no timely route.
7. A message is released only while its local contact is open.
