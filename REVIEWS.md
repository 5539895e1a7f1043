# Reviews

## 2027-01-08, at 0c8c8af
I read the code and its claims, and tried the edges of revising, releasing, splitting and changing a
priority, the gaps that README.md and NOTES.md name, and large inputs with one argument changed. I
also ran 50,000 random histories of 120 steps through the public calls, with many ties, up to five
stations and a clock that sometimes goes back. None panicked, gave two waiting messages the same
room, or broke either rule of the priority ticket. slow/release_an_app.sh passes.

I found three bugs. None of them needs `set_priority`.

Below, the outbox is at camp, the clock starts at 0, `grace` is 0 and times are in seconds. Unless a
case says otherwise, a contact goes from camp to city at 10 bytes a second with no delay, and a
message is for city, has 100 bytes and priority 0, and expires at 86,400.

### Bugs, worst first
**1. A contact that's slowed while it's open is given more than it can carry.**
- Input: P runs from 100 to 200. Queue ten messages, advance to 100, which releases them, and
  confirm none. Advance to 150, revise P's rate to 5, and advance to 150 again.
- Right answer: at most five messages on P. A revision holds for the whole window (NOTES.md), so P
  carries 500 bytes, and SPEC.md says that no contact is booked beyond what it can carry. The same
  revision at 100 does leave five.
- What it did: 1 to 5 stay released, and 6 and 7 are booked and released again, at 150 and 170.
  That's 700 bytes, while `booked_bytes("P")` says 200.
- It can hide a missed connection too. R goes from camp to island, 100 to 300, F from island to
  city, 120 to 130, and S runs from 400 to 500. Message 1 is released on R at 100. At 110, revise
  R's rate to 1. Message 1 now needs R until 200, and misses F. But it stays released, arriving at
  130, with no notice, and a new message of 190 bytes for island is released on R from 110 to 300.
  That's 290 bytes where 200 fit. The same revision at 109 moves message 1 to S. NOTES.md spares
  message 1 because R still has the time to send it, but then that time can't be another's.

**2. One `revise_contact` takes 15 minutes with ten files, if the slow link is the middle hop.**
- Input: 348 passes, p0 to p347, go from hill to port at 1,200 bytes a second. Pass n opens at
  3,600 × (n + 2), for 400. One contact goes from camp to hill, and one from port to city, both from
  60 to 1,440,000 at 1,000,000 bytes a second. Queue ten messages of 16,000,000 bytes, in pieces of
  16,000 with a header of 40, that expire at 1,440,000. All are booked. Revise p0, p1, p2 and p3 in
  turn to a rate of 1, as bench/pieces.stet does. The fourth revision flags one message.
- Right answer: a few seconds. The first three revisions take under 2 s each. If the passes go from
  hill straight to city, the fourth flags one message in 2.8 s.
- What it did: the fourth took 883 s, which is longer than two passes. With the benchmark's 200
  files of 100 pieces, it took 114 s, against 3.4 s over two hops and 0.5 s over one. README.md
  warns only of calls in which very many messages give up their room.

**3. A hundred large files on one roomy contact take minutes.**
- Input: one contact runs from 3,600 to 7,200 at 1,000,000 bytes a second. Queue 100 messages of
  16,000,000 bytes, in pieces of 16,000 with a header of 40. They fill under half of it, and none is
  flagged or displaced. Add a like contact from 36,000 to 39,600, and advance to 3,600.
- Right answer: a few seconds in all. Each piece just follows the last, and the new contact helps
  nobody. README.md gives 0.6 s for queueing 20,000 pieces, half of them booked.
- What it did: queueing took 101 s, `add_contacts` 100 s, and the `advance` 26 s, which on a real
  clock are lost from the open contact. With 25 files they took 5.7 s, 5.5 s and 0.9 s.

### For the owner to decide
README.md or NOTES.md allows each of these, but each could hurt a user. I saw them all.
1. **A split message can expire though it has come to fit.** R (10 to 20) and S (30 to 40) go from
   camp to island, and F (20 to 25) and G (50 to 60) from island to city. A message of 150 bytes in
   pieces of 100 is flagged at 0, though it would fit in another order. At 12 it fits in order, and
   an identical message queued then is booked. The first isn't tried again, and expires. When such a
   message is tried again, it may be by an unrelated call: in one history, lowering one message led
   to a second being booked and a third flagged, while the lowered one kept its booking.
2. **A lowered message's room can go to a routine message while an urgent one waits.** P runs from
   100 to 110, and Q from 30,000 to 30,010. Messages 1, 2 and 3 have priorities 9, 8 and 1. Lower 1
   to 0. Then 3 takes P, 2 waits eight hours for Q, and 1 is flagged in that call, which is
   NOTES.md's open question. An earlier ticket called the same order a fault after a cancellation.
3. **A released message isn't called back when a later hop is canceled, even long before its turn.**
   One was released at 10 for a turn at 910, and its second hop was then canceled. There was no
   notice, `arrival` still said 2,010, and a direct contact at 5,000 went unused. Nor is there a
   notice if a revision puts off its second hop until its third has closed.
4. **A sent message that can no longer arrive in time displaces one that can.** `lead` is 0. R goes
   from camp to island, 10 to 100, and F from island to city, 200 to 220. Message 1 has priority 9,
   expires at 210, and is sent at 10. Message 2 is booked on F at 210. Revise F to open at 210.
   Message 1 takes that turn, to arrive after it has expired, and 2 is flagged and expires too.
5. **A revision that's undone lets a relay be overloaded.** As in 4, but F ends at 210, so 2 is
   flagged. Once 1 is sent, revise F to end at 209, and then at 210 again. Message 2 is booked in
   1's turn, so the island gets 200 bytes for a contact that carries 100.
6. **So does a late `confirm`.** If a message's contact closes before it's confirmed, and it's
   rebooked, confirming it frees its room on later hops, and another message is booked there.
7. **Putting the clock back books a turn twice.** P runs from 100 to 120, and three messages are
   queued. Advance to 100, 110 and 100. All three are now released, 1 and 3 for the same turn.
8. **A late release can overrun its contact.** With `grace` at 5, a message that needs all of P, 100
   to 110, is released at 105, though a later contact is free. README.md says to leave slack.
9. **The slow cases that README.md names are real.** Queueing the benchmark's 10,000 messages takes
   159 s if nearly all their priorities differ. Canceling a contact took 7.5 s when it flagged 1,250
   of 2,500 split messages. On bug 2's plan with 200 files, each `set_priority` takes about 2 s.
