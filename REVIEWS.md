# Reviews

## 2027-01-08, at 0c8c8af
I read the code and its claims, and tried the edges of revising, releasing, splitting and changing a
priority, the gaps that README.md and NOTES.md name, and large inputs with one argument changed. I
also ran 50,000 random histories of 120 steps through the public calls, with many ties, up to five
stations and a clock that sometimes goes back. None panicked, gave two waiting messages the same
room, or broke either rule of the priority ticket. slow/release_an_app.sh passes.

I found three bugs. None of them needs `set_priority`.

Below, the outbox is at camp, the clock starts at 0, `grace` is 0 and times are in seconds. Unless a
case says otherwise, a contact goes from camp to city at 10 bytes a second with no delay, and a
message is for city, has 100 bytes and priority 0, and expires at 86,400.

### Bugs, worst first
**1. A contact that's slowed while it's open is given more than it can carry.**
- Input: P runs from 100 to 200. Queue ten messages, advance to 100, which releases them, and
  confirm none. Advance to 150, revise P's rate to 5, and advance to 150 again.
- Right answer: at most five messages on P. A revision holds for the whole window (NOTES.md), so P
  carries 500 bytes, and SPEC.md says that no contact is booked beyond what it can carry. The same
  revision at 100 does leave five.
- What it did: 1 to 5 stay released, and 6 and 7 are booked and released again, at 150 and 170.
  That's 700 bytes, while `booked_bytes("P")` says 200.
- It can hide a missed connection too. R goes from camp to island, 100 to 300, F from island to
  city, 120 to 130, and S runs from 400 to 500. Message 1 is released on R at 100. At 110, revise
  R's rate to 1. Message 1 now needs R until 200, and misses F. But it stays released, arriving at
  130, with no notice, and a new message of 190 bytes for island is released on R from 110 to 300.
  That's 290 bytes where 200 fit. The same revision at 109 moves message 1 to S. NOTES.md spares
  message 1 because R still has the time to send it, but then that time can't be another's.

**2. One `revise_contact` takes 15 minutes with ten files, if the slow link is the middle hop.**
- Input: 348 passes, p0 to p347, go from hill to port at 1,200 bytes a second. Pass n opens at
  3,600 × (n + 2), for 400. One contact goes from camp to hill, and one from port to city, both from
  60 to 1,440,000 at 1,000,000 bytes a second. Queue ten messages of 16,000,000 bytes, in pieces of
  16,000 with a header of 40, that expire at 1,440,000. All are booked. Revise p0, p1, p2 and p3 in
  turn to a rate of 1, as bench/pieces.stet does. The fourth revision flags one message.
- Right answer: a few seconds. The first three revisions take under 2 s each. If the passes go from
  hill straight to city, the fourth flags one message in 2.8 s.
- What it did: the fourth took 883 s, which is longer than two passes. With the benchmark's 200
  files of 100 pieces, it took 114 s, against 3.4 s over two hops and 0.5 s over one. README.md
  warns only of calls in which very many messages give up their room.

**3. A hundred large files on one roomy contact take minutes.**
- Input: one contact runs from 3,600 to 7,200 at 1,000,000 bytes a second. Queue 100 messages of
  16,000,000 bytes, in pieces of 16,000 with a header of 40. They fill under half of it, and none is
  flagged or displaced. Add a like contact from 36,000 to 39,600, and advance to 3,600.
- Right answer: a few seconds in all. Each piece just follows the last, and the new contact helps
  nobody. README.md gives 0.6 s for queueing 20,000 pieces, half of them booked.
- What it did: queueing took 101 s, `add_contacts` 100 s, and the `advance` 26 s, which on a real
  clock are lost from the open contact. With 25 files they took 5.7 s, 5.5 s and 0.9 s.

### For the owner to decide
README.md or NOTES.md allows each of these, but each could hurt a user. I saw them all.
1. **A split message can expire though it has come to fit.** R (10 to 20) and S (30 to 40) go from
   camp to island, and F (20 to 25) and G (50 to 60) from island to city. A message of 150 bytes in
   pieces of 100 is flagged at 0, though it would fit in another order. At 12 it fits in order, and
   an identical message queued then is booked. The first isn't tried again, and expires. When such a
   message is tried again, it may be by an unrelated call: in one history, lowering one message led
   to a second being booked and a third flagged, while the lowered one kept its booking.
2. **A lowered message's room can go to a routine message while an urgent one waits.** P runs from
   100 to 110, and Q from 30,000 to 30,010. Messages 1, 2 and 3 have priorities 9, 8 and 1. Lower 1
   to 0. Then 3 takes P, 2 waits eight hours for Q, and 1 is flagged in that call, which is
   NOTES.md's open question. An earlier ticket called the same order a fault after a cancellation.
3. **A released message isn't called back when a later hop is canceled, even long before its turn.**
   One was released at 10 for a turn at 910, and its second hop was then canceled. There was no
   notice, `arrival` still said 2,010, and a direct contact at 5,000 went unused. Nor is there a
   notice if a revision puts off its second hop until its third has closed.
4. **A sent message that can no longer arrive in time displaces one that can.** `lead` is 0. R goes
   from camp to island, 10 to 100, and F from island to city, 200 to 220. Message 1 has priority 9,
   expires at 210, and is sent at 10. Message 2 is booked on F at 210. Revise F to open at 210.
   Message 1 takes that turn, to arrive after it has expired, and 2 is flagged and expires too.
5. **A revision that's undone lets a relay be overloaded.** As in 4, but F ends at 210, so 2 is
   flagged. Once 1 is sent, revise F to end at 209, and then at 210 again. Message 2 is booked in
   1's turn, so the island gets 200 bytes for a contact that carries 100.
6. **So does a late `confirm`.** If a message's contact closes before it's confirmed, and it's
   rebooked, confirming it frees its room on later hops, and another message is booked there.
7. **Putting the clock back books a turn twice.** P runs from 100 to 120, and three messages are
   queued. Advance to 100, 110 and 100. All three are now released, 1 and 3 for the same turn.
8. **A late release can overrun its contact.** With `grace` at 5, a message that needs all of P, 100
   to 110, is released at 105, though a later contact is free. README.md says to leave slack.
9. **The slow cases that README.md names are real.** Queueing the benchmark's 10,000 messages takes
   159 s if nearly all their priorities differ. Canceling a contact took 7.5 s when it flagged 1,250
   of 2,500 split messages. On bug 2's plan with 200 files, each `set_priority` takes about 2 s.

## 2027-01-08, a second review, at 3c3d38f
I looked where the first didn't: the same messages in other orders, contacts that help nobody, a hub
with 2,000 devices, windows that move by a second, sent messages on their first hop, one revision
after another, and a second outbox at the relay. I ran 200,000 histories of 150 steps with odd
rates, microsecond revisions, enormous numbers and odd names. None panicked, lost count of a
message, or left `next_due` stuck. A separate program saved messages as JSON, used a unique type as
the body, sent all of 3,000 messages on a real clock with `lead` at 0, and could be released.

I found four more bugs. The cases have the first review's defaults, and its bugs are still open.

### Bugs, worst first
**1. A sent message's room on its first hop is given away, which overbooks the contact.**
- Input: P runs from 100 to 130, and Q from 200 to 220. Queue two messages, advance to 100, which
  releases both, and confirm 2. Revise P's rate to 5, and advance to 100 again.
- Right answer: message 1 goes on Q. P now carries 150 bytes, message 2 has had 100 of them, and
  SPEC.md says that no contact is booked beyond what it can carry. Message 2 still fits from its old
  turn, 110 to 130. If 1 is the one that's confirmed, 2 does go on Q.
- What it did: 1 is released on P again, from 100 to 120. That's 200 bytes, while
  `booked_bytes("P")` says 100. No turn is over, so this isn't the first review's bug 1, and
  README.md's limit on sent messages is about later hops.
- `cut_short` does it too. P runs from 100 to 200. Message 1 has 1,000 bytes, and 2 has 900 and is
  flagged. At 100, confirm 1 as it's released, as README.md's example does, and cut P short to 199.
  Message 2 is released from 100 to 190, which makes 1,900 bytes where 990 fit.

**2. Messages that are queued largest first make calls take minutes.** None of these is split.
- Input: P runs from 3,600 to 73,606 at 1,000 bytes a second. Queue 10,000 messages, of 12,000
  bytes, 11,999 and so on down to 2,001, that expire at 1,440,000. All are booked. Revise P to run
  from 3,599 to 38,603.
- Right answer: a few seconds. That call takes 1.2 s if they were queued smallest first, and 3 s if
  they were shuffled. Largest first is a usual way to pack, and README.md doesn't warn of it.
- What it did: the one `revise_contact` took 391 s.
- Other calls suffer too. Sorted largest first, bench/main.stet's messages took 144 s to queue, and
  not 9 s, and its 100 cancellations took 16 s, and not 1.5 s.

**3. One unrelated contact makes urgent messages 30 times slower to queue.**
- Input: bench/pieces.stet's 348 passes, but from camp to sat. One contact goes from sat to city,
  and one from camp to hut, which leads nowhere. Both run from 60 to 1,440,000 at 1,000,000 bytes a
  second. Queue that benchmark's 200 files at priority 0, and then 200 messages of 16,000 bytes and
  priority 9 that aren't split. All expire at 1,440,000.
- Right answer: about 3 s for the urgent ones, as without the hut, since no message can use it.
- What it did: they took 94 s. This may be kin to the first review's bug 2, but here the slow link
  is the first of two hops, so try a cure on both.

**4. A longer delay calls back a message that still makes its connection, after a lower rate.**
- Input: R goes from camp to island, 10 to 1,000, at 10,000,000 bytes a second, and F from island to
  city, 500 to 600. Message 1 has 109 bytes and is for island, and message 2 is booked on R and F.
  Advance to 10, confirm 1, and advance to 11. Revise R's rate to 10, which leaves 2 released. Then
  revise R's delay to 479.5, and advance to 11 again.
- Right answer: 2 stays released, by NOTES.md's rule 8. It arrives at 499.5, half a second before F
  opens. It does stay if message 1 has 110 bytes, which makes 2 leave a little later.
- What it did: 2 is unbooked and released a second time, to arrive later. It takes a very large drop
  in rate to matter. But README.md calls this rule proved for any margin of a microsecond or more,
  and that's wrong until this is mended.

### For the owner to decide
README.md or NOTES.md allows each of these, but each could hurt a user. I saw them all.
1. **A relay can flag a message that had room, with no fault and no other traffic.** R (10 to 15)
   and S (20 to 30) go from camp to island, and F (100 to 110) and G (200 to 205) from island to
   city. Camp books message 1 on S and F, and message 2, of 50 bytes, on R and G. The island's
   outbox gets 2 first, puts it on F, and flags 1. README.md says to run relays this way.
2. **A contact that opens a second late can flag the oldest message, though all still fit.** P runs
   from 100 to 125, with two messages. Revise it to open at 101. Message 1 is flagged, since 2
   doesn't move up. Or P runs from 100 to 120, a third message of 10 bytes is flagged, and P is
   moved to 101 to 121. Then 3 is booked, and 1 is flagged.
3. **Once they're released, it can be the urgent one that loses.** P runs from 100 to 200, with a
   message of priority 9 and then nine routine ones. At 100, once all are released, move P to 101 to
   201. The urgent one is flagged, and the nine stay released.
4. **A relay's contact that comes a second early takes a sent message's room.** `lead` is 0. R goes
   from camp to island, 10 to 100, and F from island to city, 200 to 210. Message 1 has priority 9
   and is sent at 10, and 2 is flagged. Move F to 199 to 209. Message 1 will be there from 20, but
   F goes to 2, so the island gets 200 bytes for a contact that carries 100.
5. **A sent message that a longer delay makes miss its connection gets no other room.** As in 4, but
   F runs from 20 to 30, and 2 is booked on G, 200 to 210. Once 1 is sent, give R a delay of 1. Both
   now need G, and routine message 2 keeps it.
6. **A faster contact's new room can be useless.** R goes from camp to island, 10 to 200, and F from
   island to city, 300 to 400. Ten messages are released at 10, and F's rate is doubled. Half of F
   is free, but in ten gaps, so a message of 101 bytes and priority 9 is flagged.
7. **Room that a split message gives up goes to a routine message while an urgent one waits.** The
   contacts open at 100, 200 and 30,000, for 10 each. Message 1 has priority 9, is two pieces of 100
   and expires at 1,000. Message 2 has priority 9, and 3 is flagged. Cancel the second contact. Then
   3 goes at 100, and 2 waits eight hours, as in the first review's item 2.
8. **`arrival` gets earlier when a slow piece is confirmed.** P runs from 100 to 110 with a delay of
   5,000, and Q from 200 to 210. A message in two pieces of 100 arrives at 5,110. Confirm the piece
   on P at 100, and `arrival` says 210.
