// All that the model in model/ reads from inside an outbox, beyond what a user could.

// The notices that await the next report. A user sees them only after an `advance`, but the model
// checks them after every call.
pub fn unreported_notices(outbox: Outbox<Int>) -> [Notice] { outbox.schedule.notices }

// The tick at which a parcel's slot on a contact starts, which a hop's rounded times don't give. A
// microsecond has as many ticks as the contact's rate.
pub fn slot_start(outbox: Outbox<Int>, contact_id: Str, parcel: Tag) -> i128 {
  planned = outbox.schedule.plan.timeline(contact_id) else panic("a booked contact is planned")
  planned.slots.list().first_where(slot => slot.tag == parcel)?.start else panic("a hop has a slot")
}

// The id that the next message will get.
pub fn next_id(outbox: Outbox<Int>) -> Int { outbox.schedule.next_id }
