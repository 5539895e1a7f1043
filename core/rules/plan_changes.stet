// What a booking, a release or a trial changes in the plan.
part of plan

// Whether some hops have been booked, at the expense of nobody but `displaced`, who had to give
// way.
pub spec fn is_booking(
  before: Timelines,
  after: Timelines,
  request: Request,
  hops: [Hop],
  displaced: [Tag],
) -> Bool {
  has_same_terms(before, after)
    and (every hop in hops { carries(after, hop, request) })
    and (every id: Text {
      every slot: Slot {
        if holds(after, id, slot) and not holds(before, id, slot) {
          is_made_for(slot, request) and any hop in hops { hop.contact == id }
        }
      }
    })
    and (every id: Text {
      every slot: Slot {
        if holds(before, id, slot) and not holds(after, id, slot) {
          gives_way(slot, request) and displaced.has(slot.tag)
        }
      }
    })
    and every tag in displaced {
      any id: Text {
        any slot: Slot {
          holds(before, id, slot) and slot.tag == tag and gives_way(slot, request)
        }
      }
    }
}

// Whether a slot still holds under a contact's revised terms.
pub spec fn outlasts(timelines: Timelines, slot: Slot, revised: Contact) -> Bool {
  terms(timelines, revised.id) is some(was) and timeline.outlasts(slot, was, revised)
}

pub spec fn is_made_firm(before: Timelines, after: Timelines, tag: Tag, hops: [Hop]) -> Bool {
  every id: Text {
    every slot: Slot {
      holds(after, id, slot)
        == if slot.tag == tag and any hop in hops { hop.contact == id } {
          slot.is_firm
            and (holds(before, id, slot) or holds(before, id, Slot { ..slot, is_firm: false }))
        } else {
          holds(before, id, slot)
        }
    }
  }
}

spec fn has_same_order(before: Timelines, after: Timelines) -> Bool {
  after.size == before.size
    and every at in 0..before.size { after.entry_list()[at].key == before.entry_list()[at].key }
}

pub spec fn differ_only_in(before: Timelines, after: Timelines, contacts: [Text]) -> Bool {
  has_same_order(before, after)
    and every id: Text { contacts.has(id) or after.get(id) == before.get(id) }
}

// Whether putting back the saved timelines would undo every change.
spec fn is_saved(before: Timelines, after: Timelines, saved: Timelines) -> Bool {
  has_same_order(before, after)
    and every id: Text { (saved.get(id) else after.get(id)) == before.get(id) }
}

proof fn have_same_entries(before: Timelines, after: Timelines) {
  require has_same_order(before, after) and every id: Text { after.get(id) == before.get(id) }
  claim after.entry_list() == before.entry_list()
}
