// Each message is cut into the right parcels, and keeps them.
part of schedule

pub spec fn Schedule.parcel(self, tag: Tag) -> Parcel? { @entries.get(tag)?.parcel }

spec fn priority_of(entries: Map<Tag, Entry>, tag: Tag) -> Int {
  entries.get(tag)?.parcel.priority else 0
}

spec fn Schedule.has_priority(self, id: Int, priority: Int) -> Bool {
  @message(id)?.priority == priority
}

spec fn outranks(entries: Map<Tag, Entry>, tag: Tag, others: [Tag]) -> Bool {
  every other in others { priority_of(entries, other) < priority_of(entries, tag) }
}

// Each parcel is a part of a message that's held, and has its priority and expiry.
spec fn Schedule.accounts_for_parcels(self) -> Bool {
  (every id, _ in @messages { id < @next_id }) and every tag: Tag {
    if @parcel(tag) is some(parcel) {
      @messages.get(tag.id) is some(message)
        and has_part(message, tag.piece)
        and (parcel.priority, parcel.expires) == (message.priority, message.expires)
    }
  }
}

// Each parcel has its share of a message's bytes, and each message has a parcel left to send.
pub spec fn Schedule.is_cut_rightly(self) -> Bool {
  (every tag: Tag {
    if @parcel(tag) is some(parcel) {
      @messages.get(tag.id) is some(message) and is_part_of(parcel, message, tag.piece)
    }
  }) and every id: Int { @message(id) is none or @has_unsent(id) }
}

pub spec fn Schedule.has_unsent(self, id: Int) -> Bool {
  any tag: Tag { tag.id == id and @parcel(tag) is not none }
}

spec fn has_same_parcels(before: Map<Tag, Entry>, after: Map<Tag, Entry>) -> Bool {
  every tag: Tag { before.get(tag)?.parcel == after.get(tag)?.parcel }
}

spec fn is_increasing(tags: [Tag]) -> Bool {
  every j in 0..tags.size {
    every i in 0..j { tags[i] < tags[j] }
  }
}

pub proof fn stays_cut_rightly(before: Schedule, after: Schedule, id: Int) {
  require before.is_cut_rightly()
  require every other: Int {
    after.message(other) == before.message(other) or (other == id and after.message(id) is none)
  }

  require every tag: Tag {
    after.parcel(tag) == before.parcel(tag) or (tag.id == id and after.parcel(tag) is none)
  }

  require after.messages.has(id) == after.has_unsent(id)
  claim after.is_cut_rightly()

  // Without these steps, a program that imports the package can't prove this.
  prove every tag: Tag {
    if after.parcel(tag) is not none {
      after.has_unsent(tag.id) and after.message(tag.id) == before.message(tag.id)
    }
  }

  // The other messages keep the parcels that they had.
  prove every other: Int {
    if other != id and after.message(other) is not none {
      before.has_unsent(other) and after.has_unsent(other)
    }
  }
}
