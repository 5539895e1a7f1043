// A parcel keeps its booking, unless a notice says that a higher priority took it.
part of schedule

// Whether a message is no worse off than it was, unless it was still waiting, and a new notice says
// that one of higher priority displaced it, or that it's a piece of a message that's been flagged.
pub spec fn Schedule.is_fair_to(self, tag: Tag, before: Schedule) -> Bool {
  @is_fair_by(@notices, tag, before)
}

pub spec fn Schedule.is_fair_by(self, notices: [Notice], tag: Tag, before: Schedule) -> Bool {
  match before.status(tag) {
    some(:released(_)) => @status(tag) == before.status(tag)
    some(:booked(was)) => @arrives_by(tag, was.arrives())
      or @was_displaced(tag, notices, before.notices.size)
      or has_given_up(tag, notices, before.notices.size)
    else => true
  }
}

pub spec fn Schedule.arrives_by(self, tag: Tag, time: Moment) -> Bool {
  @status(tag) is some(:booked(route) | :released(route)) and route.arrives() <= time
}

spec fn Schedule.was_displaced(self, tag: Tag, notices: [Notice], since: Int) -> Bool {
  any at in 0..notices.size {
    at >= since
      and is_about(notices[at], tag)
      and notices[at].change is :unbooked(:displaced(winner))
      and @message(winner) is some(urgent)
      and urgent.priority > priority_of(@entries, tag)
  }
}

spec fn has_given_up(tag: Tag, notices: [Notice], since: Int) -> Bool {
  not tag.is_whole() and any at in 0..notices.size {
    at >= since and notices[at].id == tag.id and notices[at].change is :flagged
  }
}

spec fn is_about(notice: Notice, tag: Tag) -> Bool {
  notice.id == tag.id and (notice.piece else 0) == tag.piece
}

// Whether it has the same messages, and has lost no notice.
spec fn Schedule.follows(self, before: Schedule) -> Bool {
  identical(@messages, before.messages)
    and has_same_parcels(before.entries, @entries)
    and before.notices.is_prefix_of(@notices)
}

spec fn Schedule.follows_fairly(self, before: Schedule) -> Bool {
  @follows(before) and @keeps_firm(before) and every tag: Tag { @is_fair_to(tag, before) }
}

proof fn stays_fair(first: Schedule, second: Schedule, third: Schedule) {
  require first.notices.is_prefix_of(second.notices) and third.follows(second)
  claim first.notices.is_prefix_of(third.notices)
  claim every tag: Tag {
    if second.is_fair_to(tag, first) and third.is_fair_to(tag, second) {
      third.is_fair_to(tag, first)
    }
  }
}
