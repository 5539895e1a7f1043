// A window in which one station can send to another. A link that works both ways is two contacts.
pub data Contact {
  id: Text,
  from: Text,
  to: Text,
  start: Moment,
  end: Moment,
  // In bytes per second.
  rate: Int,
  // How long a byte takes to get there once it's sent, such as a ferry's crossing.
  delay: Duration = 0s,
}

pub type Flaw = empty_window | rate_not_positive | negative_delay | same_ends | id_in_use

// Says why a contact can't be part of a plan, or returns none if it can.
pub fn Contact.flaw(self) -> Flaw? {
  if @end <= @start { return :empty_window }
  if @rate <= 0 { return :rate_not_positive }
  if @delay < 0s { return :negative_delay }
  if @from == @to { return :same_ends }
  none
}

// Whether it's the same link as another, open for the same time or a part of it.
pub fn Contact.is_within(self, other: Contact) -> Bool {
  @has_same_link(other) and other.start <= @start and @end <= other.end
}

// Whether it joins the same stations as another, and sends a message at least as quickly.
pub fn Contact.keeps_pace_with(self, other: Contact) -> Bool {
  @from == other.from and @to == other.to and @rate >= other.rate
}

// Whether the two differ at most in their ids and windows.
fn Contact.has_same_link(self, other: Contact) -> Bool {
  @from == other.from and @to == other.to and @rate == other.rate and @delay == other.delay
}
