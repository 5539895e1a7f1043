// A window in which one station can send to another. A link that works both ways is two contacts.
pub data Contact {
  id: Text,
  from: Text,
  to: Text,
  start: Moment,
  end: Moment,
  // In bytes per second.
  rate: Int,
  // How long a byte takes to get there once it's sent, such as a ferry's crossing.
  delay: Duration = 0s,
}

pub type Flaw = empty_window | rate_not_positive | negative_delay | same_ends | id_in_use

// Says why a contact can't be part of a plan, or returns none if it can.
pub fn Contact.flaw(self) -> Flaw? {
  if @end <= @start { return :empty_window }
  if @rate <= 0 { return :rate_not_positive }
  if @delay < 0s { return :negative_delay }
  if @from == @to { return :same_ends }
  none
}
