pub data Options {
  // If it's set, a message is released only this long before its turn on an open contact, so that
  // urgent traffic can displace it until then. Otherwise all are released as the contact opens.
  lead: Duration? = none,
  // How long after a message's turn it can still be released, and not count as missed. A program on
  // a real clock needs some, since it never wakes at the very moment that a contact opens. It has
  // no default, because 0 suits only a simulated clock, and how much more is enough is the caller's
  // to know.
  grace: Duration,
} where (lead else 0s) >= 0s and grace >= 0s
