import ./contact { Contact }

pub fn at(seconds: Int) -> Moment { Moment.from_seconds(seconds) }

// A contact of 100 bytes a second. Its id names its ends, so "ab2" goes from "a" to "b".
pub fn link(id: Str, start: Int, end: Int, delay: Duration = 0s) -> Contact {
  Contact { id, from: id[..1], to: id[1..2], start: at(start), end: at(end), rate: 100, delay }
}
