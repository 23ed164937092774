// Finds the streets that cross, and lets one settle which of its districts the other is in.
import ./directory { Directory }
import ./message { Message, Span }

// Returns the streets that cross each of the message's streets. Those are in no order, and a line
// may have thousands, so they're indexed by the sign that they touch.
pub fn cross_streets(message: Message) -> List<List<Span>> {
  var before_sign = Map<Int, List<Span>>(), after_sign = Map<Int, List<Span>>()
  for span in message.streets {
    if message.is_crossing(span.end) { before_sign.get_or_insert(span.end, []).push(span) }
    if message.is_crossing(span.start - 1) {
      after_sign.get_or_insert(span.start - 1, []).push(span)
    }
  }

  message.streets.map(span => {
    (before_sign.get(span.start - 1) else []) + (after_sign.get(span.end) else [])
  })
}

// Returns whether the street is listed in this district and no other. A numbered highway is never
// matched with the list.
fn is_wholly_in(directory: Directory, span: Span, district_keys: [Text]) -> Bool {
  not span.listed.is_empty()
    and span.listed.all(index => directory.streets[index].district_keys == district_keys)
}

// Returns the one of these listed streets whose district its cross streets settle on. If theirs
// isn't among them, the message or the list is wrong, so nothing is settled.
pub fn settled(directory: Directory, listed: [Size], crossing: [Span]) -> Size? {
  if crossing.is_empty() { return none }
  listed.first_where(index => {
    crossing.all(span => is_wholly_in(directory, span, directory.streets[index].district_keys))
  })
}
