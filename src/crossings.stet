// Finds the streets that cross, and lets one settle which of its districts the other is in.
import ./directory { Directory }
import ./message { Message, Span }
import ./street { Street }
import ./vocabulary

// Returns whether it was typed as a crossing's sign, such as & or x, and with no other word.
fn is_sign(message: Message, at: Int) -> Bool {
  if message.tokens.get(at) is some(token) and token.entry is some(entry) {
    entry.typed is [only] and vocabulary.is_crossing(only)
  } else {
    vocabulary.is_crossing(message.key(at))
  }
}

// Returns whether a crossing's sign is one that may also lead to a place, as in "at school".
fn is_loose_sign(message: Message, at: Int) -> Bool { message.first_typed(at) is "at" | "@" | "/" }

fn follows_between(message: Message, at: Int) -> Bool {
  message.last_typed(at - 1) is "between" | "btwn"
    or (message.last_typed(at - 2), message.key(at - 1)) is ("btwn", ".")
}

// The first street is followed by a sign such as &, and then at once by the second. Two streets
// that a place is between don't cross.
spec fn leads_to(message: Message, first: Span, second: Span) -> Bool {
  is_sign(message, first.end)
    and second.start == first.end + 1
    and not follows_between(message, first.start)
}

pub spec fn crosses(message: Message, span: Span, other: Span) -> Bool {
  leads_to(message, span, other) or leads_to(message, other, span)
}

// These are all of the message's streets that cross the span, and no others.
pub spec fn are_all_crossing(message: Message, span: Span, crossing: [Span]) -> Bool {
  (every other in crossing { message.streets.has(other) and crosses(message, span, other) })
    and every other in message.streets {
      if crosses(message, span, other) { crossing.has(other) }
    }
}

pub spec fn share_district(streets: [Street], first: Size, second: Size) -> Bool {
  streets.get(first)?.district_keys == streets.get(second)?.district_keys
}

// Returns whether the street that crosses the span may only be a place, as in "High St at school".
pub fn may_be_place(message: Message, span: Span, other: Span) -> Bool {
  other.lacks_type
    and is_loose_sign(message, if other.start > span.end { span.end } else { other.end })
}

// The span is crossed by what can only be a street, and only by streets that are listed in this
// one's district and no other.
pub spec fn is_settled_on(message: Message, streets: [Street], span: Span, index: Size) -> Bool {
  (any other in message.streets {
    crosses(message, span, other) and not may_be_place(message, span, other)
  })
    and every other in message.streets {
      if crosses(message, span, other) {
        other.listed.size > 0 and every row in other.listed { share_district(streets, row, index) }
      }
    }
}

// The same, for a list of its cross streets.
pub spec fn agree_on(streets: [Street], crossing: [Span], index: Size) -> Bool {
  crossing.size > 0 and every other in crossing {
    other.listed.size > 0 and every row in other.listed { share_district(streets, row, index) }
  }
}

pub proof fn list_is_enough(
  message: Message,
  streets: [Street],
  span: Span,
  crossing: [Span],
  index: Size,
) {
  require are_all_crossing(message, span, crossing)
  claim is_settled_on(message, streets, span, index)
    == (agree_on(streets, crossing, index)
      and any other in crossing { not may_be_place(message, span, other) })
}

// Returns the streets that have a crossing's sign on one side, by that sign's position.
fn by_sign(message: Message, side: fn(Span) -> Int) -> Map<Int, List<Span>> {
  claim every sign, spans in result {
    every span in spans {
      message.streets.has(span) and side(span) == sign and is_sign(message, sign)
    }
  }

  claim every span in message.streets {
    if is_sign(message, side(span)) { result.get(side(span)) is some(spans) and spans.has(span) }
  }

  var found = Map<Int, List<Span>>()
  for span in message.streets {
    if is_sign(message, side(span)) { found.get_or_insert(side(span), []).push(span) }
  }

  found
}

// Returns the streets that cross each of the message's streets. Those are in no order, and a line
// may have thousands, so they're looked up by the sign between them.
pub fn cross_streets(message: Message) -> List<List<Span>> {
  claim result.size == message.streets.size
  claim every nth, span in message.streets { are_all_crossing(message, span, result[nth]) }

  before_sign = by_sign(message, span => span.end)
  after_sign = by_sign(message, span => span.start - 1)
  var found = List<List<Span>>()
  for nth, span in message.streets {
    invariant found.size == nth
    invariant every done in 0..nth {
      are_all_crossing(message, message.streets[done], found[done])
    }

    before = before_sign.get(span.start - 1) else []
    after = after_sign.get(span.end) else []
    found.push(
      before.filter(first => not follows_between(message, first.start))
        + after.filter(_ => not follows_between(message, span.start))
    )
  }

  found
}

// Returns whether the street is listed in this district and no other. One that's taken for a
// numbered highway counts as unlisted.
fn is_wholly_in(directory: Directory, span: Span, district_keys: [Text]) -> Bool {
  proved require every index in span.listed { index < directory.streets.size }

  not span.listed.is_empty()
    and span.listed.all(index => directory.streets[index].district_keys == district_keys)
}

// Returns the one of these listed streets whose district its cross streets settle on. If theirs
// isn't among them, the message or the list is wrong, so nothing is settled.
pub fn settled(directory: Directory, listed: [Size], crossing: [Span]) -> Size? {
  proved require every index in listed { index < directory.streets.size }
  proved require every span in crossing {
    every index in span.listed { index < directory.streets.size }
  }

  claim match result {
    some(index) => listed.has(index) and agree_on(directory.streets, crossing, index)
    none => every index in listed { not agree_on(directory.streets, crossing, index) }
  }

  if crossing.is_empty() { return none }
  listed.first_where(index => {
    crossing.all(span => is_wholly_in(directory, span, directory.streets[index].district_keys))
  })
}
