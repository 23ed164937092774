// Decides whose a compass point is when it's typed between two streets, as in "Church St W 42nd
// St".
import ../directory { Directory }
import ../matches
import ../message { Message }
import ./points

// Returns whether it's a compass point that a listed street starts with, as in W 42nd St or E St.
fn leads_listed_street(message: Message, directory: Directory, at: Size) -> Bool {
  if not points.is_leading(message, at) { return false }
  if not matches.rival_forms(message, directory, at).is_empty() { return true }

  // The list may have NW where N.W. was typed, or the other way round.
  name = at + if points.starts_double(message, at) { 2 } else { 1 }
  points.is_leading(message, name - 1)
    and matches.rival_forms(message, directory, name).any(form => form.from > 0)
}

// Reserves each compass point that the street after it is listed with. The street before one of
// these only gets it by having it in its own listed name.
pub fn reserve_points(edit message: Message, directory: Directory) {
  // This goes backward, since a street's half depends on the point after it.
  for at in reverse 0..message.tokens.size {
    if leads_listed_street(message, directory, at) { message.reserve_point(at) }
  }
}
