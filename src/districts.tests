// Checks the spelling and the districts that the crew hears against a plain model, on drawn street
// lists. The lists have few names, so that halves and sound-alikes meet often.
import ./announce { announce }
import ./sample { directory_of }

// Names with the same letter sound alike. These were grouped by ear, and not by the code.
table Name | typed: Str | spoken: Str   | letters: Str | group: Char {
  main     | "Main"     | "Main"        | "M A I N"    | 'a'
  maine    | "Maine"    | "Maine"       | "M A I N E"  | 'a'
  johns    | "Johns"    | "Johns"       | "J O H N S"  | 'b'
  st_johns | "St Johns" | "Saint Johns" | "J O H N S"  | 'b'
}

table Kind | typed: Str | spoken: Str {
  road     | "Rd"       | "Road"
  avenue   | "Ave"      | "Avenue"
}

// There are three ways to write northeast.
table Point | typed: Str   | spoken: Str  | bearing: Str {
  missing   | ""           | ""           | ""
  north     | "N"          | "North"      | "N"
  south     | "S"          | "South"      | "S"
  east      | "E"          | "East"       | "E"
  northeast | "NE"         | "Northeast"  | "NE"
  dotted    | "N.E."       | "North East" | "NE"
  in_words  | "North East" | "North East" | "NE"
}

table District | typed: Str | spoken: Str {
  hill         | "Hill"     | "Hill"
  docks        | "Docks"    | "Docks"
  old_town     | "Old Town" | "Old Town"
  numbered     | "4"        | "four"
  lettered     | "A"        | "A"
}

data Place { name: Name, kind: Kind, point: Point, is_point_last: Bool }
data Row { place: Place, district: District }

fn Place.around(self, point: Str, middle: Str) -> Text {
  (if @is_point_last { "{middle} {point}" } else { "{point} {middle}" }).trim()
}

fn Place.typed(self) -> Text { @around(@point.typed, "{@name.typed} {@kind.typed}") }

// A word is the same as its abbreviation.
fn Place.written(self) -> Text { @around(@point.spoken, "{@name.spoken} {@kind.spoken}") }

// Returns the rows that a typed place may mean. The first of these that has any wins: the place as
// it's typed, its half written another way, and the street as a whole.
fn rows_meant(rows: [Row], typed: Place) -> List<Row> {
  street = rows.filter(row => row.place.name == typed.name and row.place.kind == typed.kind)
  half = street.filter(row => row.place.point.bearing == typed.point.bearing)
  as_typed = half.filter(row => row.place.written() == typed.written())
  whole = street.filter(row => typed.point is :missing or row.place.point is :missing)
  if not as_typed.is_empty() { as_typed } else if not half.is_empty() { half } else { whole }
}

fn is_mistakable(rows: [Row], row: Row) -> Bool {
  rows.any(other => {
    other.place.name.group == row.place.name.group
      and (other.place.name != row.place.name
        or other.place.kind != row.place.kind
        or other.district != row.district)
  })
}

// Returns what has to follow the street, which is nothing if it can't be mistaken.
fn aside(rows: [Row], typed: Place, is_old_town_typed: Bool) -> Text {
  meant = rows_meant(rows, typed)
  spelled = ", spelled {typed.name.letters}"
  if meant.is_empty() {
    has_sound_alike = rows.any(row => row.place.name.group == typed.name.group)
    return if has_sound_alike { "{spelled}, district unknown" } else { "" }
  }

  if not meant.any(row => is_mistakable(rows, row)) { return "" }
  if is_old_town_typed and meant.any(row => row.district is :old_town) { return spelled }
  var districts = List<Text>()
  for row in meant { districts.push_unique(row.district.spoken) }
  "{spelled}, in {districts.join(" or ")}"
}

table Opening | typed: Str      | spoken: Str {
  nothing     | ""              | ""
  house       | "12 "           | "number one two, "
  unit        | "Apt 4, fall, " | "apartment four, fall, "
  crossing    | "Oak Blvd & "   | "Oak Boulevard and "
  highway     | "Hwy 9 at "     | "Highway nine at "
}

table Closing | typed: Str     | spoken: Str {
  nothing     | ""             | ""
  unit        | " Apt 4"       | ", apartment four"
  bare_number | ", 4 hurt"     | ", four hurt"
  article     | ", a fall"     | ", a fall"
  district    | ", Old Town"   | ", Old Town"
  complaint   | ", chest pain" | ", chest pain"
  shorthand   | " s/sx stroke" | ", S slash S X stroke"
}

fn expected_speech(rows: [Row], opening: Opening, place: Place, closing: Closing) -> Text {
  name = "{place.name.spoken} {place.kind.spoken}"

  // An E that the list doesn't have for the street may be the letter of a house or a unit.
  meant = rows_meant(rows, place)
  is_unsure = place.point is :east and meant.any(row => row.place.point is :missing)
  after = aside(rows, place, closing is :district and not (is_unsure and place.is_point_last))
  street = if is_unsure and place.is_point_last {
    "{name}{after}, E"
  } else if is_unsure and opening is :house {
    "E {name}{after}"
  } else {
    "{place.around(place.point.spoken, name)}{after}"
  }

  // Only a street ends in a pause of its own.
  runs_on = street.ends_with(", E") and closing is :shorthand
  line = "{opening.spoken}{street}{if runs_on { closing.spoken[1..] } else { closing.spoken }}"
  line.replace("four, four", "four, then four").replace("four, E, four", "four, E, then four")
}

fn all_places() -> List<Place> {
  var places = List<Place>()
  for name in Name.all {
    for kind in Kind.all {
      for point in Point.all {
        for is_point_last in [false, true] {
          places.push(Place { name, kind, point, is_point_last })
        }
      }
    }
  }

  places
}

test "every street is heard with just the spelling and the districts that its list calls for" (
  rows: List<Row>,
  opening: Opening,
  closing: Closing,
) {
  texts = rows.map(row => "{row.place.typed()},{row.district.typed}")
  town = directory_of(texts)
  for place in all_places() {
    message = "{opening.typed}{place.typed()}{closing.typed}"
    expect "{message}: {announce(message, town).text()}"
      == "{message}: {expected_speech(rows, opening, place, closing)}"
  }
}

// Nothing settles the St of "Church St Johns Rd", so the second street may be either.
test "a street whose St is shared gets the districts of both readings, and no others" (
  rows: List<Row>,
  closing: Closing,
) {
  texts = rows.map(row => "{row.place.typed()},{row.district.typed}") + ["Church St,Uptown"]
  town = directory_of(texts)
  for place in all_places().filter(place => place.name is :johns and place.is_point_last) {
    meant = rows_meant(rows, place) + rows_meant(rows, Place { ..place, name: :st_johns })
    is_mistaken = meant.any(row => is_mistakable(rows, row))
    message = "Church St {place.typed()}{closing.typed}"
    speech = announce(message, town).text()
    for district in [District.hill, :docks] {
      is_due = is_mistaken and meant.any(row => row.district == district)
      is_typed = closing is :district and meant.any(row => row.district is :old_town)
      if not is_typed {
        expect "{message}: {speech.contains(district.spoken)}" == "{message}: {is_due}"
      }
    }
  }
}

// Whatever makes a compass point doubtful, it may still be the street's.
test "a half that may have been typed never loses its districts" (rows: List<Row>) {
  texts = rows.map(row => "{row.place.typed()},{row.district.typed}")
  town = directory_of(texts)
  for place in all_places() {
    due = rows_meant(rows, place).filter(row => is_mistakable(rows, row))
    typed = place.typed()
    messages: [Text; 4] = if place.is_point_last {
      ["{typed} diabetic", "{typed} / fall", "{typed} & fall", "{typed}/Spring Lake Blvd"]
    } else {
      ["P1/{typed}", "fall/{typed}", "12{typed}", "Apt {typed}"]
    }

    for message in messages {
      speech = announce(message, town).text()
      for row in due {
        district = row.district.spoken
        is_said = speech.contains("in {district}") or speech.contains("or {district}")
        expect (message, speech, is_said) == (message, speech, true)
      }
    }
  }
}
