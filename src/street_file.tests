import csv
import ./announce { announce }
import ./directory { Directory }
import ./sample { quoted }

test "columns are found by name, as a spreadsheet would save them" {
  streets =
    parse("\u{feff}id, District,STREET\r\n1, Docks ,Oak St\r\n\r\n2,\"Hill, East\",Elm Rd\r\n")
  expect streets.map(street => street.district) == ["Docks", "Hill, East"]
  expect streets.map(street => street.words[0].key) == ["oak", "elm"]
}

test "a bad row is refused, with its line" {
  expect parse("Oak St,Docks\n") fails BadRow { line: 1, problem: :no_columns }
  expect parse("street,district\nOak St,Docks\n,Docks") fails BadRow {
    line: 3,
    problem: :no_street,
  }

  expect parse("street,district\nOak St, - ") fails BadRow { line: 2, problem: :no_district }
  expect parse("street,district\nOak St") fails csv.ParseError { line: 2, .. }
}

test "a list with no streets is refused, with or without its first row" {
  text = "{each("", "\u{feff}")}{each("", "street,district")}{each("", "\n", "\r\n\r\n")}"
  expect parse(text) fails NoStreets {}
}

// The proof that no message stops the filter leaves this to the check on the list.
test "any district that's accepted can be said" (district: Text) {
  streets = parse("street,district\nMain St,{quoted(district)}\nMaine St,Docks") catch e {
    expect e is BadRow(_) and not district.char_list().any(c => c is 'a'..='z' | '0'..='9')
    return
  }

  expect announce("Main St", Directory.new(streets))
    .text()
    .starts_with("Main Street, spelled M A I N, in")
}
