# Notes

## Rules that must always hold
README.md's limits say where the program is known to fall short of these.

1. The crew hears every digit that I typed, once and in the order that I typed it.
2. A house number never runs into a unit number: there's a word between any two numbers. This and
   rule 1 hold whatever the station has taught.
3. An abbreviation that context can't settle is read letter by letter, and never guessed.
4. A street that could be mistaken for another is spelled out and followed by its district.
5. The crew is never given a district that the list doesn't have for that street.
6. Each message goes out without waiting for the next, and nothing that I type stops the filter.
7. A street's compass point, and the district chosen by it, never come from a letter that belongs to
   other shorthand.
8. A letter typed as part of one number is never heard as part of another.
9. A slash with a space beside it never makes a number into a unit.
10. What a word, unit or label is taught to mean is never taken for a street, a compass point or a
    district.
11. A cross street only changes the districts that follow a street, and no other word or spelling.
12. A street that's at no crossing never has its district chosen by another street.
13. A listed street sounds the same whether the list shortens Plaza, Extension and the like or
    writes them out.
14. A street that I type after a house number, just as the list has it, is found, whatever marks or
    numbers its name has. Rule 7 goes first, so a listed "Lot W" isn't found in "12 Lot W".

## Other rules
**Saying numbers**
- Numbers are read digit by digit. An ordinal is said as one if each digit keeps its word, as in
  "forty second". Otherwise it's digits, followed by "T H" unless it names a street or a floor.
- "Then" is put between two numbers that have no word between them, even if one ends a district. A
  letter, or a word that sounds like a digit, doesn't count as a word, so 4A12 is "four A, then one
  two". It goes before letters that touch only the second number: "4 P1" is "four, then P one".
- A typed word such as seven, twelve or fortieth counts as a number there. Hundred and thousand
  don't. Nor do ², ④ and ⅓, which go to the speech system as typed. A district loses those, and ½.
- One or two letters against a number are read as letters, in any case, unless they're a word such
  as "at" or name a unit or a highway, as in U4 and I95. The letter of 4U or 4I names neither,
  unless it touches the next number too.
- A mark inside a number is named: point, dash, slash, colon, comma or star. In a district's name
  only point and dash are, and a slash is "and".

**Houses and units**
- A number that may be something else is read with no label. So are both of "4-12 High St", which
  could be a range.
- A number just before a street is a house's, unless a word such as code, exit, male or BP comes
  before it, or it may be an age, as 45M and 20s to 90s may. "Low BP" and "no pulse" take no number.
  12S is a house, and Apt 20S an apartment. A street whose name starts with a number follows "on".
- Straight after a number, blk, block, yom, yof, pts and veh are no part of a street's name, unless
  a listed name has them, and that number isn't a house's. There blk is said "block".
- A slash before a house number is read as a space if it has a space on either side, whatever is
  before it, or if it follows a number with a colon, dash or point inside, as in 14:30/12. That of
  "12 1/2", or one after a vital sign, is always said, and the 12 of "HR 120 / 12 Oak St" has no
  label.
- A house number's fraction is one digit over a larger one. Any other such pair is a unit and a
  house after a number that can't be a house's, as in "P1 4/12", and has no label in "Cat 1 4/12".
- A bare number of up to three digits that ends an address is a unit's, except after a highway.
- FL is read as letters before a number of five digits or more, except as a floor in "2nd FL 33101".
- A number with no ending may name a street, as in "W 42 St", unless a listed street starts straight
  after it: "12 Ave C" is a house on Ave C. After a house number, a compass point or a crossing, it
  still names the street. The U of "Ave U 4" is no unit, unless a name comes before the Ave.

**Words**
- Clinical shorthand, such as pt or SOB, isn't expanded. Yom, yof and veh are read as letters,
  except in a street's name. Even there, initials such as CVA are if their capitals stand out.
- Outside a street's name, St is only Saint before a well-known saint or a capitalized word, so "ST
  elevation" is read with letters. So is a Dr after pt, family, own or the like, unless it's listed.
- A word with no vowel is read as letters. So is one of up to three capitals, in a message that was
  typed with small letters too, whatever is taught. Other words in capitals are lowered.
- Letters are written as capitals with spaces between, and not in a radio alphabet.
- Only a line feed ends a message, and a blank line gives a blank line. A damaged byte is said as
  "unreadable character".

**Finding a street**
- A street may be typed without its compass point. It may be typed without its type after a house
  number, at a crossing, or as the whole message.
- Up to the 99th, a street is the same in words as in digits: Twenty First St is 21st St. Only
  ordinals are, so Seven Mile Rd isn't 7 Mile Rd.
- A listed name isn't matched inside what looks like a longer one, as in "Old Hill Rd". A number
  that can't be a house's, as in M4, 45M, 14:30 or Hwy 9, is no sign of a longer name, and nor are
  the two letters that end 7PB. 12-14 may be a house's, so it is.
- Nor is it matched before a word that often ends a name, as in "Broadway Ct" or "12 Oak Ridge",
  unless it ends in a type such as St or Ct. A word in small letters after a capitalized name
  doesn't count, as in "Broadway lane blocked", and nor does "close to", "walk in" or "run over".
- A listed name takes its number back from a unit, a label or a highway, so a listed Gate 2 Rd is
  found in "High St at gate 2". It isn't in "Hwy 9 mile 2" or "P1 gate 2", which have no house.
- A numbered highway never gets a district, even if it's listed, as Hwy 9 or Old Route 66 may be,
  though its house is named. A longer listed name, such as I-95 Service Rd, is a street like any
  other, and the highway in it is said as one.
- A fraction or a decimal point in a listed name is a part of its number. It's said, and it has to
  be typed, so 5½ St isn't 5th St. Any other listed mark but & and / is read as a space, even
  between two numbers.
- The full stop of "12 Capt. Cook Dr" is also skipped in "12 N Capt. Cook Dr", but never after a
  plain number.
- Plz and the like count anywhere in a name. One that's all of a name typed without its type has to
  be capitalized, so "2 mnr injuries" aren't on Manor Rd. CV, HL or VW is initials if it opens a
  listed name that has small letters, as in HL Smith Rd.
- Ash St is spelled in "Ash St ext 204", "ext. 204" or "ext #204" even if it has no sound-alike.
  It's Ash St Extension if only that is listed, or before an ordinal.

**Compass points**
- A compass point chooses its half from either side of the street. If the list has only the street
  as a whole, any compass point gets that district. N.W., "N W" and "north west" all mean NW.
- An E beside a listed street is East if the list has that half. If it only has the whole street, an
  E after it, or after a house number, is read as a letter.
- Between two streets, a compass point goes to the one that's listed with it on that side, and to
  the first if both are. One that goes to the second leaves the first with the districts of each
  half that it may be.
- Two single letters joined by a slash, as in s/p, are read as letters with "slash" between. Neither
  they nor those of N&V or N+V are compass points, though they may be a street's name, as in
  "Ave A/B St" or a listed L&N Dr.
- Nor is a letter a compass point if it touches a number before it, a word, or any mark but plain
  punctuation (7NW, e-bike, 80's, n=2), or if one mark and no space joins it to another letter
  (n,v). Nor is it before /, &, +, =, "and" or "or", or after one that follows a letter, as in
  "n & v". In all of these it's still one if a street is on the other side, or Apt 4 or the like
  follows the sign. An unlisted street only counts there if it has a one-word name and a type such
  as Rd.
- Nor is it in "n, v", or after Apt or the like, block, gate, platform, stairwell, tower, ward,
  wing, zone, heading, hep or vitamin, except in "100 block" or "2nd fl". Nor is the w of "w/", or a
  w after a street and before a word that's known for an incident, as in "w chest pain".
- A compass point before of, side, end, corner, entrance, bound, shoulder, stairwell or wing belongs
  to that word, as does one before a door, exit, gate or platform with no number. One typed against
  an ordinal (W42nd St) belongs to that street. None is given to the street before it. Both letters
  of "S.E. of" belong to "of", but with a space, as in "Willow Dr S E of Elm St", only the E does.
- If the list has both a street and a half of it, a compass point that's too doubtful to choose the
  half gets the districts of both. One in s/p, s/sx, 80's or "S of" gets only the street's.

**Spelling and districts**
- Two streets could be confused if their names sound the same, or differ by one similar sound (Bell
  and Pell), an opening h or a closing s. The type and a title such as Saint aren't compared, so
  Oak St and Oak Ave count. So does one street in two districts, but not N and S Oak St in one.
- A type that's also a plain word is compared both ways, so Kings Way counts with Kingsway and with
  Kings St. Ave B is compared as B.
- A title, a single letter or a number isn't spelled.
- A typed district counts even at a crossing, but not if it's only a number or a letter, or may open
  a longer name, as in Eastfield Hospital.
- NE and North East are compass points when they name a district, and North Central isn't one. The
  stop of "NE. of Elm St" doesn't make NE a typed district.
- A district's abbreviations are said in full, as in N Docks, Docks NE or Docks N.E., but all the
  single letters that end one are read as letters, as in "Zone N E".

**Crossings**
- The compass point of each street at a crossing counts, but none is added. A letter that isn't
  taken for one stands between the streets, so "Willow Dr S x High St" is no crossing.
- "High St NB at Church St" is a crossing, since that NB is said as a part of the street. One in
  front isn't, so "High St at NB Church St" is no crossing.
- A place settles nothing by itself, but still has to agree: in "Station Rd & High St at school",
  High St is only settled if School Rd has the same one district as Station Rd. Another name that's
  typed without its type may be a place too.
- Only the first two streets after "between" are no crossing, so the second may cross a third. No
  other word that means "between" counts.
- A street that a crossing has settled is still listed in several districts, so it settles no other.

**A station's shorthand**
- Spaces around a slash are ignored, so n/o is found in "n / o". An entry such as w/ isn't found in
  w/o, where it would leave a letter behind.
- A label doesn't apply before an ordinal, as in "cat 42nd St", or with a mark before its number.
- A unit that has no number is said, but is never a part of a street's name, as Apt may be.
- An entry still shows what its neighbors are. One that replaces SOB, side or Tower keeps the letter
  beside it from being a compass point, and a label that replaces BP keeps the 80 of 120/80 from
  being a house's. One that replaces "between", btwn or a crossing's sign counts as that, but a
  longer one, such as "at rear of", makes no crossing.
- A compass letter before a taught word is judged as it is before any word, so "Willow Dr S XST"
  gets both districts. After a listed street, a small w there is read as that of "w chest pain" is.
  If "S B" is taught, the S of "Ash St S B" is the entry's, even if Ash St S is listed.
- A meaning's commas are pauses. One that ends with a number word, as twenty-one does, loses the
  marks in that word, so that it's kept apart from a number after it.
- Another name wins over a word, unit or label that has just the same words. It doesn't apply if the
  words may be other names for two different streets, or have a digit, as "12 6th Ave" has for a
  taught Sixth Ave.
- A `said` such as N Willow Dr is refused. West End Ave is accepted, since a compass point that's
  written in full, on a street with no other half, is a part of its name. Willow Dr is listed if any
  half of it is.
- MLK Boulevard repeats MLK Blvd if both are streets, but Pine Plz doesn't repeat Pine Plaza. A row
  that gives Oak Plz for a listed Oak Plaza is ignored.
- N.W. and "north west" are compass points, so they can't be taught. A type that's often a plain
  word, such as Bypass or Walk, can.
