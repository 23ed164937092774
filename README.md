# speakable

Rewrites terse ambulance location messages as words for a station loudspeaker. It reads a message
from each line of standard input, and writes its line of speech at once. A comma is a pause.

    stet build
    echo '4/12 St Johns Rd' | tmp/main examples/streets.csv

With that street list:

| Typed | Spoken |
|-|-|
| `4/12 St Johns Rd` | unit four, number one two, Saint Johns Road |
| `12 Main St Apt 4` | number one two, Main Street, spelled M A I N, in Northside, apartment four |
| `MVA I-95 NB exit 12` | M V A Interstate nine five northbound, exit one two |
| `see Dr Patel, 9 Willow Dr` | see Doctor Patel, number nine, Willow Drive |
| `315 W 42nd St 12th fl` | number three one five, West forty second Street, floor one two |
| `Church St Johns Rd` | Church S T, Johns Road |
| `7 Mayne St` | number seven, Mayne Street, spelled M A Y N E, district unknown |

The list has both Church St and St Johns Rd, so nothing settles that St. It has no Mayne St, but
the crew would hear Main or Maine.

## Typing a street
Straight after a number, blk, block, yom, yof, pts and veh are no part of a street's name, unless a
listed name has them. Any other word between a number and a street may be taken for part of its
name, so `2 dogs Main St` is heard as house 2 of a street whose district is unknown. A comma before
the street prevents this: `2 dogs, Main St`.

A listed street may have any word before a number in its name, as Mile 2 Rd and Hwy 9 Frontage Rd
do. One that's no more than a numbered highway gets no district.

A street may be typed with or without the marks that the list gives it, as in `Gen. Lee Ave`.
Straight after a house number, its first word may have a full stop even if the list has none:
`12 Capt. Cook Dr`. Any other comma or full stop parts two names, so `in park. Hill Rd` isn't Park
Hill Rd. One that only marks an abbreviation doesn't, as in `St. Johns Rd` or `Oak Hl. Rd`.

A compass point that may be a part of other shorthand is read as a letter, and the crew gets the
districts of both halves. That includes `Willow Dr S / chest pain`, which looks like
`Willow Dr s/sx`. A comma prevents this too: `Willow Dr S, chest pain`.

There are other limits that you can avoid:
- Type spaces around a slash that divides a message: `P1 / 12 Church St`. `P1/12` can't be told from
  `G01/12`, so it's read as a unit and a house.
- Type `w/` for "with". The w of `Ash St w nosebleed` may be taken for West.
- A lone N, S, E or W beside a street is taken for its compass point, even in `Door S Willow Dr`.
  Put a comma between them.
- Type a street's type, or an unlisted one may not be spelled. `12 Mayne St` is, but not `12 Mayne`.
- `12 Main St Ext` and `12, Spring Hill Rd` are taken for Main St and Hill Rd if only those are
  listed.

## Typing a district
If one of a street's districts is typed straight after it, none is added. A district whose whole
name is Central or a compass point only counts if a comma, a full stop or the message's end follows
it, so `12 High St, central chest pain` gets all of High St's.

**Any other district that's also a plain word may be taken as typed.** If High St is in Upper and
Lower, `12 High St, upper chest pain` gets neither. Type `chest pain, upper`.

## Crossings
A street that's in several districts gets just one if the street that crosses it is listed in that
one and no other. The sample list has High St in Eastfield and West End:

| Typed | Spoken |
|-|-|
| `High St & Orchard Ct` | High Street, spelled H I G H, in Eastfield, and Orchard Court |
| `High St near Orchard Ct` | High Street, spelled H I G H, in Eastfield or West End, near Orchard Court |
| `High St & Church St` | High Street, spelled H I G H, in Eastfield or West End, and Church Street |

Church St is in Old Town, where the list has no High St, so it settles nothing.

A crossing is two streets with only &, /, @, x, "at" or "and" between them. A street with a crossing
on each side is only settled if both of those streets have the same one district.

Where "at", @ or / joins two streets, one that's typed without its listed type settles nothing,
since it may be a place. So `12 High St at school` gets both of High St's districts, even if School
Rd is listed. `High St at School Rd`, `High St & School` and `High St at Broadway` all settle.

Two streets straight after "between" or btwn are no crossing, so in `Broadway between High St and
Orchard Ct`, High St gets both of its districts.

## The street list
It's a UTF-8 CSV file whose first row names the columns `street` and `district`. Other columns are
ignored. Give a street a row for each district that it's in. Names may be abbreviated, but write
out Pt and Cr, which have two meanings. The list is read once, at the start. One with no streets
is refused, since it means a failed export.

These short forms are known in a street's name, in the list and in a message. **Write out any
other,** in both, or the street may be taken for a shorter one and get its district.

- Types: Aly, Av, Ave, Blvd, Cir, Cl, Cres, Crt, Ct, Dr, Expy, Fwy, Gdns, Gr, Grv, Hwy, Ln, Pde,
  Pkwy, Pl, Rd, Sq, St, Tce, Ter, Terr, Tpke, Trl and Wy.
- Compass points, the titles Dr, Ft, Mt, St and Ste, and Crk, Ctr, Hosp, Hts, Jct, Jr, Mr, Mrs, Mtn,
  Rte, Sch, Stn and Xing.
- Only where a listed street has the word: Bnd, Byp, Cv, Ext, Gln, Hl, Holw, Lndg, Mdw, Mnr, Plz,
  Rdg, Trce and Vw, for Bend, Bypass, Cove, Extension, Glen, Hill, Hollow, Landing, Meadow, Manor,
  Plaza, Ridge, Trace and View.

Before a number, Ext may be a phone's. If Ash St and Ash St Extension are both listed,
`12 Ash St ext 204` gets the districts of both. Type `Extension` to choose that street.

A single letter or Ct that ends a district's name is read as letters, as in Zone E or Hartford CT,
so write out East or Court if that's meant. N Docks is "North Docks".

The list is taken to be complete. With no house number, `Spring Hill Rd` can't be told from
`smoke Hill Rd`, so if only Hill Rd is listed, both are taken for it and may get its district.
`12 Spring Hill Rd` isn't taken for Hill Rd.

## A station's own shorthand
    tmp/main examples/streets.csv --shorthand examples/shorthand.csv

The file is CSV, read as the street list is, with the columns `typed`, `said` and `kind`. It may
have no entries. This is examples/shorthand.csv:

    typed,said,kind
    XST,cross street,word
    n/o,north of,word
    ft,feet,word
    Spc,space,unit
    Cat,category,label
    Old Post Rd,Main St,street
    Quarry Rd,Willow Dr,street

| Kind | Typed | Spoken |
|-|-|-|
| word | `200ft n/o Church St` | two zero zero feet north of Church Street |
| unit | `12 Church St Spc 44` | number one two, Church Street, space four four |
| label | `Cat 2 Church St` | category two, Church Street |
| street | `12 Old Post Rd` | number one two, Main Street, spelled M A I N, in Northside |

- A `word` is never a part of a street's name, so the number before it isn't a house's.
- A `unit` is treated as Apt is.
- A `label` only applies straight before a number, which is then neither a house's nor a unit's.
  Teach BP or "exit" as a label, since as a word it would no longer claim its number.
- A `street` is another name for a listed street, which `said` gives without a compass point. It's
  found wherever it would be if it were listed, and the crew hears the listed street in its place.

The meaning of a word, unit or label is said as the file has it, and is never looked up again.

Case and extra spaces are ignored, and only whole words match, though one may touch a number. Where
entries overlap, the one that starts first wins, and then the longer. An entry goes before the
program's own shorthand, but takes no word from a listed street. Only a longer `street` entry beats
a listed name.

**An unlisted street can lose a word to an entry.** With the file above, `12 Ft Myers Rd` is heard
as "one two feet Myers Road" unless Ft Myers Rd is listed. So can a listed one that's typed without
its type, where nothing shows that it's a street.

The whole file is refused, with the line and the reason, if:
- a column is missing, `typed` or `said` has no word or has a digit, or the kind is unknown;
- `typed` repeats an earlier row's, or is only a street type or a compass point;
- the meaning of a word, unit or label has an abbreviation with two meanings, such as St. Single
  letters, as in "E R", are fine;
- a `street` row's `said` isn't listed, or its `typed` is, unless it's only Oak Plz for Oak Plaza or
  the like.

So a street that's listed as 5th Ave has to be written Fifth Ave here.

## Exit codes
The exit code is 0 when the input ends, 2 if the command line, the list or the shorthand file is
wrong or the input can't be read, and 3 if a message couldn't be written.

## What's proved
The numbers are those of the rules in NOTES.md.

These two are proved of the line that's written, whatever the station has taught:

- **Digits (1, 2).** Each typed number is heard whole, once, in order, and with a word between it
  and any other number. That holds even for a crew that misses pauses, single letters and words such
  as "to". The other number may be a word, as in Seven Sisters Rd, but "hundred", "thousand", ² and
  ⅓ don't count as numbers. Each taught replacement is checked as it's made, and skipped if it has a
  digit. Three things are only tested: that no number word is added, that a district's own numbers
  stay apart, and that a taught meaning such as one-way counts as a number.
- **Not stopping (6).** Each message is handed to standard output before the next is read, and the
  filter only ends without an error when its input does. No message makes the rewriting crash or
  loop forever, memory permitting. A district with no word or number would crash it, and that a list
  with one is refused is only tested.

The rest are about what the program chooses to say, and they share these gaps:

- **Finding the streets is only tested.** That includes keeping every row of the list, where a name
  starts and ends, which listed streets it may be, and rules 13 and 14. A street that's missed may
  get no spelling, or the district of a shorter name inside its own, and a crossing may pass that
  district on. REVIEWS.md has examples.
- **The wording is only tested,** as in "spelled M A I N, in Northside". That includes how a
  district's name is said, and any abbreviation in it.
- **Dropping a listed name's marks and replacing a station's shorthand are only tested.** The proofs
  start from the message as it is after that.

Within those limits:

- **Abbreviations (3).** St, Ste, Dr, Cr, Ct, Pt, Ft, Mt, Rt, Sr and compass letters are never left
  for the speech system to guess at. One that no rule settles is read as letters, except in a
  bearing such as "S of". If a name is matched with several listed streets, the list only expands an
  abbreviation that they all agree on. That a rule picks the right meaning is only tested.
- **Spelling (4).** If a listed street is found, and a different one has a like pronunciation, it's
  spelled and given the district of every street that it may be. The districts are only left out if
  one was typed after it, and only a crossing narrows them. Seeing that a district was typed, which
  streets count as different, both districts for `Ash St ext 204`, and spelling an unlisted street
  are only tested.
- **Districts (5).** A street is only given the districts of listed streets whose name was typed
  there, so Main St never gets Maine St's. A listed street isn't matched if another type or compass
  point was found in place of its own, as Oak Ave has for Oak St. Finding the compass point, and
  what each abbreviation may stand for, are only tested.
- **Crossings (5, 11, 12).** A street's districts are narrowed to one just when it's crossed by a
  street that can't be a place, and every street that crosses it is listed in that one of them and
  no other. So a crossing never adds a district, leaves none, drops one that a cross street is
  listed in, or changes the spelling. Which words make a crossing or follow "between", which streets
  may be places, that a numbered highway settles nothing, and that the rest of the line stays the
  same are only tested.
- **Compass points (7).** A letter that's found to be a part of other shorthand is never said as a
  compass point, or matched with a listed one. The S of 80's, or a letter in a pair such as s/p, is
  always found. Finding the others, as in s/sx, "n & v", "Tower N", S4 or "S of", is only tested. So
  is the choice between a whole street and its half, where such a letter can still add the half's
  district.
- **Letters of numbers (8).** No word is said between a number and a single letter that ends it, as
  in 12B. Letters that open a number, as in SE1, are kept from the number before by a word. Which
  letters are read as letters, and the cases 7PB, 1stB, P-1, N.W.4 and G01/12, are only tested.
- **Slashes (9).** A number in front of a house number is only made a unit if it follows a #, or has
  a slash after it with no space on either side. That the rules for Apt 4 and "12 Oak St 4" make no
  unit from a slash is only tested, and so is reading a slash as a space.
- **A station's shorthand (10).** A word, unit or label is only accepted if its meaning has no
  digit, and none of the abbreviations above but a single letter. The rules for streets look it up
  by its kind, which is never a compass point, a street type or a title. That it's never taken for a
  street's name or a district is only tested, and so are the other refusals.
- **An empty list.** A street list is only accepted if it has a street. The exit code and the
  message are only tested.

## What's only tested
Besides the above:
- Choosing between house, unit and highway. These are rules of thumb for English addresses.
- The pronunciations. They're rough, and miss names that aren't said as they're spelled.
- Reading the street list, and keeping up with one of 50,000 streets and 5,000 taught entries.

src/districts.tests draws street lists, and compares the whole line for each street and half with a
plain model. src/compass/tied_letters.tests tries each compass point against each mark, on both sides of a
street. src/own_districts.tests types each street of a town whose names can be read into each other.
src/houses.tests draws the parts of a message before a slash, and src/compass/between_streets.tests tries
each compass point between two streets. src/taught.tests compares a taught unit with Apt and a label
with "priority", and src/other_names.tests compares another name with the same name listed.
src/crossings.tests draws chains of streets, and compares their districts with a plain model.
src/short_forms.tests compares each short form with its word, src/name_marks.tests a name with and
without drawn marks, and src/numbered_names.tests draws names that have to be found after a house.

## The code
src/announce.stet runs the rules in order, and is the place to start. The words that they know are
in src/vocabulary.stet. Before they run, src/name_marks.stet drops the marks of listed names, and
src/taught.stet replaces a station's own shorthand. src/crew.stet says what the proofs take a crew
to hear. NOTES.md has the rules.
