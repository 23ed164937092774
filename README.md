# speakable

Ambulance dispatchers type locations in shorthand, and a station's speech system reads them badly.
This command rewrites each message as words for the loudspeaker. It works out whether St means Saint
or Street, and whether a number is a house's, a unit's or a highway's. If a street sounds like
another in the local street list, it spells that street and adds its district.

## Running it
The command takes a street list, and reads a message from each line of standard input. It writes
each line of speech at once, so it can sit in a pipe between the dispatch feed and the speech
system. Run this from the project's folder, to build it and try it with the sample list:

    stet build
    tmp/main examples/streets.csv <<'END'
    4/12 St Johns Rd
    12 Main St Apt 4
    MVA I-95 NB exit 12
    see Dr Patel, 9 Willow Dr
    315 W 42nd St 12th fl
    Church St Johns Rd
    7 Mayne St
    END

It prints these lines, in which a comma is a pause:

    unit four, number one two, Saint Johns Road
    number one two, Main Street, spelled M A I N, in Northside, apartment four
    M V A Interstate nine five northbound, exit one two
    see Doctor Patel, number nine, Willow Drive
    number three one five, West forty second Street, floor one two
    Church S T, Johns Road
    number seven, Mayne Street, spelled M A Y N E, district unknown

Main St is spelled because the list also has Maine St. The list has both Church St and St Johns Rd,
so nothing settles the St between them, and it's read as letters. The list has no Mayne St, so the
crew is warned not to take it for Main or Maine.

The exit code is 0 when the input ends. It's 2 if the command line, the list or the shorthand file
is wrong or the input can't be read, and 3 if a message couldn't be written.

## Making a street list
The list is a UTF-8 CSV file whose first row names the columns `street` and `district`. Other
columns are ignored. Give a street a row for each district that it's in, as here:

    street,district
    Main St,Northside
    Maine St,Harborview
    High St,Eastfield
    High St,West End
    N Willow Dr,Northside

List every street, since the list is taken to be complete. It's read once, at the start. A list with
a bad row is refused whole, and so is one with no streets, which means a failed export.

A name may have numbers and marks in it, as Mile 2 Rd, Hwy 9 Frontage Rd and Gen. Lee Ave do. It may
also have these short forms, in the list and in a message:

- The types are Aly, Av, Ave, Blvd, Cir, Cl, Cres, Crt, Ct, Dr, Expy, Fwy, Gdns, Gr, Grv, Hwy, Ln,
  Pde, Pkwy, Pl, Rd, Sq, St, Tce, Ter, Terr, Tpke, Trl and Wy.
- The compass points are known, as are the titles Dr, Ft, Mt, St and Ste, and the words Crk, Ctr,
  Hosp, Hts, Jct, Jr, Mr, Mrs, Mtn, Rte, Sch, Stn and Xing.
- Bnd, Byp, Cv, Ext, Gln, Hl, Holw, Lndg, Mdw, Mnr, Plz, Rdg, Trce and Vw only count where a listed
  street has the word. They stand for Bend, Bypass, Cove, Extension, Glen, Hill, Hollow, Landing,
  Meadow, Manor, Plaza, Ridge, Trace and View.

A street may be typed with or without the marks that the list gives it. Straight after a house
number, its first word may have a full stop even if the list has none, as in `12 Capt. Cook Dr`. Any
other comma or full stop parts two names, so `in park. Hill Rd` isn't Park Hill Rd. One that only
marks an abbreviation doesn't, as in `St. Johns Rd` or `Oak Hl. Rd`.

## Streets in several districts
If a street may be in several districts, the crew hears them all, joined by "or". If one of them is
typed straight after the street, none is added. A district whose whole name is Central or a compass
point only counts as typed if a comma, a full stop or the message's end follows it, so
`12 High St, central chest pain` gets all of High St's.

A street gets just one of its districts if the street that crosses it is listed in that one and no
other. The sample list has High St in Eastfield and West End, and Orchard Ct in Eastfield:

| Typed | Spoken |
|-|-|
| `High St & Orchard Ct` | High Street, spelled H I G H, in Eastfield, and Orchard Court |
| `High St near Orchard Ct` | High Street, spelled H I G H, in Eastfield or West End, near Orchard Court |
| `High St & Church St` | High Street, spelled H I G H, in Eastfield or West End, and Church Street |

Church St is in Old Town, where the list has no High St, so it settles nothing.

A crossing is two streets with only &, /, @, x, "at" or "and" between them. A street with a crossing
on each side is only settled if both of those streets have the same one district. Two streets
straight after "between" or btwn are no crossing, so High St gets both of its districts in
`Broadway between High St and Orchard Ct`.

Where "at", @ or / joins two streets, one that's typed without its listed type settles nothing,
since it may be a place. So `12 High St at school` gets both of High St's districts, even if School
Rd is listed. `High St at School Rd`, `High St & School` and `High St at Broadway` can all settle.

## Teaching a station's own shorthand
A second file can teach the words that only your station uses:

    tmp/main examples/streets.csv --shorthand examples/shorthand.csv

The file is CSV, read as the street list is, with the columns `typed`, `said` and `kind`. It may
have no entries. This is examples/shorthand.csv:

    typed,said,kind
    XST,cross street,word
    n/o,north of,word
    ft,feet,word
    Spc,space,unit
    Cat,category,label
    Old Post Rd,Main St,street
    Quarry Rd,Willow Dr,street

| Kind | Typed | Spoken |
|-|-|-|
| word | `200ft n/o Church St` | two zero zero feet north of Church Street |
| unit | `12 Church St Spc 44` | number one two, Church Street, space four four |
| label | `Cat 2 Church St` | category two, Church Street |
| street | `12 Old Post Rd` | number one two, Main Street, spelled M A I N, in Northside |

- A `word` is never a part of a street's name, so the number before it isn't a house's.
- A `unit` is treated as Apt is.
- A `label` only applies straight before a number, which is then neither a house's nor a unit's.
  Teach BP or "exit" as a label, since as a word it would no longer claim its number.
- A `street` is another name for a listed street, which `said` gives without a compass point. It's
  found wherever it would be if it were listed, and the crew hears the listed street in its place.

The meaning of a word, unit or label is said as the file has it, and is never looked up again.

Case and extra spaces are ignored, and only whole words match, though one may touch a number. Where
entries overlap, the one that starts first wins, and then the longer. An entry goes before the
program's own shorthand, but takes no word from a listed street. Only a longer `street` entry beats
a listed name.

The whole file is refused, with the line and the reason, if:
- a column is missing, `typed` or `said` has no word or has a digit, or the kind is unknown;
- `typed` repeats an earlier row's, or is only a street type or a compass point;
- the meaning of a word, unit or label has an abbreviation with two meanings, such as St. Single
  letters, as in "E R", are fine;
- a `street` row's `said` isn't listed, or its `typed` is, unless it's only Oak Plz for Oak Plaza or
  the like.

So a street that's listed as 5th Ave has to be written Fifth Ave here.

## Limits
A station has to know of these wrong answers. Each comes with a way round it, if there is one.

### The crew may get the wrong district
- **"And" and & aren't the same in a name.** If Lewis and Clark Rd is listed, `12 Lewis & Clark Rd`
  may get Clark Rd's district, and so may the reverse. List the street both ways.
- **E St may be taken for East St.** That happens if East St is listed, and E St only by its halves.
  Type the half, as in `12 E St SE`.
- **A compass point in two parts is cut in two if a word follows it.** `12 5th St N. W. fall` gets
  5th St N's district. Type `12 5th St NW, fall`.
- **A gate or a door takes the street's compass point.** `12 Shore Dr N gate code 1234` loses
  N Shore Dr's district. Type `12 Shore Dr N, gate code 1234`.
- **A lone letter beside a street is taken for its compass point,** even in `Door S Willow Dr` or
  `Ash St w nosebleed`. Put a comma between them, and write "with" in full.
- **A compass point isn't known as `(North)`, `Nth` or `No.`** Type N or North, with no brackets.
- **A St before another name for a street may be taken for Saint.** If Tanner Ln is taught for Johns
  Rd, `Elm St Tanner Ln` may be announced as St Johns Rd. Type `Elm St, Tanner Ln`.
- **A plain word may become a street that's taught.** If Quarry Rd is another name for Willow Dr,
  `2 quarry workers` is house 2 of Willow Drive, and `Beach Rd at quarry` ends in it too. Type
  `2 workers at the quarry`, or don't teach a name that's also a plain word.
- **An unlisted street may be taken for a shorter listed one.** `Spring Hill Rd` can't be told from
  `smoke Hill Rd`, so it may get Hill Rd's district. The same goes for `12, Spring Hill Rd`,
  `12F Spring Hill Rd` and `12½ Spring Hill Rd`, but not for `12 Spring Hill Rd`. `12 Main St Ext`
  and `12 Main St Ct` are taken for Main St. Keep the list complete.
- **A short form that isn't known may hide a street,** which is then taken for a shorter one. Write
  it out, in the list and in messages. In the list, also write out Pt and Cr, which have two
  meanings.
- **A listed highway settles a crossing if it isn't recognized as a highway,** as in
  `High St & us 101`. Type `US 101`.

### The crew may get too many districts, or none
- **The w of `w/` brings in a west half.** If Ash St and Ash St W are listed,
  `12 Ash St w/ nosebleed` gets the districts of both. Type `12 Ash St, w/ nosebleed`.
- **A compass point that may be a part of other shorthand gets both halves.**
  `Willow Dr S / chest pain` looks like `Willow Dr s/sx`, so its S is read as a letter. Type
  `Willow Dr S, chest pain`.
- **Ext before a number may be a phone's.** If Ash St and Ash St Extension are listed,
  `12 Ash St ext 204` gets the districts of both. Type `Extension` to choose that street.
- **A note in a listed name hides the street.** A listed `Main St (100-199)` isn't found by
  `12 Main St`. List it as Main St, and put the note in a column of its own.
- **A stray quote in the list swallows rows.** A cell that starts with a quote runs on to the next
  one that ends with a quote, even in a column that's ignored. Close each quote in its own cell.
- **A district that's a plain word may be taken as typed.** If High St is in Upper and Lower,
  `12 High St, upper chest pain` gets neither. Type `12 High St, chest pain, upper`.
- **A word between a number and a street may be taken for a part of its name.** `2 dogs Main St` is
  house 2 of a street whose district is unknown. Type `2 dogs, Main St`.
- **An unlisted street is only spelled if something shows that it's a street.** `12 Mayne`,
  `Mayne St smoke` and `12 Main Loop` aren't. Type `12 Mayne St`, with a house number and a common
  type.
- **Some streets that sound alike are missed,** such as Lewis and Louis, or Fifteenth and Fiftieth.
  There's no way round that.

### The crew may hear words that nobody meant
- **Clinical text may be read as an address.** `AV fistula` is said as "Avenue fistula", `hx MR`
  ends in "Mister", and `12 lead shows ST elevation` gets a house and a street. Put a space between
  the letters, as in `A V fistula`, or teach the whole phrase as a word.
- **An unlisted street can lose a word to a taught entry.** If ft is taught, `12 Ft Myers Rd` is
  heard as "one two feet Myers Road". So can a listed one that's typed without its type, where
  nothing shows that it's a street. List the street and type its type, or type `Fort`.
- **A number beside an address may be taken for a unit.** `P1/12 Church St` can't be told from
  `G01/12 Church St`, and `12 Church St 80, fall` has a unit 80. Type `P1 / 12 Church St` and
  `12 Church St, 80, fall`.
- **A single letter or Ct that ends a district's name is read as letters,** as in Zone E or
  Hartford CT. Write out East or Court in the list if that's meant.

## What's proved
A proof covers every input. The numbers here are those of the rules in NOTES.md.

These two are proved of the line that's written, whatever the station has taught:

- **Digits (1, 2).** Each typed number is heard whole, once, in order, and with a word between it
  and any other number. That holds even for a crew that misses pauses, single letters and words such
  as "to". The other number may be a word, as in Seven Sisters Rd, but "hundred", "thousand", ² and
  ⅓ don't count as numbers. Each taught replacement is checked as it's made, and skipped if it has a
  digit. Three things are only tested: that no number word is added, that a district's own numbers
  stay apart, and that a taught meaning such as one-way counts as a number.
- **Not stopping (6).** Each message is handed to standard output before the next is read, and the
  filter only ends without an error when its input does. No message makes the rewriting crash or
  loop forever, memory permitting. A district with no word or number would crash it, and that a list
  with one is refused is only tested.

The rest are about what the program chooses to say, and they share these gaps:

- **Finding the streets is only tested.** That includes keeping every row of the list, where a name
  starts and ends, which listed streets it may be, and rules 13 and 14. A street that's missed may
  get no spelling, or the district of a shorter name inside its own, and a crossing may pass that
  district on. The limits above have examples.
- **The wording is only tested,** as in "spelled M A I N, in Northside". That includes how a
  district's name is said, and any abbreviation in it.
- **Dropping a listed name's marks and replacing a station's shorthand are only tested.** The proofs
  start from the message as it is after that.

Within those limits:

- **Abbreviations (3).** St, Ste, Dr, Cr, Ct, Pt, Ft, Mt, Rt, Sr and compass letters are never left
  for the speech system to guess at. One that no rule settles is read as letters, except in a
  bearing such as "S of". If a name is matched with several listed streets, the list only expands an
  abbreviation that they all agree on. That a rule picks the right meaning is only tested.
- **Spelling (4).** If a listed street is found, and a different one has a like pronunciation, it's
  spelled and given the district of every street that it may be. The districts are only left out if
  one was typed after it, and only a crossing narrows them. Seeing that a district was typed, which
  streets count as different, both districts for `Ash St ext 204`, and spelling an unlisted street
  are only tested.
- **Districts (5).** A street is only given the districts of listed streets whose name was typed
  there, so Main St never gets Maine St's. A listed street isn't matched if another type or compass
  point was found in place of its own, as Oak Ave has for Oak St. Finding the compass point, and
  what each abbreviation may stand for, are only tested.
- **Crossings (5, 11, 12).** A street's districts are narrowed to one just when it's crossed by a
  street that can't be a place, and every street that crosses it is listed in that one of them and
  no other. So a crossing never adds a district, leaves none, drops one that a cross street is
  listed in, or changes the spelling. Which words make a crossing or follow "between", which streets
  may be places, that a numbered highway settles nothing, and that the rest of the line stays the
  same are only tested.
- **Compass points (7).** A letter that's found to be a part of other shorthand is never said as a
  compass point, or matched with a listed one. The S of 80's, or a letter in a pair such as s/p, is
  always found. Finding the others, as in s/sx, "n & v", "Tower N", S4 or "S of", is only tested. So
  is the choice between a whole street and its half, where such a letter can still add the half's
  district.
- **Letters of numbers (8).** No word is said between a number and a single letter that ends it, as
  in 12B. Letters that open a number, as in SE1, are kept from the number before by a word. Which
  letters are read as letters, and the cases 7PB, 1stB, P-1, N.W.4 and G01/12, are only tested.
- **Slashes (9).** A number in front of a house number is only made a unit if it follows a #, or has
  a slash after it with no space on either side. That the rules for Apt 4 and "12 Oak St 4" make no
  unit from a slash is only tested, and so is reading a slash as a space.
- **A station's shorthand (10).** A word, unit or label is only accepted if its meaning has no
  digit, and none of the abbreviations above but a single letter. The rules for streets look it up
  by its kind, which is never a compass point, a street type or a title. That it's never taken for a
  street's name or a district is only tested, and so are the other refusals.
- **An empty list.** A street list is only accepted if it has a street. The exit code and the
  message are only tested.

## What's only tested
These are only tested, as well as the gaps that are named above:

- The choice between a house, a unit and a highway follows rules of thumb for English addresses.
- The pronunciations are rough, and miss names that aren't said as they're spelled.
- The street list is read correctly, and the program keeps up with one of 50,000 streets and with
  5,000 taught entries.

Many of the tests draw their inputs. src/districts.tests and src/crossings.tests compare drawn towns
with plain models, and src/listener.tests listens to drawn messages as a crew would. Others try
every combination, such as each compass point against each mark, or each short form against its
word. `stet prove` checks the proofs, and `stet test --scripts` runs the tests.

## The code
Start with src/announce.stet, which runs the rules in order. Each rule sets cues on a `Message`
(src/message.stet), and src/speech.stet turns those into the line that's written.

| To change | Look in src/ at |
|-|-|
| The words that the program knows | vocabulary.stet, short_forms.stet |
| The street list, and which streets sound alike | street_file.stet, street.stet, directory.stet, sounds.stet |
| A station's shorthand | glossary_file.stet, glossary.stet, taught.stet, typed_names.stet |
| Which listed streets a name may be | matches.stet, and its special cases in bare_names.stet, numbered_names.stet, extensions.stet, shared_titles.stet and name_marks.stet |
| How a street is said | listed_streets.stet, or street_context.stet and highways.stet if it's unlisted |
| A street's compass point | compass/, starting with points.stet |
| Houses, units, marks and other words | houses.stet, units.stet, marks.stet, letter_pairs.stet, words.stet |
| The spelling and districts after a street | asides.stet, crossings.stet, typed_districts.stet, district_names.stet |

src/crew.stet says what the proofs take a crew to hear, and src/sample.tests has the tests' helpers.
NOTES.md has the rules that must always hold, and the smaller ones that this page leaves out.
