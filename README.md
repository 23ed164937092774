# speakable

Rewrites terse ambulance location messages as words for a station loudspeaker. It reads a message
from each line of standard input, and writes its line of speech at once. A comma is a pause.

    stet build
    echo '4/12 St Johns Rd' | tmp/main examples/streets.csv

With that street list:

| Typed | Spoken |
|-|-|
| `4/12 St Johns Rd` | unit four, number one two, Saint Johns Road |
| `12 Main St Apt 4` | number one two, Main Street, spelled M A I N, in Northside, apartment four |
| `MVA I-95 NB exit 12` | M V A Interstate nine five northbound, exit one two |
| `see Dr Patel, 9 Willow Dr` | see Doctor Patel, number nine, Willow Drive |
| `315 W 42nd St 12th fl` | number three one five, West forty second Street, floor one two |
| `Church St Johns Rd` | Church S T, Johns Road |
| `7 Mayne St` | number seven, Mayne Street, spelled M A Y N E, district unknown |

The list has both Church St and St Johns Rd, so nothing settles that St. It has no Mayne St, but
the crew would hear Main or Maine.

## Typing a street
Straight after a number, blk, block, yom, yof, pts and veh are no part of a street's name, unless a
listed name has them. Any other word between a number and a street may be taken for part of its
name, so `2 dogs Main St` is heard as house 2 of a street whose district is unknown. A comma before
the street prevents this: `2 dogs, Main St`.

## The street list
It's a UTF-8 CSV file whose first row names the columns `street` and `district`. Other columns are
ignored. Give a street a row for each district that it's in. Names may be abbreviated, but write
out Pt and Cr, which have two meanings. The list is read once, at the start.

The list is taken to be complete. With no house number, `Spring Hill Rd` can't be told from
`smoke Hill Rd`, so if only Hill Rd is listed, both are taken for it and may get its district.
`12 Spring Hill Rd` isn't taken for Hill Rd.

The exit code is 0 when the input ends, 2 if the command line or the list is wrong or the input
can't be read, and 3 if a message couldn't be written.

## What's proved
- The numbers in the speech are the numbers that were typed: every digit, once and in order, with
  no number split or joined to another.
- There's a word between any two of those numbers, so a house's never runs into a unit's.
- The next message isn't read until this one has been handed to standard output.

The first two are about the speech as a list of parts. Turning the parts into English is only
tested, and so is judging which words are clear enough to stand between numbers, as "unit" is and
"to" isn't.

## What's only tested
- Choosing between Saint and Street, or house, unit and highway, and reading what's left letter by
  letter. These are rules of thumb for English addresses.
- Matching a message with the list, finding the streets that sound alike, and giving their
  districts. The pronunciations are rough, and miss names that aren't said as they're spelled.
- That shorthand such as s/p, S4 or "S of" doesn't choose one half of a street, and that a letter is
  heard with the number that it was typed against.
- That no message stops the filter, and that it keeps up with a list of 50,000 streets.

## The code
src/announce.stet runs the rules in order, and is the place to start. The words that they know are
in src/shorthand.stet. NOTES.md has the open questions, and the smaller rules.
