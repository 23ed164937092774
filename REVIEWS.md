# Reviews

Bugs 1, 3, 4, 7 and 9 have since been fixed, as have `at school`, `between` and `5½ St`. Bugs 2, 5,
6, 8, 10 and 11 are open.

## 2027-01-07, of commit 9749d36
I read the code, and ran the built program on about 350 hand-written messages: crossings, halves,
units, highways and taught entries. I also listed about 90 street names and 40 district names as
real lists write them, and typed each street as it was listed. Those found the bugs below.

Nothing was wrong with 200,000 random lines of words, marks and control characters, with and without
shorthand. Nor with lists that were cut short or badly formed, a full output, or test/large.sh.

### Bugs, worst first
Each list is given as its rows, after `street,district`. Rules are those of NOTES.md.

**1. A street that's typed just as it's listed is missed if it has a mark such as a full stop, and
can get another street's district.**

    Gen. Lee Ave,Fort Hill
    Lee Ave,Docks
    Leigh Ave,Old Town
    High St,Docks
    High St,Fort Hill
    "Martin Luther King, Jr. Blvd",Docks
    "Martin Luther King, Jr. Blvd",Old Town

| Typed | Spoken | Right |
|-|-|-|
| `12 Gen. Lee Ave` | one two Gen, Lee Avenue, spelled L E E, in Docks | House 12, and not Docks, which the list doesn't have for it (rule 5) |
| `Gen. Lee Ave & High St` | Gen, Lee Avenue, spelled L E E, in Docks, and High Street, spelled H I G H, in Docks | High St in Fort Hill, as `Gen Lee Ave & High St` gets |
| `12 Martin Luther King, Jr. Blvd` | one two Martin Luther King, Junior Boulevard | House 12, spelled, in Docks or Old Town (rule 4) |

README.md says that listed names may be abbreviated. `So. Main St`, `Wm. Penn Hwy`, `Capt. Cook Dr`,
`Wilkes - Barre Blvd` and `Hill 'n Dale Dr` are missed too.

**2. A street with "and" in its name is taken for a crossing if it's typed with &, or the other way
round, and gets another street's district.**

    Lewis and Clark Rd,Northside
    Clark Rd,Docks
    Clarke Rd,Old Town

`12 Lewis & Clark Rd` is spoken as "one two Lewis and Clark Road, spelled C L A R K, in Docks". The
crew hears the whole name of a street that's only in Northside, and is sent to Docks (rule 5). It
should be "number one two, Lewis and Clark Road", as `12 Lewis and Clark Rd` is.

**3. A listed street is missed if its name has a number after a word such as Mile, Station or Hwy.**

    Mile 2 Rd,Docks
    Mile 2 Rd,Old Town
    Hwy 9 Frontage Rd,Northside
    Frontage Rd,Docks
    Frontage Ct,Old Town

| Typed | Spoken | Right |
|-|-|-|
| `12 Mile 2 Rd` | one two Mile two, Road | House 12 of Mile two Road, in Docks or Old Town (rule 4) |
| `12 Hwy 9 Frontage Rd` | number one two, Highway nine, Frontage Road, spelled F R O N T A G E, in Docks | Not Docks, which the list doesn't have for it (rule 5) |

`Station 22 St`, `Gate 2 Rd` and `Lot 5 Rd` are missed too.

**4. A lettered district is announced as a compass point.** With `Main St,Zone E` and `Maine St,Zone
D`, `12 Main St` ends "in Zone East", though `12 Maine St` ends "in Zone D". It should be "in Zone
E". The list has no Zone East (rule 5), and the E was guessed at (rule 3). In a message, `Zone E` is
read as a letter. The districts `Ward S` and `Hartford CT` become "Ward South" and "Hartford Court".

**5. E St is guessed to be East St when both are listed, if E St is listed by its halves.**

    E St SE,Alpha
    E St NW,Bravo
    East St,Charlie
    High St,Alpha
    High St,Charlie

`12 E St` is spoken as "number one two, East Street", with no district. A street may be typed
without its compass point, so nothing settles that E. It should be "E Street" (rule 3), with the
districts that it may be in (rule 4). `High St & E St` puts High St "in Charlie" alone, and should
keep Alpha.

**6. The w of "w/" brings in the west half's district.** With `Ash St,Docks` and `Ash St W,Old
Town`, `12 Ash St w/ nosebleed` is spoken with "in Docks or Old Town, with nosebleed". It should be
"in Docks", as it is for `12 Ash St` and `12 Ash St w/o pain`. NOTES.md says that "w/" is never
West, rule 7 forbids it, and README.md tells dispatchers to type it for that reason. It also keeps
`High St & Ash St w/ nosebleed` from settling High St.

### For the owner to decide
These follow the ticket, README.md or NOTES.md, but could mislead a crew. I ran each one.

A wrong street, or one district that may be wrong:
- **A plain word is replaced by a street.** With the files in examples/,
  `2 quarry workers trapped, Beach Rd` starts "number two, Willow Drive, workers trapped", and
  `fall, Beach Rd at quarry` ends "at Willow Drive". Quarry Rd is another name for Willow Dr there.
- **Streets that don't cross are taken to.** In `Broadway between High St and Orchard Ct`, High St
  gets Orchard Ct's district alone. In `12 High St at school`, it gets School Rd's.
- **An unlisted street gets a listed one's district,** in `Spring Hill Rd`, `12F Spring Hill Rd` and
  `12 Main St Ext`. In `Spring Hill Rd & High St`, that settles High St too.
- **A stray letter chooses a half,** in `Door S Willow Dr`, `2 mi S Willow Dr` and
  `12 Ash St w nosebleed`.
- `High St & us 101` is settled by the highway, if US 101 is listed.

A house, a unit or a word that nobody meant:
- `fell 10 ft Main St` is "number one zero, Fort Main Street", with its district unknown.
- `P1/12 Main St` has "unit P one", and `12 Main St 80, fall` has "unit eight zero".
- `use back dr` ends in "Drive", and `pt weighs 20 st` in "Street".
- With examples/shorthand.csv, `12 Ft Myers Rd` is "one two feet Myers Road".

No warning of a street that sounds alike:
- Fifteenth St and Fiftieth St, typed in words, get no district. Nor do Lewis and Louis, Paul and
  Pall, Johnson and Johnston, or Marshall and Martial.
- `12 Mayne` isn't spelled, and a listed `5½ St` is never found.

## 2027-01-07, a second look, of commit 4cf1815
The code is the same as above, so those six bugs are still open, and aren't repeated. I read it
again, and ran the built program on about 500 hand-written messages: clinical text beside an
address, districts named by plain words, types that the list and the message write differently,
lettered streets with quadrants, and other names among other streets. Those found the bugs below.

I also drew 150 towns with names such as Court, Fall and Mile, and typed each street in 21 settings,
in capitals and small letters, abbreviated and in full (437,000 lines). Each got just its own
districts, unless the words also spelled another listed street. Nothing was slow with one street in
3,000 districts, or with lines of 20,000 repeats. Files read from pipes work. Swapped files, a
repeated column and a list with only carriage returns are refused with the reason.

### Bugs, worst first

**7. A listed street gets another street's district if its last word is abbreviated in only one of
the list and the message, as with Ext or Plz.**

    Oak St,Docks
    Oak Plaza,Old Town
    Ash St,Docks
    Ash St Extension,Old Town
    Ashe St,Hilltop
    High St,Docks
    High St,Old Town

| Typed | Spoken | Right |
|-|-|-|
| `12 Oak Plz` | number one two, Oak, spelled O A K, in Docks, P L Z | In Old Town, as for `12 Oak Plaza` |
| `12 Ash St Ext` | number one two, Ash Street, spelled A S H, in Docks, Ext | Not Docks |
| `High St & Ash St Ext` | High Street, spelled H I G H, in Docks, and Ash Street, spelled A S H, in Docks, Ext | High St in Old Town, as for `High St & Ash St Extension` |

Both streets are only listed in Old Town, and the crew is sent to Docks with no warning (rule 5).
NOTES.md only takes `Ash St Ext` for Ash St if nothing else is listed. It goes the other way too:
with `Ash St Ext` listed, `12 Ash St Extension` gets Docks. `12 Oak Cv` and `12 Oak Trce` get Oak
St's district where Oak Cove and Oak Trace are listed.

**8. A compass point typed as "N. W." or "N W" is cut in two if a word follows it, and the wrong
half is announced.**

    5th St NW,Alpha
    5th St N,Charlie
    High St,Alpha
    High St,Charlie

`12 5th St N. W. fall` is spoken as "number one two, on fifth Street North, in Charlie, W fall", and
`High St & 5th St N. W. fall` puts both streets in Charlie. NOTES.md says that "N W" means NW, and
`12 5th St N. W.` does get Alpha. So the crew should hear Alpha, or at worst both districts, as they
do for `12 5th St N.W. fall`. If only 5th St NW and 5th St SE are listed, they hear "fifth Street
North, district unknown".

**9. A street gets no district if the next word of the message happens to be a district's name.**

    High St,Central
    High St,North
    High St,West
    Church St,West

| Typed | Spoken |
|-|-|
| `12 High St, central chest pain` | number one two, High Street, spelled H I G H, central chest pain |
| `High St north of Church St` | High Street, spelled H I G H, North of Church Street |

No district was typed, so each should have "in Central or North or West" (rule 4), as
`12 High St, chest pain` and `High St N of Church St` do. Instead the crew hears Central or North
just where the district belongs, whichever district the call is in.

**10. Clinical shorthand is expanded into a street, and may get a house number and a spelling.**
With examples/streets.csv, each of these follows `12 Church St, `:

| Typed | Spoken | Right |
|-|-|-|
| `bleeding from AV fistula` | bleeding from Avenue fistula | A V |
| `high AV block` | high Avenue, spelled H I G H, district unknown, block | A V, and no street |
| `12 lead shows ST elevation` | number one two, lead shows Street, elevation | S T, and no house |
| `gave 2 doses epi SQ` | gave, number two, doses epi Square | S Q, and no house |
| `hx MR` | H X Mister | M R |

NOTES.md says that clinical shorthand is never expanded, and that "ST elevation" is read with
letters. The AV of the first row has no name before it, so nothing makes it a street's type (rule
3). A station can't teach AV either, since it's refused as a street type.

**11. Another name for a street is announced as a third street if a St comes before it.**

    Johns Rd,Docks
    St Johns Rd,Old Town
    Church St,Eastfield

With the entry `Tanner Ln,Johns Rd,street`, `Elm St Tanner Ln` is spoken as "Elm Saint Johns Road,
spelled J O H N S, in Old Town". `Church St Tanner Ln` is "Church S T, Johns Road, spelled J O H N
S, in Old Town or Docks". Nobody typed St Johns Rd, and Johns Rd isn't in Old Town (rule 5). Each
should have "Street", and then Johns Road in Docks. With Tanner Ln listed instead, that St is
Street, and README.md says that another name is found as it would be if it were listed.

### For the owner to decide
I ran each of these too.

One district that may be wrong, with `Shore Dr,Docks` and `N Shore Dr,Old Town`:
- **A gate or a door takes the street's compass point.** `12 Shore Dr N gate code 1234` gets Docks
  alone, even with North in full. `12 Shore Dr N fall` gets both.
- So do `12 Shore Dr (North)`, `12 Shore Dr Nth`, `Nth Shore Dr` and `12 No. Shore Dr`.

A street that nobody typed:
- **Another name replaces the start of an unlisted one.** If Mount Rd is another name for Hill Rd,
  `12 Mount Pleasant` is "Hill Road, spelled H I L L, in Docks, Pleasant".
- If only Canal St W is another name for Church St, `12 Canal St East fall` is "Church Street, East
  fall".
- `21St Johns Rd` is "twenty first Johns Road", though `12St Johns Rd` is house 12 of St Johns Rd.

A row of the list that's accepted, but lost:
- `Main St (north of river)` and `Main St (100-199)` are never matched with `12 Main St`, so their
  districts aren't said.
- In an ignored column, a note that opens a quote swallows each row up to one that ends with a
  quote, as `6 ft"` does.

Words that nobody meant:
- `found on floor 12 Church St` has "floor one two", and no house number.
- `80 year old Main St` is house 80, with its district unknown.
- `pt w shoulder pain` has "West shoulder", `cut rt 2 fingers` "Route two", `SR 80` "State Route
  eight zero", and `L ft swollen` "Fort swollen".
