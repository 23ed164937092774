# Reviews

## 2027-01-07, of commit 9749d36
I read the code, and ran the built program on about 350 hand-written messages: crossings, halves,
units, highways and taught entries. I also listed about 90 street names and 40 district names as
real lists write them, and typed each street as it was listed. Those found the bugs below.

Nothing was wrong with 200,000 random lines of words, marks and control characters, with and without
shorthand. Nor with lists that were cut short or badly formed, a full output, or test/large.sh.

### Bugs, worst first
Each list is given as its rows, after `street,district`. Rules are those of NOTES.md.

**1. A street that's typed just as it's listed is missed if it has a mark such as a full stop, and
can get another street's district.**

    Gen. Lee Ave,Fort Hill
    Lee Ave,Docks
    Leigh Ave,Old Town
    High St,Docks
    High St,Fort Hill
    "Martin Luther King, Jr. Blvd",Docks
    "Martin Luther King, Jr. Blvd",Old Town

| Typed | Spoken | Right |
|-|-|-|
| `12 Gen. Lee Ave` | one two Gen, Lee Avenue, spelled L E E, in Docks | House 12, and not Docks, which the list doesn't have for it (rule 5) |
| `Gen. Lee Ave & High St` | Gen, Lee Avenue, spelled L E E, in Docks, and High Street, spelled H I G H, in Docks | High St in Fort Hill, as `Gen Lee Ave & High St` gets |
| `12 Martin Luther King, Jr. Blvd` | one two Martin Luther King, Junior Boulevard | House 12, spelled, in Docks or Old Town (rule 4) |

README.md says that listed names may be abbreviated. `So. Main St`, `Wm. Penn Hwy`, `Capt. Cook Dr`,
`Wilkes - Barre Blvd` and `Hill 'n Dale Dr` are missed too.

**2. A street with "and" in its name is taken for a crossing if it's typed with &, or the other way
round, and gets another street's district.**

    Lewis and Clark Rd,Northside
    Clark Rd,Docks
    Clarke Rd,Old Town

`12 Lewis & Clark Rd` is spoken as "one two Lewis and Clark Road, spelled C L A R K, in Docks". The
crew hears the whole name of a street that's only in Northside, and is sent to Docks (rule 5). It
should be "number one two, Lewis and Clark Road", as `12 Lewis and Clark Rd` is.

**3. A listed street is missed if its name has a number after a word such as Mile, Station or Hwy.**

    Mile 2 Rd,Docks
    Mile 2 Rd,Old Town
    Hwy 9 Frontage Rd,Northside
    Frontage Rd,Docks
    Frontage Ct,Old Town

| Typed | Spoken | Right |
|-|-|-|
| `12 Mile 2 Rd` | one two Mile two, Road | House 12 of Mile two Road, in Docks or Old Town (rule 4) |
| `12 Hwy 9 Frontage Rd` | number one two, Highway nine, Frontage Road, spelled F R O N T A G E, in Docks | Not Docks, which the list doesn't have for it (rule 5) |

`Station 22 St`, `Gate 2 Rd` and `Lot 5 Rd` are missed too.

**4. A lettered district is announced as a compass point.** With `Main St,Zone E` and `Maine St,Zone
D`, `12 Main St` ends "in Zone East", though `12 Maine St` ends "in Zone D". It should be "in Zone
E". The list has no Zone East (rule 5), and the E was guessed at (rule 3). In a message, `Zone E` is
read as a letter. The districts `Ward S` and `Hartford CT` become "Ward South" and "Hartford Court".

**5. E St is guessed to be East St when both are listed, if E St is listed by its halves.**

    E St SE,Alpha
    E St NW,Bravo
    East St,Charlie
    High St,Alpha
    High St,Charlie

`12 E St` is spoken as "number one two, East Street", with no district. A street may be typed
without its compass point, so nothing settles that E. It should be "E Street" (rule 3), with the
districts that it may be in (rule 4). `High St & E St` puts High St "in Charlie" alone, and should
keep Alpha.

**6. The w of "w/" brings in the west half's district.** With `Ash St,Docks` and `Ash St W,Old
Town`, `12 Ash St w/ nosebleed` is spoken with "in Docks or Old Town, with nosebleed". It should be
"in Docks", as it is for `12 Ash St` and `12 Ash St w/o pain`. NOTES.md says that "w/" is never
West, rule 7 forbids it, and README.md tells dispatchers to type it for that reason. It also keeps
`High St & Ash St w/ nosebleed` from settling High St.

### For the owner to decide
These follow the ticket, README.md or NOTES.md, but could mislead a crew. I ran each one.

A wrong street, or one district that may be wrong:
- **A plain word is replaced by a street.** With the files in examples/,
  `2 quarry workers trapped, Beach Rd` starts "number two, Willow Drive, workers trapped", and
  `fall, Beach Rd at quarry` ends "at Willow Drive". Quarry Rd is another name for Willow Dr there.
- **Streets that don't cross are taken to.** In `Broadway between High St and Orchard Ct`, High St
  gets Orchard Ct's district alone. In `12 High St at school`, it gets School Rd's.
- **An unlisted street gets a listed one's district,** in `Spring Hill Rd`, `12F Spring Hill Rd` and
  `12 Main St Ext`. In `Spring Hill Rd & High St`, that settles High St too.
- **A stray letter chooses a half,** in `Door S Willow Dr`, `2 mi S Willow Dr` and
  `12 Ash St w nosebleed`.
- `High St & us 101` is settled by the highway, if US 101 is listed.

A house, a unit or a word that nobody meant:
- `fell 10 ft Main St` is "number one zero, Fort Main Street", with its district unknown.
- `P1/12 Main St` has "unit P one", and `12 Main St 80, fall` has "unit eight zero".
- `use back dr` ends in "Drive", and `pt weighs 20 st` in "Street".
- With examples/shorthand.csv, `12 Ft Myers Rd` is "one two feet Myers Road".

No warning of a street that sounds alike:
- Fifteenth St and Fiftieth St, typed in words, get no district. Nor do Lewis and Louis, Paul and
  Pall, Johnson and Johnston, or Marshall and Martial.
- `12 Mayne` isn't spelled, and a listed `5½ St` is never found.
