# Notes

## Open questions
- **Does "every digit is spoken" rule out "thirteen" and "thirty"?** We assume so. Each digit gets
  a word of its own, so 13 is "one three", and 13th Street is "one three Street".
- **Is 4/12 High St unit 4 of house 12?** We assume so, though some towns put the house first.
  4-12 High St could also be a range, so it's read with "dash", and neither number is named.
- **What does the street list look like?** We assume CSV, with the columns `street` and `district`.

## Rules that must always hold
1. The crew hears every digit that I typed, once and in the order that I typed it.
2. A house number never runs into a unit number: there's a word between any two numbers.
3. An abbreviation that context can't settle is read letter by letter, and never guessed.
4. A street that could be mistaken for another is spelled out and followed by its district.
5. The crew is never given a district that the list doesn't have for that street.
6. Each message goes out without waiting for the next, and nothing that I type stops the filter.
