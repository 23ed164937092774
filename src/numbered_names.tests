// Streets with a number in their name, which a word such as Mile or Hwy would otherwise claim.
import ./sample { said_with }

const town: [Str] = [
  "Hwy 9 Frontage Rd,Northside",
  "Frontage Rd,Docks",
  "Frontage Ct,Old Town",
  "Mile 2 Rd,Docks",
  "Mile 2 Rd,Old Town",
  "Old 2 Rd,Docks",
  "Old 2 Rd,Old Town",
  "High St,Docks",
  "High St,Northside",
]

fn said(message: Str) -> Text { said_with(town, message) }

test "a number in a name doesn't hide the street" {
  mile = "Mile two Road, spelled M I L E, in Docks or Old Town"
  expect said("12 Hwy 9 Frontage Rd") == "number one two, Highway nine Frontage Road"
  expect said("High St & Hwy 9 Frontage Rd")
    == "High Street, spelled H I G H, in Northside, and Highway nine Frontage Road"
  expect said("12 Mile 2 Rd") == "number one two, {mile}"
  expect said("12 Mile 2 Rd Apt 4") == "number one two, {mile}, apartment four"
  expect said("12 Old 2 Rd") == "number one two, Old two Road, spelled O L D, in Docks or Old Town"
  expect said("12 Frontage Rd")
    == "number one two, Frontage Road, spelled F R O N T A G E, in Docks"
  expect said("MVA Hwy 9 mile 2") == "M V A Highway nine, mile two"
}
