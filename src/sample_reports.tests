// Makes reports from a few rows, for report.tests and the report_*.tests files.
import ./decisions
import ./ignore_list
import ./inputs { Inputs }
import ./places
import ./records
import ./report { Top }
import ./synonyms

// The records and decisions are rows without their headers. `listed` is the list of synonyms.
pub fn report_on(
  claims: [Str],
  items: [Str],
  top: Top = 3,
  listed: Str = "backpack, knapsack",
  near: Str = "Hall, Cafe",
  decided: Str? = none,
  ignored: Str = "",
) -> Text {
  known = synonyms.read(listed)
  lost = records.read("id,description,place,lost_on\n{claims.join("\n")}", :claims)
  found = records.read("id,description,place,found_on\n{items.join("\n")}", :items)
  inputs = Inputs {
    claims: lost,
    items: found,
    synonyms: known,
    ignored: ignore_list.read(ignored),
    nearby: places.read(near, known),
    decisions: decided.map(rows => decisions.read("claim,item,decision\n{rows}", lost, found)),
  }

  var output = List<u8>()
  report.write(inputs, 10, top, bytes => output.extend(bytes))
  output.utf8_lossy()
}

// Reports on one claim and one item, which have the same place and day.
pub fn report_on_pair(lost: Str, found: Str) -> Text {
  report_on(["C1,{lost},Hall,2027-01-04"], ["F1,{found},Hall,2027-01-04"])
}

// Reports on one claim and one item, which differ only in their places.
pub fn report_on_places(lost: Str, found: Str) -> Text {
  report_on(
    ["C1,hat,{lost},2027-01-04"],
    ["F1,hat,{found},2027-01-04"],
    listed: "unsure, unknown",
    near: "Hall, unknown, N/A",
  )
}
