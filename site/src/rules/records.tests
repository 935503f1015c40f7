// What a morning's entry in the saved text may hold. Only the first two can be read.
type Entry = best(u16) | best_with_point(u16) | word | null | fraction | huge | bad_escape | nested

fn written(entry: Entry) -> Text {
  match entry {
    :best(drunk) => "{drunk}"
    :best_with_point(drunk) => "{drunk}.0"
    :word => `"lots"`
    :null => "null"
    :fraction => "0.5"
    :huge => "1e999"
    :bad_escape => `"\ud800"`
    :nested => "[".repeat(200) + "]".repeat(200)
  }
}

fn readable(entry: Entry) -> Int {
  if entry is :best(drunk) | :best_with_point(drunk) { drunk } else { 0 }
}

test "each morning has the highest best that can be read, whatever is beside it" (
  entries: List<(Morning, Entry)>,
) {
  members = entries.map(((morning, entry)) => "\"{morning.name}\": {written(entry)}")
  records = read_records(`{"drunk": {` + members.join(", ") + "}}") else Records {}
  for morning in Morning.all {
    bests = entries.filter(it => it.0 == morning).map(it => readable(it.1))
    expect records.best(morning) == (bests.max() else 0)
  }

  expect read_records(json.encode(records)) == records
}

test "text with no best that can be read isn't taken for records, so the browser sets it aside" {
  text =
    each("", "null", "[900]", `{"drunk": 900}`, `{"drunk": {"gale": "lots"}}`, `{"drunk": {"ga`)
  expect read_records(text) is none
}
