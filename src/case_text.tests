// Cases as JSON, for the tests of the command. Each is examples/pond.json with some records added
// or replaced. Records are written out by hand, so that those tests also fix the form of a case.
import ./samples { pond_json }

// One item of one of a case's lists. It's spelled as in the pond, so that it can be found there.
pub data Record { list: Text, json: Text }

pub data CaseText { json: Text }

pub fn pond_text() -> CaseText { CaseText { json: pond_json.utf8_lossy() } }

// Adds each record at the end of its list.
pub fn CaseText.plus(self, records: [Record]) -> CaseText {
  var case = self
  for record in records {
    (before, items, after) = case.around(record.list)
    separator = if items.is_blank() { "" } else { ", " }
    case = CaseText { json: "{before}{items}{separator}{record.json}{after}" }
  }

  case
}

// Adds the record at the start of a list that has others.
pub fn CaseText.plus_first(self, record: Record) -> CaseText {
  (before, items, after) = @around(record.list)
  CaseText { json: "{before}{record.json}, {items}{after}" }
}

pub fn CaseText.replacing(self, record: Record, others: [Record]) -> CaseText {
  @rewording(record.json, others.map(other => other.json).join(", "))
}

// Changes this text wherever it is. It has to be there, or a test would pass without testing.
pub fn CaseText.rewording(self, text: Str, new_text: Str) -> CaseText {
  if not @json.contains(text) { panic("the case has no {text}") }
  CaseText { json: @json.replace(text, new_text) }
}

// Adds an empty list before the findings. The pond has no list of refunds.
pub fn CaseText.plus_list(self, list: Str) -> CaseText {
  @rewording(`"findings"`, "\"{list}\": [], \"findings\"")
}

// Returns the text before a list's items, the items, and the text after them.
fn CaseText.around(self, list: Str) -> (Text, Text, Text) {
  opening = "\"{list}\": ["
  json = if @json.contains(opening) { @json } else { @plus_list(list).json }
  (before, rest) = json.cut_text(opening)
  (items, after) = (rest else panic("the list is there")).cut(']')
  ("{before}{opening}", "{items}", "]{after else panic("the list ends")}")
}

// The records. Where a function takes `fields`, they're JSON, such as `"wages": 330`.

pub fn worker(id: Str, name: Str) -> Record {
  record("workers", [field("id", id), field("name", name)])
}

pub fn crew(id: Str, first_day: Str, last_day: Str) -> Record {
  record("crews", [field("id", id), field("first_day", first_day), field("last_day", last_day)])
}

pub fn line(crew: Str, worker: Str, date: Str, presence: Str? = none) -> Record {
  var fields: List<Text> = [slot(crew, worker, date)]
  if presence is some(word) { fields.push(field("presence", word)) }
  record("attendance", fields)
}

// All of the pond's payments were made on this date.
const pay_day = "2026-03-16"

pub fn payment(crew: Str, worker: Str, fields: Str, date: Str = pay_day) -> Record {
  record("payments", [slot(crew, worker, date), fields])
}

pub fn refund(
  crew: Str,
  worker: Str,
  amount: Str,
  date: Str = "2026-04-08",
  from: Str? = none,
) -> Record {
  var fields: List<Text> = [slot(crew, worker, date), "\"amount\": {amount}"]
  if from is some(payer) { fields.push(field("from", payer)) }
  record("refunds", fields)
}

// The findings.

pub fn measurement(pit: Str, fields: List<Text>) -> Record {
  finding("measurement", [field("pit", pit)] + fields)
}

pub fn soil(pit: Str, name: Str) -> Record {
  finding("soil", [field("pit", pit), field("soil", name)])
}

pub fn present(crew: Str, worker: Str, date: Str, presence: Str) -> Record {
  finding("attendance", [slot(crew, worker, date), field("presence", presence)])
}

pub fn absent(crew: Str, worker: Str, date: Str) -> Record {
  finding("attendance", [slot(crew, worker, date), field("presence", "absent")])
}

pub fn false_name(worker: Str, crew: Str? = none) -> Record {
  var fields: List<Text> = [field("worker", worker)]
  if crew is some(id) { fields.push(field("crew", id)) }
  finding("false_name", fields)
}

pub fn not_received(crew: Str, worker: Str, fields: Str, date: Str = pay_day) -> Record {
  finding("not_received", [slot(crew, worker, date), fields])
}

pub fn same_person(worker: Str, same_as: Str) -> Record {
  finding("same_person", [field("worker", worker), field("same_as", same_as)])
}

fn finding(kind: Str, fields: List<Text>) -> Record {
  record("findings", [field("type", kind)] + fields)
}

fn record(list: Str, fields: [Text]) -> Record { Record { list, json: "\{{fields.join(", ")}}" } }

fn slot(crew: Str, worker: Str, date: Str) -> Text {
  "{field("crew", crew)}, {field("worker", worker)}, {field("date", date)}"
}

// The value isn't escaped, so a test can put a JSON escape in it.
fn field(name: Str, value: Str) -> Text { "\"{name}\": \"{value}\"" }
