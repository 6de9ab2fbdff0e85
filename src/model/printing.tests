// The text that the model expects, with single spaces between its words.
import ../records { Case, WorkerId }
import ./calculation {
  ExpectedAccount, Gang, counted_under, cubic_millimetres, drawer_refunds, dug, expected_accounts,
  false_payments, halves_on, late_dates, worth,
}

pub fn single_spaced(text: Str) -> List<Text> {
  text.lines().map(line => line.words().list().join(" "))
}

fn rupees(paise: Int) -> Text {
  sign = if paise < 0 { "-" } else { "" }
  "{sign}{paise.abs() / 100}.{(paise.abs() % 100).zero_pad(2)}"
}

// Writes a number that has this many decimal places, without any zeros at its end.
fn shortest(units: Int, places: Size) -> Text {
  one = Int(10).pow(places)
  "{units / one}.{(units % one).zero_pad(places)}".without_trailing_zeros()
}

pub fn named(case: Case, id: WorkerId) -> Text {
  worker = case.workers.first_where(each => each.id == id) else panic("the pond lists everyone")
  "{id} {worker.name}"
}

pub fn expected_working(case: Case, gang: Gang) -> List<Text> {
  crew = case.crews[Int(gang)]
  pits = dug(case, gang)
  var lines: List<Text> = [
    "CREW {crew.id}, {crew.first_day} to {crew.last_day}",
    "Pit Soil Metres Cubic metres Rate Value",
  ]
  for pit in pits {
    size = [pit.length, pit.width, pit.depth].map(side => shortest(side.units, 3)).join(" x ")
    volume = shortest(cubic_millimetres(pit), 9)
    rate = rupees(case.schedule.soil_rates[pit.soil].units)
    lines.push("{pit.id} {pit.soil} {size} {volume} {rate} {rupees(worth(case, pit))}")
  }

  accounts = expected_accounts(case, gang)
  lines.push(
    if accounts.all(each => each.halves == 0) {
      "Earnings: none, as no genuine worker attended"
    } else {
      "Earnings: {rupees(pits.sum(pit => worth(case, pit)))}"
    }
  )

  has_refunds = case.refunds.any(r => r.crew == gang.id and r.from is :worker)
  has_compensation = accounts.any(each => each.compensated > 0)
  var heading = ""
  if has_refunds { heading.add(" Refunded") }
  if has_compensation { heading.add(" Compensation paid") }
  if not accounts.is_empty() { lines.push("Worker Days Share Top-up Wage Paid{heading}") }
  for each in accounts {
    var amounts: List<Int> = [each.share, each.wage - each.share, each.wage, each.paid]
    if has_refunds { amounts.push(each.refunded) }
    if has_compensation { amounts.push(each.compensated) }
    days = shortest(5 * each.halves, 1)
    lines.push("{named(case, each.worker)} {days} {amounts.map(rupees).join(" ")}")
  }

  lines
}

// A line of one of the three lists: its words, and then amounts that are totalled.
data ListLine { words: Text, amounts: List<Int> }

// Each total is the sum of the lines above it, so a line can't leave out what its total counts.
fn expected_list(title: Text, heading: Text, rows: [ListLine]) -> List<Text> {
  first = rows.first() else return [title, "None"]
  totals = List.filled_by(first.amounts.size, at => rows.sum(row => row.amounts[at]))
  var lines: List<Text> = [title, heading]
  for row in rows + [ListLine { words: "Total", amounts: totals }] {
    lines.push("{row.words} {row.amounts.map(rupees).join(" ")}")
  }

  lines
}

pub fn expected_lists(case: Case) -> List<Text> {
  var owed = List<ListLine>(), overpaid = List<ListLine>(), stolen = List<ListLine>()
  for gang in Gang.all {
    for each in expected_accounts(case, gang) {
      words = "{named(case, each.worker)} {gang.id}"
      amounts: List<Int> = [each.arrears, each.compensation, each.arrears + each.compensation]
      if each.arrears > 0 and each.refunded == 0 {
        owed.push(ListLine { words: "{words} {late_dates(case, gang).size}", amounts })
      } else if each.arrears + each.compensation > 0 {
        owed.push(ListLine { words, amounts })
      }

      if each.overpaid > 0 { overpaid.push(ListLine { words, amounts: [each.overpaid] }) }
    }

    for payment in false_payments(case, gang) {
      stolen.push(ListLine {
        words: "{named(case, payment.worker)} {gang.id} {payment.date}",
        amounts: [payment.wages.units + payment.compensation.units],
      })
    }

    for refund in drawer_refunds(case, gang) {
      stolen.push(ListLine {
        words: "{named(case, refund.worker)} {gang.id} {refund.date}",
        amounts: [-refund.amount.units],
      })
    }
  }

  expected_list("ARREARS TO PAY", "Worker Crew Days late Arrears Compensation Total", owed)
    + expected_list("TO RECOVER FROM WORKERS WHO WERE OVERPAID", "Worker Crew Amount", overpaid)
    + expected_list(
      "TO RECOVER FROM WHOEVER DREW PAY IN A FALSE NAME, AND NOT FROM THE WORKERS",
      "Name used Crew Paid on Amount",
      stolen,
    )
}

// A line of the tables for settling up, which adds up these accounts.
fn summed_line(words: Text, accounts: [ExpectedAccount]) -> Text {
  amounts = [
    accounts.sum(each => each.wage),
    accounts.sum(each => each.paid),
    accounts.sum(each => each.refunded),
    accounts.sum(each => each.arrears),
    accounts.sum(each => each.compensation),
    accounts.sum(each => each.arrears + each.compensation),
    accounts.sum(each => each.overpaid),
  ]
  "{words} {shortest(5 * accounts.sum(each => each.halves), 1)} {amounts.map(rupees).join(" ")}"
}

// Takes each line's first cell and its accounts, and leaves out the lines that have none.
pub fn expected_summary(
  case: Case,
  title: Text,
  first_column: Str,
  rows: [(Text, List<ExpectedAccount>)],
) -> List<Text> {
  top: List<Text> = ["Wages as corrected on {case.as_of}", "", title]
  all = rows.flat_map(row => row.1)
  if all.is_empty() { return top + ["None"] }
  top
    + ["{first_column} Days Wage Paid Refunded Arrears Compensation To pay To recover"]
    + rows.filter(row => not row.1.is_empty()).map(row => summed_line(row.0, row.1))
    + [summed_line("Total", all)]
}

// How a double day's refusal should give the crews and ids that this person's lines are under.
pub fn expected_places(case: Case, person: WorkerId, day: Int) -> Set<Text> {
  var places = Set<Text>()
  for gang in Gang.all {
    for who in counted_under(case, gang, person) {
      if halves_on(case, gang, who, day) == 0 { continue }
      places.add(if who.id == person { "crew {gang.id}" } else { "crew {gang.id} (as {who.id})" })
    }
  }

  places
}
