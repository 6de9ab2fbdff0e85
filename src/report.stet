// A statement as plain text, to be read out at the meeting, and the tables for settling up after
// it.
import printf
import time { Date }
import unicode
import ./crew_pay { CrewPay }
import ./money
import ./records { WorkerId }
import ./statement { Statement }
import ./summaries { ByWorker, Figures, Slip }

type Row = List<Text>

// A cell with more characters than this is too long to set the width of its column.
const widest_cell = 100

pub fn render(statement: Statement) -> Text {
  var sections: List<Text> = [heading(statement.as_of)]
  for pay in statement.crews { sections.push(crew_section(statement, pay)) }
  sections.push(arrears_section(statement))
  sections.push(overpaid_section(statement))
  sections.push(false_names_section(statement))
  sections.join("\n")
}

pub fn render_by_worker(totals: ByWorker) -> Text {
  rows = totals.rows.map(row => figures_row("{row.worker} {row.name}", row.figures))
  summary(totals.as_of, "BY WORKER", "Worker", rows, totals.total)
}

pub fn render_slip(slip: Slip) -> Text {
  title = printf.replace_control_chars("WORKER {slip.worker} {slip.name}")
  rows = slip.rows.map(row => figures_row("{row.crew}", row.figures))
  summary(slip.as_of, title, "Crew", rows, slip.total)
}

fn heading(as_of: Date) -> Text { "Wages as corrected on {as_of}\n" }

fn summary(as_of: Date, title: Str, first_column: Str, rows: List<Row>, total: Figures) -> Text {
  columns: Row = [
    "Days", "Wage", "Paid", "Refunded", "Arrears", "Compensation", "To pay", "To recover",
  ]
  body = list(title, [first_column], columns, rows, figures_row("Total", total))
  "{heading(as_of)}\n{body}"
}

fn figures_row(take first_cell: Text, figures: Figures) -> Row {
  amounts = [
    figures.wage,
    figures.paid,
    figures.refunded,
    figures.arrears,
    figures.compensation,
    figures.to_pay,
    figures.to_recover,
  ]
  [first_cell, days(figures.half_days)] + amounts.map(each => each.text())
}

fn crew_section(statement: Statement, pay: CrewPay) -> Text {
  proved require statement.crews.has(pay)

  id = printf.replace_control_chars(Str(pay.crew.id))
  title = "CREW {id}, {pay.crew.first_day} to {pay.crew.last_day}"
  earnings = if pay.accounts.any(account => account.half_days > 0) {
    "Earnings: {pay.earnings}"
  } else {
    "Earnings: none, as no genuine worker attended"
  }

  "{title}\n{pits_table(pay)}{earnings}\n{wages_table(statement, pay)}"
}

fn pits_table(pay: CrewPay) -> Text {
  var rows = List<Row>()
  for valued in pay.pits {
    pit = valued.pit
    size = [pit.length, pit.width, pit.depth].map(side => side.text().without_trailing_zeros())
    volume = valued.volume.text().without_trailing_zeros()
    rows.push(["{pit.id}", pit.soil, size.join(" x "), volume, "{valued.rate}", "{valued.value}"])
  }

  if rows.is_empty() { return "" }
  aligned(["Pit", "Soil", "Metres"], ["Cubic metres", "Rate", "Value"], rows)
}

fn wages_table(statement: Statement, pay: CrewPay) -> Text {
  proved require statement.crews.has(pay)

  has_refunds = pay.accounts.any(account => account.refunded > 0)
  has_compensation = pay.accounts.any(account => account.compensation_paid > 0)
  var rows = List<Row>()
  for account in pay.accounts {
    var amounts =
      [account.share, account.top_up, account.wage, account.paid].map(each => each.text())
    if has_refunds { amounts.push(account.refunded.text()) }
    if has_compensation { amounts.push(account.compensation_paid.text()) }
    rows.push([label(statement, account.worker), days(account.half_days)] + amounts)
  }

  if rows.is_empty() { return "" }
  var columns: Row = ["Days", "Share", "Top-up", "Wage", "Paid"]
  if has_refunds { columns.push("Refunded") }
  if has_compensation { columns.push("Compensation paid") }
  aligned(["Worker"], columns, rows)
}

fn arrears_section(statement: Statement) -> Text {
  var rows = List<Row>()
  for pay in statement.crews {
    for account in pay.accounts {
      owed = money.add(account.arrears, account.compensation)
      if owed == 0 { continue }

      // Compensation alone is for payments that were late, each by its own number of days. So too,
      // each refund is owed back from its own date.
      days_late = if account.arrears > 0 and account.refunded == 0 { "{pay.days_late}" } else { "" }
      amounts = [account.arrears, account.compensation, owed].map(each => each.text())
      rows.push([label(statement, account.worker), "{pay.crew.id}", days_late] + amounts)
    }
  }

  totals = statement.totals
  owed = totals.to_pay()
  list(
    "ARREARS TO PAY",
    ["Worker", "Crew"],
    ["Days late", "Arrears", "Compensation", "Total"],
    rows,
    ["Total", "", "", "{totals.arrears}", "{totals.compensation}", "{owed}"],
  )
}

fn overpaid_section(statement: Statement) -> Text {
  var rows = List<Row>()
  for pay in statement.crews {
    for account in pay.accounts {
      if account.overpaid == 0 { continue }
      rows.push([label(statement, account.worker), "{pay.crew.id}", "{account.overpaid}"])
    }
  }

  total: Row = ["Total", "", "{statement.totals.overpaid}"]
  list("TO RECOVER FROM WORKERS WHO WERE OVERPAID", ["Worker", "Crew"], ["Amount"], rows, total)
}

fn false_names_section(statement: Statement) -> Text {
  var rows = List<Row>()
  for pay in statement.crews {
    for payment in pay.false_payments {
      amount = money.add(payment.wages, payment.compensation)
      rows.push([label(statement, payment.worker), "{pay.crew.id}", "{payment.date}", "{amount}"])
    }

    for refund in pay.drawer_refunds {
      rows.push([
        label(statement, refund.worker),
        "{pay.crew.id}",
        "{refund.date}",
        "-{refund.amount}",
      ])
    }
  }

  list(
    "TO RECOVER FROM WHOEVER DREW PAY IN A FALSE NAME, AND NOT FROM THE WORKERS",
    ["Name used", "Crew", "Paid on"],
    ["Amount"],
    rows,
    ["Total", "", "", "{statement.totals.to_recover_from_drawers()}"],
  )
}

fn list(title: Str, text_columns: Row, number_columns: Row, rows: List<Row>, total: Row) -> Text {
  if rows.is_empty() { return "{title}\nNone\n" }
  "{title}\n{aligned(text_columns, number_columns, rows + [total])}"
}

// A row with a very long cell is printed in full, but out of line, so that it stretches no other.
fn aligned(text_columns: Row, number_columns: Row, rows: List<Row>) -> Text {
  alignments = List.filled(text_columns.size, unicode.Align.left)
    + List.filled(number_columns.size, unicode.Align.right)

  // format_table would silently leave out a direction mark, and so print some other id.
  all_rows = [text_columns + number_columns]
    + rows.map(row => row.map(cell => printf.replace_control_chars(cell)))
  in_line = all_rows.map(row => if is_too_wide(row) { Row() } else { row })

  var text = ""
  for at, line in unicode.format_table(in_line, alignments).lines() {
    row = all_rows.get(at) else panic("a table has one line for each row")
    text.add(if is_too_wide(row) { unicode.format_table([row], alignments) } else { "{line}\n" })
  }

  text
}

fn is_too_wide(row: Row) -> Bool { row.any(cell => cell.char_count() > widest_cell) }

fn label(statement: Statement, worker: WorkerId) -> Text {
  proved require statement.names.has(worker)

  "{worker} {statement.names[worker]}"
}

fn days(half_days: Size) -> Text {
  if half_days % 2 == 0 { "{half_days / 2}" } else { "{half_days / 2}.5" }
}
