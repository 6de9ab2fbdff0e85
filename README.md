# Village Works Remeasured

A library, with a small command, that corrects wages on village public works after an open meeting.
It takes the rate schedule, the records, past payments and the meeting's findings. It values each
crew's earth again, shares that by days attended, and tops each share up to the minimum wage. Then
it lists the arrears with compensation for lateness, and separately the money to recover.

## Running it

    stet build
    tmp/main examples/pond.json

That prints [examples/pond.txt](examples/pond.txt), which has each crew's working and then:

    ARREARS TO PAY
    Worker      Crew   Days late  Arrears  Compensation    Total
    W1 Asha     north        100   900.00         45.00   945.00
    W2 Bhanu    north        100   900.00         45.00   945.00
    W3 Chandra  north        100   600.00         30.00   630.00
    Total                         2400.00        120.00  2520.00

followed by what to recover from overpaid workers, and what was paid against false names. With no
file, it reads standard input. A crew's table also has the columns Refunded and Compensation paid,
each only if one of its workers has some.

To settle up with people, either of two options prints one table in place of the statement.
`--by-worker` has a row for each worker, summed over all crews. `--worker ID` is one person's slip:

    tmp/main --worker W3 examples/pond.json

    WORKER W3 Chandra
    Crew   Days     Wage    Paid  Refunded  Arrears  Compensation  To pay  To recover
    north     2  1200.00  600.00      0.00   600.00         30.00  630.00        0.00
    south     1   250.00  330.00      0.00     0.00          0.00    0.00       80.00
    Total     3  1450.00  930.00      0.00   600.00         30.00  630.00       80.00

It exits with 1 if the case is refused, 2 for a bad option, both of those options, an id that the
case doesn't list or a file that can't be read, and 3 if the output was lost.

## A case

Start from [examples/pond.json](examples/pond.json). Money has up to two decimal places, lengths are
in metres with up to three, and dates are written as 2026-03-02. Fields in brackets are optional.

| Field | What it holds |
|-|-|
| `as_of` | The date of the statement. Compensation runs up to it. |
| `schedule` | `soil_rates` per cubic metre, `minimum_daily_wage`, `days_to_pay` after a crew's last day, `compensation_percent_per_day` |
| `workers` | `id`, `name`, for every name in the records or findings, false ones too |
| `crews` | `id`, `first_day`, `last_day`. A crew is one spell of work that's measured and paid as a whole. |
| `pits` | `id`, `crew`, `length`, `width`, `depth`, `soil` |
| `attendance` | `crew`, `worker`, `date`, [`presence`: `full`, which is the default, `half` or `absent`] |
| `payments` | `crew`, `worker`, `date`, `wages`, [`compensation`]. A date before the crew's first day is refused, so enter an advance on the first day. |
| [`refunds`] | `crew`, `worker`, `date`, `amount`, [`from`: `worker`, which is the default, or `drawer`, for whoever drew pay in that name]. Record money that comes back here, and leave the payment as it was. |
| `findings` | A `type`, with the fields below. A later finding replaces an earlier one on the same point, but see [Limits](#limits). |

| `type` | Fields | What it does |
|-|-|-|
| `measurement` | `pit`, [`length`], [`width`], [`depth`] | Corrects a pit's size, and has to give at least one dimension. A pit that was never dug has depth 0. |
| `soil` | `pit`, `soil` | Corrects a pit's soil type. |
| `missed_pit` | As in `pits` | Adds a pit that wasn't measured. |
| `attendance` | As in `attendance` | Replaces all that's recorded for that crew, worker and date. An absence needs a recorded line or an earlier finding to strike. Outside the crew's dates, it can only be an absence that strikes a recorded line. |
| `false_name` | `worker`, [`crew`] | Strikes the name from that crew, or from every crew. The id needs an attendance line, an attendance finding or a payment there. |
| `not_received` | As in `payments` | Says that someone else drew this much of all that's recorded as paid for that crew, worker and date. It counts as never paid to the worker, and goes on the false names' list. Days don't change. |
| `same_person` | `worker`, `same_as` | Says that `worker` is another id for `same_as`, in every crew. That person's days, pay and own refunds are counted together, and shown under `same_as`. Several ids may be joined to one, but `same_as` can't itself be joined to another, or be false in a crew where `worker` is genuine and has a day or a payment. |

Other findings, and drawers' refunds, go by the id that they name, even if it's joined to another. A
person may refund under any of their ids, and `--worker` prints the same slip for each.

## Limits

- A later finding can put a refund that a worker or a drawer really made over its limit, and the
  case is then refused. The office takes out the excess, and returns it outside the case. If a
  worker's refund is under an id that's later found false in that crew, that's all of it.
- To withdraw a false name, or to undo a join or turn it round, edit the earlier finding. A later
  one can't do that.
- A payment or a half day that's entered twice counts twice.
- Some viewers reverse a row's figures after a name in a right-to-left script.

## Using the library

The library uses no files and no clock. Add it to your project with `stet add DIR
village/remeasure`, where DIR is this folder. [remeasure.stet](remeasure.stet) lists all that it
offers. Build a `Case` or read one from JSON, and pass it to `Statement`:

```stet
import village/remeasure { ByWorker, Case, Slip, Statement, WorkerId }

fn print_arrears(source: [u8]) {
  for pay in Statement(Case.from_json(source)).crews {
    for account in pay.accounts { Console.print("{account.worker} {account.arrears}") }
  }
}
```

`Statement` fails with a `Problem` if the case is inconsistent, and with `TooLarge` if a figure
won't fit in 64 bits. `render` turns a statement into the command's text. A statement's accounts,
attendance and payments are under the id that each person goes by, which `statement.person(id)`
returns. An account's `compensation` is what's still owed, and `compensation_paid` is what the worker
has had.

`ByWorker` and `Slip` have each person's totals, and `render_by_worker` and `render_slip` their
text:

```stet
fn settle_up(statement: Statement, id: WorkerId) {
  for row in ByWorker(statement).rows { Console.print("{row.name} {row.figures.to_pay}") }
  Console.print(remeasure.render_slip(Slip(statement, id)))
}
```

Both can fail with `TooLarge`, and `Slip` fails with `UnlistedWorker` for an id that the case
doesn't list. A slip looks only at that person's accounts, so making everyone's takes about as
long as the statement, or less.

## What's proved

The proofs start at a `Case` and stop at the `Statement`, `ByWorker` or `Slip` that the library
returns. Most are claims on `Statement.new` in src/statement.stet. They hold for every answer that's
given, but they would allow any case to be refused as `TooLarge`. That a case of ordinary size gets
an answer is only tested.

Each rule is about one case, so a day that's also booked in another case isn't found. Below, an id
is *genuine* in a crew unless the meeting found it false there. An *account* is one person's row in
one crew, and a *drawer* is whoever drew pay in a false name or in someone else's.

**From the records and findings**

- Each crew has just its own pits, recorded or missed, with the findings applied in order. Each is
  valued at its exact volume and its soil's rate in the schedule, to the nearest paisa.
- The credited attendance is just the recorded list as the findings amend it, without absences and
  false names. Each worker's days in a crew are just those that were credited there.
- A person's days, pay and own refunds count under the `same_as` of the last `same_person` finding
  for their id. The other findings are applied first, each to the id that it names. So an absence
  under one of a person's ids doesn't strike a day that's recorded under another.
- Nobody is credited with a day outside their crew's dates.
- Nobody is credited with more than one day on a date, over all crews and all of their joined ids.
  One person who is listed under two ids counts as two workers, until the meeting joins them or
  finds one of them false.
- A worker counts as having received the wages and compensation recorded under their genuine ids,
  less what someone else drew. For each crew, id and date, the last `not_received` finding says how
  much that was.
- Every crew is listed once, and every pit, day, payment and refund belongs to one of them.
- A person has exactly one account in each crew where a genuine id of theirs was credited with a day
  or recorded as paid, and none in any other. Every worker who refunded in a crew has one there.
- If two accepted cases differ only in `same_person` findings, each crew has the same earnings and
  the same sum of Paid (src/joins_apart.stet).

**Wages**

- A crew earns the value of its pits, or nothing if no genuine worker attended. Its shares add up
  exactly to that, before any top-up. Each is less than a paisa from its exact fraction by days.
- A wage is the share or the schedule's minimum wage for the days, whichever is more.
- What was paid, less the worker's own refunds in that crew, plus arrears, less what's still to be
  recovered, is exactly the wage. No account has both arrears and money to recover.
- Compensation is the schedule's daily percentage of what was unpaid on each late day, to the
  nearest paisa, less any that was already paid. Late days are counted from the dates: they start
  once the schedule's days to pay have passed since that crew's last day. A payment or a worker's
  refund counts from the day after its date.

**Money to recover**

- Nothing that was paid to a false name, or that someone else drew, is counted as paid to a worker
  or recovered from one.
- No worker is asked for more than they received less what they gave back. Once their account is
  settled, none is left with less than their share or the minimum wage.
- A false name has no credited day and no account in a crew that it was struck from, and so no wage
  or arrears there, however ids are joined.
- A crew's list of false payments has each payment to a false name, as often as it was made. Then it
  has each `not_received` finding that no later one replaces, unless it's for nothing or the name is
  false there. It has nothing else.
- A crew's Paid column and the wages on that list add up exactly to the wages recorded as paid in
  it.
- So do its Compensation paid and the compensation on that list, to the compensation recorded as
  paid. Each worker's is what's recorded there under their genuine ids, less what someone else drew.
- A crew's list of drawers' refunds has each one that was made there, and nothing else.
- The statement's totals of arrears, compensation, overpayments, false payments and drawers' refunds
  are the sums of the accounts and of those lists. What's still to recover from drawers is what they
  drew, less what they refunded.
- If two accepted cases differ only in drawers' refunds, every account is the same. If they differ
  only in workers' refunds, each crew's false payments and drawers' refunds are the same, in the
  same order (src/refunds_apart.stet).

**Each person's totals** (src/summaries.stet)

- `ByWorker` has one row for each worker who has an account in any crew, in order of id, and no
  other. Each figure is the sum of that worker's own accounts, and To pay is arrears plus
  compensation.
- Its total is the sum of its rows, and has the statement's arrears, compensation and overpayments.
- A `Slip` has a row for each crew where that worker has an account, in the case's order, with just
  that account's figures. Its total is the sum of those rows. There's no slip for an id that the
  case doesn't list, and one for any other can only be refused with `TooLarge`. A slip for a joined
  id has the id, name and accounts of its `same_as`.

**Refusals**

- Apart from `TooLarge`, a case is refused just when it has one of these:
  - a repeated or unknown id, or a finding about a missed pit before the one that adds it
  - a pit whose corrected soil has no rate, or a measurement with no dimension
  - a crew that ends before it starts, or after the date of the statement
  - a payment before its crew's first day, or after the date of the statement
  - attendance outside its crew's dates, other than a recorded line that the meeting struck out and
    the absence that strikes it
  - an absence with no recorded line and no earlier attendance finding for its crew, id and date
  - a false name with no attendance line, attendance finding or payment under that id in its crew,
    or in any crew if it gives none
  - someone left with more than a day on a date
  - a `not_received` finding that has no payment or gives more than was recorded, unless a later one
    replaces it
  - a `same_person` finding that gives one id twice, or an id that ends up joined to one that's
    itself joined
  - an id that's credited with a day or recorded as paid in a crew where it's genuine, and that ends
    up joined to one that's false there
  - a refund that's for nothing or after the date of the statement, or a worker's refund under an id
    that's false in that crew
  - a person's refunds in a crew that, by the end of any date, exceed the wages recorded under their
    genuine ids there. So finding one joined id false can put an earlier refund over the limit.
  - drawers' refunds for a name in a crew that, by the end of any date, exceed what was drawn
- The steps that work out a pit's value, a wage, compensation or a sum of money give `TooLarge` just
  when a figure won't fit in 64 bits. That includes figures on the way, such as a pit's area, or the
  unpaid wages added up over the late days.
- No case makes the program's own code overflow or index out of range, even in printing. Only
  the library can make or change a `Statement`, and it has the name of everyone that it lists.

## What's checked at run time

The proofs are about calls that return. The program stops with a panic if one of these assumptions
is false, and no case is known that does that:

- A table has one line for each of its rows (src/report.stet).
- The position of a JSON error is within the file (src/main.stet).

## What's only tested

- Reading the JSON, which includes refusing an unknown field or a negative figure.
- Printing the statement, the totals, a slip or a refusal, and the command's options and exit codes.
- Adding compensation to arrears for the statement's Total column (`Totals.to_pay` too), and to
  wages for a row of the false names' list.
- Which reason, id and date a refusal gives, and that it lists every day that's booked twice.
- That the rows for pay not received and for drawers' refunds are in order of id and date.
- Who gets an odd paisa, and that the order of the records makes no difference.

Whole statements, and every line that's printed for them or their totals, are compared with a plain
model on generated villages, whose schedules and crews' dates vary. A script runs the built program
on 50,000 workers, with and without second ids, and another times everyone's slips against the
statement. slow/other_project.py runs the examples above in a new project. That can take over a
minute, so the gate leaves it out: run it by hand, from an empty folder.
[NOTES.md](NOTES.md) has the open questions and the smaller rules.
