# Village Works Remeasured

This is a library, with a small command, that corrects wages on village public works after an open
meeting. Workers who dig a pond are paid as crews, for the earth that they move, and they share the
money by days attended. At the meeting, residents may correct a measurement, a soil type or the
attendance list, or find that pay was drawn in a false name.

You give the program the rate schedule, the records, past payments and the meeting's findings. It
values each crew's earth again, shares that by days attended, and tops each share up to the minimum
wage. Then it lists the arrears with compensation for lateness, and separately the money to recover.

## Running it

From this folder, build the command and run it on the example, which is a pond dug by two crews:

    stet build
    tmp/main examples/pond.json

It prints the statement in [examples/pond.txt](examples/pond.txt). That shows how each crew's wages
were worked out, and then what the workers are owed:

    ARREARS TO PAY
    Worker      Crew   Days late  Arrears  Compensation    Total
    W1 Asha     north        100   900.00         45.00   945.00
    W2 Bhanu    north        100   900.00         45.00   945.00
    W3 Chandra  north        100   600.00         30.00   630.00
    Total                         2400.00        120.00  2520.00

Two lists of money to recover come last. One is from workers who were overpaid. The other, the false
names' list, is from *drawers*, who are whoever drew pay in a false name or in someone else's.

To settle up with people, either of two options prints one table in place of the statement.
`--by-worker` prints a row for each worker, summed over all crews. `--worker ID` prints one person's
slip:

    tmp/main --worker W3 examples/pond.json

That prints:

    Wages as corrected on 2026-06-27

    WORKER W3 Chandra
    Crew   Days     Wage    Paid  Refunded  Arrears  Compensation  To pay  To recover
    north     2  1200.00  600.00      0.00   600.00         30.00  630.00        0.00
    south     1   250.00  330.00      0.00     0.00          0.00    0.00       80.00
    Total     3  1450.00  930.00      0.00   600.00         30.00  630.00       80.00

With no file, the command reads standard input. It exits with 1 if the case is refused, and with 3
if its output was lost. It exits with 2 for a bad option, both options together, an id that the case
doesn't list, or a file that can't be read.

## A case

A case is one JSON file. Start from [examples/pond.json](examples/pond.json). Money has up to
two decimal places, lengths are in metres with up to three, and dates are written as 2026-03-02.
Fields in brackets are optional.

| Field | What it holds |
|-|-|
| `as_of` | The date of the statement. Compensation runs up to it. |
| `schedule` | `soil_rates` per cubic metre, `minimum_daily_wage`, `days_to_pay` after a crew's last day, `compensation_percent_per_day` |
| `workers` | `id`, `name`, for every name in the records or findings, false ones too |
| `crews` | `id`, `first_day`, `last_day`. A crew is one spell of work that's measured and paid as a whole. |
| `pits` | `id`, `crew`, `length`, `width`, `depth`, `soil` |
| `attendance` | `crew`, `worker`, `date`, [`presence`: `full`, which is the default, `half` or `absent`] |
| `payments` | `crew`, `worker`, `date`, `wages`, [`compensation`]. A date before the crew's first day is refused, so enter an advance on the first day. |
| [`refunds`] | `crew`, `worker`, `date`, `amount`, [`from`: `worker`, which is the default, or `drawer`, for whoever drew pay in that name]. Record money that comes back here, and leave the payment as it was. |
| `findings` | A `type`, with the fields below. A later finding replaces an earlier one on the same point, but see [Limits](#limits). |

| `type` | Fields | What it does |
|-|-|-|
| `measurement` | `pit`, [`length`], [`width`], [`depth`] | Corrects a pit's size, and has to give at least one dimension. A pit that was never dug has depth 0. |
| `soil` | `pit`, `soil` | Corrects a pit's soil type. |
| `missed_pit` | As in `pits` | Adds a pit that wasn't measured. |
| `attendance` | As in `attendance` | Replaces all that's recorded for that crew, worker and date. An absence needs a recorded line or an earlier finding to strike. Outside the crew's dates, it can only be an absence that strikes a recorded line. |
| `false_name` | `worker`, [`crew`] | Strikes the name from that crew, or from every crew. The id needs an attendance line, an attendance finding or a payment there. |
| `not_received` | As in `payments` | Says that someone else drew this much of all that's recorded as paid for that crew, worker and date. It counts as never paid to the worker, and goes on the false names' list. Days don't change. |
| `same_person` | `worker`, `same_as` | Says that `worker` is another id for `same_as`, in every crew. That person's days, pay and own refunds are counted together, and shown under `same_as`. Several ids may be joined to one, but `same_as` can't itself be joined to another, or be false in a crew where `worker` is genuine and has a day or a payment. |

Other findings, and drawers' refunds, go by the id that they name, even if it's joined to another. A
person may refund under any of their ids, and `--worker` prints the same slip for each.

## When a case is refused

The program never guesses where that would move someone's money. It refuses a file that has an
unknown or repeated field or a negative figure. Then it looks for the faults below, in this order,
and gives the first that it finds. An id is *genuine* in a crew unless the meeting found it false
there.

1. An id or a date doesn't fit:
   - A worker or a crew is listed twice, or is named but not listed.
   - A crew ends before it starts, or after the date of the statement.
   - A payment is before its crew's first day, or after the date of the statement.
   - Attendance is outside its crew's dates. That's allowed only for a recorded line that an absence
     or a false name strikes out, and for the absence that strikes it.
   - A `same_person` finding gives one id twice.
2. An absence, or else a false name, has nothing to strike under the id that it names.
3. An id ends up joined to one that's itself joined.
4. A pit is listed twice, a finding names a pit that isn't listed yet, a measurement has no
   dimension, or a pit's corrected soil has no rate.
5. An id has a payment or a credited day in a crew where it's genuine, and ends up joined to one
   that's false there.
6. Someone is left with more than a day on one date.
7. A `not_received` finding has no payment or gives more than was recorded, and no later one
   replaces it.
8. A refund is impossible:
   - It's for nothing, it's after the date of the statement, or it's a worker's refund under an id
     that's false in that crew.
   - By the end of some date, a person's refunds in a crew exceed the wages recorded under their
     genuine ids there, or drawers' refunds for a name in a crew exceed what was drawn.

A case is also refused if a figure won't fit in 64 bits. That includes figures on the way, such as a
pit's area, or the unpaid wages added up over the late days.

## Limits

- A case has one schedule, so work that was done under different rates goes in separate cases. A day
  that's booked in two separate cases isn't found.
- A later finding can put a refund that a worker or a drawer really made over its limit, and the
  case is then refused. The office takes out the excess, and returns it outside the case. If a
  worker's refund is under an id that's later found false in that crew, that's all of it.
- To withdraw a false name, or to undo a join or turn it round, edit the earlier finding. A later
  one can't do that.
- A payment or a half day that's entered twice counts twice.
- Some viewers reverse a row's figures after a name in a right-to-left script.

## Using the library

The library uses no files and no clock. Add it to your project with `stet add DIR
village/remeasure`, where DIR is this folder. [remeasure.stet](remeasure.stet) lists all that it
offers. Build a `Case` or read one from JSON, and pass it to `Statement`:

```stet
import village/remeasure { ByWorker, Case, Slip, Statement, WorkerId }

fn print_arrears(source: [u8]) {
  for pay in Statement(Case.from_json(source)).crews {
    for account in pay.accounts { Console.print("{account.worker} {account.arrears}") }
  }
}
```

`Statement` fails with a `Problem` if the case is inconsistent, and with `TooLarge` if a figure
won't fit in 64 bits. `render` turns a statement into the command's text. A statement's accounts,
attendance and payments are under the id that each person goes by, which `statement.person(id)`
returns. An account's `compensation` is what's still owed, and `compensation_paid` is what the worker
has had.

`ByWorker` and `Slip` have each person's totals, and `render_by_worker` and `render_slip` their
text:

```stet
fn settle_up(statement: Statement, id: WorkerId) {
  for row in ByWorker(statement).rows { Console.print("{row.name} {row.figures.to_pay}") }
  Console.print(remeasure.render_slip(Slip(statement, id)))
}
```

Both can fail with `TooLarge`, and `Slip` fails with `UnlistedWorker` for an id that the case
doesn't list. A slip looks only at that person's accounts, so making everyone's takes about as
long as the statement, or less.

## What's proved

The brief's three rules are proved for every statement:

1. **A crew's shares add up exactly to its earnings,** before any top-up to the minimum wage.
2. **Nobody is credited with two full days on one date,** or with anything more than one day, over
   all of the case's crews and all of their joined ids.
3. **Money paid against a false name is never recovered from the genuine workers.** Nor is money
   that someone else drew in a worker's name. No worker is asked for more than they received, less
   what they gave back.

The other [rules that must always hold](NOTES.md) are proved too. In short:

- The pits, days, payments and refunds that count are just the recorded ones, as the findings amend
  them. A person has one row in each crew where a genuine id of theirs was credited or paid, and a
  false name has none.
- A crew earns the value of its pits at the schedule's rates, or nothing if no genuine worker
  attended. Each share is less than a paisa from its exact fraction by days. A wage is that share or
  the minimum wage, whichever is more.
- Paying or recovering what the statement says leaves a worker with exactly their wage. Compensation
  is the schedule's percentage of what was unpaid on each late day, less any that was already paid.
- Every paisa that's recorded as paid is counted once, for a worker or on the false names' list.
- The totals of the statement, `ByWorker` and each `Slip` are the sums of the right rows.
- A case with any of the eight faults above is refused, and any other can only be refused as too
  large.
- No case makes the program's own code overflow or index out of range, even in printing.

[src/rules.stet](src/rules.stet) states the rules of a statement exactly, by name.

## What the proofs don't cover

The proofs start at a `Case`, and stop at the `Statement`, `ByWorker` or `Slip` that the library
returns. Each is about the records as they're given, so one person who is listed under two ids
counts as two workers until the meeting joins them or finds one of them false.

These things are only tested:

- A case of ordinary size gets an answer. The proofs would allow any case to be refused as too
  large.
- The JSON is read correctly, and an unknown field or a negative figure is refused.
- The statement, the totals, slips and refusals are printed correctly, and the command's options and
  exit codes are as above.
- Compensation is added to arrears for the statement's Total column (and `Totals.to_pay`), and to
  wages for a row of the false names' list.
- A refusal gives the first fault, with the right id and date, and lists every double day.
- The rows for pay not received and for drawers' refunds are in order of id and date.
- An odd paisa goes to the right worker, and the order of the records changes nobody's money.

Two assumptions are checked as the program runs, and it stops with a panic if either is false. No
case is known to do that. One is that a table has one line for each of its rows, and the other is
that the position of a JSON error is within the file.

## Working on it

Start with `Statement.new` in src/statement.stet. It calls `Corrected.new` in src/corrections.stet,
which makes the checks above and applies the findings, and then works out each crew's pay
(src/crew_pay.stet and src/payroll.stet). [NOTES.md](NOTES.md) has the rules that must always hold,
and the smaller ones that this page leaves out.

    stet prove --thorough
    stet test --thorough --scripts

The tests compare whole statements, and every line that's printed, with a plain model in src/model/
on generated villages. One script runs the built program on 50,000 workers, and another times
everyone's slips against the statement. slow/other_project.py runs this page's library examples in a
new project. That can take over a minute, so run it by hand, from an empty folder.
