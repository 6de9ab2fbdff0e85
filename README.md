# Village Works Remeasured

A library, with a small command, that corrects wages on village public works after an open meeting.
It takes the rate schedule, the records, past payments and the meeting's findings. It values each
crew's earth again, shares that by days attended, and tops each share up to the minimum wage. Then
it lists the arrears with compensation for lateness, and separately the money to recover.

## Running it

    stet build
    tmp/main examples/pond.json

That prints [examples/pond.txt](examples/pond.txt), which has each crew's working and then:

    ARREARS TO PAY
    Worker      Crew   Days late  Arrears  Compensation    Total
    W1 Asha     north        100   900.00         45.00   945.00
    W2 Bhanu    north        100   900.00         45.00   945.00
    W3 Chandra  north        100   600.00         30.00   630.00
    Total                         2400.00        120.00  2520.00

followed by what to recover from overpaid workers, and what was paid against false names. With no
file, it reads standard input. It exits with 1 if the case is refused, 2 for a bad option or a file
that can't be read, and 3 if the output was lost.

## A case

Start from [examples/pond.json](examples/pond.json). Money has up to two decimal places, lengths are
in metres with up to three, and dates are written as 2026-03-02. Fields in brackets are optional.

| Field | What it holds |
|-|-|
| `as_of` | The date of the statement. Compensation runs up to it. |
| `schedule` | `soil_rates` per cubic metre, `minimum_daily_wage`, `days_to_pay` after a crew's last day, `compensation_percent_per_day` |
| `workers` | `id`, `name`, for every name in the records or findings, false ones too |
| `crews` | `id`, `first_day`, `last_day`. A crew is one spell of work that's measured and paid as a whole. |
| `pits` | `id`, `crew`, `length`, `width`, `depth`, `soil` |
| `attendance` | `crew`, `worker`, `date`, [`presence`: `full`, which is the default, `half` or `absent`] |
| `payments` | `crew`, `worker`, `date`, `wages`, [`compensation`] |
| `findings` | A `type`, with the fields below. A later finding replaces an earlier one on the same point. |

| `type` | Fields | What it does |
|-|-|-|
| `measurement` | `pit`, [`length`], [`width`], [`depth`] | Corrects a pit's size. A pit that was never dug has depth 0. |
| `soil` | `pit`, `soil` | Corrects a pit's soil type. |
| `missed_pit` | As in `pits` | Adds a pit that wasn't measured. |
| `attendance` | As in `attendance` | Replaces all that's recorded for that crew, worker and date. |
| `false_name` | `worker`, [`crew`] | Strikes the name from that crew, or from every crew. |

## Using the library

The library uses no files and no clock. Build a `Case` (src/records.stet) or read one from JSON, and
pass it to `Statement`. From a module in src/:

```stet
import ./records { Case }
import ./statement { Statement }

fn print_arrears(source: [u8]) {
  for pay in Statement(Case.from_json(source)).crews {
    for account in pay.accounts { Console.print("{account.worker} {account.arrears}") }
  }
}
```

`Statement` fails with a `problems.Problem` if the case is inconsistent, and with `money.TooLarge`
if a figure won't fit in 64 bits. `report.render` turns a statement into the command's text.

## What's proved

These hold of every `Statement` that the library returns:

- A crew's shares add up exactly to its earnings, before any top-up. Each is less than a paisa from
  its exact fraction by days attended.
- Nobody is credited with more than one day on a date, over all crews, and each worker's days are
  just those that were credited.
- A false name has no account in a crew that it was struck from. A genuine worker's account counts
  only the payments made in their own name in that crew, so nothing paid to a false name is recovered
  from them.
- A wage is the share or the minimum wage for the days, whichever is more.
- What was paid, plus arrears, less what's to be recovered, is exactly the wage. No account has both
  arrears and money to recover.
- Compensation is the daily percentage of what was unpaid on each late day, to the nearest paisa,
  less any that was already paid. Counting the days from the dates is only tested.
- In each listed crew, every genuine worker who was credited or paid has exactly one account, and
  every payment to a false name is listed for recovery.

## What's only tested

- Applying the findings to pits and attendance, and valuing each crew's pits at the right rates.
- Which cases are refused, and that all others are accepted.
- Who gets an odd paisa, the totals, and that only false names' payments are in their list.
- Reading the JSON, and printing the statement.

Whole statements are compared with a plain model on generated villages, and a script runs the built
program on 50,000 workers. [NOTES.md](NOTES.md) has the open questions and the smaller rules.
