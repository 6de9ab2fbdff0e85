# Notes

## Open questions for the owner
None.

## Rules that must always hold
The name after each rule is in src/rules.stet, unless a file is given.

1. A crew's shares add up exactly to its earnings, before any minimum wage top-up.
   (`shares_add_up_to_earnings`)
2. Nobody is credited with two full days on one date, or with anything more than one, over all of
   their joined ids. (`credits_no_double_day`)
3. Money that was paid against a false name, or that the meeting found someone else drew, is never
   recovered from a genuine worker, nor counted as paid to one. (`wrongs_no_worker`)
4. My share follows my days, to the paisa, and I never get less than the minimum wage for them.
   (`pays_by_days`)
5. What I was paid, less what I gave back, plus my arrears, less what I must still give back, is
   exactly my wage. (`balances_every_account`)
6. Every day that my wage is late earns compensation. (`compensates_every_late_day`)
7. Every paisa of wages or compensation that's recorded as paid is shown exactly once: in a worker's
   Paid or Compensation paid, or as drawn in the false names' list. (`shows_every_paisa_once`)
8. Nobody is credited with a day outside their crew's dates. (`credits_only_crew_dates`)
9. A false name never has a day, a wage or arrears in a crew that it was struck from.
   (`favours_no_false_name`)
10. I have at most one row in a crew, however many of my ids the meeting has joined.
    (`shows_one_id_each` and `lists_nobody_twice`)
11. Joining ids never changes a crew's earnings, or the sum of its Paid column.
    (`joins_change_no_crew_total` in src/joins_apart.stet)
12. A drawer's refund never changes any worker's figures, and a worker's refund never changes the
    false names' list. (`drawers_refunds_change_no_account` and
    `workers_refunds_change_no_false_row` in src/refunds_apart.stet)
13. My totals are exactly the sums of my own rows in the crews, and everyone's add up to the
    statement's totals. (`is_sum` and `is_total` in src/summaries.stet)
14. An absence or a false name that matches no record is never accepted. (`all_match` in
    src/strikes.stet)

## Other rules

### Records and findings
- Ids and soil types have to match exactly, including their case. A dimension of `null` counts as
  left out.
- Two half days on one date are allowed, in one crew or in two. A recorded line of absence cancels
  no other line, but it does count as a line for a finding to strike.
- A false name stays false, whatever attendance findings come before or after it. Any of those can
  be the record that it needs.
- A finding that a later one replaces is still checked for its ids and its crew's dates. A replaced
  absence still needs a line, and a replaced measurement a dimension.
- A `not_received` finding that stands has to fit both the wages and the compensation that were
  recorded, even if it's for nothing or its name is false.
- A payment stops a join to a false name even if it's for nothing, or someone else drew it.

### Wages and compensation
- Each pit's value is rounded to the nearest paisa, and compensation is rounded once for each worker
  in each crew. Halves round up. The minimum wage applies to a worker's days in each crew, and is
  rounded up to the paisa.
- Odd paise go to the shares that rounding cut the most, and in a tie to the person whose id, as
  shown, sorts first.
- Wages are late from the crew's original due date, and not from the meeting. Those that were paid
  late earn compensation too. A payment or a worker's refund counts from the day after its date, and
  a refund counts as unpaid only so far as it leaves the worker short of their wage.
- Compensation isn't compounded. Once paid to a genuine worker, it's never taken back. Paid to a
  false name, it's recovered with the wages.

### Money to recover, and refunds
- Money to recover bears no interest, and is never set off against arrears. Someone who is owed
  money in one crew and was overpaid in another is in both lists in full, and has both in their
  totals.
- Money that a drawer drew is listed under the name that was used. Finding who drew it is left to
  the authorities.
- A genuine worker who was paid for days they didn't work is overpaid, unless someone else drew that
  pay. They keep their row, even with no days and nothing paid.
- A worker's refund leaves Paid as it is. Their limit is the recorded wages, whoever drew them and
  without compensation, so arrears can be more than the wage. A drawer's limit includes
  compensation.

### What's printed
- A crew's table has the columns Refunded and then Compensation paid after Paid, each only if one of
  its workers has some. A crew with no genuine worker still shows the value of its pits.
- Days late is blank for a worker who made a refund in that crew, or is owed only compensation.
- For each crew, the false names' list has each payment to a false name, then each `not_received`
  finding that stands, then each drawer's refund as a negative row. The last two are in order of id,
  then date, then as entered. A finding gets no row if its name is false there, or if it's for
  nothing, which is how to withdraw an earlier one. The total is what's still to recover.
- `--by-worker` is in order of id, and a slip is in the case's order of crews. Neither shows
  compensation that was paid, or money that someone else drew. With no rows, `None` replaces a
  table. One whose own sums won't fit in 64 bits is refused, even if the statement isn't.
- A refusal names a person by their `same_as`, for double days and for refunds over their limit. It
  lists every double day, with a line under another id given as "crew north (as W6)". For refunds it
  gives the first date that's over, and for a join to a false name, both ids and the crew.
- A name, an id or a soil type is printed in full, with � for each control character or direction
  mark, such as U+200E, U+200F and U+061C, in refusals too. A row with a cell of over 100 characters
  isn't lined up with the rest of its table.

### The command
- Giving both options exits with 2 before the case is read. A refused case exits with 1 whatever id
  is given. If `--worker` is repeated, the last one counts.
