# Notes

## Open questions for the owner
None.

## Rules that must always hold
1. A crew's shares add up exactly to its earnings, before any minimum wage top-up.
2. Nobody is credited with two full days on one date, or with anything more than one, over all of
   their joined ids.
3. Money paid against a false name is never recovered from the genuine workers.
4. My share follows my days, to the paisa, and I never get less than the minimum wage for them.
5. What I was paid, less what I gave back, plus my arrears, less what I must still give back, is
   exactly my wage.
6. Every day that my wage is late earns compensation.
7. Money that the meeting found someone else drew is never recovered from a genuine worker, nor
   counted as paid to one.
8. Every paisa of wages recorded as paid is counted exactly once: in a worker's Paid, or as drawn in
   the false names' list.
9. Nobody is credited with a day outside their crew's dates.
10. A drawer's refund never changes any worker's figures, and a worker's refund never changes the
    false names' list.
11. My totals are exactly the sums of my own rows in the crews, and everyone's add up to the
    statement's totals.
12. I have at most one row in a crew, however many of my ids the meeting has joined.
13. Joining ids never changes a crew's earnings, or the sum of its Paid column.
14. A false name never has a day, a wage or arrears in a crew that it was struck from.
15. An absence or a false name that matches no record is never accepted.
16. Every paisa of compensation recorded as paid is shown exactly once: in a worker's Compensation
    paid, or as drawn in the false names' list.

## Other rules
- If the findings leave someone with more than one day on a date, the case is refused and every such
  date is listed. The meeting has to say where the person was. Someone with joined ids is listed
  under `same_as`. A line that's under another id is given as "crew north (as W6)", since the finding
  that corrects it has to name that id.
- A `same_person` finding moves a person's days, pay and own refunds from `worker` to `same_as`, in
  every crew. Their figures are worked out once in each crew, under the id and name of `same_as`,
  and that id settles ties for an odd paisa.
- Other findings and drawers' refunds go by the id that they name, before or after a `same_person`
  finding. So a false name strikes only what's recorded under that id.
- A case is refused if a `same_person` finding that stands has a `same_as` that's false in a crew
  where its `worker` is genuine, and is credited with a day or recorded as paid. A payment counts
  even if it's for nothing, or someone else drew it. The refusal names both ids and the crew.
- A case is refused if any `same_person` finding has an unknown id or the same id twice, even one
  that a later finding replaces. So it is if, among those that stand, a `same_as` is itself joined
  to another id.
- An overpayment is never set off against arrears. Someone who is owed money in one crew and was
  overpaid in another appears in both lists in full, and has both To pay and To recover in their
  totals.
- Money paid against a false name is listed under that name, apart from the workers. Finding who drew
  it is left to the authorities.
- A crew with no genuine worker earns nothing. The statement still shows the value of its pits.
- Wages that were paid, but late, earn compensation too.
- A case has one schedule. Work done under different rates goes in separate cases, and double days
  are only found within a case.
- Each pit's value is rounded to the nearest paisa, so that the printed values add up to the
  earnings. Compensation is rounded once for each worker in each crew. Halves round up.
- Odd paise go to the shares that rounding cut the most, and in a tie to the id that sorts first.
- The minimum wage applies to a worker's days in each crew, and is rounded up to the paisa.
- Arrears are late from the crew's original due date, and not from the meeting.
- Compensation isn't compounded. Once paid to a genuine worker, it's never taken back. Paid to a
  false name, it's recovered with the wages.
- No interest is charged on money to recover.
- A worker's refund leaves Paid as it is. Their arrears or overpayment in that crew come from Paid
  less their refunds, so arrears can be more than the wage if they never received the pay.
- For compensation, a worker's refund counts as unpaid from the day after its date, on late days
  only, and only so far as it leaves them short of their wage.
- A crew's table has a column after Paid, Refunded, only if one of its workers made a refund. Days
  late is blank for that worker in that crew.
- A crew's table has a last column, Compensation paid, only if one of its workers has some. It's
  what's recorded in that crew under the person's genuine ids, less what someone else drew.
  `--by-worker` and slips don't show it.
- A drawer's refund is a negative row in the false names' list, whose total is what's still to
  recover. These rows follow their crew's other rows, in order of worker's id, then date, then as
  entered.
- A refund is refused if it's for nothing, is dated after the statement, or is a worker's and names
  an id that's false in that crew, even one that was found false later.
- A case is refused if, by the end of any date, a worker's refunds in a crew exceed the wages recorded
  as paid to them there, whoever drew those. Compensation doesn't count. So it is if drawers' refunds
  for a name in a crew exceed what the false names' list shows as drawn, where compensation does
  count. The refusal gives the first such date for that name.
- A worker's limit counts the wages and refunds under all of their joined ids, apart from any id
  that's false in that crew, since that would accept a false name's pay from a genuine worker
  (rule 3). Its refusal names `same_as`.
- `--by-worker` has a row for each worker who has one in any crew, in order of id. `--worker` has a
  row for each of that person's crews, in the case's order, and shows nothing of anyone else. Neither
  shows money that someone else drew. With no rows, `None` replaces the table. Any of a person's
  joined ids gives the same slip, headed by `same_as`.
- Giving both options exits with 2 before the case is read. A refused case exits with 1 whatever id
  is given. If `--worker` is repeated, the last one counts.
- A table of totals whose own sums won't fit in 64 bits is refused as too large, even if the
  statement isn't.
- A genuine worker who was paid for days they didn't work is listed as overpaid, unless a
  `not_received` finding says that someone else drew that pay. They keep their row, even with no days
  and nothing paid.
- A `not_received` finding gets one row in the false names' list, for its wages plus compensation.
  These rows follow their crew's other rows, in order of worker's id and then date. One for nothing
  at all gets no row, which is how to withdraw an earlier one. Nor does one whose name is false in
  that crew, since those payments are listed whole.
- A case is refused if a `not_received` finding that stands has no payment for its crew, worker and
  date, or gives more wages or more compensation than was recorded there. That holds even if it's
  for nothing, or its name is false. One that a later finding replaces needn't fit the payments.
- An absence is refused if no line is recorded for its crew, id and date, and no earlier attendance
  finding has them, even if a later finding replaces it. A recorded line of absence counts as a line.
- A false name is refused if its id has no attendance line, attendance finding or payment in its
  crew, or in any crew if it gives none. That attendance finding may come before or after it. Both
  checks go by the id that's named, whatever is joined to it.
- A false name stays false, whatever attendance findings come before or after it.
- Two half days on one date are allowed, in one crew or in two. Recorded lines add up, so a half day
  that's entered twice is a full day, and only a finding of absence cancels a recorded day.
- A measurement with no dimension is refused. A dimension of `null` counts as left out.
- Ids and soil types have to match exactly, including their case.
- A name, an id or a soil type is printed in full, with � for each control character or direction
  mark, such as U+200E, U+200F and U+061C, in refusals too. A row with a cell of over 100 characters
  isn't lined up with the rest of its table.
- A case is refused if it has an unknown or repeated field, a negative figure, a repeated or unknown
  id, a pit whose corrected soil has no rate, a crew that ends before it starts or after the date of
  the statement, or a payment before its crew's first day or after the date of the statement.
- A recorded line outside its crew's dates is accepted if a finding of absence strikes it, or if its
  name is false in that crew. Any other line or attendance finding outside those dates is refused,
  including an absence where no line is recorded, and a finding that a later one replaces. The
  crew's dates, and so its due date, don't move.
