# Reviews

## 2027-01-09, at 50a145f: no bug found

### What was tried
- 20,000 random cases against a separate model in exact fractions, with every kind of finding, both
  kinds of refund, ties and a leap day. The same cases were refused. For the other 8,017, of which
  3,900 had joined ids, the statement, `--by-worker` and a slip agreed word for word.
- Odd numbers, dates and names; repeated, misspelled and null fields; other encodings; the pond cut
  short at each byte, given twice, and read through a link and a slow pipe; an empty case; its own
  output as input; bad options; a full disk. None gave a panic or a wrong figure.
- Cases of up to 60 MB, with 200,000 each of: one worker's payments and refunds, crews, ids joined
  to one person, tied shares with long names, missed pits, and double days. Each took under 2 s.
- The library from a new project: README.md's examples, and a case written to JSON and read back.

### Gaps for the owner to decide
Each follows the ticket or NOTES.md, so none is counted as a bug, but each could hurt someone.
"Devi's case" is examples/pond.json with a worker W6 added, W4's line for 2026-03-04 and 330 of her
990 moved to W6, and a finding that W6 is the same as W4.

1. **Arrears can be listed as payable to a false name.** In Devi's case, find W4 false. "W4 Devi" is
   then to be paid 23.10 for W6's day, and is also on the false names' list for 660.00. W6 appears
   nowhere, and `--worker W6` is headed W4, so the office could pay into the false card. A refund
   under W4, the id on her slip, is refused. Should this case be refused, or shown under W6?
2. **A finding under the wrong id or crew can do nothing, with no warning.** In Devi's case, find W4
   absent in south on 2026-03-04. The statement shows all three days under W4 and doesn't change,
   since that line is W6's. She keeps the day, and is asked for 240.00 where the meeting meant
   414.00. In the plain pond, finding W4 absent or false in north also changes nothing. Should a
   finding that strikes nothing be refused or pointed out?
3. **A refund that was really made can get the whole case refused.** README.md gives one way: the
   refunder's name is later found false. There's a second, the open question in NOTES.md. In Devi's
   case, W4's refund of 700 in south on 2026-04-08 is accepted. Once W6 is found false it's refused,
   as over her limit of 660, though the ticket says that the limit counts wages under both ids. If
   the office takes the refund out, nothing shows that 700 came back.
4. **Some findings can't be corrected by a later one,** though README.md says that a later finding
   replaces an earlier one on the same point. The office has to delete the earlier one.
   - In Devi's case, a later finding that W4 is the same as W6 is refused, and so is W6 as W6. So a
     join can't be turned round, which would mend gap 1, or undone.
   - A second `missed_pit` with the same id is refused. A `measurement` or `soil` finding works.
   - A false name stays false: a later finding that W9 was present in north changes nothing.
5. **A line that's entered twice counts twice, with no warning.** Repeat W1's payment in the pond,
   and her 945.00 of arrears and compensation is gone. A half day under each of two joined ids, in
   one crew on one date, becomes a full day.

## 2027-01-09, at eaa1109: two bugs, and neither changes a figure

### What was tried
This review looked where the one above didn't.
- 20,000 random cases with figures up to the 64-bit limit and dates from the year 1 to 9999. For the
  6,691 that were accepted, the arrears and overpaid lists agreed with a separate model, and
  shuffling the records didn't change `--by-worker`.
- A second meeting for each of those: pay and refund just what's listed, and run again 30 days later.
  Nothing was left to pay or recover, except in 355 cases with a row under a false id (gap 6).
- Every Unicode character in a name, and Indian and right-to-left scripts. Numbers with exponents or
  in quotes, escaped field names, and a finding's `type` given last or twice.
- A case of 340 MB (3 s), a reader or writer that stalls for two minutes, closed standard streams,
  and odd file names and options.
- The library from a new project: a case built in code, catching refusals, and everyone's slip.

### Bugs, worst first
1. **Making everyone's slip takes minutes for a district.**
   - Input: 50,000 workers, as in test/district.py, over a season of 16 weeks. Each week has crews of
     ten, each with a pit, six days and a payment for each worker. There are no findings. A caller
     makes one `Statement`, and then `render_slip(Slip(statement, row.worker))` for each row of
     `ByWorker(statement)`.
   - Right answer: a few seconds. A slip is for handing to each person, and all of them together
     have just one row for each account. Reading the case and making the statement and `ByWorker`
     take 4 s.
   - What it did: the slips took 363 s. They took 45 s for 20,000 workers, 7 s for 10,000 and 0.7 s
     for 5,000. A village of 300 isn't affected (6 ms). The command has no faster way, since it
     prints one slip a run.
2. **Tables drop an invisible direction mark from a name or an id (minor).** Such marks come with
   text that's pasted from Urdu or Arabic documents. They are U+200E, U+200F and U+061C.
   - Input: examples/pond.json with every `"W4"` changed to `"W4\u200e"`.
   - Right answer: the mark is printed, or � in its place. NOTES.md says that a name or an id is
     "printed in full, with � for each control character".
   - What it did: the statement is exactly examples/pond.txt, so it lists W4, but `--worker W4` exits
     with 2, saying "the case lists no worker W4". With the mark, the slip is headed `W4� Devi`. A
     name with a mark also loses it in the tables, and has � on the slip.

### More gaps for the owner to decide
These follow on from the five above, which all still stand.

6. **Paying as the statement says doesn't settle gap 1.** Record that 23.10 as paid to W4 in south on
   2026-06-27 (wages 22, compensation 1.10). It's still listed as owed to W4, and is now also on the
   false names' list, to be recovered. That would repeat at each meeting. Only a payment under W6,
   which the statement never shows, settles it.
7. **A name in a right-to-left script can reverse its row's figures on screen.** In the pond, name W4
   `رضیہ`. The bytes are in the right order, but laid out by Unicode's rules for text direction (tried
   with FriBidi), her row in south reads `990.00 750.00 18.92 731.08 3` under `Days Share Top-up Wage
   Paid`. `--by-worker` is reversed too. Ending the name with U+200E, the usual remedy, doesn't help
   (bug 2). Will such names be used?
8. **Compensation that was already paid is shown nowhere for a genuine worker.** Add `"compensation":
   5000` to W4's payment in the pond, though none was due. The statement, `--by-worker` and her slip
   don't change at all. NOTES.md says that it's never taken back, but the meeting can't even see it,
   and so can't ask who drew it. Should it be shown?
9. **A drawer's refund that was really made can get the case refused,** which is a third way into
   gap 3. In the pond, find that W4 didn't receive 330 in south on 2026-03-16, and add a drawer's
   refund of 330 on 2026-04-08. That's accepted. Once a later finding says 300, the case is refused,
   and the 30 that's owed back to the drawer can't be recorded.
10. **A double day is paid if the two crews are in separate cases,** as they must be if their rates
    differ. Mark W4 in north on 2026-03-02, and the pond is refused. Split it into a case for each
    crew, and both are accepted: she keeps that day in south, and is owed 560.00 for it in north.
    README.md and NOTES.md say so, but SPEC.md's rule has no such exception.
