# Reviews

## 2027-01-09, at 50a145f: no bug found

### What was tried
- 20,000 random cases against a separate model in exact fractions, with every kind of finding, both
  kinds of refund, ties and a leap day. The same cases were refused. For the other 8,017, of which
  3,900 had joined ids, the statement, `--by-worker` and a slip agreed word for word.
- Odd numbers, dates and names; repeated, misspelled and null fields; other encodings; the pond cut
  short at each byte, given twice, and read through a link and a slow pipe; an empty case; its own
  output as input; bad options; a full disk. None gave a panic or a wrong figure.
- Cases of up to 60 MB, with 200,000 each of: one worker's payments and refunds, crews, ids joined
  to one person, tied shares with long names, missed pits, and double days. Each took under 2 s.
- The library from a new project: README.md's examples, and a case written to JSON and read back.

### Gaps for the owner to decide
Each follows the ticket or NOTES.md, so none is counted as a bug, but each could hurt someone.
"Devi's case" is examples/pond.json with a worker W6 added, W4's line for 2026-03-04 and 330 of her
990 moved to W6, and a finding that W6 is the same as W4.

1. **Arrears can be listed as payable to a false name.** In Devi's case, find W4 false. "W4 Devi" is
   then to be paid 23.10 for W6's day, and is also on the false names' list for 660.00. W6 appears
   nowhere, and `--worker W6` is headed W4, so the office could pay into the false card. A refund
   under W4, the id on her slip, is refused. Should this case be refused, or shown under W6?
2. **A finding under the wrong id or crew can do nothing, with no warning.** In Devi's case, find W4
   absent in south on 2026-03-04. The statement shows all three days under W4 and doesn't change,
   since that line is W6's. She keeps the day, and is asked for 240.00 where the meeting meant
   414.00. In the plain pond, finding W4 absent or false in north also changes nothing. Should a
   finding that strikes nothing be refused or pointed out?
3. **A refund that was really made can get the whole case refused.** README.md gives one way: the
   refunder's name is later found false. There's a second, the open question in NOTES.md. In Devi's
   case, W4's refund of 700 in south on 2026-04-08 is accepted. Once W6 is found false it's refused,
   as over her limit of 660, though the ticket says that the limit counts wages under both ids. If
   the office takes the refund out, nothing shows that 700 came back.
4. **Some findings can't be corrected by a later one,** though README.md says that a later finding
   replaces an earlier one on the same point. The office has to delete the earlier one.
   - In Devi's case, a later finding that W4 is the same as W6 is refused, and so is W6 as W6. So a
     join can't be turned round, which would mend gap 1, or undone.
   - A second `missed_pit` with the same id is refused. A `measurement` or `soil` finding works.
   - A false name stays false: a later finding that W9 was present in north changes nothing.
5. **A line that's entered twice counts twice, with no warning.** Repeat W1's payment in the pond,
   and her 945.00 of arrears and compensation is gone. A half day under each of two joined ids, in
   one crew on one date, becomes a full day.
