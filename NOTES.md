# Notes

## Open questions for the owner
SPEC.md leaves these open. Each says what the program does until someone decides otherwise.

- **Who settles a day that's booked twice?** If the findings leave someone with more than one day on
  a date, the case is refused and every such date is listed. Picking a crew would move other
  people's wages on a guess, so the meeting has to say where the person was.
- **May an overpayment be set off against arrears?** No. Someone who is owed money in one crew and
  was overpaid in another appears in both lists, in full.
- **Who repays money paid against a false name?** It's listed under that name, apart from the
  workers. Finding who drew it is left to the authorities.
- **What does a crew with no genuine worker earn?** Nothing, since there's nobody to share it. The
  statement still shows the value of its pits, so that the meeting can ask who dug them.
- **Do wages that were paid, but late, earn compensation too?** Yes. Otherwise paying the arrears on
  the eve of the statement would wipe out the compensation.

## Rules that must always hold
1. A crew's shares add up exactly to its earnings, before any minimum wage top-up.
2. Nobody is credited with two full days on one date, or with anything more than one.
3. Money paid against a false name is never recovered from the genuine workers.
4. My share follows my days, to the paisa, and I never get less than the minimum wage for them.
5. What I was paid, plus my arrears, less what I must give back, is exactly my wage.
6. Every day that my wage is late earns compensation.
