import ./samples { march }

fn message(problem: Problem) -> Text { "{problem}" }

test message {
  :repeated_worker("W1")      => "two workers have the id W1"
  :repeated_crew("A")         => "two crews have the id A"
  :repeated_pit("P1")         => "two pits have the id P1"
  :unknown_worker("W1")       => "worker W1 isn't in the list of workers"
  :unknown_crew("A")          => "crew A isn't in the list of crews"
  :unknown_pit("P1")          => "pit P1 isn't in the list of pits, or in an earlier finding"
  :ends_before_it_starts("A") => "crew A's last day is before its first"
  :unfinished_crew("A")       => "crew A's last day is after the date of the statement"
}

expect message(:outside_crew_dates("A", "W1", march(9)))
  == "worker W1 is marked on 2026-03-09, which isn't one of crew A's days"

expect message(:future_payment("W1", march(9)))
  == "the payment to worker W1 on 2026-03-09 is after the date of the statement"

test "any refusal is one line of plain text, and one more for each double day" (problem: Problem) {
  lines = message(problem).split('\n').list()
  expect lines.size == if problem is :double_booked(bookings) { 1 + bookings.size } else { 1 }
  expect lines.all(line => line.char_list().all(char => not char.is_unsafe_to_print()))
}
