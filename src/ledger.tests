import ./samples { march }

fn on(day: Int, paise: Paise) -> Entry { Entry { date: march(day), paise } }

test "only the end of a date counts, whatever the order of its entries" {
  expect first_overdrawn([]) is none
  expect first_overdrawn([on(5, -100), on(5, 60), on(5, 40)]) is none
  expect first_overdrawn([on(5, 100), on(5, -60), on(5, -41)]) == march(5)
}

test "a later payment doesn't cover an earlier refund, and the first such date is given" {
  expect first_overdrawn([on(9, -1), on(20, 500), on(7, -101), on(5, 100)]) == march(7)
}

test "sums beyond 64 bits are exact" {
  most = Int.max_value()
  history: List<Entry> = [on(5, most), on(5, most), on(6, -most), on(7, -most)]
  expect first_overdrawn(history) is none
  expect first_overdrawn(history + [on(8, -1)]) == march(8)
}
