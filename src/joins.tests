import ./samples { same_person }

test "an id is joined by its last finding, and several can be joined to one" {
  joins = Joins([same_person("W6", "W7"), same_person("W8", "W4"), same_person("W6", "W4")])
  ids: List<WorkerId> = ["W4", "W6", "W7", "W8"]
  expect ids.map(id => joins.person(id)) == ["W4", "W4", "W7", "W4"]
}

test "a chain or a ring is refused, but only among the findings that stand" {
  chain: List<Finding> = [same_person("W6", "W7"), same_person("W7", "W4")]
  expect Joins(each(chain, chain.reversed())).check_no_chain() fails :chained_join("W7")
  expect Joins([same_person("W6", "W7"), same_person("W7", "W6")])
    .check_no_chain() fails :chained_join("W7")
  Joins(chain + [same_person("W6", "W4")]).check_no_chain()
}
