import ./samples { catalog_of, task }

test "tasks come after their prerequisites" {
  sorted = catalog_of([("a", task(after: ["c", "b"])), ("b", task(after: ["c"])), ("c", task())])
  expect sorted.entries.map(entry => entry.id) == ["c", "b", "a"]
  expect sorted.entries[2].needs == [0, 1]
  expect sorted.place_of("b") == 1 and sorted.place_of("d") is none
}

test "a cycle or a missing prerequisite is refused" {
  expect catalog_of([("a", task(after: ["a"]))]) fails Flaw.cycle(_)
  expect catalog_of([("a", task(after: ["b"])), ("b", task(after: ["a"]))]) fails Flaw.cycle(_)
  expect catalog_of([("a", task(after: ["b"]))]) fails Flaw.unknown_prerequisite("a", "b")
}

test "a hire has to match every field of a group, and any group of an audience" {
  position = Position { job: "nurse", site: "leeds", contract: "temp" }
  expect task(audience: [Group {}]).is_for(position)
  expect not task(audience: []).is_for(position)
  expect task(audience: [Group { job: "nurse", site: "leeds", contract: "temp" }]).is_for(position)
  expect not task(audience: [Group { job: "nurse", site: "york" }]).is_for(position)
  expect not task(audience: [Group { site: "leeds", contract: "permanent" }]).is_for(position)
  expect task(audience: [Group { job: "porter" }, Group { site: "leeds" }]).is_for(position)
}

test "work carries over unless the task is once per something that differs" {
  from = Position { job: "nurse", site: "leeds", contract: "temp" }
  (field, to) = each<(PositionField, Position)>(
    (:job, Position { ..from, job: "porter" }),
    (:site, Position { ..from, site: "york" }),
    (:contract, Position { ..from, contract: "permanent" }),
  )
  expect task().carries_over(from, to)
  expect task(once_per: PositionField.all.filter(other => other != field)).carries_over(from, to)
  expect not task(once_per: [field]).carries_over(from, to)
  expect not task(once_per: [:job, :site, :contract]).carries_over(from, to)
  expect task(once_per: [:job, :site, :contract]).carries_over(to, to)
}
