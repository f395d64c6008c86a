import ./samples { new_hire, task }

test "a key follows its renames, and each name that it leaves gets another" {
  var labels = Labels()
  labels.swap("leeds", "hull")
  labels.swap("hull", "bath")
  labels.swap("york", "leeds")
  expect labels.name_of("leeds") == "bath" and labels.name_of("york") == "leeds"
  expect labels.name_of("paris") == "paris"

  name = each<Name>("leeds", "york", "hull", "bath", "paris")
  expect labels.name_of(labels.key_of(name)) == name
}

fn renaming(from: Name, to: Name) -> Frozen<Labels> {
  var labels = Labels()
  labels.swap(from, to)
  Frozen.of(labels)
}

test "each field of terms and audiences has its own names" {
  glossary = Glossary(
    job: renaming("york", "clerk"),
    site: renaming("york", "hull"),
    contract: renaming("york", "staff"),
  )

  terms = Terms { ..new_hire().terms, job: "york", site: "york", contract: "york" }
  Terms { start, manager, week, .. } = terms
  shown = ShownTerms { job: "clerk", site: "hull", contract: "staff", start, manager, week }
  expect glossary.shown_terms(terms) == shown and glossary.saved_terms(shown) == terms
  expect glossary.shown_position(terms.position())
    == ShownPosition { job: "clerk", site: "hull", contract: "staff" }

  saved = task(audience: [Group { job: "york", site: "york", contract: "york" }, Group {}])
  described = ShownTask {
    title: saved.title,
    minutes: saved.minutes,
    audience: [ShownGroup { job: "clerk", site: "hull", contract: "staff" }, ShownGroup {}],
    responsible: :hire,
    due_day: none,
  }

  expect glossary.shown_task(saved) == described and glossary.saved_task(described) == saved
}
