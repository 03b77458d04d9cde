fn answer(seed: Figure, century: Century, subject: Subject) -> Text {
  var page = Page.new()
  ask(edit page, history.grow(seed), century, subject)
  page.lines.join(" ").words().map(word => copy word).join(" ")
}

test "a stone traces its fall back to the seed" {
  expect answer(:ox, 2, :stone(:sun)).contains(
    "Roots pried the ox loose in the Hall. That took the drum from under me, and I fell. The seed had fallen in that very room."
  )
}

test "a room tells of roots, collapses and tenants" {
  told = answer(:ox, 6, :room(:hall))
  expect told.contains("A bird left a fig seed") and told.contains("Down came")
  expect told.contains("The players wanted daylight for their theatre, and chose the Hall.")
}

test "the stones don't tell the future" {
  expect not answer(:ox, 1, :stone(:sun)).contains("fell")
  expect not answer(:ox, 9, :people).contains("antiquaries")
  expect answer(:ox, 10, :people).contains("antiquaries")
}
