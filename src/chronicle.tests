fn fall(figure: Figure, cause: Cause) -> Happening {
  :moved(Move { figure, from: :built(figure.home()), to: :fallen(figure.home().room), cause })
}

test "a collapse is recorded as a chain of causes" {
  var site = Site.new()
  site.move(:scribe, :fallen(:library), :pried)
  expect site.events.map(event => event.what)
    == [fall(:scribe, :pried), fall(:moon, :undermined(:scribe)), fall(:owl, :undermined(:moon))]
}

test "a trunk catches a slab, and lets it go" {
  var site = Site.new()
  site.grow(:library, :trunk(:west_slab))
  site.move(:scribe, :fallen(:library), :pried)
  site.grow(:library, :stump)
  expect site.events.map(event => event.what)
    == [fall(:scribe, :pried), :caught(:moon), fall(:moon, :let_go), fall(:owl, :undermined(:moon))]
}
