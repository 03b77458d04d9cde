fn meant(line: Str, century: Int) -> Subject {
  find(line.words().map(word => copy word), history.grow(:ox).ages[century], :hall)
}

test "a stone goes by its carving, its seat or its job" {
  expect meant("heron stone", 0) == :stone(:heron)
  expect meant("west pillar", 0) == :stone(:ox) and meant("west pillar", 6) == :stone(:cat)
  expect meant("crown tower", 0) == :stone(:hawk)
  expect meant("doorstep", 6) == :stone(:cloud)
  expect meant("doorstep", 0) fails Unknown { .. }
  expect meant("crown", 6) fails Unknown { .. }
}

test "a room goes by its name or its present use" {
  expect meant("", 0) == :room(:hall) and meant("library", 0) == :room(:library)
  expect meant("tavern", 6) == :room(:gate)
  expect meant("tavern", 0) fails Unknown { .. }
}

test "traces and people have to be there" {
  expect meant("peg holes", 6) == :trace(:hall, :holes)
  expect meant("soot", 6) fails Unknown { .. }
  expect meant("players", 6) == :people and meant("actor", 6) == :people
  expect meant("players", 0) fails Unknown { .. }
}

test "a whole question is understood by its key word" {
  expect meant("did roof fall", 6) == :room(:hall)
    and meant("is this doorstep here", 6) == :stone(:cloud)
  expect meant("grey fig trunk", 6) == :fig and meant("inscription", 0) == :stone(:sun)
}

test "what a room's description mentions can be examined there and then" {
  expect meant("king", 6) == :room(:hall) and meant("basin sanctum", 0) == :room(:sanctum)
  expect meant("king", 0) fails Unknown { .. }
}
