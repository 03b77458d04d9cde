import ./carvings { Figure }
import ./keepsakes { Keepsake }
import ./peoples { People }
import ./ruin
import ./visit { Visit, last_answer, outcome }

test parse {
  "  "                 => :nothing
  "Go to the LIBRARY." => :enter(:library)
  "n"                  => :walk(:north)
  "century 10"         => :visit(10)
  "year 0"             => :visit(0)
  "year 101"           => :visit(2)
}

test "a command has other names" {
  visitor = Visit.new()
  for (line, plain) in [
    ("why did the roof fall", "ask hall"),
    ("find heron", "examine heron"),
    ("follow heron", "examine heron"),
    ("seed heron", "plant heron"),
    ("next", "later"),
    ("back", "earlier"),
    ("m", "map"),
    ("l", "look"),
    ("h", "help"),
  ] {
    expect outcome(visitor, line) == outcome(visitor, plain)
  }
}

test "a visitor leaves by saying so, and not by mentioning it" {
  word = each("quit", "q", "exit", "Quit!")
  expect parse(word) == :quit
  for line in ["ask {word}", "{word} library", "don't {word}", "{word}x", "{word}'s"] {
    expect parse(line) != :quit
  }
}

test "quit in brackets isn't leaving" {
  expect parse("(quit)") != :quit
  expect last_answer(["(quit)"]) == "The stones don't follow you. Try: help"
}

test "a time outside the thousand years is refused" {
  line =
    each("century 11", "century -1", "year 1001", "year -1", "c 0.5", "year 99999999999999999999")
  expect parse(line) is :puzzled(_)
}

test "half a century isn't five" { expect parse("century .5") is :puzzled(_) }

test "a point before a digit makes a fraction, and one after the last only ends the sentence" {
  (verb, unit) = each(("century", 1), ("year", 100))
  number = each(0..=10)
  (open, close) = each(("", ""), ("", "."), ("", "..."), ("\"", "\"."), ("'", ".'"), ("", "?!"))
  expect parse("{verb} {open}{number * unit}{close}") == :visit(number)
  for whole in ["", "0", "1", "-", "+"] {
    expect parse("{verb} {open}{whole}.{number * unit}{close}") is :puzzled(_)
  }
}

test "moving to a room is walking, and leaves the history alone" {
  expect last_answer(["move to the library"]) == last_answer(["go library"])
}

test "no way of walking moves the seed" {
  verb = each("", "go", "walk", "enter", "move")
  for room in Room.all {
    expect parse("{verb} to the {room.title}") == :enter(room)
    expect parse("{verb} back to the {room.title}") is not :plant(_)
  }

  for way in Direction.all { expect parse("{verb} {way.name}") == :walk(way) }
  for figure in Figure.all { expect parse("{verb} to the {figure.name}") is not :plant(_) }
}

test "a name beside punctuation isn't ignored" {
  visitor = Visit.new()
  for (line, plain) in [
    ("examine the gate's doorstep", "examine ox"),
    ("examine the gate’s doorstep", "examine ox"),
    ("examine gate: doorstep", "examine ox"),
    ("hear the library's roof", "hear library"),
    ("examine the heron’s inscription", "examine heron"),
    ("plant by the library's east pillar", "plant mouse"),
    ("plant the seed by the east pillar (library)", "plant mouse"),
  ] {
    expect outcome(visitor, line) == outcome(visitor, plain)
  }

  expect outcome(visitor, "examine ox").room == :gate
}

// What may stand before and after a name.
const marks: List<(Text, Text)> = ["'s", "’s", "'S", "’"].map(ending => ("", copy ending))
  + ":: ;; ,, () [] \{} <> \"\" '' “” ‘’ «» ``".words()
    .map(pair => ("{pair.char_list()[0]}", "{pair.char_list()[1]}"))
  + [("(", "'s)"), ("(“", "”)’s:")]

test "every name counts just the same with 's or a mark beside it, with or without a space" {
  age = history.grow(:ox).ages[6]
  (open, close) = each(marks)
  names: List<Text> = Figure.all.map(figure => copy figure.name)
    + Keepsake.all.flat_map(keepsake => [keepsake.name, keepsake.look.title].map(name => copy name))
    + Room.all.flat_map(room => [room.title, "{room.bearing} room"].map(name => copy name))
    + age.tenants.lodgings.map(lodging => copy lodging.use.title)
    + plan.Part.all.map(part => copy part.title)
    + ruin.Job.all.map(job => copy job.title)
    + peoples.Trace.all.map(trace => copy trace.name)
    + People.all.map(people => copy people.title)
    + ["actor", "stones", "people", "fig", "seed", "temple", "inscription", "roof", "here"]
  for name in names {
    for (before, after) in [
      ("examine", ""),
      ("ages the", "doorstep"),
      ("hear crown", "stone"),
      ("ask", "about the fig"),
      ("ask the actor about", ""),
      ("plant by the", "east pillar"),
      ("move the seed from the hall to", ""),
    ] {
      due = parse("{before} {name} {after}")
      expect parse("{before} {open}{name}{close} {after}") == due
      if not open.is_empty() { expect parse("{before}{open}{name}{close}{after}") == due }
    }
  }

  for room in Room.all { expect parse("go {open}{room.title}{close}") == :enter(room) }
}
