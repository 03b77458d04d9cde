import ./carvings { Figure }
import ./commands { parse }
import ./peoples { ten_peoples }
import ./ruin
import ./visit { Visit, last_answer, outcome, visitor_in }

// Who answers

test "a question can be put to an inhabitant by name" {
  visitor = Visit.new()
  expect outcome(visitor, "Ask the actor about the fig.") == outcome(visitor, "hear fig")
  expect last_answer(["ask people"]).starts_with("The stones")
}

test "the one who is asked answers the question that was asked" {
  expect last_answer(["talk to the actor about the library"]) == last_answer(["hear library"])
  expect last_answer(["year 700", "ask the Green Pilgrims about the fig"])
    == last_answer(["year 700", "hear fig"])
  expect last_answer(["ask about the players' doorstep"]) == last_answer(["ask doorstep"])
}

test "inhabitants answer for themselves, by any name that the program gives them" {
  seed = each(Figure.all)
  var visitor = visitor_in(:hall, seed: seed)
  for age in history.grow(seed).ages {
    _ = visitor.answer(parse("year {age.year}"))
    people = age.tenants.people
    for topic in ["fig", "temple", "people", "hall", "Rain Priests", "dyers"] {
      due = visitor.answer(parse("hear {topic}"))
      for verb in ["ask", "talk to", "talk with", "listen to"] {
        for name in [people.title, people.speaker, "people"] {
          expect visitor.answer(parse("{verb} the {name} about the {topic}")) == due
        }
      }
    }

    // To be asked about isn't to be asked.
    expect visitor.answer(parse("ask about the {people.title} who live here"))
      == visitor.answer(parse("ask people"))
  }
}

test "a question to a people who have gone, about the fig, is for the stones" {
  expect last_answer(["ask soldiers about the fig"]) == last_answer(["ask fig"])
}

test "the stones answer what's put to them, whoever else is mentioned" {
  century = each(0..=10)
  visitor = visitor_in(:hall, century)
  tenants = history.grow(:ox).ages[century].tenants.people
  for verb in ["ask", "talk to", "talk with", "listen to"] {
    for name in [tenants.title, tenants.speaker, "people"] {
      for topic in ["heron", "fig", "temple", "west pillar"] {
        // The leaves in the pilgrim's hair are a key word too.
        subject: Text = if name.contains("leaves") { "leaves {topic}" } else { topic }
        expect outcome(visitor, "{verb} the stones what the {name} did about the {topic}")
          == outcome(visitor, "ask {subject}")
      }
    }
  }

  expect outcome(visitor, "hear the stones in the library") == outcome(visitor, "hear library")
}

// What "about" does

test "about doesn't lose what was asked" {
  visitor = Visit.new()
  for (line, plain) in [
    ("ask the actor what the heron is about", "hear heron"),
    ("ask the actor how the library came about", "hear library"),
    ("ask the players in the gate about the doorstep", "hear ox"),
    ("ask the stones what the players did about the fig", "ask fig"),
    ("ages soldiers about dyers", "ages dyers"),
    ("examine soldiers about players", "examine players"),
    ("ask the players in the gate about the dyers", "hear dyers"),
  ] {
    expect outcome(visitor, line) == outcome(visitor, plain)
  }

  expect outcome(visitor, "hear ox").room == :gate and outcome(visitor, "hear dyers").room == :hall
}

const topics: List<Text> = [
  "", "heron", "helmet", "library", "tavern", "west pillar", "doorstep", "holes", "inscription",
  "fig", "temple", "people", "players", "dyers", "roof", "cabbage",
]

test "an about that ends a line counts for nothing" {
  visitor = Visit.new()
  verb = each("ask", "hear", "talk to", "examine", "ages")
  for asked in ["", "the actor", "the players", "the stones", "the soldiers", "the actor about"] {
    for topic in topics {
      line = "{verb} {asked} {topic}"
      expect outcome(visitor, "{line} about?") == outcome(visitor, line)
    }
  }
}

test "a room before about says whose seat, job or trace is meant, unless another comes after it" {
  visitor = visitor_in(:tower)
  (opening, verb) = each(
    ("ask the players", "hear"),
    ("talk to the actor", "hear"),
    ("ask the stones", "ask"),
    ("examine the floor", "examine"),
  )
  things = plan.Part.all.map(part => copy part.title)
    + ruin.Job.all.map(job => copy job.title)
    + peoples.Trace.all.map(trace => copy trace.name)
  for room in ["gate", "library", "theatre", "north room"] {
    for thing in things {
      line = "{opening} in the {room} about the {thing}"
      expect outcome(visitor, line) == outcome(visitor, "{verb} {thing} of the {room}")
      for other in ["of the hall", "in the tavern", "of the west room", "here", "of this room"] {
        expect outcome(visitor, "{line} {other}") == outcome(visitor, "{verb} {thing} {other}")
      }
    }
  }
}

test "a room in the tenants' address doesn't say whose inscription or roof is meant" {
  visitor = Visit.new()
  for (line, plain) in [
    ("ask the players in the gate about the inscription", "hear cloud"),
    ("ask the players about the gate's inscription", "hear ox"),
    ("ask the players about the gate's roof", "hear gate"),
    ("ask the stones in the gate about the inscription", "ask ox"),
  ] {
    expect outcome(visitor, line) == outcome(visitor, plain)
  }
}

test "a room before about changes no other question" {
  visitor = Visit.new()
  for topic in ["heron", "helmet", "library", "fig", "temple", "people", "dyers", "roof"] {
    expect outcome(visitor, "ask the players in the gate about the {topic}")
      == outcome(visitor, "hear {topic}")
  }

  expect outcome(visitor, "ask the stones of the hall about the library") == outcome(visitor, "ask")
  expect outcome(visitor, "ask the gate's doorstep about the library") == outcome(visitor, "ask ox")
}

test "of two peoples, ages and examine take the one that ask does" {
  visitor = Visit.new()
  first = each(ten_peoples)
  for second in ten_peoples.filter(people => people != first) {
    for link in ["about the", "and the"] {
      both = "the {first.title} {link} {second.title}"
      is_put_to_tenants = first == :players
      taken = if is_put_to_tenants or link == "about the" { second } else { first }
      expect outcome(visitor, "ask {both}")
        == outcome(visitor, "{if is_put_to_tenants { "hear" } else { "ask" }} {taken.title}")
      for verb in ["ages", "examine"] {
        expect outcome(visitor, "{verb} {both}") == outcome(visitor, "{verb} {taken.title}")
      }
    }
  }

  // These have no second people to choose, or aren't about one people at all.
  expect outcome(visitor, "examine the players and the {first.title} in the gate")
    == outcome(visitor, "examine people")
  expect outcome(visitor, "ages what the {first.title} did about it")
    == outcome(visitor, "ages {first.title}")
}
