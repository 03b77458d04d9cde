import ./commands { parse }
import ./helpers { unwrapped }
import ./peoples { Trace }
import ./visit { Visit, last_answer }

// The list that follows a label, with its wrapping undone.
fn listed(page: Page, label: Str) -> Text {
  (_, some(rest)) = unwrapped(page.lines).cut_text(label) else return ""
  rest.cut('.').0
}

test "a room lists each stone as what it is there, and the traces that earlier uses left" {
  for age in history.grow(each(Figure.all)).ages {
    for room in Room.all {
      var page = Page.new()
      look(edit page, age, room)
      for stone in age.ruin.stones.filter(stone => stone.place.room() == room) {
        name = "the {stone.figure.name}"
        expect match stone.place {
          :built(_) => listed(page, "Standing:").contains(name)
          :fallen(_) => listed(page, "Fallen:").contains(name)
          :buried(_) => listed(page, "Buried:").contains(name)
          :reused(_, job) => listed(page, "Reused:").contains("{name} as {prose.a(job.title)}")
        }
      }

      for trace in Trace.all {
        was_left = age.tenants.remnants.any(left => left.room == room and left.use.trace == trace)
        is_fresh = age.tenants.lodgings.any(own => own.room == room and own.use.trace == trace)
        expect listed(page, "Traces:").contains(trace.title) == (was_left and not is_fresh)
      }
    }
  }
}

test "walking through the nine rooms finds each stone exactly once, in every century" {
  for age in history.grow(each(Figure.all)).ages {
    var found = List<Figure>()
    for room in Room.all {
      var page = Page.new()
      look(edit page, age, room)
      inventory =
        page.lines.filter(line => line.size > 10 and (line[..10].is_blank() or line[..10].has(':')))
      listed = inventory.filter(
        line => not line.contains("|") and not line.contains("[") and not line.contains("/")
      )
      found.append(
        listed.join(" ").split_in(ascii_set(" ,.")).filter_map(word => Figure.from_name(word))
      )
    }

    expect found.sorted_by(figure => Int(figure)) == Figure.all
  }
}

test "the dyer's description is closed by a comma when he follows a visitor, too" {
  expect last_answer(["year 400", "go library"])
    .contains("but a dyer, blue to the elbows, has followed you in.")
}

test "a room shows just its own keepsakes, each in the state that the list of finds gives" {
  for age in history.grow(each(Figure.all)).ages {
    var finds = Page.new()
    list_finds(edit finds, age)
    expect finds.lines.size == age.finds.size
    for room in Room.all {
      var page = Page.new(), due = List<Text>()
      look(edit page, age, room)
      for at, find in age.finds {
        if find.room != room { continue }

        state: Text = match find.state {
          :kept(_, _) => "kept by the {age.tenants.people.title}"
          :lying => "lying"
          :buried => "buried"
        }

        expect finds.lines[at] == "The {find.keepsake.name} is {state} in the {room.title}."
        due.push("Keepsake: the {find.keepsake.name}, {state} in this room.")
      }

      expect page.lines.filter(line => line.starts_with("Keepsake")) == due
    }
  }
}

fn finds_in(year: Int) -> List<Text> {
  var visitor = Visit.new()
  _ = visitor.answer(parse("year {year}"))
  visitor.answer(parse("finds")).lines
}

test "the finds are those that have come by this year, oldest first" {
  expect finds_in(0) == ["The gong is kept by the Rain Priests in the Sanctum."]
  expect finds_in(600) == [
    "The gong is lying in the Cistern.",
    "The helmet is kept by the players in the Hall.",
    "The pestle is lying in the Cistern.",
    "The smoker is lying in the Sanctum.",
    "The mask is kept by the players in the Hall.",
  ]
  expect finds_in(1000) == [
    "The gong is buried in the Cistern.",
    "The helmet is kept by the antiquaries in the Kitchen.",
    "The pestle is buried in the Cistern.",
    "The smoker is buried in the Kitchen.",
    "The mask is kept by the antiquaries in the Kitchen.",
    "The flask is buried in the Kitchen.",
    "The whistle is kept by the antiquaries in the Kitchen.",
  ]
  expect last_answer(["help"]).contains("finds                list the keepsakes")
}

test "a museum that holds nothing shows no exhibit" {
  expect last_answer(["plant hen"]).contains("and now holds nothing.")

  answer = last_answer(["plant hen", "year 1000", "examine museum"])
  expect answer.contains("== The Dormitory, year 1000 ==") and not answer.contains("Keepsake:")
  expect answer.contains(
    "use it as their museum. The shelves are lined with velvet, and a clerk is ruling labels. Standing:"
  )
}
