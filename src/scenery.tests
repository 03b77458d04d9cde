import ./helpers { unwrapped }
import ./peoples { Trace }

// The list that follows a label, with its wrapping undone.
fn listed(page: Page, label: Str) -> Text {
  (_, some(rest)) = unwrapped(page.lines).cut_text(label) else return ""
  rest.cut('.').0
}

test "a room lists each stone as what it is there, and the traces that earlier uses left" {
  for age in history.grow(each(Figure.all)).ages {
    for room in Room.all {
      var page = Page.new()
      look(edit page, age, room)
      for stone in age.ruin.stones.filter(stone => stone.place.room() == room) {
        name = "the {stone.figure.name}"
        expect match stone.place {
          :built(_) => listed(page, "Standing:").contains(name)
          :fallen(_) => listed(page, "Fallen:").contains(name)
          :buried(_) => listed(page, "Buried:").contains(name)
          :reused(_, job) => listed(page, "Reused:").contains("{name} as {prose.a(job.title)}")
        }
      }

      for trace in Trace.all {
        was_left = age.tenants.remnants.any(left => left.room == room and left.use.trace == trace)
        is_fresh = age.tenants.lodgings.any(own => own.room == room and own.use.trace == trace)
        expect listed(page, "Traces:").contains(trace.title) == (was_left and not is_fresh)
      }
    }
  }
}

test "a room shows just its own keepsakes, each in the state that the list of finds gives" {
  for age in history.grow(each(Figure.all)).ages {
    var finds = Page.new()
    list_finds(edit finds, age)
    expect finds.lines.size == age.finds.size
    for room in Room.all {
      var page = Page.new(), due = List<Text>()
      look(edit page, age, room)
      for at, find in age.finds {
        if find.room != room { continue }

        state: Text = match find.state {
          :kept(_, _) => "kept by the {age.tenants.people.title}"
          :lying => "lying"
          :buried => "buried"
        }

        expect finds.lines[at] == "The {find.keepsake.name} is {state} in the {room.title}."
        due.push("Keepsake: the {find.keepsake.name}, {state} in this room.")
      }

      expect page.lines.filter(line => line.starts_with("Keepsake")) == due
    }
  }
}
