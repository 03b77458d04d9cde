import ./helpers { unwrapped }
import ./tales { Inscription }
import ./visit { last_answer }

fn shown(age: Age, subject: Subject) -> Text {
  var page = Page.new()
  examine(edit page, age, subject)
  unwrapped(page.lines)
}

fn is_transcribed(cut: Inscription, text: Str) -> Bool {
  text.starts_with("the {cut.by.title} in year {cut.year}:") and cut.gists.all(gist => match gist {
    :used(_, use) => text.contains("our {use.title}.")
    :meaning(figure) => text.contains(readings.meaning(figure)[1..])
    :roof_fell(_, :dead_trunk) => text.contains("dying trunk")
    :roof_fell(_, blame) => text.contains(blame.name)
    else => false
  })
}

test "in every history, a stone shows its place, its figure and all that has been cut on it" {
  for age in history.grow(each(Figure.all)).ages {
    for carved in age.ruin.stones {
      text = shown(age, :stone(carved.figure))
      expect text.contains("{carved.figure.picture}. It is {whereabouts(carved.place)}.")

      transcripts = text.split_text("Cut by ").list()
      expect transcripts.size == 1 + carved.inscriptions.size
      for at, cut in carved.inscriptions { expect is_transcribed(cut, transcripts[at + 1]) }
    }
  }
}

test "a standing stone shows what it rests on and what it carries" {
  var ruin = Ruin.new()
  expect load(ruin, Figure.drum.home()) == "It rests on the ox and the dancer, and carries the sun."
  ruin.grow(:hall, :trunk(:west_slab))
  ruin.move(:dancer, :fallen(:hall))
  expect load(ruin, Figure.drum.home())
    == "It would fall, but it hangs in the fig's grip, and carries nothing but sky."
}

test "an inscription goes where its stone goes" {
  var age = copy history.grow(:ox).ages[0], page = Page.new()
  age.ruin.move(:owl, :reused(:gate, :doorstep))
  examine(edit page, age, :stone(:owl))
  expect page.lines.any(line => line.contains("Rain Priests in year 0: \"Here is our library."))
}

test "the temple's stones are counted by kind, and the fig is shown where it is" {
  var age = copy history.grow(:ox).ages[0]
  age.ruin.grow(:library, :rootlets)
  age.ruin.grow(:hall, :trunk(:east_slab))
  age.ruin.move(:dancer, :fallen(:hall))
  age.ruin.move(:owl, :reused(:gate, :doorstep))
  age.ruin.move(:hen, :reused(:gate, :bench))
  age.ruin.move(:hawk, :buried(:tower))
  expect shown(age, :temple)
    == "The temple has 54 stones: 48 standing, 3 fallen, 2 reused and 1 buried."
  expect shown(age, :fig)
    == "It is all one tree, and its roots are in the Library and the Hall. It comes up into the light in the Hall. Without it, the vine would fall."
}

test "there's no fig to examine in year 0" {
  expect last_answer(["year 0", "examine fig"]) == "There is no fig yet. A bird is circling."
}

test "a trace is shown close up" {
  expect last_answer(["examine holes"])
    == "The holes are at shoulder height. One still has the end of a peg in it."
}

test "in every history, a keepsake shows where it is, and looks more worn as it ages" {
  stages = [(0, "as new"), (100, "speck"), (300, "patches"), (500, "pitted"), (800, "so worn")]
  story = history.grow(each(Figure.all))
  for age in story.ages {
    for find in age.finds {
      text = shown(age, :keepsake(find.keepsake))
      expect text.contains("{keepsakes.picture(find.keepsake)}. It is {scenery.spot(find)}.")

      arrival = story.events.first_where(event => event.what == :arrived(find.keepsake.owners))
      years = age.year - (arrival?.year else 0)
      expect stages.last_where(stage => stage.0 <= years) is some((_, sign)) and text.contains(sign)
    }
  }
}

test "only the present tenants can be examined" {
  expect last_answer(["examine soldiers"]) == "The soldiers aren't here."
  expect last_answer(["examine nuns"]) == "The Grey Nuns aren't here."
  expect last_answer(["examine players"]) == last_answer(["examine people"])
}
