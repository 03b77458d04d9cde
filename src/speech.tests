import ./hindsight { lived_through }
import ./history { Age }
import ./keepsakes { Keepsake, Shape }
import ./lore { merge }
import ./peoples { Use, ten_peoples }
import ./ruin { Job }
import ./tales { Gist }
import ./tenancy { Tenancy }

// The new temple, as strangers would find it.
fn found_by(people: People, lore: [Tale]) -> Age {
  Age { ..history.grow(:ox).ages[0], tenants: Tenancy { people, since: 0 }, lore }
}

fn heard(age: Age, subject: Subject) -> Text { explain(evidence.gather(age, subject), subject) }

fn all_subjects(age: Age) -> List<Subject> {
  Figure.all.map(figure => Subject.stone(figure))
    + Keepsake.all.map(keepsake => Subject.keepsake(keepsake))
    + Room.all.map(room => Subject.room(room))
    + age.tenants.remnants.map(remnant => Subject.trace(remnant.room, remnant.use.trace))
    + ten_peoples.map(people => Subject.one_people(people))
    + [:fig, :people, :temple]
}

test "strangers take a doorstep at face value, and misjudge its room by it" {
  var age = found_by(:herders, [])
  age.ruin.move(:carp, :reused(:library, :doorstep))
  expect heard(age, :stone(:carp))
    == "The carp means that there's a spring underneath, if anyone cared to dig. It was carved to be a doorstep. See how well it fits."
  expect heard(age, :room(:library)) == "Going by the carp, this was once the bath house."
}

test "a hidden stone is known only by hearsay" {
  var age = found_by(:herders, [])
  age.ruin.move(:owl, :buried(:library))
  expect heard(age, :stone(:owl)) == "I know of no owl here."

  age.lore.push(Tale { gist: :reading(:owl), source: :nuns, retellings: 1 })
  expect heard(age, :stone(:owl))
    == "I have never seen the owl, only heard of it. The Grey Nuns used to say that the owl is the soul, got slightly wrong."
}

test "a collapse turns into a legend" {
  tale = Tale { gist: :roof_fell(:hall, :roots), source: :dyers, retellings: 3 }
  expect heard(found_by(:herders, [tale]), :room(:hall))
    .ends_with("The dyers saw roots bring down the roof of this room.")
  expect heard(found_by(:herders, [Tale { ..tale, retellings: 4 }]), :room(:hall)).ends_with(
    "They say that a grey serpent came up through the floor of this room, and ate the roof."
  )
}

test "a collapse is put down to what its tale blames, whether heard, read or a legend" {
  (blame, cause, fable) = each(
    (Blame.roots, "roots", "a grey serpent"),
    (Blame.earthquake, "an earthquake", "the hill turned over"),
    (Blame.dead_trunk, "a dying trunk", "the tree carried the roof"),
  )
  tale = Tale { gist: :roof_fell(:hall, blame), source: :nuns }
  expect heard(found_by(:players, [tale]), :room(:hall))
    .ends_with("The Grey Nuns saw {cause} bring down the roof of this room.")
  expect heard(found_by(:players, [Tale { ..tale, read_from: :ox }]), :room(:hall))
    .ends_with("By the writing on the ox, {cause} brought down the roof of this room.")
  expect heard(found_by(:players, [Tale { ..tale, was_once_read: true }]), :room(:hall))
    .ends_with(". {capital(cause)} brought down the roof of this room.")
  expect heard(found_by(:players, [Tale { ..tale, retellings: 4 }]), :room(:hall))
    .contains("They say that {fable}")
  expect heard(found_by(:players, [tale]), :room(:gate))
    == heard(found_by(:players, []), :room(:gate))
}

test "with no tale of a collapse, people blame the fig only where they can see it" {
  var age = found_by(:wayfarers, [])
  age.ruin.move(:drum, :fallen(:hall))
  age.ruin.grow(:gate, :roots)
  expect heard(age, :room(:hall)).ends_with("Somebody's had the roof for a barn.")
  expect heard(age, :temple).ends_with("Eight rooms are still dry.")

  age.ruin.grow(:hall, :roots)
  expect heard(age, :room(:hall)).ends_with("That tree's had the roof off, I should think.")
}

test "another room goes by its bearing" {
  var age =
    found_by(:herders, [Tale { gist: :first_trunk(:library), source: :nuns, retellings: 1 }])
  age.ruin.grow(:library, :trunk(none))
  expect heard(age, :fig).ends_with("The Grey Nuns saw the tree come up in the north-west room.")
}

test "where a stone is hidden makes no difference to anything that's said" {
  var one = copy history.grow(:ox).ages[7]
  var other = copy one
  one.ruin.move(:hawk, :buried(:tower))
  other.ruin.move(:hawk, :buried(:library))
  subject = each(Subject.stone(:hawk), :room(:tower), :room(:library), :fig, :temple)
  expect heard(one, subject) == heard(other, subject)
}

test "nobody names a people, a room or the builders' meaning unless it has come down to them" {
  for age in history.grow(each(Figure.all)).ages {
    strangers = People.all.filter(people => not age.lore.any(tale => tale.source == people))
    for subject in all_subjects(age) {
      said = heard(age, subject)
      expect not said.is_empty()
      expect strangers.all(people => not said.contains(people.title))
      expect Room.all.all(room => not said.contains(room.title))
      for keepsake in Keepsake.all.filter(keepsake => said.contains(keepsake.name)) {
        expect subject == :keepsake(keepsake) or subject == :one_people(keepsake.owners)
        expect age.lore.any(tale => tale.gist == :keepsake(keepsake))
      }

      if subject is :room(room) {
        for use in Use.all.filter(use => said.contains("their {use.title} here")) {
          expect age.lore.any(tale => tale.gist == :used(room, use))
        }
      }

      if subject is :stone(figure) and said.contains(readings.meaning(figure)[1..]) {
        expect age.lore.any(tale => tale.gist == :meaning(figure))
      }
    }
  }
}

test "whoever names an earlier people in any answer names them when asked about the people" {
  for age in history.grow(each(Figure.all)).ages {
    roll = heard(age, :people)
    denied =
      People.all.filter(people => people != age.tenants.people and not roll.contains(people.title))
    for subject in all_subjects(age) {
      said = heard(age, subject)
      expect denied.filter(people => said.contains(people.title)) == []
    }
  }
}

test "each earlier people is named once if a tale of theirs isn't yet a legend, and else never" {
  for age in history.grow(each(Figure.all)).ages {
    roll = heard(age, :people)
    for people in People.all {
      is_known = people != age.tenants.people
        and age.lore.any(tale => tale.source == people and tale.retellings < 4)
      expect roll.count(people.title) == if is_known { 1 } else { 0 }
    }
  }
}

test "a people that's remembered only for its keepsake is named last" {
  lore = [
    Tale { gist: :keepsake(:helmet), source: :soldiers },
    Tale { gist: :keepsake(:thimble), source: :nuns },
    Tale { gist: :carried(:owl), source: :dyers },
    Tale { gist: :carried(:hen), source: :nuns },
  ]
  expect heard(found_by(:players, lore), :people)
    .starts_with("Before us there were the dyers, the Grey Nuns and the soldiers.")
}

test "one tale about anything is enough to know of the people that it came from" (
  gist: Gist,
  stone: Figure,
) {
  tale = Tale { gist, source: :nuns }
  for fresh in [Tale { ..tale, retellings: 3 }, Tale { ..tale, read_from: stone }] {
    expect heard(found_by(:players, [fresh]), :people)
      == "Before us there were the Grey Nuns. I never heard the names of any others."
  }

  expect heard(found_by(:players, [Tale { ..tale, retellings: 4 }]), :people)
    == "Before us there were the old people. Nobody remembers what they called themselves."
  expect heard(found_by(:nuns, [tale]), :people)
    == "Somebody was here before us, but there was nobody left to ask."
}

// The sentences about a stone that wouldn't be said without the tales that it was moved, apart from
// the one that only admits to having heard of it.
fn told_of_moving(age: Age, figure: Figure) -> List<Text> {
  untold = Age { ..age, lore: age.lore.filter(tale => tale.gist != :carried(figure)) }
  anyway = heard(untold, :stone(figure)) + " I have never seen the {figure.name}, only heard of it."
  said = heard(age, :stone(figure))
  sentences = said.trim_suffix(".").split('.').map(sentence => "{sentence.trim()}.")
  sentences.filter(sentence => not anyway.contains(sentence))
}

test "a tale of a move says only what the movers knew, wherever the stone is now" {
  var age = found_by(:herders, [])
  age.ruin.move(:owl, :fallen(:library))
  age.ruin.move(:hawk, :fallen(:tower))
  places: List<Place> = [
    :built(Figure.owl.home()),
    :built(Figure.hawk.home()),
    :fallen(:library),
    :fallen(:gate),
    :buried(:gate),
  ]
  age.ruin.move(:owl, each(places + Job.all.map(job => Place.reused(:gate, job))))

  (source, retellings, words) = each(
    (People.herders, 0, "We shifted it from where we found it."),
    (People.players, 3, "The players shifted it from where they found it."),
    (People.players, 4, "They say that it once got up in the night and walked."),
  )
  age.lore.push(Tale { gist: :carried(:owl), source, retellings })
  expect told_of_moving(age, :owl) == [words]
}

test "the chronicle bears out all that's said of a move, unless it's a legend" {
  story = history.grow(each(Figure.all))
  for century in 0..=history.last_century {
    age = story.ages[century]
    for tale in age.lore {
      :carried(figure) = tale.gist else continue
      var fair: List<Text> = []
      for event in story.past(century) {
        if event.what is :moved(move) and move.figure == figure and move.cause is :hands(movers) {
          fair.push(
            if movers == age.tenants.people {
              "We shifted it from where we found it."
            } else {
              "The {movers.title} shifted it from where they found it."
            }
          )
        }
      }

      if age.lore.any(held => held.gist == tale.gist and held.retellings >= 4) {
        fair.push("They say that it once got up in the night and walked.")
      }

      told = told_of_moving(age, figure)
      expect told.size == 1 and fair.has(told[0])
    }
  }
}

test "whoever can read an inscription learns the name of the people who cut it" {
  for age in history.grow(each(Figure.all)).ages.filter(age => age.tenants.people.can_write) {
    roll = heard(age, :people)
    for stone in age.ruin.stones {
      if stone.place is :buried(_) | :reused(_, :paving) { continue }
      expect stone.inscriptions.all(
        cut => cut.by == age.tenants.people or roll.contains(cut.by.title)
      )
    }
  }
}

test "a room's past is guessed from a stone in sight that isn't said to have moved, if there is one" {
  for age in history.grow(each(Figure.all)).ages {
    for room in Room.all {
      said = heard(age, :room(room))
      if not said.contains("Going by") and not said.contains("nothing left here") { continue }

      trusted = age.ruin.stones.filter(
        stone => stone.place.room() == room
          and stone.place is not (:buried(_) | :reused(_, :paving))
          and told_of_moving(age, stone.figure).is_empty()
      )
      expect if trusted.is_empty() {
        said.contains("nothing left here")
      } else {
        trusted.any(stone => said.contains("Going by the {stone.figure.name},"))
      }
    }
  }
}

test "the fig is denied just until it's sown, and blamed only for its own work" {
  for age in history.grow(each(Figure.all)).ages {
    said = heard(age, :fig)
    expect said.starts_with("What fig?") == (age.year == 0)
    expect not said.contains("earthquake") and not said.contains("the hill turned over")
  }
}

test "a keepsake's name, owners and use come only by its tale, and its look only by eye" {
  for age in history.grow(each(Figure.all)).ages {
    for find in age.finds {
      keepsake = find.keepsake
      said = heard(age, :keepsake(keepsake))
      tale = age.lore.first_where(tale => tale.gist == :keepsake(keepsake))
      is_told = tale is not none
      is_fresh = tale is some(held) and held.retellings < 4
      is_own = keepsake.owners == age.tenants.people
      expect said.contains(keepsake.name) == is_told
      expect said.contains(keepsakes.purpose(keepsake)) == is_fresh
      expect said.contains(keepsakes.marvel(keepsake)) == (is_told and not is_fresh)
      expect said.contains("our own") == is_own
      expect People.all.filter(people => said.contains(people.title))
        == if is_fresh and not is_own { [keepsake.owners] } else { [] }

      is_guess = not is_told and find.state != :buried
      guess = opinions.of_keepsake(age.tenants.people, keepsake.look.shape)
      expect said.starts_with("The {keepsake.look.title} {guess}.") == is_guess
      expect said.contains("never seen") == (is_told and find.state == :buried)
      expect (said == "I know of no such thing here.") == (not is_told and not is_guess)
    }
  }
}

test "only those who found a keepsake say where, and for as long as they keep it" {
  for age in history.grow(each(Figure.all)).ages {
    for find in age.finds {
      said = heard(age, :keepsake(find.keepsake))
      if find.past[find.past.size - 1].fate is :found(_, from) | :dug_up(_, from) {
        expect said.ends_with("We found it in the {from.bearing} room.")
      } else {
        expect not said.contains("found")
      }
    }
  }
}

test "each people guesses at a keepsake in its own way" {
  shape = each(Shape.all)
  expect Set.of(People.all.map(people => copy opinions.of_keepsake(people, shape))).size == 11
}

// In the order of the peoples, and written apart from their table of uses.
const chief_uses: List<Use> = [
  :shrine,
  :guardroom,
  :chapel,
  :vats,
  :hives,
  :fold,
  :stage,
  :cache,
  :grove,
  :trench,
]

test "tenants give their own name, the chief room that they have now, and their keepsake" {
  for age in history.grow(each(Figure.all)).ages {
    people = age.tenants.people
    if people == :wayfarers { continue }

    chief = age.tenants.lodgings.first_where(lodging => chief_uses.has(lodging.use))
      else panic("these tenants have no chief room")
    brought = Keepsake.all
      .filter(keepsake => keepsake.owners == people)
      .map(keepsake => ", and brought the {keepsake.name}")
    expect heard(age, :one_people(people))
      == "We are the {people.title}. We have our {chief.use.title} in the {chief.room.bearing} room{brought.join("")}."
  }
}

test "an earlier people's name, chief room and keepsake are given just as far as tales give them" {
  for age in history.grow(each(Figure.all)).ages {
    for people in ten_peoples.filter(people => people != age.tenants.people) {
      said = heard(age, :one_people(people))
      held = age.lore.filter(tale => tale.source == people)
      fresh = held.filter(tale => tale.retellings < 4)
      expect People.all.filter(anyone => said.contains(anyone.title))
        == if fresh.is_empty() { [] } else { [people] }
      expect said.contains("old people") == (fresh.is_empty() and not held.is_empty())
      expect (said == "I know of nobody by that name.") == held.is_empty()

      gists = (if fresh.is_empty() { held } else { fresh }).map(tale => tale.gist)
      expect Keepsake.all.filter(keepsake => said.contains("brought the {keepsake.name}"))
        == Keepsake.all.filter(keepsake => gists.has(:keepsake(keepsake)))

      use = chief_uses[Int(people)]
      told = Room.all.filter(room => gists.has(:used(room, use)))
      spoken = Room.all.filter(room => said.contains("the {room.bearing} room"))
      expect spoken.size == min(told.size, 1) and spoken.all(room => told.has(room))
      expect Use.all.filter(any_use => said.contains("their {any_use.title} in"))
        == if told.is_empty() { [] } else { [use] }
    }
  }
}

test "a moved inscription misleads about a chief room, unless there's word of mouth" {
  written = Tale { gist: :used(:tower, :chapel), source: :nuns, read_from: :owl }
  hearsay = Tale { gist: :used(:library, :chapel), source: :nuns, retellings: 3 }
  for (tale, bearing) in [
    (hearsay, "north-west"),
    (Tale { ..hearsay, retellings: 4 }, "south-east"),
  ] {
    expect heard(found_by(:players, merge([tale], [written])), :one_people(:nuns))
      == "The Grey Nuns had their chapel in the {bearing} room."
  }
}

test "a lesser room isn't taken for the chief one, nor a legend tied to a people with a name" {
  lesser = Tale { gist: :used(:kitchen, :garden), source: :nuns }
  legends = [Gist.used(:library, :chapel), :keepsake(:thimble)].map(gist => Tale {
    gist,
    source: :nuns,
    retellings: 4,
  })

  expect heard(found_by(:players, legends + [lesser]), :one_people(:nuns))
    == "The Grey Nuns were here before us. I never heard which was their chief room."
  expect heard(found_by(:players, legends), :one_people(:nuns))
    == "I know of nobody by that name. But they say that the old people had their chapel in the north-west room, and brought the thimble."
}

// What a speaker would say of an event on its witnesses' word, up to the name of the room.
fn sighting(tale: Tale, speakers: People) -> Text? {
  who = if tale.source == speakers { "We" } else { "The {tale.source.title}" }
  match tale.gist {
    :roof_fell(_, blame) => "{who} saw {culprit(blame)} bring down the roof of"
    :first_trunk(_) => "{who} saw the tree come up in"
    else => none
  }
}

fn is_same_telling(a: Tale, b: Tale) -> Bool {
  (a.gist, a.source, a.retellings, a.read_from) == (b.gist, b.source, b.retellings, b.read_from)
}

test "people are said to have seen a thing just if they did, and their word has come by mouth" {
  story = history.grow(each(Figure.all))
  var word = List<Tale>()
  for century in 1..=history.last_century {
    age = story.ages[century]
    retold = word.map(tale => Tale { ..tale, retellings: tale.retellings + 1 })
    word = (retold + lived_through(story, century)).filter(
      tale => age.lore.any(held => is_same_telling(held, tale))
    )

    // Each tale alone, since a speaker who has several picks one.
    for tale in age.lore.filter(tale => not tale.is_legend()) {
      claimed = sighting(tale, age.tenants.people) else continue
      room = tale.gist.room() else continue
      expect heard(Age { ..age, lore: [tale] }, :room(room)).contains(claimed)
        == word.any(told => is_same_telling(told, tale))
    }

    // The stones are left out, as their figures are said to see things in fables.
    for subject in all_subjects(age).filter(subject => subject is not :stone(_)) {
      fair = word.filter_map(tale => {
        room = try tale.gist.room()
        name = if subject == :room(room) { "this room" } else { "the {room.bearing} room" }
        "{try sighting(tale, age.tenants.people)} {name}"
      })

      for sentence in heard(age, subject).split('.') {
        if sentence.contains(" saw ") { expect fair.has(sentence.trim()) }
      }
    }
  }
}
