// Works out who a question is put to, and which of its words say what it's about.
import ./commands { Inquiry, Wording }
import ./history { Age }
import ./peoples { People }
import ./phrases { Phrase }
import ./plan { Room }

pub type Addressee = nobody | stones | tenants

// In "ask the players in the gate about the doorstep", the lead is "players gate", and the topic is
// "doorstep". With no "about", the lead is just the tenants' name if they're addressed, or else
// empty.
pub data Question {
  inquiry: Inquiry,
  put_to: Addressee,
  lead: Phrase,
  topic: Phrase,
  matter: Phrase,  // where the subject is looked for
}

// A lead that addresses the tenants is no part of the matter, so "talk to the actor about the
// library" isn't about the actor.
fn Question.new(
  inquiry: Inquiry,
  put_to: Addressee,
  take lead: Phrase,
  take topic: Phrase,
) -> Question {
  matter = if put_to == :tenants { topic } else { lead.then(topic) }
  Question { inquiry, put_to, lead, topic, matter }
}

pub fn understand(inquiry: Inquiry, wording: Wording, age: Age) -> Question {
  match inquiry {
    :hear if wording.after_about.is_empty() => parted(inquiry, :nobody, wording.opening, [])
    :ask | :hear => as_addressed(inquiry, wording, age.tenants.people)
    :examine | :ages => put_to_nobody(inquiry, wording, age)
  }
}

// Whoever is addressed answers, whatever the verb was.
fn as_addressed(inquiry: Inquiry, wording: Wording, tenants: People) -> Question {
  put_to_stones(wording)
    else put_to_tenants(wording, tenants)
    else parted(inquiry, :nobody, wording.opening, wording.after_about)
}

fn put_to_stones(wording: Wording) -> Question? {
  rest = match wording.opening {
    ["stones", ..] => wording.opening[1..]
    ["with", "stones", ..] => wording.opening[2..]
    else => return none
  }

  parted(:ask, :stones, rest, wording.after_about)
}

// The tenants are addressed anywhere before "about", or with no "about", by the first words.
fn put_to_tenants(wording: Wording, tenants: People) -> Question? {
  opening = wording.opening
  if not opening.any(word => phrases.is_called(tenants, word)) { return none }
  if not wording.after_about.is_empty() {
    return parted(:hear, :tenants, opening, wording.after_about)
  }

  title = phrases.title_words(tenants)
  size = if opening.starts_with(title) { title.size } else { 1 }
  lead = Phrase(opening[..size])
  if size == opening.size or not lead.calls(tenants) { return none }
  Question(:hear, :tenants, lead, Phrase(opening[size..]))
}

// Nobody is asked by `examine` or `ages`, so "about" counts only in choosing between two peoples,
// as `ask` would, and in saying whose seat, job or trace is meant.
fn put_to_nobody(inquiry: Inquiry, wording: Wording, age: Age) -> Question {
  question = parted(inquiry, :nobody, wording.opening, wording.after_about)
  named = question.matter.peoples()
  if named.any(people => people != named[0]) {
    asked = as_addressed(:ask, wording, age.tenants.people)
    if asked.sole_people(age) is not none { return Question { ..asked, inquiry } }
  }

  if wording.after_about.is_empty() or question.topic.fitting() is not none { return question }
  Question(inquiry, :nobody, Phrase([]), question.matter.run_together())
}

fn parted(
  inquiry: Inquiry,
  put_to: Addressee,
  opening: [Text],
  after_about: [List<Text>],
) -> Question {
  if after_about.is_empty() {
    Question(inquiry, put_to, Phrase([]), Phrase(opening))
  } else {
    Question(inquiry, put_to, Phrase(opening), Phrase.of_clauses(after_about))
  }
}

pub fn Question.names_a_people(self) -> Bool {
  not (@lead.peoples().is_empty() and @topic.peoples().is_empty())
}

// The first people in the topic, provided that the question names nothing but peoples.
pub fn Question.sole_people(self, age: Age) -> People? {
  people = try @topic.peoples().first()
  names_more = @matter.feature(age) is not none
    or @matter.named_room(age) is not none
    or @matter.has_room_word()
    or @matter.names_anyone_else()
  if names_more { none } else { people }
}

// A fitting in the topic belongs to the topic's room, or else to one in the lead, even if that
// addresses the tenants.
pub fn Question.room(self, age: Age, here: Room) -> Room? {
  if @topic.fitting() is none { return @matter.named_room(age)?.room }
  @topic.room_meant(age, here) else @lead.named_room(age)?.room
}
