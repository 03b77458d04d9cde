// Hands a subject to the module that answers for it, unless that would give away the future.
import ./commands { Inquiry }
import ./examining
import ./hearing
import ./history { Century, History }
import ./prose { Page }
import ./subjects { Subject }
import ./testimony

pub fn answer(
  edit page: Page,
  story: History,
  century: Century,
  inquiry: Inquiry,
  subject: Subject,
) {
  age = story.ages[century]
  coming = century_of_coming(story, subject)
  has_come = coming is some(first) and first <= century
  match inquiry {
    // A look shows that a people isn't here, and not whether they've gone or are yet to come.
    :examine if has_come or subject is :one_people(_) => examining.examine(edit page, age, subject)
    :ask if has_come => testimony.ask(edit page, story, century, subject)
    :hear if has_come => hearing.hear(edit page, age, subject)
    :ages if coming is some(first) => hearing.every_age(edit page, story.ages[first..], subject)
    else => page.say(not_come(subject))
  }
}

// A keepsake or a people may come late, or never. All else can be asked about from the start.
fn century_of_coming(story: History, subject: Subject) -> Int? {
  match subject {
    :keepsake(keepsake) => story.ages.find_where(age => age.find(keepsake) is not none)
    // Nobody comes and goes within one century.
    :one_people(people) => story.ages.find_where(age => age.tenants.people == people)
    :stone(_) | :room(_) | :trace(_, _) | :fig | :people | :temple => 0
  }
}

table not_come(subject: Subject) -> Str {
  :one_people(_) => "No such people have come here."
  else           => "No such thing has come here."
}
