// Turns a typed line into a command.
import unicode
import ./history { Century }
import ./plan { Direction, Room }
import ./planting { Planting }

pub type Command =
  | nothing
  | help
  | quit
  | look
  | map
  | finds
  | walk(Direction)
  | enter(Room)
  | later
  | earlier
  | visit(Century)
  | inquire(Inquiry, Wording)
  | plant(Planting)
  | puzzled(Text)  // Holds what to tell the visitor.

pub type Inquiry = examine | ask | hear | ages

// The words of a question after its verb, parted at each "about", which is left out.
pub data Wording { opening: List<Text> = [], after_about: List<List<Text>> = [] }

const fillers: List<Text> = ["the", "a", "an", "to", "at", "in", "into", "on", "of", "about"]

// Keeps a minus sign and a decimal point, so that none of -3, 0.3 and .3 is taken for 3.
fn unpunctuated(word: Str) -> Text {
  bare = word.trim_chars(ascii_set(".,?!\"'"))
  if bare.to_int() is not none and word.contains(".{bare}") { ".{bare}" } else { bare }
}

// The words between the spaces, less fillers and the punctuation of a sentence. Other marks are
// kept, since they change the sense of a number, or of "quit".
fn words_with_marks(line: Str) -> List<Text> {
  var words = line.lower_ascii().words().map(word => unpunctuated(word))
  words.retain(word => not word.is_empty() and not fillers.has(word))
  words
}

// The words in which names are looked for. Any mark but a hyphen parts them, and "'s" is dropped.
fn words_without_marks(line: Str) -> List<Text> {
  var words = List<Text>()
  for spaced in line.lower_ascii().words() {
    var parts = unicode.split_where(spaced, c => c != '-' and unicode.is_punctuation_or_symbol(c))
    parts.retain(part => not part.is_empty())
    for at, word in parts {
      if at == 0 or word != "s" { words.push(word) }
    }
  }

  words
}

// Fillers at the end of the line are dropped first, so an "about" there parts nothing.
fn wording(typed: [Text]) -> Wording {
  verb_at = typed.find_where(word => not fillers.has(word)) else return Wording {}
  rest = typed[verb_at + 1..]
  last_at = rest.find_last_where(word => not fillers.has(word)) else return Wording {}

  var clauses = rest[..last_at + 1]
    .split_where(word => word == "about")
    .map(clause => clause.filter(word => not fillers.has(word)))
  opening = clauses.remove(0)
  Wording { opening, after_about: clauses }
}

const not_followed = "The stones don't follow you. Try: help"

pub fn parse(line: Str) -> Command {
  claim never panics
  claim (result == :quit) == (words_with_marks(line) is ["quit" | "q" | "exit"])

  marked = words_with_marks(line)
  if marked.is_empty() { return :nothing }
  if marked is ["quit" | "q" | "exit"] { return :quit }

  typed = words_without_marks(line)
  words = typed.filter(word => not fillers.has(word))
  verb = words.first() else return :puzzled(not_followed)
  rest = words[1..]
  match verb {
    "help" | "h" if rest.is_empty() => :help
    "look" | "l" if rest.is_empty() => :look
    "look" | "l" | "examine" | "x" | "find" | "follow" => :inquire(:examine, wording(typed))
    "ask" | "why" => :inquire(:ask, wording(typed))
    "hear" | "listen" | "talk" => :inquire(:hear, wording(typed))
    "ages" => :inquire(:ages, wording(typed))
    "plant" | "seed" => :plant(Planting(typed))
    "move" if rest.has("seed") or rest.has("fig") => :plant(Planting(typed))
    "map" | "m" if rest.is_empty() => :map
    "finds" if rest.is_empty() => :finds
    "later" | "next" if rest.is_empty() => :later
    "earlier" | "back" if rest.is_empty() => :earlier
    "century" | "c" =>
      century(marked[1..], 1) else :puzzled("Say a century from 0 to 10, as in: century 4")
    "year" => century(marked[1..], 100) else :puzzled("Say a year from 0 to 1000, as in: year 400")
    "go" | "walk" | "enter" | "move" => destination(rest)
      else :puzzled("Go north, east, south or west, or name a room, as in: go library")
    else => destination(words) else :puzzled(not_followed)
  }
}

// A year leads to the end of the century that it's in.
fn century(words: [Text], per_century: Int) -> Command? {
  [word] = words else return none
  number = try word.to_int()
  if not 0 <= number <= history.last_century * per_century { return none }
  :visit(number.ceil_div(per_century))
}

fn destination(words: [Text]) -> Command? {
  [word] = words else return none
  if Room.from_name(word) is some(room) { return :enter(room) }
  :walk(try Direction.all.first_where(way => word == way.name or word == way.name[..1]))
}
