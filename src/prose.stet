// Small helpers for writing English, and for laying it out in lines.
import unicode/wrapping

const width = 78

pub type Page { pub readonly lines: List<Text> = [] }

pub fn Page.new() -> Page { Page {} }

pub fn Page.line(edit self, text: Str) { @lines.push(text) }

pub fn Page.say(edit self, text: Str) { @hang("", text) }

// Wraps the text, with its later lines indented to clear the label.
pub fn Page.hang(edit self, label: Str, text: Str) {
  rows = wrapping.at_spaces(text, F64(width - label.size), word => F64(word.size))
  for at, row in rows {
    @line("{if at == 0 { label } else { " ".repeat(label.size) }}{row}")
  }
}

pub fn Page.gap(edit self) {
  if @lines.last() is some(last) and not last.is_empty() { @line("") }
}

// "a", "a and b", or "a, b and c".
pub fn series(items: [Text]) -> Text {
  last = items.last() else return ""
  if items.size == 1 { last } else { "{items[..items.size - 1].join(", ")} and {last}" }
}

// These two take the program's own words, which are ASCII and never empty.
pub fn capital(text: Str) -> Text { "{text[..1].upper_ascii()}{text[1..]}" }

pub fn a(noun: Str) -> Text {
  if "aeiou".has(noun[0]) { "an {noun}" } else { "a {noun}" }
}

test "a series reads as English" {
  expect series([]) == "" and series(["ox"]) == "ox" and series(["a", "b", "c"]) == "a, b and c"
  expect capital(a("altar")) == "An altar" and a("bench") == "a bench"
}

test "a long entry hangs under its label" {
  var page = Page.new()
  page.hang(" 12  ", "stone ".repeat(13))
  expect page.lines == [" 12  {"stone ".repeat(11)}stone", "     stone"]
}
