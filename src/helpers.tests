// What the tests of several modules use to read a page.

// A page's lines as one, so that a test needn't know where they were wrapped.
pub fn unwrapped(lines: [Text]) -> Text {
  lines.map(line => line.trim()).filter(line => not line.is_empty()).join(" ")
}
