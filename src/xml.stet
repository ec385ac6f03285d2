// What the two robot descriptions need of XML.

// HTML's references are all valid in XML.
pub fn escaped(text: Str) -> Text {
  claim not result.bytes.has('"')
  claim text.bytes.has(0) or result.bytes.html_decoded() == text.bytes

  var markup = ""
  markup.add_html_escaped(text)
  markup
}

// A chain of links nests thousands deep, and indenting all of it would make the text quadratic.
const max_indented_depth = 32

// Writes elements in order, with a line for each tag.
pub type Writer { text: Text, open_tags: List<Text> }

pub fn Writer.new() -> Writer {
  Writer { text: `<?xml version="1.0" encoding="UTF-8"?>` + "\n", open_tags: [] }
}

fn Writer.add_line(edit self, line: Str) {
  @text.add("{"  ".repeat(min(@open_tags.size, max_indented_depth))}{line}\n")
}

fn listed(attributes: [(Text, Text)]) -> Text {
  attributes.map(((name, value)) => " {name}=\"{escaped(value)}\"").join("")
}

// Adds an element that has nothing inside it.
pub fn Writer.add(edit self, tag: Str, attributes: [(Text, Text)]) {
  @add_line("<{tag}{listed(attributes)}/>")
}

pub fn Writer.open(edit self, tag: Str, attributes: [(Text, Text)] = []) {
  @add_line("<{tag}{listed(attributes)}>")
  @open_tags.push(tag)
}

pub fn Writer.close(edit self) {
  tag = @open_tags.pop() else panic("only an open element is closed")
  @add_line("</{tag}>")
}

pub fn Writer.finish(take self) -> Text {
  require @open_tags.is_empty()

  @text
}
