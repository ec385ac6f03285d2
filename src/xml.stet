// What the two robot descriptions need of XML.

// HTML's references are all valid in XML.
pub fn escaped(text: Str) -> Text {
  claim not result.bytes.has('"')
  claim text.bytes.has(0) or result.bytes.html_decoded() == text.bytes

  var markup = ""
  markup.add_html_escaped(text)
  markup
}
