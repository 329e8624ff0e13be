// Reads XML a tag at a time, and refuses it unless it's well-formed. Namespaces are ignored.
import scan { Scanner }

const spaces = ascii_set(" \t\r\n")

// Whatever was expected, running out of text means that the file is cut short.
fn expected(source: Scanner, what: Str) -> scan.ParseError {
  source.error(if source.is_at_end() { "it's cut short" } else { "expected {what}" })
}

fn eat_exactly(edit source: Scanner, wanted: Str) {
  if not source.eat(wanted) { fail expected(source, wanted) }
}

// Consumes `end` too, and returns what came before it.
fn eat_through(edit source: Scanner, end: Str) -> Text {
  before = source.eat_until_text(end)
  eat_exactly(edit source, end)
  before
}

// These three sets are those of XML 1.0, sections 2.2 and 2.3.
fn is_allowed(char: Char) -> Bool {
  Int(char) is 9 | 10 | 13 | 0x20..=0xFFFD | 0x10000..=0x10FFFF
}

fn starts_name(char: Char) -> Bool {
  char is 'a'..='z' | 'A'..='Z' | '_' | ':'
    or Int(char) is 0xC0..=0xD6 | 0xD8..=0xF6 | 0xF8..=0x2FF | 0x370..=0x37D | 0x37F..=0x1FFF
    or Int(char) is 0x200C..=0x200D | 0x2070..=0x218F | 0x2C00..=0x2FEF | 0x3001..=0xD7FF
    or Int(char) is 0xF900..=0xFDCF | 0xFDF0..=0xFFFD | 0x10000..=0xEFFFF
}

fn continues_name(char: Char) -> Bool {
  starts_name(char)
    or char is '0'..='9' | '-' | '.'
    or Int(char) is 0xB7 | 0x300..=0x36F | 0x203F..=0x2040
}

fn eat_name(edit source: Scanner) -> Text {
  if not (source.peek() is some(first) and starts_name(first)) { fail expected(source, "a name") }
  source.eat_chars_while(continues_name)
}

fn without_prefix(name: Str) -> Str { name.cut_last(':').1 else name }

// Returns the character that's written as &name; in XML.
fn referred_to(name: Str) -> Char? {
  if name.strip_prefix("#") is some(digits) {
    code = if digits.strip_prefix("x") is some(hex) {
      hex.parse_digits(16)
    } else {
      digits.parse_digits(10)
    }

    char = try Char.of(try u32.of(try code))
    return if is_allowed(char) { char } else { none }
  }

  match name {
    "lt" => '<'
    "gt" => '>'
    "amp" => '&'
    "apos" => '\''
    "quot" => '"'
    else => none
  }
}

// Consumes text up to `end` or the next tag, and replaces its references.
fn eat_text(edit source: Scanner, end: Char) -> Text {
  var text = ""
  loop {
    text.add(source.eat_chars_while(char => char != end and char is not '<' | '&'))
    start = source.offset()
    if not source.eat("&") { return text }

    char = referred_to(source.eat_until(';'))
      else fail source.error_at(start, "expected a reference such as &amp;")
    eat_exactly(edit source, ";")
    text.push_char(char)
  }
}

// Consumes the rest of a start tag or the declaration, up to its >, /> or ?>.
fn eat_attributes(edit source: Scanner) -> Map<Text, Text> {
  var attributes = Map<Text, Text>()
  while not source.eat_while(spaces).is_empty() and source.peek() is not some('>' | '/' | '?') {
    name = eat_name(edit source)
    if attributes.has(name) { fail source.error("an attribute is given twice") }

    source.skip_while(spaces)
    eat_exactly(edit source, "=")
    source.skip_while(spaces)
    if source.peek() is not some('"' | '\'') { fail expected(source, "a value in quotes") }

    quote = source.next() else panic("a quote is next")
    attributes[name] = eat_text(edit source, quote)
    eat_exactly(edit source, "{quote}")
  }

  attributes
}

// Consumes a comment or a processing instruction, and returns whether there was one.
fn eat_remark(edit source: Scanner) -> Bool {
  if source.eat("<!--") {
    _ = eat_through(edit source, "--")
    eat_exactly(edit source, ">")
    return true
  }

  if not source.eat("<?") { return false }
  if eat_name(edit source).lower_ascii() == "xml" {
    fail source.error("a declaration is out of place")
  }

  if not source.eat_while(spaces).is_empty() { _ = source.eat_until_text("?>") }
  eat_exactly(edit source, "?>")
  true
}

// Skips what may come before or after the root.
fn skip_remarks(edit source: Scanner) {
  source.skip_while(spaces)
  while eat_remark(edit source) { source.skip_while(spaces) }
}

// Skips the rest of a DOCTYPE. The declarations in it are neither checked nor used.
fn skip_doctype(edit source: Scanner) {
  var unclosed = 1
  while unclosed > 0 {
    if eat_remark(edit source) { continue }

    char = source.next() else fail expected(source, ">")
    match char {
      '<' => unclosed += 1
      '>' => unclosed -= 1
      '"' | '\'' => _ = eat_through(edit source, "{char}")
      else => {}
    }
  }
}

fn skip_prolog(edit source: Scanner) {
  _ = source.eat("\u{feff}")
  source.skip_while(spaces)
  if source.rest.words().first() == "<?xml" {
    eat_exactly(edit source, "<?xml")
    _ = eat_attributes(edit source)
    eat_exactly(edit source, "?>")
  }

  skip_remarks(edit source)
  if source.eat("<!DOCTYPE") { skip_doctype(edit source) }
  skip_remarks(edit source)
}

pub type Reader {
  source: Scanner,
  open: List<Text> = [],                // The names of the open elements, from the root in.
  attributes: Map<Text, Text> = Map(),  // Those of the last element to open.
  closes_itself: Bool = false,          // The innermost open element is written as <name/>.
}

// Returns a reader that has just opened the root.
pub fn Reader.new(text: Str) -> Reader {
  var checked = scan.new(text)
  _ = checked.eat_chars_while(is_allowed)
  if not checked.is_at_end() { fail checked.error("a character isn't allowed") }

  var reader = Reader { source: scan.new(text) }
  skip_prolog(edit reader.source)
  reader.open_element()
  reader
}

// How many elements are open.
pub fn Reader.depth(self) -> Size { @open.size }

// The name of the innermost open element, without any prefix.
pub fn Reader.name(self) -> Str { without_prefix(@open[@open.size - 1]) }

// An attribute with no prefix goes before any that has one.
pub fn Reader.attribute(self, name: Str) -> Text? {
  if @attributes.get(name) is some(value) { return value }
  for other, value in @attributes {
    if without_prefix(other) == name and not other.starts_with("xmlns:") { return value }
  }

  none
}

fn Reader.open_element(edit self) {
  eat_exactly(edit @source, "<")
  @open.push(eat_name(edit @source))
  @attributes = eat_attributes(edit @source)
  @closes_itself = @source.eat("/")
  eat_exactly(edit @source, ">")
}

// Closing the root also checks the rest of the text.
fn Reader.close_element(edit self) {
  name = @open.pop() else panic("an element is open")
  if not @closes_itself {
    if eat_name(edit @source) != name { fail expected(@source, "</{name}>") }
    @source.skip_while(spaces)
    eat_exactly(edit @source, ">")
  }

  @closes_itself = false
  if @open.is_empty() {
    skip_remarks(edit @source)
    if not @source.is_at_end() { fail @source.error("there's more after the root") }
  }
}

// Reads one tag, remark or piece of text. Returns the text, or "" for the others.
fn Reader.step(edit self) -> Text {
  if @closes_itself or @source.eat("</") {
    @close_element()
    return ""
  }

  if @source.eat("<![CDATA[") { return eat_through(edit @source, "]]>") }
  if eat_remark(edit @source) { return "" }
  if @source.peek() is none | some('<') {
    @open_element()
    return ""
  }

  start = @source.offset()
  text = eat_text(edit @source, '<')
  if @source.text_since(start).contains("]]>") {
    fail @source.error_at(start, "text can't hold ]]>")
  }

  text
}

// Opens the next element, however deep, inside the one that's open at `depth`. Returns false once
// that one has closed.
pub fn Reader.next_inside(edit self, depth: Size) -> Bool {
  require depth > 0

  while @depth() >= depth {
    before = @depth()
    _ = @step()
    if @depth() > before { return true }
  }

  false
}

// Reads to the end of the innermost open element, and returns all the text on the way.
pub fn Reader.inner_text(edit self) -> Text {
  depth = @depth()
  var text = ""
  while @depth() >= depth { text.add(@step()) }
  text
}

pub fn Reader.skip_element(edit self) { _ = @inner_text() }
