// Reads the elements of an XML file, with their namespaces. All the rest is checked, and dropped.

part xml_prolog

import scan { ParseError, Scanner }

// `offset` is where its tag starts, and `depth` is how many elements are around it. Its `name` has
// no prefix, but its attributes keep theirs.
pub data Element {
  offset: Size,
  depth: Size,
  namespace: Frozen<Text>,
  name: Text,
  attributes: Map<Text, Text>,
}

// `targets` has the names of the processing instructions before the root, such as xml-stylesheet.
// The elements are in the order that they start, so the root is first.
pub data Document { targets: List<Text>, elements: List<Element> }

const blanks = ascii_set(" \t\r\n")
const digits = ascii_set("0123456789abcdefABCDEF")
const text_ends = ascii_set("<&")

fn bad(scanner: Scanner, at: Size, reason: Str) -> ParseError {
  scanner.error_at(at, "bad XML: {reason}")
}

fn require_text(edit scanner: Scanner, text: Str) {
  if not scanner.eat(text) { fail bad(scanner, scanner.offset(), "expected `{text}`") }
}

fn eat_blanks(edit scanner: Scanner) -> Bool { not scanner.eat_while(blanks).is_empty() }

fn skip_past(edit scanner: Scanner, end: Str) {
  _ = scanner.eat_until_text(end)
  require_text(edit scanner, end)
}

fn is_allowed(c: Char) -> Bool {
  if c < ' ' { c is '\t' | '\n' | '\r' } else { c is not '\u{fffe}' | '\u{ffff}' }
}

// XML 1.0's NameStartChar, without the colon.
fn is_letter(c: Char) -> Bool {
  match c {
    'a'..='z' | 'A'..='Z' | '_' => true
    '\u{c0}'..='\u{d6}' | '\u{d8}'..='\u{f6}' | '\u{f8}'..='\u{2ff}' => true
    '\u{370}'..='\u{37d}' | '\u{37f}'..='\u{1fff}' | '\u{200c}'..='\u{200d}' => true
    '\u{2070}'..='\u{218f}' | '\u{2c00}'..='\u{2fef}' | '\u{3001}'..='\u{d7ff}' => true
    '\u{f900}'..='\u{fdcf}' | '\u{fdf0}'..='\u{fffd}' | '\u{10000}'..='\u{effff}' => true
    else => false
  }
}

// Its NameChar, also without the colon.
fn is_in_word(c: Char) -> Bool {
  is_letter(c)
    or c is '0'..='9' | '-' | '.' | '\u{b7}' | '\u{300}'..='\u{36f}' | '\u{203f}'..='\u{2040}'
}

fn skip_word(edit scanner: Scanner) {
  if scanner.peek().map(is_letter) != true {
    fail bad(scanner, scanner.offset(), "expected a name")
  }

  _ = scanner.eat_chars_while(is_in_word)
}

// Reads a name, with its prefix if it has one.
fn read_name(edit scanner: Scanner) -> Text {
  start = scanner.offset()
  skip_word(edit scanner)
  if scanner.eat(":") { skip_word(edit scanner) }
  scanner.text_since(start)
}

table predefined(entity: Str) -> Char? {
  "lt"   => '<'
  "gt"   => '>'
  "amp"  => '&'
  "apos" => '\''
  "quot" => '"'
  else   => none
}

fn numbered(text: Str, radix: Int) -> Char? {
  c = try Char.of(try u32.of(try text.parse_digits(radix)))
  if is_allowed(c) { c } else { none }
}

// Reads on from just after an `&`.
fn read_reference(edit scanner: Scanner) -> Char {
  start = scanner.offset() - 1
  found = if scanner.eat("#") {
    radix = if scanner.eat("x") { 16 } else { 10 }
    numbered(scanner.eat_while(digits), radix)
  } else {
    predefined(read_name(edit scanner))
  }

  require_text(edit scanner, ";")
  found
    else fail bad(scanner, start, "`{scanner.text_since(start)}` isn't one of XML's own references")
}

fn read_opening_quote(edit scanner: Scanner) -> Char {
  if scanner.eat("'") { return '\'' }
  require_text(edit scanner, "\"")
  '"'
}

fn skip_equals(edit scanner: Scanner) {
  scanner.skip_while(blanks)
  require_text(edit scanner, "=")
  scanner.skip_while(blanks)
}

fn read_value(edit scanner: Scanner) -> Text {
  quote = read_opening_quote(edit scanner)
  var value = ""
  loop {
    run = scanner.eat_chars_while(c => c != quote and c is not '<' | '&')
    value.add(run.replace("\n", " ").replace("\t", " "))
    if not scanner.eat("&") { break }
    value.push_char(read_reference(edit scanner))
  }

  require_text(edit scanner, "{quote}")
  value
}

fn read_attributes(edit scanner: Scanner) -> Map<Text, Text> {
  var attributes = Map<Text, Text>()
  while eat_blanks(edit scanner) and scanner.peek().map(is_letter) == true {
    start = scanner.offset()
    name = read_name(edit scanner)
    if attributes.has(name) { fail bad(scanner, start, "`{name}` is given twice") }
    skip_equals(edit scanner)
    attributes[name] = read_value(edit scanner)
  }

  attributes
}

// Reads on from just after a `<!--`.
fn skip_comment(edit scanner: Scanner) {
  skip_past(edit scanner, "--")
  require_text(edit scanner, ">")
}

// Reads on from just after a `<?`, and returns the instruction's target.
fn read_instruction(edit scanner: Scanner) -> Text {
  start = scanner.offset() - 2
  target = read_name(edit scanner)
  if target.lower_ascii() == "xml" {
    if start > 0 { fail bad(scanner, start, "`<?xml` has to come first") }
    if target != "xml" { fail bad(scanner, start, "expected `<?xml`") }
    skip_xml_declaration(edit scanner)
  } else if eat_blanks(edit scanner) {
    _ = scanner.eat_until_text("?>")
  }

  require_text(edit scanner, "?>")
  target
}

// Skips blanks, comments and processing instructions, and returns the targets of those.
fn skip_asides(edit scanner: Scanner) -> List<Text> {
  var targets = List<Text>()
  loop {
    scanner.skip_while(blanks)
    if scanner.eat("<!--") {
      skip_comment(edit scanner)
    } else if scanner.eat("<?") {
      targets.push(read_instruction(edit scanner))
    } else {
      return targets
    }
  }
}

// An element whose end tag is still to come, with the prefixes that it declares.
data Open { name: Text, prefixes: List<Text> }

// For each prefix, `namespaces` has its meanings from the outermost in. The default's prefix is "".
type Tree {
  elements: List<Element> = [],
  open: List<Open> = [],
  namespaces: Map<Text, List<Frozen<Text>>> = Map.of_pairs([
    ("", [Frozen.of(Text(""))]),
    ("xml", [Frozen.of(Text("http://www.w3.org/XML/1998/namespace"))]),
    ("xmlns", [Frozen.of(Text("http://www.w3.org/2000/xmlns/"))]),
  ]),
}

fn Tree.namespace_of(self, name: Str) -> Frozen<Text>? {
  prefix = if name.has(':') { name.cut(':').0 } else { "" }
  copy (try (try @namespaces.get(prefix)).last())
}

fn Tree.close(edit self) {
  closed = @open.pop() else panic("only an open element is closed")
  for prefix in closed.prefixes { _ = @namespaces.get_or_insert(prefix, []).pop() }
}

fn Tree.read_start_tag(edit self, edit scanner: Scanner) {
  offset = scanner.offset()
  require_text(edit scanner, "<")
  name = read_name(edit scanner)
  attributes = read_attributes(edit scanner)
  is_empty = scanner.eat("/")
  require_text(edit scanner, ">")

  var prefixes = List<Text>()
  for key, value in attributes {
    ("xmlns", suffix) = key.cut(':') else continue
    if suffix is not none and value.is_empty() { fail bad(scanner, offset, "`{key}` is empty") }
    prefixes.push(suffix else "")
    @namespaces.get_or_insert(suffix else "", []).push(Frozen.of(value))
  }

  for used in [name] + attributes.keys() {
    if @namespace_of(used) is none {
      fail bad(scanner, offset, "the prefix of `{used}` isn't declared")
    }
  }

  namespace = @namespace_of(name) else panic("its prefix was just found")
  local = name.cut(':').1 else name
  @elements.push(Element { offset, depth: @open.size, namespace, name: local, attributes })
  @open.push(Open { name, prefixes })
  if is_empty { @close() }
}

// Reads some of what's in the innermost open element, or its end tag.
fn Tree.read_content(edit self, edit scanner: Scanner) {
  start = scanner.offset()
  if scanner.eat_until_one_of(text_ends).bytes.find_bytes("]]>") is some(at) {
    fail bad(scanner, start + at, "`]]>` ends nothing")
  }

  tag_start = scanner.offset()
  if scanner.eat("&") {
    _ = read_reference(edit scanner)
  } else if scanner.eat("<!--") {
    skip_comment(edit scanner)
  } else if scanner.eat("<![CDATA[") {
    skip_past(edit scanner, "]]>")
  } else if scanner.eat("<?") {
    _ = read_instruction(edit scanner)
  } else if scanner.is_at_end() or scanner.eat("</") {
    expected = @open[@open.size - 1].name
    if scanner.is_at_end() or read_name(edit scanner) != expected {
      fail bad(scanner, tag_start, "expected `</{expected}>`")
    }

    scanner.skip_while(blanks)
    require_text(edit scanner, ">")
    @close()
  } else {
    @read_start_tag(edit scanner)
  }
}

// The text has no byte-order mark, and its lines end with LF.
pub fn parse(text: Str) -> Document {
  var scanner = scan.new(text)
  allowed = scanner.eat_chars_while(is_allowed).size
  if allowed < text.size { fail bad(scanner, allowed, "this character isn't allowed") }

  scanner = scan.new(text)
  var targets = skip_asides(edit scanner)
  if scanner.eat("<!DOCTYPE") {
    skip_doctype(edit scanner)
    targets.append(skip_asides(edit scanner))
  }

  var tree = Tree {}
  tree.read_start_tag(edit scanner)
  while not tree.open.is_empty() { tree.read_content(edit scanner) }

  _ = skip_asides(edit scanner)
  if not scanner.is_at_end() {
    fail bad(scanner, scanner.offset(), "expected the end of the file")
  }

  Document { targets, elements: tree.elements }
}
