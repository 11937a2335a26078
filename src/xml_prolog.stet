// Checks an XML file's declarations: the `<?xml` that it may start with, and its DOCTYPE.

part of xml

const encoding_bytes =
  ascii_set_where(c => c is 'a'..='z' | 'A'..='Z' | '0'..='9' | '.' | '_' | '-')

const public_id_marks = ascii_set(" \n-'()+,./:=?;!*#@$_%")

fn require_blanks(edit scanner: Scanner) {
  if not eat_blanks(edit scanner) { fail bad(scanner, scanner.offset(), "expected a space") }
}

// Skips some text in quotes, which has no references.
fn skip_literal(edit scanner: Scanner, what: Str, is_valid: fn(Str) -> Bool) {
  start = scanner.offset()
  quote = read_opening_quote(edit scanner)
  text = scanner.eat_chars_while(c => c != quote)
  require_text(edit scanner, "{quote}")
  if not is_valid(text) { fail bad(scanner, start, "this isn't a valid {what}") }
}

fn is_version(text: Str) -> Bool {
  minor = text.strip_prefix("1.") else return false
  not minor.is_empty() and minor.bytes.all(byte => byte.is_digit())
}

fn is_encoding(text: Str) -> Bool {
  first = text.get(0) else return false
  first.is_letter() and text.bytes.all(byte => encoding_bytes.has(byte))
}

fn is_public_id(text: Str) -> Bool {
  text.bytes.all(byte => byte.is_letter() or byte.is_digit() or public_id_marks.has(byte))
}

// Reads on from just after the `<?xml`, as far as its `?>`.
fn skip_xml_declaration(edit scanner: Scanner) {
  require_blanks(edit scanner)
  require_text(edit scanner, "version")
  skip_equals(edit scanner)
  skip_literal(edit scanner, "version", is_version)
  if not eat_blanks(edit scanner) { return }

  if scanner.eat("encoding") {
    skip_equals(edit scanner)
    skip_literal(edit scanner, "encoding", is_encoding)
    if not eat_blanks(edit scanner) { return }
  }

  if scanner.eat("standalone") {
    skip_equals(edit scanner)
    skip_literal(edit scanner, "`standalone`", text => text is "yes" | "no")
    scanner.skip_while(blanks)
  }
}

// A name in a DOCTYPE has no namespace, so its colons may be anywhere.
fn skip_declared_name(edit scanner: Scanner) {
  if not scanner.eat(":") { skip_word(edit scanner) }
  _ = scanner.eat_chars_while(c => is_in_word(c) or c == ':')
}

// Skips a `SYSTEM` or `PUBLIC` identifier, and returns whether there was one.
fn eat_external_id(edit scanner: Scanner, needs_address: Bool = true) -> Bool {
  if scanner.eat("PUBLIC") {
    require_blanks(edit scanner)
    skip_literal(edit scanner, "public identifier", is_public_id)
    if not needs_address and scanner.rest.trim_start().starts_with(">") { return true }
  } else if not scanner.eat("SYSTEM") {
    return false
  }

  require_blanks(edit scanner)
  skip_literal(edit scanner, "address", _ => true)
  true
}

fn skip_entity_value(edit scanner: Scanner) {
  quote = read_opening_quote(edit scanner)
  loop {
    _ = scanner.eat_chars_while(c => c != quote and c is not '%' | '&')
    if not scanner.eat("&") { break }
    if scanner.rest.starts_with("#") {
      _ = read_reference(edit scanner)
    } else {
      skip_declared_name(edit scanner)
      require_text(edit scanner, ";")
    }
  }

  require_text(edit scanner, "{quote}")
}

fn skip_entity(edit scanner: Scanner) {
  is_parameter = scanner.eat("%")
  if is_parameter { require_blanks(edit scanner) }
  skip_declared_name(edit scanner)
  require_blanks(edit scanner)
  if not eat_external_id(edit scanner) {
    skip_entity_value(edit scanner)
  } else if not is_parameter and eat_blanks(edit scanner) and scanner.eat("NDATA") {
    require_blanks(edit scanner)
    skip_declared_name(edit scanner)
  }
}

fn skip_notation(edit scanner: Scanner) {
  skip_declared_name(edit scanner)
  require_blanks(edit scanner)
  if not eat_external_id(edit scanner, needs_address: false) {
    fail bad(scanner, scanner.offset(), "expected `SYSTEM` or `PUBLIC`")
  }
}

// Reads on from just after a `#PCDATA`, as in `(#PCDATA | a)*`.
fn skip_mixed_content(edit scanner: Scanner) {
  var has_names = false
  loop {
    scanner.skip_while(blanks)
    if not scanner.eat("|") { break }
    scanner.skip_while(blanks)
    skip_declared_name(edit scanner)
    has_names = true
  }

  require_text(edit scanner, ")")
  if has_names { require_text(edit scanner, "*") } else { _ = scanner.eat("*") }
}

fn skip_repeat(edit scanner: Scanner) {
  _ = scanner.eat("?") or scanner.eat("*") or scanner.eat("+")
}

// Reads on from just inside the first bracket of a pattern such as `(a?, (b | c)+)`.
fn skip_children(edit scanner: Scanner) {
  // Each open bracket has only one kind of separator, once it has any.
  var separators: List<Char?> = [none]
  loop {
    scanner.skip_while(blanks)
    if scanner.eat("(") {
      separators.push(none)
      continue
    }

    skip_declared_name(edit scanner)
    loop {
      skip_repeat(edit scanner)
      if separators.is_empty() { return }
      scanner.skip_while(blanks)
      if not scanner.eat(")") { break }
      _ = separators.pop()
    }

    edit known = separators[separators.size - 1]
    separator = known else if scanner.peek() == '|' { '|' } else { ',' }
    require_text(edit scanner, "{separator}")
    known = separator
  }
}

fn skip_element_type(edit scanner: Scanner) {
  skip_declared_name(edit scanner)
  require_blanks(edit scanner)
  if scanner.eat("EMPTY") or scanner.eat("ANY") { return }
  require_text(edit scanner, "(")
  scanner.skip_while(blanks)
  if scanner.eat("#PCDATA") {
    skip_mixed_content(edit scanner)
  } else {
    skip_children(edit scanner)
  }
}

// An entity can be skipped, as a reference to one is refused. Attributes' defaults can't.
fn skip_declaration(edit scanner: Scanner) {
  start = scanner.offset()
  require_text(edit scanner, "<!")
  keyword = scanner.eat_chars_while(is_in_word)
  require_blanks(edit scanner)
  match keyword {
    "ENTITY" => skip_entity(edit scanner)
    "NOTATION" => skip_notation(edit scanner)
    "ELEMENT" => skip_element_type(edit scanner)
    "ATTLIST" => fail scanner.error_at(start, "a DOCTYPE that declares attributes isn't supported")
    else => fail bad(scanner, start, "expected a declaration")
  }

  scanner.skip_while(blanks)
  require_text(edit scanner, ">")
}

// Reads on from just after the `<!DOCTYPE`.
fn skip_doctype(edit scanner: Scanner) {
  require_blanks(edit scanner)
  skip_declared_name(edit scanner)
  scanner.skip_while(blanks)
  if eat_external_id(edit scanner) { scanner.skip_while(blanks) }
  if scanner.eat("[") {
    loop {
      _ = skip_asides(edit scanner)
      if scanner.eat("]") { break }
      skip_declaration(edit scanner)
    }

    scanner.skip_while(blanks)
  }

  require_text(edit scanner, ">")
}
