fn outline_of(text: Str) -> List<Text> {
  parse(text).elements.map(element => "{element.depth} {element.namespace} {element.name}")
}

fn problem_in(text: Str) -> Text {
  _ = parse(text) catch e { return "{e.column}: {e.message.trim_prefix("bad XML: ")}" }
  "none"
}

const busy = """
  <?xml version="1.0"?>
  <!DOCTYPE a SYSTEM "a>[" [ <!-- ] --> <!ENTITY e '<x/>]>'> ] >
  <?first <x/> ?><a b = '1' é="&lt;"><!-- <x/> - -->é &#x41;<![CDATA[<x/>&]]]><?inner?>
    <b><c /></b ><d/>
  </a><!-- end -->

  """

test "elements come in order, and no other markup counts as one" {
  expect outline_of(busy) == ["0  a", "1  b", "2  c", "1  d"]
  expect parse(busy).targets == ["xml", "first"]
}

test "a value has its references replaced, and its own line breaks made spaces" {
  expect parse("<a b='\"&apos;&#10;&#xe9;&amp;lt;' xml:c=\"'>\n\t&quot;\"/>").elements[0].attributes
    == Map.of_pairs([("b", "\"'\né&lt;"), ("xml:c", "'>  \"")])
}

test "a namespace holds for the element that declares it, and what's in that" {
  text = "<a xmlns='u' xmlns:p='v'><p:b p:x='' xmlns:p='w'><c/><p:d/></p:b><p:e/>"
    + "<f xmlns=''><g/></f><h/></a>"
  expect outline_of(text) == ["0 u a", "1 w b", "2 u c", "2 w d", "1 v e", "1  f", "2  g", "1 u h"]
}

test "a mistake is named, with its place" {
  (text, problem) = each(
    ("", "1: expected `<`"),
    ("a<a/>", "1: expected `<`"),
    ("<a/><a/>", "5: expected the end of the file"),
    ("<1/>", "2: expected a name"),
    ("<a>", "4: expected `</a>`"),
    ("<a><b></a></b>", "7: expected `</b>`"),
    ("<a></ab>", "4: expected `</a>`"),
    ("<a b/>", "5: expected `=`"),
    ("<a b=1/>", "6: expected `\"`"),
    ("<a b='<'/>", "7: expected `'`"),
    ("<a b='1'c='2'/>", "9: expected `>`"),
    ("<a b='1' b='1'/>", "10: `b` is given twice"),
    ("<a><b xmlns:p='u'/><p:c/></a>", "20: the prefix of `p:c` isn't declared"),
    ("<a p:b=''/>", "1: the prefix of `p:b` isn't declared"),
    ("<a xmlns:p=''/>", "1: `xmlns:p` is empty"),
    ("<a>&amp</a>", "8: expected `;`"),
    ("<a>&e;</a>", "4: `&e;` isn't one of XML's own references"),
    ("<a>&#0;</a>", "4: `&#0;` isn't one of XML's own references"),
    ("<a>&#xd800;</a>", "4: `&#xd800;` isn't one of XML's own references"),
    ("<a>\u{1}</a>", "4: this character isn't allowed"),
    ("<a>]]></a>", "4: `]]>` ends nothing"),
    ("<a><!-- -- --></a>", "11: expected `>`"),
    ("<a><![CDATA[</a>", "17: expected `]]>`"),
    (" <?xml version='1.0'?><a/>", "2: `<?xml` has to come first"),
    ("<!DOCTYPE a [%b;]><a/>", "14: expected `<!`"),
    ("<!DOCTYPE a [<!ATTLIST a>]><a/>", "14: a DOCTYPE that declares attributes isn't supported"),
  )

  expect problem_in(text) == problem
}

test "a file that's cut before its root ends is refused" {
  for size in 0..busy.size - "<!-- end -->\n".size {
    expect problem_in(busy.first_bytes(size)) != "none"
  }
}

test "a damaged file is read or refused" (position: u8, new_byte: u8) {
  var bytes = copy busy.bytes
  bytes[Int(position) % bytes.size] = new_byte
  _ = problem_in(bytes.utf8_lossy())
}
