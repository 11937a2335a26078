import ./samples { problem_in }

fn outline_of(text: Str) -> List<Text> {
  parse(text).elements.map(element => "{element.depth} {element.namespace} {element.name}")
}

const busy = """
  <?xml version="1.0"?>
  <!DOCTYPE a SYSTEM "a>[" [ <!-- ] --> <!ENTITY e '<x/>]>'> ] >
  <?first <x/> ?><a b = '1' é="&lt;"><!-- <x/> - -->é &#x41;<![CDATA[<x/>&]]]><?inner?>
    <b><c /></b ><d/>
  </a><!-- end -->

  """

test "elements come in order, and no other markup counts as one" {
  expect outline_of(busy) == ["0  a", "1  b", "2  c", "1  d"]
  expect parse(busy).targets == ["xml", "first"]
}

test "a value has its references replaced, and its own line breaks made spaces" {
  expect parse("<a b='\"&apos;&#10;&#xe9;&amp;lt;' xml:c=\"'>\n\t&quot;\"/>").elements[0].attributes
    == Map.of_pairs([("b", "\"'\né&lt;"), ("xml:c", "'>  \"")])
}

test "a namespace holds for the element that declares it, and what's in that" {
  text = "<a xmlns='u' xmlns:p='v'><p:b p:x='' xmlns:p='w'><c/><p:d/></p:b><p:e/>"
    + "<f xmlns=''><g/></f><h/></a>"
  expect outline_of(text) == ["0 u a", "1 w b", "2 u c", "2 w d", "1 v e", "1  f", "2  g", "1 u h"]
}

test "a mistake is named, with its place" {
  (text, column, reason) = each(
    ("", 1, "expected `<`"),
    ("a<a/>", 1, "expected `<`"),
    ("<a/><a/>", 5, "expected the end of the file"),
    ("<1/>", 2, "expected a name"),
    ("<a>", 4, "expected `</a>`"),
    ("<a><b></a></b>", 7, "expected `</b>`"),
    ("<a></ab>", 4, "expected `</a>`"),
    ("<a b/>", 5, "expected `=`"),
    ("<a b=1/>", 6, "expected `\"`"),
    ("<a b='<'/>", 7, "expected `'`"),
    ("<a b='1'c='2'/>", 9, "expected `>`"),
    ("<a b='1' b='1'/>", 10, "`b` is given twice"),
    ("<a><b xmlns:p='u'/><p:c/></a>", 20, "the prefix of `p:c` isn't declared"),
    ("<a p:b=''/>", 1, "the prefix of `p:b` isn't declared"),
    ("<a xmlns:p=''/>", 1, "`xmlns:p` is empty"),
    ("<a>&amp</a>", 8, "expected `;`"),
    ("<a>&e;</a>", 4, "`&e;` isn't one of XML's own references"),
    ("<a>&#0;</a>", 4, "`&#0;` isn't one of XML's own references"),
    ("<a>&#xd800;</a>", 4, "`&#xd800;` isn't one of XML's own references"),
    ("<a>\u{1}</a>", 4, "this character isn't allowed"),
    ("<a>]]></a>", 4, "`]]>` ends nothing"),
    ("<a><!-- -- --></a>", 11, "expected `>`"),
    ("<a><![CDATA[</a>", 17, "expected `]]>`"),
    (" <?xml version='1.0'?><a/>", 2, "`<?xml` has to come first"),
    ("<?XML version='1.0'?><a/>", 1, "expected `<?xml`"),
    ("<?xml encoding='a' version='1.0'?><a/>", 7, "expected `version`"),
    ("<?xml version='{each("", "1", "1.", "1.x", "2.0")}'?><a/>", 15, "this isn't a valid version"),
    ("<?xml version='1.0' encoding='{each("", "8", "a b")}'?>", 30, "this isn't a valid encoding"),
    ("<?xml version='1.0' standalone='Yes'?><a/>", 32, "this isn't a valid `standalone`"),
    ("<!DOCTYPE a PUBLIC '<' ''><a/>", 20, "this isn't a valid public identifier"),
    ("<!DOCTYPE a PUBLIC ''><a/>", 22, "expected a space"),
    ("<!DOCTYPE a [<!entity b ''>]><a/>", 14, "expected a declaration"),
    ("<!DOCTYPE a [<!ENTITY b '%c;'>]><a/>", 26, "expected `'`"),
    ("<!DOCTYPE a [<!ENTITY b '&c'>]><a/>", 28, "expected `;`"),
    ("<!DOCTYPE a [<!ENTITY % b SYSTEM '' NDATA c>]><a/>", 37, "expected `>`"),
    ("<!DOCTYPE a [<!ELEMENT a (b|c,d)>]><a/>", 30, "expected `|`"),
    ("<!DOCTYPE a [%b;]><a/>", 14, "expected `<!`"),
  )

  expect problem_in(parse, text) == "1:{column}: bad XML: {reason}"
}

test "a DOCTYPE that declares attributes is refused, though it isn't bad XML" {
  expect problem_in(parse, "<!DOCTYPE a [<!ATTLIST a>]><a/>")
    == "1:14: a DOCTYPE that declares attributes isn't supported"
}

test "declarations are accepted in any of their spellings" {
  start = each(
    "<?xml\nversion = \"1.1\" standalone='yes' ?>",
    "<?xml version='1.0' encoding='ISO_8859-1' ?>",
    "<!DOCTYPE\n:a:b: >",
    "<!DOCTYPE a[]>",
    "<!DOCTYPE a PUBLIC \"-//a'b\n//EN\"\n'' [ <!NOTATION n PUBLIC '' '' ><!NOTATION o SYSTEM ''>]>",
    "<!DOCTYPE a [<!ENTITY % p \"'\" ><!ENTITY q PUBLIC '' '' ><!NOTATION n PUBLIC '' >]>",
    "<!DOCTYPE a [<!ELEMENT a ANY><!ELEMENT b ( #PCDATA ) ><!ELEMENT c ( (d) , e , ( f | g ) )*>]>",
  )

  expect problem_in(parse, "{start}<a data-größe='1'/>") == "none"
}

test "a file that's cut before its root ends is refused" {
  for size in 0..busy.size - "<!-- end -->\n".size {
    expect problem_in(parse, busy.first_bytes(size)) != "none"
  }
}

test "a damaged file is read or refused" (position: u8, new_byte: u8) {
  var bytes = copy busy.bytes
  bytes[Int(position) % bytes.size] = new_byte
  _ = problem_in(parse, bytes.utf8_lossy())
}

// Where XML 1.0's ranges of letters start and end, outside ASCII. Each ends before its number.
const letter_bounds: List<Int> = [
  0xc0, 0xd7, 0xd8, 0xf7, 0xf8, 0x300, 0x370, 0x37e, 0x37f, 0x2000, 0x200c, 0x200e, 0x2070, 0x2190,
  0x2c00, 0x2ff0, 0x3001, 0xd800, 0xf900, 0xfdd0, 0xfdf0, 0xfffe, 0x10000, 0xf0000,
]

// The same for what may follow a letter, but can't start a name.
const mark_bounds: List<Int> = [0xb7, 0xb8, 0x300, 0x370, 0x203f, 0x2041]

fn is_within(bounds: [Int], code: Int) -> Bool { bounds.count(bound => bound <= code) % 2 == 1 }

fn try_in_names(code: Int) {
  c = Char.of(u32(code)) else return
  is_first = is_within(letter_bounds, code)
  is_later = is_first or is_within(mark_bounds, code)
  for text in ["<a _=''/>", "<_/>", "<?_?><a/>", "<!DOCTYPE _><a/>", "<a xml:_=''/>"] {
    expect (problem_in(parse, text.replace("_", "{c}d")) == "none") == is_first
    expect (problem_in(parse, text.replace("_", "d{c}")) == "none") == is_later
  }

  expect (problem_in(parse, "<a b='{c}'>{c}<!--{c}--></a>") == "none")
    == (code is not 0xfffe | 0xffff)
}

type Code = Int where 0x80 <= it <= 0x10ffff

test "a name has only the characters that XML allows, and text has any" (code: Code) {
  try_in_names(code)
}

test "a name's characters are right at both ends of every range that XML allows" {
  for bound in letter_bounds + mark_bounds {
    try_in_names(bound - 1)
    try_in_names(bound)
  }
}

// A file with every kind of markup, cut at `~` into pieces that it can't do without.
const pieces: List<Text> = [
  "<?xml~ ~version~=~'1.0'~ ~encoding~=~'UTF-8'~ ~standalone~=~'no'~?>",
  "<!DOCTYPE~ ~a~ ~PUBLIC~ ~'-//a//EN'~ ~'a.dtd'~[",
  "<!ENTITY~ ~e~ ~'&#65;&f;<'~>~<!ENTITY~ ~% p~ ~PUBLIC~ ~'p'~ ~'p'~>",
  "<!ENTITY~ ~g~ ~SYSTEM~ ~'g'~ ~NDATA~ ~n~>~<!NOTATION~ ~n~ ~PUBLIC~ ~'n'~>",
  "<!ELEMENT~ ~a~ ~(~b?~,~(~c*~|~d~)+~)~>~<!ELEMENT~ ~b~ ~(~#PCDATA~|~c~)~*~>",
  "<!ELEMENT~ ~c~ ~EMPTY~>~]~>~<?~p~?>~<~a~ ~b~=~'1'~ ~c~=~'2'~></~a~>",
].flat_map(line => line.split('~').map(piece => Text(piece)))

test "a file is refused if any piece of its markup is missing" {
  expect problem_in(parse, pieces.join("")) == "none"
  for i in 0..pieces.size {
    expect problem_in(parse, pieces[..i].join("") + pieces[i + 1..].join("")) != "none"
  }
}

test "a file is refused if it has a stray character anywhere in its markup" {
  stray = each("\u{a0}", "\u{2003}", "\u{200b}", "\u{3000}", "=", "$", "''")
  for i in 0..=pieces.size {
    expect problem_in(parse, pieces[..i].join("") + stray + pieces[i..].join("")) != "none"
  }
}
