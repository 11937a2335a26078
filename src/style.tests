fn given(parent: [Property], attributes: [(Str, Str)]) -> List<Property> {
  of_element(
    parent,
    name => attributes.first_where(pair => pair.0 == name).map(pair => Text(pair.1)),
  )
}

fn styled(parent: [Property], style: Str) -> List<Property> { given(parent, [("style", style)]) }

// Where a property comes from

test "a property comes from an attribute or from the style, in any case" {
  (key, on, off, property) = each(
    ("display", "none", "inline", Property.undisplayed),
    ("visibility", "hidden", "visible", Property.hidden),
    ("visibility", "collapse", "var(--a)", Property.hidden),
    ("fill", "none", "url(#a) none", Property.no_fill_color),
    ("fill", "transparent", "rgba(0,0,0,0)", Property.no_fill_color),
    ("fill-rule", "evenodd", "nonzero", Property.even_odd),
    ("fill-opacity", ".999", "1.0", Property.translucent_fill),
    ("opacity", "99%", "100%", Property.translucent),
    ("opacity", "1e-9", "2", Property.translucent),
    ("stroke", "#000", "none", Property.stroke),
    ("marker-mid", "url(#a)", "none", Property.middle_marker),
    ("transform", "scale(2)", "none", Property.transform),
    ("clip-path", "url(#a)", "none", Property.clip_path),
    ("mask", "url(#a)", "none", Property.mask),
    ("filter", "blur(1px)", "none", Property.filter),
  )

  expect given([], [(key, on)]) == [property] and given([], [(key, off)]).is_empty()
  expect given([], [(key, " {on.upper_ascii()} ")]) == [property]
  expect styled([], " {key.upper_ascii()} : {on.upper_ascii()} ;") == [property]
  expect given([], [("style", "{key}:{on}"), (key, off)]) == [property]
  expect given([], [("style", "{key}:{off}"), (key, on)]).is_empty()
}

test "some properties are only CSS's" {
  expect given([], [("d", "M0 0"), ("rotate", "9"), ("marker", "url(#a)")]).is_empty()
  expect styled([], "d:path('M0 0');rotate:9deg;marker:url(#a)")
    == [:start_marker, :middle_marker, :end_marker, :path_in_style, :rotate]
}

test "the last declaration wins, unless it's invalid or an earlier one is important" {
  expect styled([], "fill:none;fill:red").is_empty()
  expect styled([], "fill:red ! important;fill:none").is_empty()
  expect styled([], "fill:red!important;fill:none!important") == [:no_fill_color]
  expect styled([], each("fill:none;fill:", "fill:none;fill", "fill:none;fill:red!"))
    == [:no_fill_color]
  expect styled([], "opacity:.5;opacity:half") == [:translucent]
  expect given([:even_odd], [("fill-rule", "odd")]) == [:even_odd]
  expect styled([:hidden], "visibility:shown") == [:hidden]
  expect styled([], "visibility:none").is_empty()
}

test "comments, strings and brackets hide what looks like a declaration" {
  expect styled([], "/* fill:none; */font-family:'a;fill:none;';color:url(a;fill:none;)").is_empty()
  expect styled([], "/* a */fill:/* ; */none") == [:no_fill_color]
}

test "any style is read" (style: Text) { _ = styled([], "fill:{style}") }

// Inheritance

test "an element inherits what SVG says it does, and can't undo a group's opacity" {
  expect given(Property.all, []) == [
    :hidden,
    :no_fill_color,
    :even_odd,
    :translucent_fill,
    :zero_fill_opacity,
    :translucent,
    :stroke,
    :start_marker,
    :middle_marker,
    :end_marker,
  ]

  reset = "fill:red;fill-rule:nonzero;fill-opacity:1;opacity:1;stroke:none;marker:none"
  expect styled(Property.all, "visibility:visible;{reset}") == [:translucent]
}

test "CSS's keywords give the parent's value or the initial one" {
  expect given([:no_fill_color], [("fill", "red"), ("style", each("fill:inherit", "fill:unset"))])
    == [:no_fill_color]
  expect styled([:no_fill_color, :stroke], "fill:initial;stroke:initial").is_empty()
  expect styled([], "stroke:inherit;filter:inherit;mask:unset").is_empty()
}

// Opacities

test "an opacity of zero may be spelled any way, and less than zero counts as zero" {
  zero = each("0", "0.0", ".00", "0%", "-0", "+0", "00E5", " 0e-1% ", "-1", "-1e-999", "-5%")
  expect given([], [("opacity", zero)]) == [:translucent, :zero_opacity]
  expect given([], [("fill-opacity", zero)]) == [:translucent_fill, :zero_fill_opacity]
  expect styled([], "opacity:1;opacity:{zero};opacity:half") == [:translucent, :zero_opacity]
  expect styled([], "opacity:-1e999").has(:zero_opacity)
}

test "an opacity isn't zero if it's just above, misspelled or still to be worked out" {
  expect given([], [("opacity", each("0.001", "1e-999", ".01%"))]) == [:translucent]
  expect given([], [("opacity", each("", "%", "-", ".", "0%%", "0px", "-a", "none"))]).is_empty()
  expect not styled([], "opacity:0;opacity:{each("1e999", "calc(1)", "var(--a)")}")
    .has(:zero_opacity)
}

// Valid and invalid values

// An ignored value leaves the property as it would have been, whether that's on or off.
fn is_ignored(key: Str, value: Str) -> Bool {
  earlier: List<Text> = ["none", "initial", "hidden", "evenodd", "0"]
  parents: List<List<Property>> = [[], copy Property.all[..]]
  parents.all(parent => {
    given(parent, [(key, value)]) == given(parent, []) and earlier.all(before => {
      given(parent, [(key, before), ("style", "{key}:{value}")]) == given(parent, [(key, before)])
    })
  })
}

// No valid value ends with any of these.
table Junk    | text: Str {
  underscore  | "_"
  no_break    | "\u{a0}"
  dollar      | "$"
  second_word | " null"
  comma       | ",a"
}

fn valid_setting() -> (Text, Text) {
  each(
    ("display", each("none", "inline", "block flow", "inherit")),
    ("fill", each("none", "red", "#abc", "currentColor", "rgb(1,2,3)", "url(#a) red", "unset")),
    ("visibility", each("hidden", "visible")),
    ("fill-rule", each("evenodd", "nonzero")),
    (each("opacity", "fill-opacity"), each("0", "50%")),
  )
}

test "a valid value that's damaged counts as not written" (junk: List<Junk>) {
  (key, value) = valid_setting()
  expect is_ignored(key, value + junk.map(part => Text(part.text)).join("")) == not junk.is_empty()
}

test "a word that's no value of the property counts as not written" {
  word = each("null", "undefined", "NaN", "false", "auto", "[object Object]", "'none'", "(a)")
  expect is_ignored(each("display", "fill", "visibility", "fill-rule", "opacity"), word)
}

test "a fill or display that's nearly valid counts as not written" {
  (key, value) = each(
    ("fill", each("block", "fff", "0", "redd", "red blue", "none red", "rgb (1,2,3)", "#ggg")),
    ("fill", each("rgb(1,2,3) red", "rgb(1,2,3)a", "url(#a) null", "url(#a) red red", "1(a)")),
    ("display", each("red", "#fff", "hidden", "visible", "0", "none block", "block inline")),
    ("display", each("flex grid", "list-item flex", "list-item list-item", "inline-block flow")),
  )

  expect is_ignored(key, value)
}

test "a hex color has 3, 4, 6 or 8 digits" (digits: List<u8>) {
  color = digits.map(digit => Int(digit % 16).hex(1)).join("")
  expect is_ignored("fill", "#{color}") == (digits.size is not 3 | 4 | 6 | 8)
}

// Ignoring one of these would leave out a shape that SVG draws.
test "every kind of valid fill or display undoes `none`" {
  (key, value) = each(
    ("fill", each("aliceblue", "YellowGreen", "grey", "context-fill", "context-stroke", "#AbCd")),
    ("fill", each("Canvas", "ButtonText", "AccentColor", "ThreeDFace", "WindowText")),
    ("fill", each("rgb(?)", "hsl(1 2% 3%)", "color-mix(in srgb, red, rgb(1 2 3))", "rgb(1,2,3")),
    ("fill", each("url(#a)", "url('#a)')red", "url(#a) rgb(1, 2, 3)", "url(#a) transparent")),
    ("fill", each("var(--a)", "var(--a) red", "red icc-color(a, 1)", "red/* a */", `r\65 \64`)),
    ("display", each("contents", "flow-root", "table-row", "ruby-text", "inline-grid", "marker")),
    ("display", each("flex  inline", "inline list-item flow", "-webkit-box", "var(--a)", "math")),
  )

  expect given([], [(key, "none"), ("style", "{key}:{value}")]).is_empty()
  expect given([:no_fill_color], [(key, value)]).has(:no_fill_color) == (key != "fill")
}

test "a fill or display of `none` may have a comment or an escape" {
  value = each("/* a */ none", `\4e\00006f n\65`, `\none`)
  expect given([], [("fill", value), ("display", value)]) == [:undisplayed, :no_fill_color]
  expect is_ignored("fill", each(`red\9`, `red\`, `rgb\(1)`, `\110000`, "/* red */"))
}

test "any text is read as a fill or a display" (value: Text) {
  _ = given([], [("fill", value), ("display", value)])
}
