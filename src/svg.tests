import ./design { unit }
import ./element_kinds { html_namespace }
import ./samples { outlines_in, problem_in }

fn file_with(attributes: Str, body: Str) -> Text {
  "<svg xmlns='{svg_namespace}' xmlns:ed='urn:editor' {attributes}>\n{body}</svg>"
}

fn file_of(body: Str) -> Text { file_with("viewBox='0 0 24 24'", body) }
fn icon_in(text: Str) -> Icon { read_icon("a", text) }
fn drawn_by(body: Str) -> List<Outline> { icon_in(file_of(body)).outlines }

const triangle = "<path d='M1 1h2v2z'/>"
const visible_triangle = "<path visibility='visible' d='M1 1h2v2z'/>"

// The file and its frame

test "the root is SVG's under any prefix, or has no namespace" {
  prolog =
    "<?xml version='1.0'?>\n<!-- a -->\n<!DOCTYPE svg PUBLIC '-//W3C//DTD SVG 1.1//EN' 'a'>\n"
  text = each(
    prolog + file_of(triangle),
    "<svg viewBox='0 0 24 24'>{triangle}</svg>",
    "<s:svg xmlns:s='{svg_namespace}' viewBox='0 0 24 24'><s:path d='M1 1h2v2z'/><rect/></s:svg>",
  )

  expect icon_in(text).outlines == outlines_in("M1 1h2v2z")
  expect problem_in(icon_in, each("<html/>", "<svg xmlns='urn:other' viewBox='0 0 9 9'/>"))
    == "1:1: expected an `svg` element"
}

test "bad XML is refused, even where it's skipped or after the drawing" {
  whole = file_of(triangle)
  text = each(
    "",
    whole[..whole.size - 1],
    whole + whole,
    file_of("<defs><g></defs></g>"),
    file_of("<path d='M0 0' d='M1 1'/>"),
    file_of("<title>&nbsp;</title>"),
    "<!DOCTYPE svg [<!ENTITY shape \"{triangle}\">]>{file_of("&shape;")}",
  )

  expect problem_in(icon_in, text).contains(": bad XML: ")
}

test "a damaged file is read or refused" (position: u8, new_byte: u8?) {
  body = "<!-- é --><g style='fill:red;opacity:5%'><path d='M1 1a1 2 3 014 5z'/></g>&amp;"
  var bytes = file_with("width='9px' height='9'", body).into_bytes()
  index = Int(position) % bytes.size
  if new_byte is some(byte) { bytes[index] = byte } else { bytes.truncate(index) }
  _ = problem_in(icon_in, bytes.utf8_lossy())
}

test "the frame is the viewBox, or else the width and the height" {
  box = each("-1.5 2 30 4", " -1.5,2 , 30,4 ", "-15e-1+2\n30.\t4")
  expect icon_in(file_with("width='100%' height='1em' viewBox='{box}'", "")).frame
    == Frame { left: -3 * unit / 2, top: 2 * unit, width: 30 * unit, height: 4 * unit }
  expect icon_in(file_with("width='30' height=' 4.0px '", "")).frame
    == Frame { width: 30 * unit, height: 4 * unit }
}

test "a frame that's missing, empty or misspelled is refused" {
  missing = "there's no frame: expected `viewBox`, or `width` and `height`"
  (attributes, reason) = each(
    ("", missing),
    ("width='24'", missing),
    ("viewbox='0 0 24 24' ed:viewBox='0 0 24 24'", missing),
    ("viewBox='0 0 0 24' width='24' height='24'", "the frame is empty"),
    ("viewBox='0 0 24 -24'", "the frame is empty"),
    ("width='24' height='0px'", "the frame is empty"),
    ("viewBox='0 0 24'", "bad `viewBox`: expected a number"),
    ("viewBox='0 0 24 1e-10'", "bad `viewBox`: a number has more than 9 decimal places"),
    ("width='1em' height='24'", "with no `viewBox`, `width` must be a number, plain or in px"),
    ("width='24' height='50%'", "with no `viewBox`, `height` must be a number, plain or in px"),
  )

  expect problem_in(icon_in, file_with(attributes, "")) == "1:1: {reason}"
  expect problem_in(icon_in, file_with("viewBox='0 0 24 24 5'", ""))
    .starts_with("1:1: bad `viewBox`")
}

// Paths and groups

test "paths come in order, each from (0, 0), without their bare moves" {
  expect drawn_by("<path d='m1 1h2v2zm0 0'/><g><g><path d='m5 5z m1 1h1 M9 9'/></g><path/></g>")
    == outlines_in("M1 1h2v2z M6 6h1")
  expect drawn_by("<path d='m1 1&#10;h2\nv2a1 1 0 000 0z M4 4a1 1 0 000 0'><title/></path>")
    == outlines_in("M1 1h2v2z")
}

test "bad path data is refused, with its place" {
  (data, reason) = each(
    ("M1 1h", "6: expected a number"),
    ("L1 1", "1: a path must start with M"),
    ("M1 1h2 # v2", "8: expected a path command"),
    ("M1 1h2z icon b 24", "9: expected a path command"),
  )

  expect problem_in(icon_in, file_of("<path d='{data}'/>"))
    == "2:1: bad path data at character {reason}"
}

test "properties come from the groups around a path, and end with them" {
  body = "<g fill='none'><path d='M0 0h9v9z'/><g stroke='red'>"
    + "<path style='fill:red' stroke='none' d='M1 1h2v2z'/></g></g><path d='M2 2h2v2z'/>"
  expect drawn_by(body) == outlines_in("M1 1h2v2z M2 2h2v2z")
  expect icon_in(file_with("viewBox='0 0 9 9' display='none'", triangle)).outlines.is_empty()
}

test "groups may be nested to any depth" {
  expect drawn_by("<g>".repeat(2000) + triangle + "</g>".repeat(2000)) == outlines_in("M1 1h2v2z")
}

// Lost paint

fn lost_by(body: Str) -> List<Loss> { icon_in(file_of(body)).lost }

test "opacity and even-odd fill are lost once each, in that order, and the paths are kept" {
  body = triangle.replace("<path", "<path fill-rule='evenodd'").repeat(2)
    + "<g {each("opacity", "fill-opacity")}='.5'>{triangle}{triangle}</g>"
  expect lost_by(body) == [:opacity, :even_odd]
  expect drawn_by(body) == drawn_by(triangle.repeat(4))
  expect lost_by("<g opacity='.5'><path opacity='1' d='M1 1h2v2z'/></g>") == [:opacity]
}

test "nothing is lost by what no written path has" {
  body = each(
    "<g fill-opacity='.5' fill-rule='evenodd'><path fill-opacity='1' fill-rule='nonzero'/></g>",
    "<g opacity='.5' fill-rule='evenodd'><path fill='none'/><path display='none'/></g>",
    "<path stroke-opacity='.5' clip-rule='evenodd' fill='#0008'/>",
  )

  expect lost_by(body + triangle).is_empty()
}

// What's refused

test "an element that isn't a group or a path is refused, and so is a path in a path" {
  name = each(
    each("circle", "line", "use", "text", "image", "a", "switch", "svg", "clipPath", "Path"),
    "script",
  )

  expect problem_in(icon_in, file_of("<g><{name} fill='none'/></g>"))
    == "2:4: a `{name}` element here isn't supported"
  expect problem_in(icon_in, file_of("<path>{triangle}</path>"))
    == "2:7: a `path` element here isn't supported"
}

test "a rect that shows is refused, even if only by its stroke" {
  paint = each(
    "",
    "fill='#0000'",
    "fill-opacity='.001'",
    "{no_fill()} stroke='red' stroke-width='0' stroke-opacity='0'",
    "fill='none' marker-mid='url(#a)'",
  )

  expect problem_in(icon_in, file_of("<rect {paint}/>"))
    == "2:1: a `rect` element here isn't supported"
}

test "an effect is refused on a path, a group or the root, unless it's none" {
  key = each("transform", "clip-path", "mask", "filter")
  setting = each("{key}='url(#a)'", "style='{key}:url(#a)'")
  reason = "the property `{key}` isn't supported"
  expect problem_in(icon_in, file_of(each("<path {setting}/>", "<g {setting}/>")))
    == "2:1: {reason}"
  expect problem_in(icon_in, file_with("viewBox='0 0 9 9' {setting}", "")) == "1:1: {reason}"
  expect problem_in(icon_in, file_of("<path {setting.replace("url(#a)", "none")}/>")) == "none"
}

test "a path that draws more than its fill is refused, even if it has none" {
  fill = each("fill='red'", no_fill())
  key = each("stroke", "marker-start", "marker-mid", "marker-end")
  expect problem_in(icon_in, file_of("<g {key}='url(#a)'>\n<path {fill}/></g>"))
    == "3:1: the property `{key}` isn't supported"
  expect problem_in(icon_in, file_of(`<path style='d:path("M0 0h9v9z")'/>`))
    == "2:1: the property `d` isn't supported"
}

test "a linked stylesheet, HTML's styles and a DOCTYPE's attribute defaults are refused" {
  expect problem_in(icon_in, "<?xml-stylesheet href='a.css'?>\n<!-- a -->\n{file_of("")}")
    == "3:1: a linked stylesheet isn't supported"
  expect problem_in(
    icon_in,
    "<!DOCTYPE svg [<!ATTLIST path d CDATA 'M0 0h9v9z'>]>\n{file_of("<path/>")}",
  ) == "1:16: a DOCTYPE that declares attributes isn't supported"

  name = each("style", "link")
  expect problem_in(icon_in, file_of("<{name} xmlns='{html_namespace}'/>"))
    == "2:1: a `{name}` element isn't supported"
}

test "an animation is refused anywhere" (wrappers: Wrappers, shape: Shape) {
  name = each("animate", "animateColor", "animateMotion", "animateTransform", "set")
  around = wrappers.filter(wrapper => wrapper is not :moved)
  body =
    wrapped(around, "<{shape} {each("opacity='0'", "visibility='hidden'")}>\n<{name}/></{shape}>")
  expect problem_in(icon_in, file_of(body)) == "3:1: a `{name}` element isn't supported"
  expect problem_in(icon_in, file_of(body.replace("<{name}", "<ed:{name}"))) == "none"
}

// What's skipped or invisible

test "what's skipped may have anything in it but a stylesheet, an animation or a filter" {
  (start, end) = each(
    ("<title>", "</title>"),
    ("<desc>", "</desc>"),
    ("<metadata>", "</metadata>"),
    ("<defs>", "</defs>"),
    ("<ed:path d='M0 0h9v9z'>", "</ed:path>"),
    ("<g xmlns='urn:other'>", "</g>"),
    ("<g display='none' transform='scale(2)' stroke='red'>", "</g>"),
    ("<text style='display:none'>", "</text>"),
    ("<g visibility='hidden' transform='scale(2)' mask='url(#a)'>", "</g>"),
    ("<text style='visibility:collapse'>", "</text>"),
    ("<path visibility='hidden' stroke='red' d='?'>", "</path>"),
    ("<g opacity='0' transform='scale(2)' filter='url(#a)'>", "</g>"),
    ("<text style='opacity:0%'>", "</text>"),
    ("<path opacity='-1' stroke='red' d='?'>", "</path>"),
    ("<path fill='none' transform='scale(2)' d='?'>", "</path>"),
    ("<path fill='transparent' style='d:path(0)'>", "</path>"),
    ("<rect fill-opacity='0' transform='scale(2)' clip-path='url(#a)'>", "</rect>"),
  )

  inside =
    "<circle/><script/><g><path display='inline' fill='red' stroke='red' d='?'/></g><ed:style/>"
  expect drawn_by("{start}{inside}{end}{triangle}") == outlines_in("M1 1h2v2z")
  expect problem_in(icon_in, file_of("{start}<g>\n<style xmlns='{svg_namespace}'/></g>{end}"))
    == "3:1: a `style` element isn't supported"
}

test "nothing inside an element with an opacity of 0 shows" {
  solid = "<path opacity='1' fill-rule='evenodd' d='M0 0v9h9z'/>"
  expect icon_in(file_of("<g opacity='0'>{solid}</g>{triangle}")) == icon_in(file_of(triangle))
  expect icon_in(file_with("viewBox='0 0 24 24' opacity='0'", solid)) == icon_in(file_of(""))
}

fn no_fill() -> Text {
  each("fill='none'", "fill='transparent'", "fill-opacity='0'", "style='fill-opacity:-1%'")
}

test "a path or a rect with no fill is skipped, unless it undoes its group's" {
  (shape, unfilled) = (each("path d='M0 0v9h9z'", "rect width='9' height='9'"), no_fill())
  body = each("<{shape} {unfilled}/>", "<g {unfilled} fill-rule='evenodd'><{shape}/></g>")
  expect icon_in(file_of(body + triangle)) == icon_in(file_of(triangle))

  refilled = "fill='red' fill-opacity='1'"
  expect icon_in(file_of("<g {unfilled}><path {refilled} d='M1 1h2v2z'/></g>"))
    == icon_in(file_of(triangle))
  expect problem_in(icon_in, file_of("<g {unfilled}>\n<rect {refilled}/></g>"))
    == "3:1: a `rect` element here isn't supported"
}

// Hidden elements

test "what's set visible in a hidden group is written, with the group's other properties" {
  draft = "<path fill-rule='evenodd' d='M0 0v9h9z'/><circle/><g transform='scale(2)'><path/></g>"
  shown = each(visible_triangle, "<g style='visibility:initial'>{triangle}</g>")
  expected = icon_in(file_of("<g opacity='.5'>{triangle}</g>"))
  hiding = "visibility='hidden' opacity='.5'"
  expect icon_in(file_of("<g {hiding}>{draft}{shown}{draft}</g>")) == expected
  expect icon_in(file_with("viewBox='0 0 24 24' {hiding}", draft + shown)) == expected
}

test "a hidden element is refused only if something in it shows" {
  (name, attributes, what) = each(
    ("g", "transform='scale(2)'", "the property `transform`"),
    ("g", "clip-path='url(#a)'", "the property `clip-path`"),
    ("a", "", "a `a` element here"),
    ("svg", "", "a `svg` element here"),
    ("text", "", "a `text` element here"),
  )

  (start, end) = ("<{name} visibility='hidden' {attributes}>\n<g mask='url(#a)'>", "</g></{name}>")
  shown = each(visible_triangle, "<tspan visibility='visible'>a</tspan>")
  expect problem_in(icon_in, file_of(start + shown + end)) == "2:1: {what} isn't supported"

  unseen = each(
    triangle,
    "<g visibility='visible' clip-path='url(#a)'><g/><rect fill='none'/></g>",
    "<g opacity='0'>{shown}</g>",
    "<circle>{shown}</circle>",
    "<clipPath>{shown}</clipPath>",
  )

  expect drawn_by(start + unseen + end + triangle) == outlines_in("M1 1h2v2z")
}

test "a shape that's set visible in a hidden group is refused like any other" {
  (shape, reason) = each(
    ("circle", "a `circle` element here isn't supported"),
    ("path stroke='red'", "the property `stroke` isn't supported"),
    ("path d='M1 1h'", "bad path data at character 6: expected a number"),
  )

  expect problem_in(
    icon_in,
    file_of("<g visibility='hidden'>\n<{shape} visibility='visible'/></g>"),
  ) == "3:1: {reason}"
}

const definitions: Text = """
  <defs xmlns:xlink='http://www.w3.org/1999/xlink'>
    <g id='plain'><path/></g><g id='loop'><use href='#loop'/><use href='#plain'/></g>
    <g id='é'><g><path style='visibility:visible'/></g></g><use id='chain' xlink:href='#é'/>
  </defs>
  """

test "a hidden use or foreignObject is skipped if nothing that it draws is set visible" {
  hidden = each(
    "<use/>",
    "<use href='{each("#plain", "#loop", "#missing", "")}'/>",
    "<use href='#é' opacity='0'/>",
    "<foreignObject><p xmlns='{html_namespace}'>a</p></foreignObject>",
  )

  expect drawn_by("<g visibility='hidden'>{hidden}{visible_triangle}</g>{definitions}")
    == outlines_in("M1 1h2v2z")
}

test "a hidden use or foreignObject is refused if what it draws could show" {
  (name, rest) = each(
    ("use", "href='{each("#é", " #%C3%A9 ", "#chain", "other.svg#plain")}'>"),
    ("foreignObject", "><p xmlns='{html_namespace}' style='visibility:visible'>a</p>"),
  )

  expect problem_in(icon_in, file_of("<{name} visibility='hidden' {rest}</{name}>{definitions}"))
    == "2:1: a `{name}` element here isn't supported"
}

// Filters on invisible parts

// A filter can paint where there's no fill and nothing is visible.
fn filtered_part() -> Text {
  (name, paint) = each(
    ("path", each("", "fill='none'", "visibility='hidden'")),
    ("rect", "fill-opacity='0'"),
    (each("circle", "g"), "visibility='collapse'"),
    ("g", "visibility='visible'"),
  )

  "<{name} {paint} {each("filter='url(#f)'", "style='filter:blur(1px)'")}/>"
}

test "a filter is refused wherever it could paint, and nowhere else" (wrappers: Wrappers) {
  around = wrappers.filter(wrapper => wrapper is not :moved)
  body = wrapped(around, filtered_part())
  if is_left_out(around) {
    expect drawn_by(body + triangle) == outlines_in("M1 1h2v2z")
  } else {
    expect problem_in(icon_in, file_of(body)).ends_with("isn't supported")
  }
}

test "a hidden use is refused just if a filter that it draws could paint" (wrappers: Wrappers) {
  around = wrappers.filter(wrapper => wrapper is not :visible)
  used = wrapped(around, "<rect fill='none' filter='url(#f)'/>")
  body = "<use visibility='hidden' href='#{each("a", "chain")}'/>"
    + "<defs opacity='0'><use id='chain' href='#a'/><g id='a'>{used}</g></defs>"
  expect problem_in(icon_in, file_of(body))
    == if is_left_out(around) { "none" } else { "2:1: a `use` element here isn't supported" }
}

test "a filter is refused on a hidden root, inside an invisible shape and in unread content" {
  reason = "the property `filter` isn't supported"
  expect problem_in(
    icon_in,
    file_with("viewBox='0 0 9 9' visibility='hidden' filter='url(#f)'", ""),
  ) == "1:1: {reason}"
  expect problem_in(icon_in, file_of("<rect fill='none'>\n<path filter='url(#f)'/></rect>"))
    == "3:1: {reason}"

  (name, rest) = each(
    ("use", "href='#a'/><symbol id='a' display='none'><path filter='url(#f)'/></symbol>"),
    ("foreignObject", "><p xmlns='{html_namespace}' style='filter:url(#f)'/></foreignObject>"),
  )

  expect problem_in(icon_in, file_of("<{name} visibility='hidden' {rest}"))
    == "2:1: a `{name}` element here isn't supported"
}

test "an invisible part is still left out if its filter is none, or it hides that itself" {
  rest = each("filter='none'", "filter='url(#f)' {each("opacity='0'", "display='none'")}")
  part = each("<rect fill='none' {rest}/>", "<g visibility='hidden' {rest}/>")
  expect drawn_by(part + triangle) == outlines_in("M1 1h2v2z")
}

// A plain model of what a file draws

table Wrapper | start: Str                 | end: Str {
  group       | "<g>"                      | "</g>"
  filled      | "<g fill='red'>"           | "</g>"
  unfilled    | "<g style='fill:none'>"    | "</g>"
  transparent | "<g fill='transparent'>"   | "</g>"
  solid_fill  | "<g fill-opacity='1'>"     | "</g>"
  clear_fill  | "<g fill-opacity='0'>"     | "</g>"
  faded       | "<g opacity='.5'>"         | "</g>"
  clear       | "<g opacity='0'>"          | "</g>"
  even_odd    | "<g fill-rule='evenodd'>"  | "</g>"
  stroked     | "<g stroke='red'>"         | "</g>"
  unstroked   | "<g stroke='none'>"        | "</g>"
  hidden      | "<g visibility='hidden'>"  | "</g>"
  visible     | "<g visibility='visible'>" | "</g>"
  moved       | "<g transform='scale(2)'>" | "</g>"
  undisplayed | "<g display='none'>"       | "</g>"
  defs        | "<defs>"                   | "</defs>"
}

type Wrappers = List<Wrapper> where it.size <= 4

fn wrapped(around: [Wrapper], inside: Str) -> Text {
  around.map(wrapper => wrapper.start).join("")
    + inside
    + around.reversed().map(wrapper => wrapper.end).join("")
}

type Shape = path | rect | circle
type Part = open(Wrapper) | close | shape(Shape, is_set_visible: Bool)

// The model looks at all that's around each shape, where the code passes properties down.
fn is_left_out(around: [Wrapper]) -> Bool {
  around.any(wrapper => wrapper is :undisplayed | :defs | :clear)
}

fn is_stroked(around: [Wrapper]) -> Bool {
  around.last_where(wrapper => wrapper is :stroked | :unstroked) is some(:stroked)
}

fn Shape.shows(self, around: [Wrapper], is_set_visible: Bool) -> Bool {
  is_hidden = around.last_where(wrapper => wrapper is :hidden | :visible) is some(:hidden)
  fill = around.last_where(wrapper => wrapper is :filled | :unfilled | :transparent)
  fill_opacity = around.last_where(wrapper => wrapper is :solid_fill | :clear_fill)
  has_fill = fill is none | some(:filled) and fill_opacity is none | some(:solid_fill)
  not is_left_out(around)
    and (is_set_visible or not is_hidden)
    and (has_fill or is_stroked(around) or self is :circle)
}

fn compare_with_model(parts: [Part]) {
  var body = "", around = List<Wrapper>(), drawn = "", is_refused = false
  for i, part in parts {
    match part {
      :open(wrapper) => {
        body.add(wrapper.start)
        around.push(wrapper)
        if wrapper is :moved and not is_left_out(around) and not around.has(:hidden) {
          is_refused = true
        }
      }
      :close => if around.pop() is some(wrapper) { body.add(wrapper.end) }
      :shape(shape, is_set_visible) => {
        visibility = if is_set_visible { "visible" } else { "inherit" }
        body.add("<{shape} visibility='{visibility}' d='m{i} 1h1v1z'/>")
        if not shape.shows(around, is_set_visible) { continue }
        if shape is not :path or is_stroked(around) or around.has(:moved) { is_refused = true }
        drawn.add("M{i} 1h1v1z")
      }
    }
  }

  for wrapper in reverse around { body.add(wrapper.end) }
  if is_refused {
    expect problem_in(icon_in, file_of(body)).ends_with("isn't supported")
  } else {
    expect drawn_by(body) == outlines_in(drawn)
  }
}

test "each shape that a file draws is an outline, or the file is refused" (parts: List<Part>) {
  compare_with_model(parts)
}

// Generated parts seldom put a transform, a hidden group and a visible shape in one another.
test "a file with any three nested groups agrees with the model" {
  for outer in Wrapper.all {
    for middle in Wrapper.all {
      for inner in Wrapper.all {
        groups: List<Part> = [:open(outer), :open(middle), :open(inner)]
        compare_with_model(groups)
        compare_with_model(groups + [:shape(:path, false)])
        compare_with_model(groups + [:shape(:path, true)])
      }
    }
  }
}

data Layer { around: List<Wrapper>, shape: Shape, is_set_visible: Bool, is_clockwise: Bool }

// Returns the icon, or else why it's refused.
fn outcome_of(body: Str) -> Text {
  icon = icon_in(file_of(body)) catch e { return e.message }
  "{icon}"
}

test "a file is the same icon with its invisible parts as with them deleted" (layers: List<Layer>) {
  var whole = "", deleted = ""
  for i, layer in layers {
    visibility = if layer.is_set_visible { "visible" } else { "inherit" }
    sides = if layer.is_clockwise { "h1v1" } else { "v1h1" }
    shape = "<{layer.shape} visibility='{visibility}' d='m{i} 1{sides}z'/>"
    drawn = wrapped(layer.around, shape)
    outermost =
      layer.around.find_where(wrapper => wrapper is :hidden | :clear) else layer.around.size
    shows = layer.shape.shows(layer.around, layer.is_set_visible)
    left = if shows { copy drawn } else { wrapped(layer.around[..outermost], "") }
    expect outcome_of(whole + drawn) == outcome_of(deleted + left)

    // A layer that's refused would mask all that follow it.
    if problem_in(icon_in, file_of(left)) == "none" {
      whole.add(drawn)
      deleted.add(left)
    }
  }
}
