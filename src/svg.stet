// Reads an SVG file as one icon. What it can't read of the drawing is refused, and never left out.

import scan
import ./design { Frame, Icon, Length, Outline, Paint, Width }
import ./element_kinds { svg_namespace }
import ./holes
import ./path_data
import ./style { Property }
import ./unhiding
import ./winding
import ./xml { Element }

// The first of these two lists would change a shape. The second would draw more than a path's fill.
const effects: List<Property> = [
  :transform,
  :translate,
  :rotate,
  :scale,
  :clip_path,
  :mask,
  :mask_image,
  :filter,
]

const additions: List<Property> = [:stroke, :start_marker, :middle_marker, :end_marker]

// What's wrong with the element at `offset`, or else with the one that's being read.
type Refusal { reason: Text, offset: Size? = none }

fn unsupported(what: Str) -> Refusal { Refusal { reason: "{what} isn't supported" } }

// Reads a whole attribute as this many numbers.
fn lengths(name: Str, value: Str, count: Size) -> List<Length> {
  var scanner = scan.new(value), found = List<Length>()
  {
    for i in 0..count {
      if i > 0 { _ = scanner.eat_token(",") }
      found.push(path_data.read_length(edit scanner))
    }

    scanner.expect_end()
  } catch e {
    fail Refusal { reason: "bad `{name}`: {e.message}" }
  }

  found
}

fn extent(length: Length) -> Width {
  Width.of(length) else fail Refusal { reason: "the frame is empty" }
}

fn pixels(root: Element, name: Str) -> Width {
  value = root.attributes.get(name)
    else fail Refusal { reason: "there's no frame: expected `viewBox`, or `width` and `height`" }

  number = value.trim().trim_suffix("px")
  if number.bytes.last() is not some('0'..='9' | '.') {
    fail Refusal { reason: "with no `viewBox`, `{name}` must be a number, plain or in px" }
  }

  extent(lengths(name, number, 1)[0])
}

fn frame_of(root: Element) -> Frame {
  view_box = root.attributes.get("viewBox")
    else return Frame { width: pixels(root, "width"), height: pixels(root, "height") }

  box = lengths("viewBox", view_box, 4)
  Frame { left: box[0], top: box[1], width: extent(box[2]), height: extent(box[3]) }
}

fn outlines_of(data: Str) -> List<Outline> {
  var scanner = scan.new(data)
  {
    outlines = path_data.read_outlines(edit scanner)
    if scanner.skip_to_token() is not none { fail scanner.error("expected a path command") }
    outlines.filter(outline => not outline.kinds.is_empty())
  } catch e {
    fail Refusal { reason: "bad path data at character {e.offset + 1}: {e.message}" }
  }
}

// An element whose end tag is still to come. A hidden one, or a group in that, may yet have a shape
// that's set visible. So the outermost refusal among them is held back until one shows.
// Nothing in an invisible one can show, but it may still be refused for a filter.
type Open =
  | group(List<Property>)
  | hidden(List<Property>, Frozen<Refusal>?)
  | path(List<Property>)
  | invisible(List<Property>)
  | skipped

// `namespace` is the root's, which is SVG's or none. `may_show` is what unhiding.may_show found.
type Drawing {
  namespace: Text,
  frame: Frame,
  may_show: Set<Size>,
  open: List<Open> = [],
  paths: List<List<Outline>> = [],
  lost: Set<Paint> = Set(),
}

// Returns why this element can't be written, if it shows.
fn refusal_of(element: Element, properties: [Property], is_allowed: Bool) -> Refusal? {
  (name, offset) = (element.name, element.offset)
  if not is_allowed {
    return Refusal { ..unsupported("a `{name}` element here"), offset }
  }

  found = try properties.first_where(property => {
    effects.has(property)
      or (name == "path" and (additions.has(property) or property is :path_in_style))
  })

  Refusal { ..unsupported("the property `{found.key}`"), offset }
}

fn has_no_paint(properties: [Property]) -> Bool {
  (properties.has(:unfilled) or properties.has(:clear_fill))
    and not properties.any(property => additions.has(property))
}

// Takes in an element that's inside all those that are open.
fn Drawing.enter(edit self, element: Element) -> Open {
  name = element.name
  kind = element_kinds.kind_of(element, @namespace)
  if kind is :restyling { fail unsupported("a `{name}` element") }
  if kind is :never_drawn { return :skipped }

  (inherited, is_allowed) = match @open.last() {
    none => (List<Property>(), true)
    some(:group(properties) | :hidden(properties, _)) => (copy properties, kind is :group | :path)
    some(:path(properties) | :invisible(properties)) => (copy properties, false)
    some(:skipped) => return :skipped
  }

  properties = style.of_element(inherited, key => copy element.attributes.get(key))
  if style.hides_everything(properties) { return :skipped }

  is_hidden =
    properties.has(:hidden) and not (kind.content is :unread and @may_show.has(element.offset))
  is_held_back = is_hidden or (kind is :group and @open.last() is some(:hidden(_, _)))
  is_invisible = @open.last() is some(:invisible(_))
    or (kind is :path | :rect and has_no_paint(properties))
    or (is_hidden and kind.content is :nothing)

  // A filter can paint even where there's nothing to be seen.
  if properties.has(:filter) and (is_invisible or is_held_back) {
    fail unsupported("the property `filter`")
  }

  if is_invisible { return :invisible(properties) }

  refusal: Frozen<Refusal>? = match @open.last() {
    some(:hidden(_, some(held))) => copy held
    else => refusal_of(element, properties, is_allowed).map(found => Frozen.of(found))
  }

  if is_held_back { return :hidden(properties, refusal) }
  if refusal is some(found) { fail copy found.value }
  if kind is not :path { return :group(properties) }

  @paths.push(outlines_of(element.attributes.get("d") else ""))
  if properties.has(:translucent) or properties.has(:translucent_fill) { @lost.add(:opacity) }
  if properties.has(:even_odd) { @lost.add(:even_odd) }
  :path(properties)
}

fn Drawing.new(document: xml.Document) -> Drawing {
  root = document.elements[0]
  if root.name != "svg" or (root.namespace.value != svg_namespace and root.namespace.value != "") {
    fail Refusal { reason: "expected an `svg` element" }
  }

  if document.targets.has("xml-stylesheet") { fail unsupported("a linked stylesheet") }
  may_show = unhiding.may_show(document.elements)
  Drawing { namespace: root.namespace.value, frame: frame_of(root), may_show }
}

pub fn read_icon(name: Str, text: Str) -> Icon {
  document = xml.parse(text)
  var drawing = Drawing.new(document) catch e {
    fail scan.new(text).error_at(document.elements[0].offset, e.reason)
  }

  for element in document.elements {
    drawing.open.truncate(element.depth)
    entered = drawing.enter(element) catch e {
      fail scan.new(text).error_at(e.offset else element.offset, e.reason)
    }

    drawing.open.push(entered)
  }

  paths = winding.aligned(drawing.paths)
  if holes.are_left_by(paths, drawing.frame) { drawing.lost.add(:overlap) }
  lost = Paint.all.filter(paint => drawing.lost.has(paint))
  Icon { name, frame: drawing.frame, outlines: paths.flat_map(path => path), lost }
}
