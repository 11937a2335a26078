// Reads an SVG file as one icon. What it can't read of the drawing is refused, and never left out.

import scan
import ./design { Frame, Icon, Length, Outline, Loss, Width }
import ./element_kinds { Kind, svg_namespace }
import ./holes
import ./path_data
import ./style { Property }
import ./unhiding
import ./winding
import ./xml { Element }

// The first of these two lists would change a shape. The second would draw more than a path's fill.
const effects: List<Property> = [
  :transform,
  :translate,
  :rotate,
  :scale,
  :clip_path,
  :mask,
  :mask_image,
  :filter,
]

const additions: List<Property> = [:stroke, :start_marker, :middle_marker, :end_marker]

// What's wrong with the element at `offset`, or else with the one that's being read.
type Refusal { reason: Text, offset: Size? = none }

fn unsupported(what: Str) -> Refusal { Refusal { reason: "{what} isn't supported" } }

fn unsupported_property(property: Property) -> Refusal {
  unsupported("the property `{property.key}`")
}

// Reads a whole attribute as this many numbers.
fn lengths(name: Str, value: Str, count: Size) -> List<Length> {
  var scanner = scan.new(value), found = List<Length>()
  {
    for i in 0..count {
      if i > 0 { _ = scanner.eat_token(",") }
      found.push(path_data.read_length(edit scanner))
    }

    scanner.expect_end()
  } catch e {
    fail Refusal { reason: "bad `{name}`: {e.message}" }
  }

  found
}

fn extent(length: Length) -> Width {
  Width.of(length) else fail Refusal { reason: "the frame is empty" }
}

fn pixels(root: Element, name: Str) -> Width {
  value = root.attributes.get(name)
    else fail Refusal { reason: "there's no frame: expected `viewBox`, or `width` and `height`" }

  number = value.trim().trim_suffix("px")
  if number.bytes.last() is not some('0'..='9' | '.') {
    fail Refusal { reason: "with no `viewBox`, `{name}` must be a number, plain or in px" }
  }

  extent(lengths(name, number, 1)[0])
}

fn frame_of(root: Element) -> Frame {
  view_box = root.attributes.get("viewBox")
    else return Frame { width: pixels(root, "width"), height: pixels(root, "height") }

  box = lengths("viewBox", view_box, 4)
  Frame { left: box[0], top: box[1], width: extent(box[2]), height: extent(box[3]) }
}

fn outlines_of(data: Str) -> List<Outline> {
  var scanner = scan.new(data)
  {
    outlines = path_data.read_outlines(edit scanner)
    if scanner.skip_to_token() is not none { fail scanner.error("expected a path command") }
    outlines.filter(outline => not outline.kinds.is_empty())
  } catch e {
    fail Refusal { reason: "bad path data at character {e.offset + 1}: {e.message}" }
  }
}

// How much of an element can be seen, as far as it and those around it tell.
type Presence =
  | inert    // Nothing on it or in it can paint, not even a filter.
  | blank    // No shape on it or in it can show, but a filter could still paint.
  | pending  // It's invisible, unless something in it turns out to be drawn.
  | drawn

// What's known of an element once it's been entered. `obstacle` is why it couldn't be written if it
// showed. In a pending element, that's passed down until something is drawn, or the element ends.
type Node {
  kind: Kind,
  presence: Presence,
  properties: List<Property> = [],
  obstacle: Frozen<Refusal>? = none,
}

fn has_no_paint(properties: [Property]) -> Bool {
  (properties.has(:no_fill_color) or properties.has(:zero_fill_opacity))
    and not properties.any(property => additions.has(property))
}

// `may_show` says whether any of its unread content could show.
fn presence_of(kind: Kind, properties: [Property], around: Presence, may_show: Bool) -> Presence {
  if style.hides_everything(properties) { return :inert }
  if around is :blank or (kind is :path | :rect and has_no_paint(properties)) { return :blank }

  // A group that's set visible has nothing of its own to show.
  if not properties.has(:hidden) {
    return if kind is :group { around } else { :drawn }
  }

  match kind.content {
    :nothing => :blank
    :children => :pending
    :unread => if may_show { :drawn } else { :pending }
  }
}

// Returns why the element itself couldn't be written, inside a parent of this kind.
fn obstacle_of(element: Element, kind: Kind, properties: [Property], parent: Kind) -> Refusal? {
  is_allowed = element.depth == 0 or (kind is :group | :path and parent is not :path)
  if not is_allowed {
    return Refusal { ..unsupported("a `{element.name}` element here"), offset: element.offset }
  }

  found = try properties.first_where(property => {
    effects.has(property)
      or (kind is :path and (additions.has(property) or property is :path_in_style))
  })

  Refusal { ..unsupported_property(found), offset: element.offset }
}

// Returns why the file is refused on reaching this element, whose name is given.
fn Node.refusal(self, name: Str) -> Refusal? {
  if @kind is :restyling { return unsupported("a `{name}` element") }
  match @presence {
    :inert => none
    :blank | :pending => if @properties.has(:filter) { unsupported_property(:filter) } else { none }
    :drawn => @obstacle.map(found => copy found.value)
  }
}

// `namespace` is the root's, which is SVG's or none. `may_show` is what unhiding.may_show found.
// `open` has a node for the file itself, and then one for each element that hasn't ended.
type Drawing {
  namespace: Text,
  frame: Frame,
  may_show: Set<Size>,
  open: List<Node> = [Node { kind: :other, presence: :drawn }],
  paths: List<List<Outline>> = [],
  lost: Set<Loss> = Set(),
}

fn Drawing.new(document: xml.Document) -> Drawing {
  root = document.elements[0]
  if root.name != "svg" or (root.namespace.value != svg_namespace and root.namespace.value != "") {
    fail Refusal { reason: "expected an `svg` element" }
  }

  if document.targets.has("xml-stylesheet") { fail unsupported("a linked stylesheet") }
  may_show = unhiding.may_show(document.elements)
  Drawing { namespace: root.namespace.value, frame: frame_of(root), may_show }
}

fn Drawing.node_for(self, element: Element, parent: Node) -> Node {
  kind = element_kinds.kind_of(element, @namespace)
  if parent.presence is :inert or kind is :never_drawn { return Node { kind, presence: :inert } }

  properties = style.of_element(parent.properties, key => copy element.attributes.get(key))
  presence = presence_of(kind, properties, parent.presence, @may_show.has(element.offset))
  if presence is :inert | :blank { return Node { kind, presence, properties } }

  obstacle = parent.obstacle
    else obstacle_of(element, kind, properties, parent.kind).map(found => Frozen.of(found))
  Node { kind, presence, properties, obstacle }
}

fn Drawing.add_path(edit self, element: Element, properties: [Property]) {
  @paths.push(outlines_of(element.attributes.get("d") else ""))
  if properties.has(:translucent) or properties.has(:translucent_fill) { @lost.add(:opacity) }
  if properties.has(:even_odd) { @lost.add(:even_odd) }
}

// Takes in the file's next element.
fn Drawing.enter(edit self, element: Element) {
  @open.truncate(element.depth + 1)
  node = @node_for(element, @open[element.depth])
  if node.refusal(element.name) is some(refusal) { fail refusal }
  if node.kind is :path and node.presence is :drawn { @add_path(element, node.properties) }
  @open.push(node)
}

pub fn read_icon(name: Str, text: Str) -> Icon {
  document = xml.parse(text)
  var drawing = Drawing.new(document) catch e {
    fail scan.new(text).error_at(document.elements[0].offset, e.reason)
  }

  for element in document.elements {
    drawing.enter(element) catch e {
      fail scan.new(text).error_at(e.offset else element.offset, e.reason)
    }
  }

  paths = winding.aligned(drawing.paths)
  if holes.are_left_by(paths, drawing.frame) { drawing.lost.add(:overlap) }
  lost = Loss.all.filter(loss => drawing.lost.has(loss))
  Icon { name, frame: drawing.frame, outlines: paths.flat_map(path => path), lost }
}
