// Says what kind of element each name in an SVG file stands for.

import ./xml { Element }

pub const svg_namespace = "http://www.w3.org/2000/svg"
pub const html_namespace = "http://www.w3.org/1999/xhtml"

// What an element draws besides itself.
pub type Content =
  | nothing   // Nothing that's inside it is drawn where it stands.
  | children  // It may draw the elements inside it.
  | unread    // It draws what isn't read here: an element that it refers to, or a page of HTML.

pub table Kind   | content: Content {
  group          | :children
  path           | :nothing
  rect           | :nothing
  symbol         | :nothing
  other_leaf     | :nothing
  use            | :unread
  foreign_object | :unread
  never_drawn    | :nothing
  restyling      | :nothing  // A stylesheet or an animation, which could change any other element.
  other          | :children
}

// The kind that an element of this name has if it's SVG's.
pub fn kind_named(name: Str) -> Kind {
  match name {
    "g" => :group
    "path" => :path
    "rect" => :rect
    "symbol" => :symbol
    "circle" | "ellipse" | "line" | "polyline" | "polygon" | "image" => :other_leaf
    "clipPath" | "mask" | "marker" | "pattern" => :other_leaf
    "use" => :use
    "foreignObject" => :foreign_object
    "title" | "desc" | "metadata" | "defs" => :never_drawn
    "style" | "set" => :restyling
    "animate" | "animateColor" | "animateMotion" | "animateTransform" => :restyling
    else => :other
  }
}

// The root's namespace is SVG's or none. If it's none, elements with none count as SVG's.
pub fn kind_of(element: Element, root_namespace: Str) -> Kind {
  namespace = element.namespace.value
  if namespace == svg_namespace or namespace == root_namespace { return kind_named(element.name) }
  if namespace == html_namespace and element.name is "style" | "link" { return :restyling }
  :never_drawn
}
