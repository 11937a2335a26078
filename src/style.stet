// Works out which properties an SVG element has, from its attributes, its `style` and its parent.

import html/css_syntax
import ./css_values

// An element has a property if its value differs from SVG's initial one in a way that counts here.
// `no_fill_color` is a `fill` of `none` or `transparent`. An opacity is translucent if it's below
// 1, so one that's zero is translucent too.
pub table Property  | key: Str       | is_inherited: Bool | is_attribute: Bool {
  undisplayed       | "display"      | false              | true
  hidden            | "visibility"   | true               | true
  no_fill_color     | "fill"         | true               | true
  even_odd          | "fill-rule"    | true               | true
  translucent_fill  | "fill-opacity" | true               | true
  zero_fill_opacity | "fill-opacity" | true               | true
  translucent       | "opacity"      | false              | true
  zero_opacity      | "opacity"      | false              | true
  stroke            | "stroke"       | true               | true
  start_marker      | "marker-start" | true               | true
  middle_marker     | "marker-mid"   | true               | true
  end_marker        | "marker-end"   | true               | true
  path_in_style     | "d"            | false              | false
  transform         | "transform"    | false              | true
  translate         | "translate"    | false              | false
  rotate            | "rotate"       | false              | false
  scale             | "scale"        | false              | false
  clip_path         | "clip-path"    | false              | true
  mask              | "mask"         | false              | true
  mask_image        | "mask-image"   | false              | false
  filter            | "filter"       | false              | true
}

// Nothing on such an element or inside it is drawn, not even by a filter.
pub fn hides_everything(properties: [Property]) -> Bool {
  properties.has(:undisplayed) or properties.has(:zero_opacity)
}

// Both are in lower case.
data Declaration { key: Text, value: Text, is_important: Bool }

// Lists the declarations so that a later one outranks an earlier.
fn declarations(style: Str) -> List<Declaration> {
  plain = css_syntax.strip_comments(style).lower_ascii()
  var found = List<Declaration>()
  for part in css_syntax.split_outside(plain, ";") {
    (key, some(rest)) = part.cut(':') else continue
    (value, priority) = css_syntax.cut_outside(rest, "!")
    if priority is some(word) and word.trim() != "important" { continue }
    found.push(Declaration {
      key: key.trim(),
      value: value.trim(),
      is_important: priority is not none,
    })
  }

  found.sorted_by(declaration => declaration.is_important)
}

fn Property.is_set_by(self, key: Str) -> Bool {
  key == @key or (key == "marker" and self is :start_marker | :middle_marker | :end_marker)
}

// A `fill` or `display` that isn't recognized is ignored, so one with a comment or an escape has to
// be decoded first, or a shape that it shows would be left out. A stroke or an effect needs no
// decoding, as any value but `none` counts. Whether the rest should have it is open (NOTES.md).
fn Property.decoded(self, written: Str) -> Text {
  if @key is "fill" | "display" { css_values.plain(written) } else { written }
}

// Returns whether one of the property's own values gives it, or none if that's invalid.
fn Property.is_given_by(self, value: Str) -> Bool? {
  match self {
    :undisplayed => if css_values.is_display(value) { value == "none" } else { none }
    :hidden => css_values.is_hidden(value)
    :no_fill_color => if css_values.is_fill(value) { value is "none" | "transparent" } else { none }
    :even_odd => if value is "evenodd" | "nonzero" { value == "evenodd" } else { none }
    :translucent | :translucent_fill => css_values.is_below_one(value)
    :zero_opacity | :zero_fill_opacity => css_values.is_zero_or_less(value)
    else => value != "none"
  }
}

// Returns whether this value gives an element the property, or none if it's invalid, and so
// ignored.
fn Property.is_given(self, written: Str, parent_has_it: Bool) -> Bool? {
  value = @decoded(written)
  match value {
    "" => none
    "initial" => false
    "inherit" => parent_has_it
    "unset" | "revert" | "revert-layer" => @is_inherited and parent_has_it
    else => @is_given_by(value)
  }
}

// `attribute` looks up one of the element's attributes by name.
pub fn of_element(parent: [Property], attribute: fn(Str) -> Text?) -> List<Property> {
  declared = declarations(attribute("style") else "")
  Property.all.filter(property => {
    parent_has_it = parent.has(property)

    // A group's opacity fades all that's in it, whatever their own is.
    if property is :translucent and parent_has_it { return true }

    var has_it = property.is_inherited and parent_has_it
    if property.is_attribute and attribute(property.key) is some(value) {
      has_it = property.is_given(value.trim().lower_ascii(), parent_has_it) else has_it
    }

    for declaration in declared {
      if property.is_set_by(declaration.key) {
        has_it = property.is_given(declaration.value, parent_has_it) else has_it
      }
    }

    has_it
  })
}
