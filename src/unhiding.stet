// A hidden `use` or `foreignObject` still draws any of its content that's set visible or has a
// filter. That content isn't read, so this only finds where there could be some. It looks into
// every namespace, since a `foreignObject` draws HTML, and so goes by elements' names alone.

import ./element_kinds { Kind, kind_named }
import ./style { Property }
import ./xml { Element }

// A `use` draws a `symbol` whatever its `display` is.
fn hides_filters(kind: Kind, properties: [Property]) -> Bool {
  if kind is :symbol { return properties.has(:zero_opacity) }
  kind is :never_drawn or style.hides_everything(properties)
}

// These hold indexes of elements. `users` has those that refer to each id.
type Links { parents: List<Size?> = [], users: Map<Text, List<Size>> = Map() }

// Returns the offsets of these elements, and of all that have or refer to them, however indirectly,
// but not by way of any of `stops`.
fn Links.spread(self, elements: [Element], take first: List<Size>, stops: Set<Size>) -> Set<Size> {
  var found = Set<Size>(), waiting = first, users = copy @users
  while waiting.pop() is some(i) {
    if stops.has(i) or not found.add(elements[i].offset) { continue }
    if @parents[i] is some(parent) { waiting.push(parent) }
    id = elements[i].attributes.get("id") else continue
    if users.swap_remove(id) is some(referring) { waiting.append(referring) }
  }

  found
}

// Returns the offsets of the elements that have or refer to one that's set visible, that's in
// another file, or whose filter could paint. It's empty if no element has unread content.
pub fn may_show(elements: [Element]) -> Set<Size> {
  if not elements.any(element => kind_named(element.name).content is :unread) { return Set() }

  var links = Links {}, around = List<Size>()
  var shown = List<Size>(), filtered = List<Size>(), hiding = Set<Size>()
  for i, element in elements {
    around.truncate(element.depth)
    links.parents.push(around.last())
    around.push(i)
    kind = kind_named(element.name)
    properties = style.of_element([:hidden], key => copy element.attributes.get(key))
    if not properties.has(:hidden) { shown.push(i) }
    if properties.has(:filter) { filtered.push(i) }
    if hides_filters(kind, properties) { hiding.add(i) }
    if kind is not :use { continue }

    for key, value in element.attributes {
      if key != "href" and not key.ends_with(":href") { continue }
      match value.trim().cut('#') {
        ("", some(id)) => links.users.get_or_insert(id.percent_decode() else id, []).push(i)
        ("", none) => {}
        else => shown.push(i)
      }
    }
  }

  links.spread(elements, shown, Set()).union(links.spread(elements, filtered, hiding))
}
