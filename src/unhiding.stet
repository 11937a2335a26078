// A hidden `use` or `foreignObject` still draws any of its content that's set visible. That content
// isn't read, so this only finds where there could be some.

import ./style
import ./xml { Element }

pub fn has_unread_content(element: Element) -> Bool { element.name is "use" | "foreignObject" }

fn is_set_visible(element: Element) -> Bool {
  not style.of_element([:hidden], key => copy element.attributes.get(key)).has(:hidden)
}

// Returns the offsets of the elements that have or refer to one that's set visible, or that's in
// another file, however indirectly. It's empty if no element has unread content.
pub fn may_show(elements: [Element]) -> Set<Size> {
  var found = Set<Size>()
  if not elements.any(has_unread_content) { return found }

  // These all hold indexes of elements. `users` has those that refer to each id.
  var around = List<Size>(), parents = List<Size?>(), waiting = List<Size>()
  var users = Map<Text, List<Size>>()
  for i, element in elements {
    around.truncate(element.depth)
    parents.push(around.last())
    around.push(i)
    if is_set_visible(element) { waiting.push(i) }
    if element.name != "use" { continue }

    for key, value in element.attributes {
      if key != "href" and not key.ends_with(":href") { continue }
      match value.trim().cut('#') {
        ("", some(id)) => users.get_or_insert(id.percent_decode() else id, []).push(i)
        ("", none) => {}
        else => waiting.push(i)
      }
    }
  }

  while waiting.pop() is some(i) {
    if not found.add(elements[i].offset) { continue }
    if parents[i] is some(parent) { waiting.push(parent) }
    id = elements[i].attributes.get("id") else continue
    if users.swap_remove(id) is some(referring) { waiting.append(referring) }
  }

  found
}
