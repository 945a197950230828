// Reads back the elements of a sheet. test/check_sheet.py does so with a real XML parser.

// `text` is what follows the opening tag, still escaped.
pub data Element { attributes: Map<Text, Text>, text: Text }

pub fn Element.at(self, name: Str) -> Text {
  @attributes.get(name) else panic("an attribute is missing")
}

// Returns the elements with this tag in the group with this id, if there is one.
pub fn elements(sheet: Str, group: Str, tag: Str) -> List<Element> {
  (_, some(rest)) = sheet.cut_text("<g id=\"{group}\"") else return []
  var found = List<Element>()
  for source in rest.cut_text("</g>").0.split('<') {
    (opening, text) = source.cut('>')
    if opening.cut(' ').0 != tag { continue }
    var attributes = Map<Text, Text>()
    for pair in opening[tag.size..].split_text("\" ") {
      (name, some(value)) = pair.cut_text("=\"") else continue
      attributes[name.trim()] = value.cut('"').0
    }

    found.push(Element { attributes, text: text else "" })
  }

  found
}

pub fn texts(sheet: Str, group: Str) -> List<Text> {
  elements(sheet, group, "text").map(element => element.text)
}

pub fn fills(sheet: Str, group: Str, tag: Str) -> List<Text> {
  elements(sheet, group, tag).map(element => element.at("fill"))
}

pub fn tooltips(sheet: Str) -> List<Text> {
  elements(sheet, "districts", "title").map(element => element.text)
}
