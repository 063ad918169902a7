import ./samples { outline_of, sale_json }

// Returns the field that's refused once the sample has been edited.
fn refused_field(original: Str, edited: Str) -> Text {
  _ = outline_of(sale_json.replace(original, edited)) catch error.Error(e) {
    return error.field_of(e)
  }

  "nothing"
}

test "an outline reads back as it was written" {
  outline = outline_of(sale_json)
  expect outline.topics[3].kind == :exhibit and outline.topics[3].preliminaries == ["signature"]
  expect outline_of(json.encode(outline.to_draft())) == outline
}

test "an id can't be used twice" {
  expect refused_field(`"id": "driver"`, `"id": "clerk"`) == "witnesses[1]"
  expect refused_field(`"id": "late"`, `"id": "delivered"`) == "topics[1]"
  expect refused_field(`"id": "delay"`, `"id": "sale"`) == "claims[2]"
  expect refused_field(`[["late"]]`, `[["late", "late"]]`) == "claims[2].lines[0][1]"
}

test "every id that's referred to is in the outline" {
  expect refused_field(`["driver"]`, `["nobody"]`) == "topics[5].witnesses[0]"
  expect refused_field(`["signature"]`, `["nothing"]`) == "topics[3].preliminaries[0]"
  expect refused_field(`["handshake"]`, `["nothing"]`) == "claims[0].lines[1][0]"
}

test "preliminaries can't go round in a circle" {
  expect refused_field(`["signature"]`, `["contract"]`) == "topics[3].preliminaries"
  expect refused_field(`["signature"]`, `["price"]`) == "topics[3].preliminaries"
}

test "a claim can't rest on nothing" {
  expect outline_of(sale_json.replace(`[["late"]]`, "[[]]")) fails json.Error { .. }
  expect outline_of(sale_json.replace(`[["late"]]`, "[]")) fails json.Error { .. }
}
