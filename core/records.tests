import ./steps { Action }

fn orders() -> Schema {
  Schema([("price", :number), ("note", :optional(:text)), ("to.city", :text), ("v1~12", :json)])
}

fn functions(name: Str, arguments: [Tree]) -> Tree? {
  match name {
    "double" => json.from_int(try arguments[0].as_int() * 2)
    "join" => json.from_text(arguments.map(value => value.json()).join("+"))
    else => none
  }
}

fn convert(record: Str, actions: [Action]) -> Text {
  steps = List.filled_by(actions.size, i => Step { id: "s{i}", action: actions[i] })
  Converter(orders(), steps).convert(json.parse(record).tree(), functions).json()
}

const order = `{"price":4,"note":"gift","to":{"city":"Oslo"},"v1.2":{"b":1.50,"a":[]}}`

test "with no steps, the fields are sorted and their values are untouched" {
  expect convert(order, [])
    == `{"note":"gift","price":4,"to":{"city":"Oslo"},"v1.2":{"b":1.50,"a":[]}}`
}

test "each step sees what the earlier ones did" {
  expect convert(order, [
    :add("before", :number, :field("price")),
    :set("price", :int, :call("double", ["price"])),
    :add_group("sale"),
    :move("to", "sale.to"),
    :move("price", "sale.price"),
    :add("sale.both", :text, :call("join", ["before", "sale.price"])),
    :drop("v1~12"),
    :drop("note"),
    :add("note", :bool, :constant(:bool(true))),
    :add_group("empty"),
  ]) == `{"before":4,"empty":{},"note":true,"sale":{"both":"4+8","price":8,"to":{"city":"Oslo"}}}`
}

test "a member that's left out counts as null" {
  expect convert(`{"price":4,"to":{"city":"Oslo"}}`, [])
    == `{"note":null,"price":4,"to":{"city":"Oslo"},"v1.2":null}`
  expect convert(`{"price":4}`, []) fails BadRecord.wrong_value("to.city")
}

test "a record that doesn't fit the schema is refused" {
  expect convert("[]", []) fails BadRecord.not_an_object
  expect convert(order.replace("4", `"4"`), []) fails BadRecord.wrong_value("price")
  expect convert(`{"price":4,"to":"Oslo"}`, []) fails BadRecord.wrong_value("to")
  expect convert(order.replace("city", "town"), []) fails BadRecord.unknown_field("to.town")
  expect convert(`{"price":4,"to.city":"Oslo"}`, []) fails BadRecord.unknown_field("to~1city")
}

test "a function with no answer, or a mistyped one, is reported with its step" {
  expect convert(order, [:set("note", :int, :call("double", ["note"]))]) fails BadRecord.no_result(
    "s0",
    "double",
  )
  expect convert(order, [
    :set("note", :text, :call("double", ["price"])),
  ]) fails BadRecord.wrong_result("s0", "double")
}

test "steps that call nothing need no functions" {
  converter = Converter(Schema([("a", :int)]), [Step { id: "1", action: :move("a", "b") }])
  expect converter.convert(json.parse(`{"a":1}`).tree()).json() == `{"b":1}`
}

test "steps that don't fit the schema are refused before any record is read" {
  expect Converter(orders(), [Step { id: "1", action: :drop("fax") }]) fails BadStep {
    problem: :missing("fax"),
    ..,
  }
}

test "a record too deep for JSON is refused" {
  converter = Converter {
    ..Converter(Schema([]), []),
    outputs: [Output { names: List.filled(10_001, "a"), slot: none }],
  }

  expect converter.convert(json.from_members([])) fails BadRecord.too_deep
}
