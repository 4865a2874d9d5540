import ../tests/helpers/shorthand { numbered }

fn orders() -> Schema {
  Schema([("price", :number), ("note", :optional(:text)), ("to.city", :text), ("v1~12", :json)])
}

fn functions(name: Str, arguments: [Tree]) -> Tree? {
  match name {
    "double" => json.from_int(try arguments[0].as_int() * 2)
    "join" => json.from_text(arguments.map(value => value.json()).join("+"))
    else => none
  }
}

fn convert(record: Str, actions: [Action]) -> Text {
  steps = numbered("s", actions)
  Converter(orders(), steps).convert(json.parse(record).tree(), functions).json()
}

const order = `{"price":4,"note":"gift","to":{"city":"Oslo"},"v1.2":{"b":1.50,"a":[]}}`

test "with no steps, the fields are sorted and their values are untouched" {
  expect convert(order, [])
    == `{"note":"gift","price":4,"to":{"city":"Oslo"},"v1.2":{"b":1.50,"a":[]}}`
}

test "each step sees what the earlier ones did" {
  expect convert(order, [
    :add("before", :number, :field("price")),
    :set("price", :int, :call("double", ["price"])),
    :add_group("sale"),
    :move("to", "sale.to"),
    :move("price", "sale.price"),
    :add("sale.both", :text, :call("join", ["before", "sale.price"])),
    :drop("v1~12"),
    :drop("note"),
    :add("note", :bool, :constant(:bool(true))),
    :add_group("empty"),
  ]) == `{"before":4,"empty":{},"note":true,"sale":{"both":"4+8","price":8,"to":{"city":"Oslo"}}}`
}

test "a member that's left out counts as null" {
  expect convert(`{"price":4,"to":{"city":"Oslo"}}`, [])
    == `{"note":null,"price":4,"to":{"city":"Oslo"},"v1.2":null}`
  expect convert(`{"price":4}`, []) fails BadRecord.wrong_value("to.city")
}

test "a group can be left out if its fields can, but it can't be null" {
  converter = Converter(Schema([("to.city", :optional(:text))]), [])
  expect converter.convert(json.parse(`{}`).tree()).json() == `{"to":{"city":null}}`
  expect converter.convert(json.parse(`{"to":null}`).tree()) fails BadRecord.wrong_value("to")
}

test "a record that doesn't fit the schema is refused" {
  expect convert("[]", []) fails BadRecord.not_an_object
  expect convert(order.replace("4", `"4"`), []) fails BadRecord.wrong_value("price")
  expect convert(`{"price":4,"to":"Oslo"}`, []) fails BadRecord.wrong_value("to")
  expect convert(order.replace("city", "town"), []) fails BadRecord.unknown_field("to.town")
  expect convert(`{"price":4,"to.city":"Oslo"}`, []) fails BadRecord.unknown_field("to~1city")
}

test "a function with no answer, or a mistyped one, is reported with its step" {
  expect convert(order, [:set("note", :int, :call("double", ["note"]))]) fails BadRecord.no_result(
    "s1",
    "double",
  )
  expect convert(order, [
    :set("note", :text, :call("double", ["price"])),
  ]) fails BadRecord.wrong_result("s1", "double")
}

test "steps that call nothing need no functions" {
  converter = Converter(Schema([("a", :int)]), [Step { id: "1", action: :move("a", "b") }])
  expect converter.convert(json.parse(`{"a":1}`).tree()).json() == `{"b":1}`
}

test "steps that don't fit the schema are refused before any record is read" {
  expect Converter(orders(), [Step { id: "1", action: :drop("fax") }]) fails BadStep {
    problem: :missing("fax"),
    ..,
  }
}

test "a record too deep for JSON is refused" {
  converter = Converter {
    ..Converter(Schema([]), []),
    outputs: [Output { path: "a", names: List.filled(10_001, "a"), node: :group }],
  }

  expect converter.convert(json.from_members([])) fails BadRecord.too_deep
}

// Some of these need escaping, look like a list's index, or sort between a group and its members.
table Name | spelling: Str | in_path: Str {
  plain    | "a"           | "a"
  dashed   | "a-"          | "a-"
  dotted   | "a.a"         | "a~1a"
  tilde    | "~1"          | "~01"
  digit    | "0"           | "0"
  accented | "é"           | "é"
}

type Names = List<Name> where 1 <= it.size <= 6

fn path_of(names: [Name]) -> Text { names.map(name => name.in_path).join(".") }

// Puts a value in a record, with any groups that lead to it.
fn put(edit record: Tree, names: [Name], take value: Tree) {
  expect record.put_at(names.map(name => name.spelling), value)
}

test "a member that the schema doesn't have is refused at any depth" (names: Names, stray: Name) {
  converter = Converter(Schema([(path_of(names), :bool)]), [])
  var record = json.from_members([])
  put(edit record, names, :bool(true))
  expect converter.convert(record) == record

  for depth, name in names {
    if name == stray { continue }
    var with_stray = copy record
    put(edit with_stray, names[..depth] + [stray], :null)
    expect converter.convert(with_stray) fails BadRecord.unknown_field(path)
      and path == path_of(names[..depth] + [stray])
  }
}

test "no value is lost or changed, whatever its field is called" (fields: [(Names, json.Sample)]) {
  var kept = List<Names>(), record = json.from_members([])
  for (names, sample) in fields {
    if kept.any(other => names.first_items(other.size) == other.first_items(names.size)) {
      continue
    }

    kept.push(names)
    put(edit record, names, sample.tree())
  }

  field_paths = kept.map(names => path_of(names))
  var converted =
    Converter(Schema(field_paths.map(path => (path[..], Type.json))), []).convert(record)
  converted.sort()
  record.sort()
  expect converted == record
}

test "a value has to fit its type at any depth" (names: Names, type: Type, sample: json.Sample) {
  converter = Converter(Schema([(path_of(names), type)]), [])
  var record = json.from_members([])
  put(edit record, names, sample.tree())
  if type.holds(sample.tree()) {
    expect converter.convert(record) == record
  } else {
    expect converter.convert(record) fails BadRecord.wrong_value(path) and path == path_of(names)
  }
}

fn first_argument(_name: Str, arguments: [Tree]) -> Tree? { arguments[0] }

test "so does a function's result" (type: Type, sample: json.Sample) {
  steps = [Step { id: "1", action: :set("a", type, :call("first", ["a"])) }]
  converter = Converter(Schema([("a", :json)]), steps)
  record = json.from_members([("a", sample.tree())])
  if type.holds(sample.tree()) {
    expect converter.convert(record, first_argument) == record
  } else {
    expect converter.convert(record, first_argument) fails BadRecord.wrong_result("1", "first")
  }
}

test "a function gets just what the converted record has in a group, whatever the names" (
  fields: [(Names, json.Sample)],
) {
  var kept = List<Names>(), record = json.from_members([])
  for (names, sample) in fields {
    if kept.any(other => names.first_items(other.size) == other.first_items(names.size)) {
      continue
    }

    kept.push(names)
    if sample.tree() is not :null { put(edit record, names, sample.tree()) }
  }

  field_paths = kept.map(names => path_of(names))
  schema = Schema(field_paths.map(path => (path[..], Type.json)))
  for group in schema.paths().filter(path => schema.get(path) is some(:group)) {
    converted = Converter(schema, [
      Step { id: "1", action: :add_group("{group}.empty") },
      Step { id: "2", action: :add("seen", :json, :call("first", [group])) },
    ]).convert(record, first_argument)
    expect converted.get("seen") == find(converted, paths.names(group))
  }
}

fn agree(one: [Action], other: [Action]) -> Bool {
  start = Schema([("a", :int), ("b", :int), ("g.c", :int)])
  routes_agree(start, numbered("s", one), numbered("s", other))
}

test "two routes agree only if each field is made in the same way" {
  change = Action.set("a", :int, :call("f", ["a", "b"]))
  (read_it, read_again) = (Action.add("n", :int, :field("a")), Action.set("n", :int, :field("a")))
  expect agree([change, read_it], [read_it, change, read_again])
  expect agree([], [read_it, :drop("n")])

  expect not agree([change, read_it], [read_it, change])
  expect not agree([change], [change, change])
  expect not agree([change], [:set("a", :int, :call("f", ["b", "a"]))])
  expect not agree([change], [:set("a", :int, :call("g", ["a", "b"]))])
  expect not agree([], [:move("a", "t"), :move("b", "a"), :move("t", "b")])
  expect not agree([], [read_it]) and not agree([:drop("x")], [:drop("x")])
}

test "nor do they agree if a group that's passed differs in any way" {
  shown = Action.add("n", :int, :call("f", ["g"]))
  expect agree([:move("g", "h"), shown.after_move("g", "h")], [shown, :move("g", "h")])

  changes: List<Action> = [
    :set("g.c", :int, :field("a")),
    :move("g.c", "g.d"),
    :move("a", "g.d"),
    :add_group("g.d"),
    :drop("g.c"),
  ]
  for change in changes { expect not agree([change, shown], [shown, change]) }
}
