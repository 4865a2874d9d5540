import ../tests/helpers/shorthand { numbered }

fn customers() -> Schema {
  Schema([
    ("name", :text),
    ("age", :optional(:int)),
    ("address.city", :text),
    ("address_old", :text),
  ])
}

fn after(actions: [Action]) -> Schema { customers().after(numbered("s", actions)) }

fn problem_with(action: Action) -> Text {
  _ = after([action]) catch BadStep(bad) { return "{bad.problem}" }
  "none"
}

test "a schema has the groups that its paths imply" {
  expect "{Schema([("b", :int), ("a.b.c", :bool)])}" == "a: group\na.b: group\na.b.c: bool\nb: int"
}

test "a schema can't give one path two meanings" {
  expect Schema([("a", :int), ("a", :int)]) fails :taken("a")
  expect Schema([("a.b", :int), ("a", :int)]) fails :taken("a")
  expect Schema([("a", :int), ("a.b", :int)]) fails :not_a_group("a")
  expect Schema([("a", :int), ("a.b.c", :int)]) fails :not_a_group("a")
  expect Schema([("a..b", :int)]) fails :bad_path("a..b")
}

test "each kind of step changes the schema" {
  expect after([
    :add_group("contact"),
    :move("address", "contact.home"),
    :add("contact.name", :optional(:text), :field("name")),
    :set("age", :text, :call("describe", ["age"])),
    :drop("name"),
  ])
    == Schema([
      ("age", :text),
      ("address_old", :text),
      ("contact.home.city", :text),
      ("contact.name", :optional(:text)),
    ])
}

test "dropping a group drops what it holds, and nothing else" {
  expect after([:drop("address")]).paths() == ["address_old", "age", "name"]
}

test problem_with {
  :add("name", :text, :field("name"))        => "name already exists"
  :add("home.city", :text, :field("name"))   => "home doesn't exist"
  :add("name.first", :text, :field("name"))  => "name is a field, not a group"
  :add("years", :int, :field("age"))         => "the value doesn't fit the type int"
  :add("years", :int, :constant(:null))      => "the value doesn't fit the type int"
  :add("years", :int, :call("f", ["years"])) => "years doesn't exist"
  :set("fax", :text, :field("name"))         => "fax doesn't exist"
  :set("address", :text, :field("name"))     => "address is a group, not a field"
  :set("name", :json, :field("address"))     => "address is a group, not a field"
  :add_group("address")                      => "address already exists"
  :move("fax", "phone")                      => "fax doesn't exist"
  :move("name", "age")                       => "age already exists"
  :move("address", "address.home")           => "address can't be moved into itself"
  :move("name", "address.")                  => `"address." has an empty name, or a ~ that isn't part of ~0 or ~1`
  :drop("fax")                               => "fax doesn't exist"
}

test "a list can't use an id twice" {
  steps = [Step { id: "1", action: :drop("name") }, Step { id: "1", action: :drop("age") }]
  expect customers().after(steps) fails BadStep {
    step: Step { action: :drop("age"), .. },
    problem: :repeated_id,
  }
}

test "whether a step passes a group depends on what its argument is at the time" {
  steps = [
    Step { id: "1", action: :add("a", :text, :call("f", ["name", "address"])) },
    Step { id: "2", action: :move("address", "home") },
    Step { id: "3", action: :move("name", "address") },
    Step { id: "4", action: :set("a", :text, :call("f", ["address", "home.city"])) },
    Step { id: "5", action: :set("a", :text, :call("f", ["home"])) },
    Step { id: "6", action: :drop("home") },
    Step { id: "7", action: :move("age", "home") },
    Step { id: "8", action: :add_group("age") },
    Step { id: "9", action: :set("a", :text, :call("f", ["home"])) },
    Step { id: "10", action: :set("a", :text, :call("f", ["age"])) },
  ]
  expect customers().group_passers(steps) == Set.of(["1", "5", "10"])
}
