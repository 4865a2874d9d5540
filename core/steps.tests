fn add_label() -> Action {
  :add("label", :text, :call("join", ["name", "address.city"]))
}

test "a computed field reads its arguments and writes itself" {
  expect add_label().reads() == ["name", "address.city"]
  expect add_label().writes() == "label" and add_label().removes() is none
}

test "a rename reads and removes the old path, and writes the new one" {
  action = rename("address.zip", "postcode")
  expect action.reads() == ["address.zip"]
  expect action.removes() == "address.zip" and action.writes() == "address.postcode"
}

test "a drop only removes" {
  action = Action.drop("fax")
  expect action.reads().is_empty() and action.writes() is none and action.removes() == "fax"
}

test "all of an action's paths follow a move" {
  expect "{add_label().after_move("address", "home")}" == "add label: text = join(name, home.city)"
  expect rename("address.zip", "code").after_move("address", "home") == rename("home.zip", "code")
  expect Action.set("a", :int, :field("a")).after_move("a", "b") == :set("b", :int, :field("b"))
}

test "steps can be saved as JSON" {
  saved = `[{"id":"1","action":{"add":["tags",{"list":"text"},{"constant":[]}]}},`
    + `{"id":"2","action":{"move":["name","full_name"]}},{"id":"3","action":{"drop":"fax"}}]`
  steps = json.decode_strict<List<Step>>(saved)
  expect steps.map(step => "{step}")
    == ["1 (add tags: list of text = [])", "2 (move name to full_name)", "3 (drop fax)"]
  expect json.encode_deep(steps) == saved
}
