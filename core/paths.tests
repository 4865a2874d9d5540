test is_within {
  "address", "address"       => true
  "address.city", "address"  => true
  "address", "address.city"  => false
  "address_old", "address"   => false
  "address~1city", "address" => false
}

test after_move {
  "name", "name", "person.name"     => "person.name"
  "address.city", "address", "home" => "home.city"
  "address_old", "address", "home"  => "address_old"
  "größe.höhe", "größe", "maße"     => "maße.höhe"
}

test is_valid {
  "address.city" => true
  "v1~12.~0"     => true
  ""             => false
  "address."     => false
  "a..b"         => false
  "a~"           => false
}

expect parent("a.b.c") == "a.b" and parent("a") is none
expect last_name("a.b.c") == "c" and last_name("a") == "a"

test "any member's name can be put in a path, and read back" (name: Text) {
  path = child("group", name)
  expect names(path) == ["group", name]
  expect parent(path) == "group"
  expect is_valid(path) == not name.is_empty()
}
