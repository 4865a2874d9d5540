fn holds(type: Type, source: Str) -> Bool { type.holds(json.parse(source).tree()) }

test holds {
  :int, "5"                               => true
  :int, "5.5"                             => false
  :int, "9223372036854775808"             => false
  :int, "9007199254740993"                => true
  :int, `"9007199254740993"`              => false
  :number, "9223372036854775808"          => true
  :text, "null"                           => false
  :optional(:text), "null"                => true
  :optional(:text), "true"                => false
  :list(:optional(:bool)), "[true, null]" => true
  :list(:int), `[1, "2"]`                 => false
  :json, `{"a": []}`                      => true
}

test "a type includes a narrower one" {
  expect Type.number.includes(:int) and not Type.int.includes(:number)
  expect Type.optional(:text).includes(:text) and not Type.text.includes(:optional(:text))
  expect Type.list(:json).includes(:list(:optional(:int)))
}

test "a copied value fits its new type" (wide: Type, narrow: Type, sample: json.Sample) {
  value = sample.tree()
  expect wide.includes(wide)
  if wide.includes(narrow) and narrow.holds(value) { expect wide.holds(value) }
}
