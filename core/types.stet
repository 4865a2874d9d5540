// The types of fields, and the JSON values that they hold.

import json { Json }

pub type Type =
  | bool
  | int  // A whole number that fits in 64 bits.
  | number
  | text
  | json  // Any value, even null.
  | list(Type)
  | optional(Type)  // The value may be null.

pub Type is Json

Type is Shown {
  fn text(self) -> Text {
    match self {
      :bool => "bool"
      :int => "int"
      :number => "number"
      :text => "text"
      :json => "json"
      :list(item) => "list of {item}"
      :optional(inner) => "optional {inner}"
    }
  }
}

pub fn Type.holds(self, value: json.Tree) -> Bool {
  match self {
    :bool => value is :bool(_)
    :int => value.as_int() is not none
    :number => value is :number(_)
    :text => value is :text(_)
    :json => true
    :list(item) => value is :list(values) and values.all(each => item.holds(each))
    :optional(inner) => value is :null or inner.holds(value)
  }
}

// Whether this type holds every value of `other`, so that one field can be copied to another.
pub fn Type.includes(self, other: Type) -> Bool {
  if other is :optional(present) { return @holds(:null) and @includes(present) }

  match self {
    :bool | :int | :text => self == other
    :number => other is :int | :number
    :json => true
    :list(item) => other is :list(other_item) and item.includes(other_item)
    :optional(inner) => inner.includes(other)
  }
}
