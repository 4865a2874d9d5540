// The types of fields, and the JSON values that they hold.

import json { Json }

pub type Type =
  | bool
  | int  // A whole number that fits in 64 bits.
  | number
  | text
  | json  // Any value, even null.
  | list(Type)
  | optional(Type)  // The value may be null.

pub Type is Json

Type is Shown {
  fn text(self) -> Text {
    match self {
      :bool => "bool"
      :int => "int"
      :number => "number"
      :text => "text"
      :json => "json"
      :list(item) => "list of {item}"
      :optional(inner) => "optional {inner}"
    }
  }
}

pub fn Type.holds(self, value: json.Tree) -> Bool {
  claim result == @admits(value)

  match self {
    :bool => value is :bool(_)
    // `as_int` alone would take a large number in quotes, which `:number` doesn't hold.
    :int => value is :number(_) and value.as_int() is not none
    :number => value is :number(_)
    :text => value is :text(_)
    :json => true
    :list(item) => value is :list(values) and values.all(each => item.holds(each))
    :optional(inner) => value is :null or inner.holds(value)
  }
}

// Whether this type holds every value of `other`, so that one field can be copied to another.
pub fn Type.includes(self, other: Type) -> Bool {
  // A copied value always fits the field that it's copied to.
  claim every value: json.Tree {
    if result and other.admits(value) { @admits(value) }
  }

  if other is :optional(present) { return @holds(:null) and @includes(present) }

  match self {
    :bool | :int | :text => self == other
    :number => other is :int | :number
    :json => true
    :list(item) => other is :list(other_item) and item.includes(other_item)
    :optional(inner) => inner.includes(other)
  }
}

pub spec fn Type.admits(self, value: json.Tree) -> Bool {
  match (self, value) {
    (:json, _) | (:optional(_), :null) => true
    (:bool, :bool(_)) | (:number, :number(_)) | (:text, :text(_)) => true
    (:int, :number(_)) => value.int_value() is not none
    (:list(item), :list(values)) => every each in values { item.admits(each) }
    (:optional(inner), _) => inner.admits(value)
    else => false
  }
}
