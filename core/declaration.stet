// What a service says about its records, and the mistakes that it can make there.
import ./problem { Member, SelectionError }

// `record` names the field's record type. A plain field has none.
pub data Field { name: Text, record: Text? = none }

pub data RecordType {
  name: Text,
  fields: List<Field>,
  // The fields that a client gets when it doesn't choose. If this is left out, it's the plain ones.
  defaults: List<Text>? = none,
  // The plain field that identifies a record. A client gets it along with anything else inside.
  key: Text? = none,
}

// A selection of a record type's fields, which clients write as `@name`.
pub data Preset { record: Text, name: Text, selection: Text }

// The most names that a path may have. Each costs a few stack frames, so it can't be unlimited.
pub const highest_max_depth = 100

// How many more names the depth limit allows. Each recursion counts these down.
pub type Levels = Int where 0 <= it <= highest_max_depth

pub type SchemaError =
  | max_depth_out_of_range(Int)
  | duplicate_type(Text)
  | unknown_type(Text)
  | invalid_name(Member)
  | duplicate_name(Member)
  | unknown_default(Member)
  | empty_defaults(Text)
  | defaults_too_large(Text, Size)
  | invalid_preset(Member, SelectionError)
  | unknown_key(Member)
  | key_holds_records(Member)
  | preset_too_large(Member, Size)

SchemaError is Shown {
  fn text(self) -> Text {
    match self {
      :max_depth_out_of_range(n) => "max_depth is {n}, and has to be from 1 to {highest_max_depth}"
      :duplicate_type(name) => "the type {name} is declared twice"
      :unknown_type(name) => "the type {name} isn't declared"
      :invalid_name(it) => "'{it.name}' in {it.record} can't be written in a selection"
      :duplicate_name(it) => "'{it.name}' is declared twice in {it.record}"
      :unknown_default(it) => "the default '{it.name}' isn't a field of {it.record}"
      :empty_defaults(name) => "the defaults of {name} reach no plain field within max_depth"
      :defaults_too_large(name, limit) =>
        "the defaults of {name} expand past max_expansion, {limit} fields, within max_depth"
      :invalid_preset(it, error) => "in the preset @{it.name} of {it.record}, {error}"
      :unknown_key(it) => "the key '{it.name}' isn't a field of {it.record}"
      :key_holds_records(it) => "the key '{it.name}' of {it.record} has to be a plain field"
      :preset_too_large(it, limit) =>
        "the presets in @{it.name} of {it.record} expand past max_expansion, {limit} fields"
    }
  }
}

// What may stand between the parts of a selection.
pub const whitespace = ascii_set(" \t\n\u{c}\r")

// A name can have any character but these, so `first-name`, `$ref` and `größe` need no quoting.
pub const name_enders = ascii_set_where(c => c <= ' ' or c == 0x7f or ",.()*@".has(c))

pub fn is_name(text: Str) -> Bool {
  not text.is_empty() and not text.starts_with("-") and text.find_in(name_enders) is none
}
