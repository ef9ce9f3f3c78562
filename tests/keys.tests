// A record's key comes along with its other fields.
import fieldmask {
  DifferentSchemas, Member, Preset, RecordType, Schema, SchemaError, nested, plain,
}

fn keyed_blog(take post_key: Text? = "id", take user_key: Text? = "login") -> Schema {
  types = [
    RecordType {
      name: "Post",
      fields: [
        plain("id"),
        plain("title"),
        nested("author", "User"),
        nested("comments", "Comment"),
      ],
      defaults: ["title"],
      key: post_key,
    },
    RecordType {
      name: "User",
      fields: [plain("name"), plain("email"), plain("login"), nested("manager", "User")],
      defaults: ["name", "email"],
      key: user_key,
    },
    RecordType {
      name: "Comment",
      fields: [plain("id"), plain("text"), nested("author", "User")],
      defaults: ["text"],
    },
  ]

  Schema.new(types, "Post", 3, [Preset { record: "User", name: "contact", selection: "email" }])
}

test "a key has to be a field of its own type" {
  name = each("uid", "id", "Login", "manager.login", "")
  refusal = SchemaError.unknown_key(Member { record: "User", name })
  expect keyed_blog(user_key: name) fails refusal
  expect "{refusal}" == "the key '{name}' isn't a field of User"
}

test "a key can't hold records" {
  refusal = SchemaError.key_holds_records(Member { record: "User", name: "manager" })
  expect keyed_blog(user_key: "manager") fails refusal
  expect "{refusal}" == "the key 'manager' of User has to be a plain field"
}

test "schemas whose keys differ are different schemas" {
  mask = keyed_blog().parse("**")
  expect mask == keyed_blog().parse("**")

  other = each(keyed_blog(none, none), keyed_blog(post_key: none), keyed_blog(user_key: "email"))
  expect mask != other.parse("**")
  expect mask.union(other.parse("**")) fails DifferentSchemas {}
}
