// The schemas that more than one test file or script uses. This is a .stet file, since the scripts
// in test/ can't import a .tests file.
import fieldmask { Field, Mask, Preset, RecordType, Schema, nested, plain }

// These are recursive in two ways: a comment has replies, and a post's author has posts.
pub fn blog_types() -> List<RecordType> {
  [
    RecordType {
      name: "Post",
      fields: [
        plain("id"),
        plain("title"),
        plain("body"),
        nested("author", "User"),
        nested("comments", "Comment"),
      ],
      defaults: ["id", "title"],
    },
    RecordType {
      name: "User",
      fields: [plain("id"), plain("name"), plain("email"), nested("posts", "Post")],
      defaults: ["id", "name"],
    },
    RecordType {
      name: "Comment",
      fields: [
        plain("text"),
        plain("email"),
        nested("author", "User"),
        nested("replies", "Comment"),
      ],
      defaults: ["text", "author"],
    },
  ]
}

pub fn blog(max_depth: Int = 4) -> Schema { Schema.new(blog_types(), "Post", max_depth) }

// Both types have a key, and a user has a field that's neither its key nor a default.
pub fn small_blog(more_user_fields: [Str] = []) -> Schema {
  types = [
    RecordType {
      name: "Post",
      fields: [plain("id"), plain("title"), nested("author", "User")],
      key: "id",
    },
    RecordType {
      name: "User",
      fields: [plain("name"), plain("email"), plain("login")]
        + more_user_fields.map(name => plain(name)),
      defaults: ["name"],
      key: "login",
    },
  ]

  presets = [
    Preset { record: "User", name: "contact", selection: "email" },
    Preset { record: "User", name: "anon", selection: "name,-login" },
  ]

  Schema.new(types, "Post", 2, presets)
}

// Posts and users have keys, and comments have none.
pub fn keyed_blog(take post_key: Text? = "id", take user_key: Text? = "login") -> Schema {
  types = [
    RecordType {
      name: "Post",
      fields: [
        plain("id"),
        plain("title"),
        nested("author", "User"),
        nested("comments", "Comment"),
      ],
      defaults: ["title"],
      key: post_key,
    },
    RecordType {
      name: "User",
      fields: [plain("name"), plain("email"), plain("login"), nested("manager", "User")],
      defaults: ["name", "email"],
      key: user_key,
    },
    RecordType {
      name: "Comment",
      fields: [plain("id"), plain("text"), nested("author", "User")],
      defaults: ["text"],
    },
  ]

  Schema.new(types, "Post", 3, [Preset { record: "User", name: "contact", selection: "email" }])
}

// Users and comments are both recursive, and `meta` is a plain field that may hold an object.
pub fn posts() -> Schema {
  post_fields = [
    plain("id"),
    plain("title"),
    plain("meta"),
    nested("author", "User"),
    nested("comments", "Comment"),
  ]

  types = [
    RecordType { name: "Post", fields: post_fields },
    RecordType {
      name: "User",
      fields: [plain("id"), plain("name"), plain("email"), nested("manager", "User")],
      defaults: ["id", "name"],
    },
    RecordType {
      name: "Comment",
      fields: [plain("text"), plain("email"), nested("replies", "Comment")],
      defaults: ["text"],
    },
  ]

  Schema.new(types, "Post", max_depth: 3)
}

pub fn sample_mask() -> Mask { posts().parse("id,author(name),comments(*,-email)") }

// A response for `posts`, which also has a member that isn't declared.
pub const sample_post = `{"title":"Tides","id":7,"token":"s3",`
  + `"author":{"id":1,"name":"Ann","email":"a@x","manager":null},`
  + `"comments":[{"text":"Hi","email":"b@x","replies":[{"text":"Yo","replies":[{"text":"Deep"}]}]},`
  + `{"email":"c@x"}]}`

// A page's defaults take three names from the root, and the limit is two.
pub fn pages() -> Schema {
  types = [
    RecordType { name: "Root", fields: [plain("id"), nested("page", "Page")] },
    RecordType {
      name: "Page",
      fields: [plain("total"), nested("items", "Item")],
      defaults: ["items"],
    },
    RecordType { name: "Item", fields: [plain("id")] },
  ]

  Schema.new(types, "Root", 2, [Preset { record: "Page", name: "lean", selection: "-total" }])
}

// This stands for about 2^100 paths, and its schema allows a parse no work at all.
pub fn all_nodes() -> Mask {
  fields = [plain("id"), nested("l", "Node"), nested("r", "Node")]
  Schema.new([RecordType { name: "Node", fields }], "Node", 100, max_work: 0).parse("**")
}

pub fn node(more_fields: [Field] = []) -> RecordType {
  fields: List<Field> = [plain("x"), nested("l", "Node"), nested("r", "Node")]
  RecordType { name: "Node", fields: fields + more_fields }
}

// `p0` has the given text, `p1` is `l.@p0,r.@p0`, and so on.
pub fn doubling_presets(first: Str, last: Size) -> List<Preset> {
  List.filled_by(last + 1, n => {
    selection: Text = if n == 0 { first } else { "l.@p{n - 1},r.@p{n - 1}" }
    Preset { record: "Node", name: "p{n}", selection }
  })
}

pub fn doubling(last: Size) -> Schema {
  Schema.new([node()], "Node", 100, doubling_presets("x", last))
}

pub fn plain_fields(count: Size) -> List<Field> { List.filled_by(count, n => plain("f{n}")) }

// Each of the 2,048 nodes at the ends of `@p11` has 100 rows.
pub fn wide(take row: List<Field>, first_preset: Str, max_depth: Int) -> Schema {
  types = [
    node(List.filled_by(100, n => nested("w{n}", "Row"))),
    RecordType { name: "Row", fields: row },
  ]

  Schema.new(types, "Node", max_depth, doubling_presets(first_preset, 11))
}
