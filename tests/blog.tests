// The schemas that the example tests share.
import fieldmask { Preset, RecordType, Schema, nested, plain }

// These are recursive in two ways: a comment has replies, and a post's author has posts.
pub fn blog_types() -> List<RecordType> {
  [
    RecordType {
      name: "Post",
      fields: [
        plain("id"),
        plain("title"),
        plain("body"),
        nested("author", "User"),
        nested("comments", "Comment"),
      ],
      defaults: ["id", "title"],
    },
    RecordType {
      name: "User",
      fields: [plain("id"), plain("name"), plain("email"), nested("posts", "Post")],
      defaults: ["id", "name"],
    },
    RecordType {
      name: "Comment",
      fields: [
        plain("text"),
        plain("email"),
        nested("author", "User"),
        nested("replies", "Comment"),
      ],
      defaults: ["text", "author"],
    },
  ]
}

pub fn blog(max_depth: Int = 4) -> Schema { Schema.new(blog_types(), "Post", max_depth) }

pub fn standard(text: Str, max_depth: Int = 4) -> Text { blog(max_depth).parse(text).text() }

// Both types have a key, and a user has a field that's neither its key nor a default.
pub fn small_blog(more_user_fields: [Str] = []) -> Schema {
  types = [
    RecordType {
      name: "Post",
      fields: [plain("id"), plain("title"), nested("author", "User")],
      key: "id",
    },
    RecordType {
      name: "User",
      fields: [plain("name"), plain("email"), plain("login")]
        + more_user_fields.map(name => plain(name)),
      defaults: ["name"],
      key: "login",
    },
  ]

  presets = [
    Preset { record: "User", name: "contact", selection: "email" },
    Preset { record: "User", name: "anon", selection: "name,-login" },
  ]

  Schema.new(types, "Post", 2, presets)
}
