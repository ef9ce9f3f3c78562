// The schema that the example tests share. Its types are recursive in two ways: a comment has
// replies, and a post's author has posts.
import fieldmask { RecordType, Schema, nested, plain }

pub fn blog_types() -> List<RecordType> {
  [
    RecordType {
      name: "Post",
      fields: [
        plain("id"),
        plain("title"),
        plain("body"),
        nested("author", "User"),
        nested("comments", "Comment"),
      ],
      defaults: ["id", "title"],
    },
    RecordType {
      name: "User",
      fields: [plain("id"), plain("name"), plain("email"), nested("posts", "Post")],
      defaults: ["id", "name"],
    },
    RecordType {
      name: "Comment",
      fields: [
        plain("text"),
        plain("email"),
        nested("author", "User"),
        nested("replies", "Comment"),
      ],
      defaults: ["text", "author"],
    },
  ]
}

pub fn blog(max_depth: Int = 4) -> Schema { Schema.new(blog_types(), "Post", max_depth) }

pub fn standard(text: Str, max_depth: Int = 4) -> Text { blog(max_depth).parse(text).text() }
