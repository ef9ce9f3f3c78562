// A service that answers each of its arguments as if it were a client's `?fields=`. It never gives
// out an author's e-mail address.
import fieldmask { Mask, Preset, RecordType, Schema, nested, plain }
import json { Json }

data User { id: Int, name: Text, email: Text }
data Comment { text: Text, email: Text, replies: List<Comment> = [] }
data Post is Json { id: Int, title: Text, author: User, comments: List<Comment> }

fn post_schema() -> Schema {
  types = [
    RecordType {
      name: "Post",
      fields: [
        plain("id"),
        plain("title"),
        nested("author", "User"),
        nested("comments", "Comment"),
      ],
    },
    RecordType {
      name: "User",
      fields: [plain("id"), plain("name"), plain("email")],
      defaults: ["id", "name"],
    },
    RecordType {
      name: "Comment",
      fields: [plain("text"), plain("email"), nested("replies", "Comment")],
      defaults: ["text"],
    },
  ]

  presets = [Preset { record: "Post", name: "card", selection: "title,author.name" }]
  Schema.new(types, root: "Post", max_depth: 3, presets: presets)
}

fn print_field(mask: Mask, path: Str, value: Str) {
  if mask.wants(path) { Console.print("  {path} = {value}") }
}

// A real service would also skip its database query when the comments aren't wanted.
fn print_comments(mask: Mask, path: Str, comments: [Comment]) {
  if not mask.wants(path) { return }
  for comment in comments {
    print_field(mask, "{path}.text", comment.text)
    print_field(mask, "{path}.email", comment.email)
    print_comments(mask, "{path}.replies", comment.replies)
  }
}

fn print_post(mask: Mask, post: Post) {
  print_field(mask, "id", "{post.id}")
  print_field(mask, "title", post.title)
  print_field(mask, "author.id", "{post.author.id}")
  print_field(mask, "author.name", post.author.name)
  print_field(mask, "author.email", post.author.email)
  print_comments(mask, "comments", post.comments)
}

fn sample_post() -> Post {
  reply = Comment { text: "Thanks!", email: "cy@example.com" }
  Post {
    id: 7,
    title: "Tide tables",
    author: User { id: 1, name: "Ann", email: "ann@example.com" },
    comments: [Comment { text: "Very useful.", email: "bo@example.com", replies: [reply] }],
  }
}

// A short selection can have a huge standard form, so a client's mask is printed within a limit.
// This schema's longest is far shorter.
const max_mask_bytes = 10_000

fn answer(schema: Schema, allowed: Mask, fields: Str) {
  asked = schema.parse(fields) catch e { return Console.print("400 {e}") }
  mask = asked.intersect(allowed)
  printed = mask.text_within(max_mask_bytes) catch e { return Console.print("400 {e}") }
  Console.print("200 {printed}")
  post = sample_post()
  print_post(mask, post)
  Console.print("  {mask.trim(json.encode_deep(post))}")
}

fn main() {
  schema = post_schema()
  allowed = schema.parse("**,-author.email")
  for fields in Env.args() { answer(schema, allowed, "{fields}") }
}
