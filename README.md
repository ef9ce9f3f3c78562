# fieldmask
A Stet package that lets an API's clients say which fields they want. It parses a selection such as
`id,author(name),comments(*,-email)` against your schema, into a mask that you can query, combine,
compare and print. A mask also lists the fields to load, and trims your JSON response to them. The
package uses no ports.

Add it to a program with `stet add PATH/TO/THIS/FOLDER local/fieldmask`.

```stet
import local/fieldmask { Preset, RecordType, Schema, nested, plain }

fn main() {
  types = [
    RecordType { name: "Post", fields: [plain("id"), plain("title"), nested("author", "User")] },
    RecordType {
      name: "User",
      fields: [plain("name"), plain("email"), nested("posts", "Post")],
      defaults: ["name"],
    },
  ]

  presets = [Preset { record: "User", name: "contact", selection: "name,email" }]
  schema = Schema.new(types, root: "Post", max_depth: 2, presets: presets)
  allowed = schema.parse("id,title,author.name")

  // For each request:
  asked = schema.parse("author(@contact),id") catch e { return Console.print("400 {e}") }
  mask = asked.intersect(allowed)
  cache_key = mask.text_within(10_000) catch e { return Console.print("400 {e}") }
  Console.print(cache_key)  // id,author(name)
  Console.print("{mask.wants("author.email")}")  // false

  // Build your queries from these.
  Console.print("{mask.wanted_fields().map(field => field.name)}")  // ["id", "author"]
  Console.print("{mask.wanted_fields("author").map(field => field.name)}")  // ["name"]

  response = `{"id":7,"token":"s3","author":{"name":"Ann","email":"ann@example.com"}}`
  body = mask.trim(response) catch e { return Console.print("500 {e}") }
  Console.print(body)  // {"id":7,"author":{"name":"Ann"}}
}
```

demo/main.stet is a larger example, which filters a post by each of its arguments, and then trims
its JSON. To build it:

    stet build demo/main.stet -o tmp/demo
    tmp/demo 'id,author(name),comments(*,-email)' 'id,author(nmae)'

## The notation
| Selection | What it names |
|-|-|
| `id,title` | Those fields. Order, repeats and whitespace don't matter. |
| `author.name`, `author(name,email)` | Fields inside a record. |
| `author` | The record's default fields. Blank text is the root's defaults. |
| `*` | Each field at this level, so a nested record gets its defaults. |
| `**` | Everything from here down to the depth limit. |
| `@contact` | A preset of this record's type, as if its text were written here. |
| `-title`, `-author`, `-author(name)`, `-@contact` | Leaves out what follows. A record goes whole. |

An exclusion wins wherever it's written, even in a preset, and can't be inside another exclusion. A
record that's asked for with nothing but exclusions, as in `author(-name)`, starts from its defaults.

**An exclusion covers one path, and not a type's field everywhere.** With a depth limit of 4,
`**,-author.email` still has `author.posts.author.email`. So for a mask of what a client may see,
list what's allowed if the secret can be reached in several ways.

`max_depth`, from 1 to 100, is the most names that a path may have. Naming something deeper is an
error, while wildcards, defaults and presets just stop there. It's also an error to ask for a record
by name if none of its defaults fit, and the name is bare or the record has nothing but exclusions
once its groups and presets are merged.

## Keys
A record type may name one of its plain fields as its `key`. A client that wants anything inside a
record then gets its key too, so it can cache the record or link to it.

```stet
types = [
  RecordType {
    name: "Post",
    fields: [plain("id"), plain("title"), nested("author", "User")],
    key: "id",
  },
  RecordType {
    name: "User",
    fields: [plain("name"), plain("email"), plain("login")],
    key: "login",
  },
]
```

| A client asks for | It gets | Why |
|-|-|-|
| `author.name` | `id,author(name,login)` | The root and each record on the way down get their keys. |
| `title,author(name,-name)` | `id,title` | A key doesn't bring in a record that has no wanted fields. |
| `author(name,-login)` | `id,author(name,-login)` | An exclusion wins, even over a key. |

Keys come with names, defaults, wildcards and presets alike. Being a key doesn't make a field a
default, and keys count nothing toward `max_expansion` or `max_work`. `Schema.new` fails with
`unknown_key` if the type has no such field, and with `key_holds_records` if it isn't a plain one.

Only `parse` adds keys. Once in a mask, they're ordinary fields, so the intersection of
`author.name` and `author.email` is `id,author(login)`, and `without` takes out the keys that both
masks have.

**A mask of what a client may see gets keys too.** To keep one from a client, exclude it there, at
each path where its record is allowed.

## Hiding fields
To name secrets, read your text with `parse_hidden`. Its mask has exactly the fields that would be
excluded if each top-level item had `-` in front. So a record goes whole, down to the depth limit,
no key comes along unless the text covers it, and blank text hides nothing. With the types above:

```stet
secrets = schema.parse_hidden("author.email")
allowed = schema.parse("**").without(secrets)  // id,title,author(name,login)

// Or refuse a request that wants a secret.
is_forbidden = not asked.intersect(secrets).is_empty()
```

**Don't hide fields by taking away a mask from `parse`.** That's a request, so it has only a named
record's defaults, and it has keys that you didn't name. If a User's only default is `name`, taking
away `parse("author")` leaves the e-mail address in, and takes the post's `id` out.

The text is refused as those exclusions would be, with positions in your own text, and `max_work`
counts it as it counts them. So it can't have an exclusion, or use a preset that has one. Like an
exclusion, it covers just the paths that it names, and not a type's field everywhere.

The result is an ordinary mask, so its standard form reads back with `parse`, and not with
`parse_hidden`.

## The calls
| Call | What it does |
|-|-|
| `Schema.new(types, root, max_depth, presets, max_expansion, max_work)` | Checks your declarations, or fails with a `SchemaError`. Make one for each root type, at startup. |
| `schema.parse(text)` | Returns a mask, or fails with a `SelectionError`, which has a `problem`, a byte `offset`, a `line` and a `column`. It prints as `column 11: User has no field 'nmae'`. |
| `schema.parse_hidden(text)` | Does the same for a text that names fields to hide. |
| `mask.wants(path)` | Says whether a field, or any part of a record, is wanted. It fails if the schema has no such path. |
| `mask.wanted_fields(path)` | Lists a record's wanted fields, one level down, in declared order. Each is a `Field`, with its `name` and, if it holds records, their type in `record`. |
| `mask.trim(response, path)` | Takes JSON text, and returns it with only the wanted fields, or fails with a `ResponseError`. |
| `a.intersect(b)`, `a.union(b)`, `a.without(b)` | Combine masks, or fail with `DifferentSchemas`. |
| `a == b`, `a.is_subset_of(b)`, `mask.is_empty()` | Compare masks by their fields. |
| `mask.text()`, `"{mask}"` | Prints the standard form, which is good only for this schema. |
| `mask.text_within(max_bytes)` | Returns the standard form if it has at most that many bytes, or fails with `TextTooLong`. |

A type that lists no `defaults` has its plain fields as defaults. A preset may use the presets that
are declared before it.

Defaults may be recursive, and are then written out down to the depth limit. A type with two default
fields of its own type doubles in size with each level, so `Schema.new` fails if one record's
defaults would take more than `max_expansion` fields, which is 100,000 unless you set it. To fit,
lower `max_depth`, or take a recursive field out of the defaults. A record under which every field
is a default costs nothing, at any depth.

Presets that use each other can double too. `Schema.new` fails with `preset_too_large` at the first
preset whose uses of presets add up to more than `max_expansion`, without writing out the rest. A
use counts as it does toward `max_work`, and names that are spelled out count nothing. The limit is
for each preset, and not for all of them together.

**`max_work` limits what one `parse` writes out for a client,** and is 1,000,000 fields unless you
set it. Each use of a preset counts for its size, and so do the defaults and `*` that are filled in
once groups are merged. NOTES.md has the exact count. Past the limit, `parse` stops and fails with
`too_large`, which prints as `column 1: this selection is too large`.

Names that the client spells out and `**` count nothing, so a standard form always reads back.
**Spelled-out names still cost their number times their records' width,** so limit the length of a
client's text too.

**Print a client's mask with `text_within`,** for a cache key or a log. `max_work` doesn't count
printing, and each whole record of plain fields is spelled out, so four bytes from a client can
print as a gigabyte. `text_within` never returns a part of the text. It stops at the limit, so
refusing takes time and memory that go by the limit and the mask's own size, in which a partly
wanted record counts for all of its fields. `text()` and `"{mask}"` have no limit.

An error's message shows the first 64 characters (code points) of an unknown field or preset, and
then `...` if there were more. These are written in the form `\u{202e}`: U+0080 to U+00A0, U+00AD,
U+061C, U+2000 to U+200F, U+2028 to U+202F, U+2060 to U+206F, and U+FEFF. **Only this list is
escaped,** so quotes, backslashes, `<` and all else print as they are. The error's `problem` holds
the whole name, unescaped.

The standard form has the fields in their declared order, in groups, with no spaces. A wholly wanted
record that has records inside it prints as `**`, and the empty mask prints as `-*`. A wanted record
that lacks its key has that excluded in its declared place, as in `-id,title`. The text reads back
as the same mask under the same schema, so it makes a good cache key while that schema lasts.

**A standard form is good only for the schema that printed it.** `title,author(name,email)` prints
as `**` if that's all there is, and then takes in a `password` that you add to User later. So drop
such cache keys when the schema changes, and **save a rule of what a client may see as your own
text, with its plain fields spelled out.** Wildcards, presets and a record's bare name can all grow
with the schema, and a key that you declare later comes along even with spelled-out fields. Save
fields to hide as your own text too, so that a hidden record's new fields are hidden with it.

## Listing and trimming
Both calls start at the root, or at the record whose dotted `path` you give. An empty path is the
root. A bad path fails with a `SelectionError`, as it does for `wants`, and a path to a plain field
fails at its last name. A record that isn't wanted, or is past the depth limit, just has no wanted
fields. They work on any mask, `max_work` doesn't apply, and their time doesn't grow with the number
of paths that `**` stands for.

`trim` follows these rules:
- The response, like any field that holds records, may be an object, `null`, or a list of those or
  of further lists. Lists keep their length and order, and don't count toward the depth limit.
- An object keeps just its wanted members, in the order they came, and may end up as `{}`. Nothing
  is added for a wanted field that's missing.
- A member that its type doesn't declare is dropped, even under `**`. Names match exactly, once
  their JSON escapes are read, so `"author.name"` is one undeclared name.
- A record that isn't wanted, or that the depth limit has no room for, is dropped with its name,
  whatever it holds.
- **A wanted plain field keeps its whole value,** even an object or a list.
- There's no whitespace between tokens. Numbers keep their exact spelling. Strings keep their
  characters, though their escapes may change.

A `ResponseError` is your service's fault, and never holds a value or an undeclared name from the
response. Nothing is returned with it.

| Case | It prints as | When |
|-|-|-|
| `invalid_json` | `the response isn't valid JSON` | It isn't JSON, or any object in it repeats a name. |
| `nested_too_deeply` | `the response is nested too deeply` | It has more than 256 levels of objects and lists, anywhere. If it's also invalid, either may be reported. |
| `too_large` | `the response is too large` | It has 1 GiB or more. |
| `expected_record(place)` | `[1].comments[2]: expected a record` | None of those apply, and a string, a number or a boolean stands in place of the starting record or of a wanted one. The place is the first such in the text, with positions from 0. At the very top, it's empty, and only `expected a record` is printed. |

**A response has to be smaller than 1 GiB,** which is the limit of Stet's JSON reader. It's read
whole, and trimming takes several times its size in memory.

## What's proved, and what's tested
These are proved for every schema, text and mask:
- **An exclusion wins wherever it's written,** in any order, in a group, in a preset, or in a preset
  that another one uses. It wins over a key too. It covers only its own selection, so a `union` with
  another mask can bring the field back.
- **A parsed mask has just the plain fields that its text selects** within the depth limit, by the
  notation's table, and the keys that come with them. A schema with no keys adds nothing. Text that
  breaks the grammar is never accepted.
- **A parsed mask that has a field has the key of each record around it,** unless the text excludes
  that key.
- **A key never brings a record into a parsed mask.** A record is wanted exactly when the text
  selects some plain field inside it.
- **Fields to hide are just those that excluding their text would remove,** within the depth limit.
  Taking them from a mask removes each of those plain fields, and no other.
- **An unknown field or preset is never accepted,** even in an exclusion or in fields to hide, and
  nor is a group or a dot under a plain field.
- **A record that the client asks for by name, with nothing inside but exclusions, is never lost to
  the depth limit.** The text is accepted only if there's room for one of that record's defaults.
- **A schema has the types, defaults, keys and presets that you declared,** and each key is a plain
  field of its type.
- **`wants` is true for just the mask's plain fields, and the records that they're in.** It's never
  true of a path that's longer than the depth limit, and fails only for text that isn't a path of
  the schema.
- **`intersect`, `union` and `without` are exact.** They give the plain fields that are in both, in
  either, or in just the first. An intersection wants no field or record that either mask doesn't.
- **`is_subset_of`, `==` and `is_empty` go by the plain fields alone,** keys included. So two
  selections of one schema that come to the same fields give equal masks.
- **Combining masks fails exactly when their schemas differ** in their types, fields, defaults,
  keys, root or depth limit, or in the order of their types or fields.
- **A field is listed exactly when the mask wants it,** in declared order and with its type. Listing
  fails only for text that isn't empty or the path of a record.
- **A trimmed response has each wanted member of the original, and no other,** in the same order and
  with plain values unchanged. Lists and `null` stay. This is proved for each response that doesn't
  have half a surrogate pair, such as a lone `\ud83d`. Those that do are only tested.
- **Trimming fails exactly when** its path is bad, or the response isn't JSON, repeats a name, is
  too deep or too large, or has a string, a number or a boolean in place of the starting record or
  of a wanted one.
- **`text_within` never returns more bytes than its limit.**
- **No call panics or loops forever,** and each recursion has a bounded depth.

The proofs stop here:
- A "parsed mask" above is one from `parse`, and not from `parse_hidden`.
- They're about the selections and declarations that are accepted. That valid ones are accepted is
  only tested, and so is each error's problem and position. So is refusing a name that's past the
  depth limit, or an exclusion inside another.
- The two rules on keys are for parsed masks, and don't hold for combined ones. `without` can leave
  a record with no key, and an intersection can keep a record for its key alone.
- Printing is proved not to crash. That equal masks print identically, and that the text reads back,
  are only tested. So is that `text_within` gives the whole standard form exactly when that fits.
- Cutting and escaping the name in an error's message is only tested.
- Trimming a trimmed response by a subset of its mask gives the same as trimming the original, but
  that's only tested. So is which error listing or trimming gives, its position or place, and that
  it holds nothing private from the response.
- The claims and the parser share the lists of which characters are whitespace and which end a name,
  so those are only tested.
- Nothing is proved about time or memory. That `max_expansion` and `max_work` are enforced is only
  tested. So is that declaring keys changes neither count, nor any selection's error.
- `==` on masks is Stet's own comparison, which the proof against panics doesn't cover. It's tested
  at the highest depth limit, as is the stack that the other calls need.
- Some indexes are still checked at run time, though it's proved that the checks pass. Stet doesn't
  carry that proof over to a program that says `must not panic` itself, so use
  `must only panic explicitly` there.

The grammar and its meaning are written out for the prover in core/notation.stet and
core/meaning.stet. core/trimming.stet does the same for trimming, in terms of Stet's JSON reader.

The tests generate record types, keys, presets and selections, and compare the masks with a model
that keeps plain sets of paths. They plant each kind of mistake at each point of those selections,
and expect its exact position. They check `max_expansion` and `max_work` against slow counts, and
try recursive defaults at depth limits up to 100. test/large.stet runs selections of 5 MB and a
depth of 100. Generated masks are printed within each limit up to their size, and test/runaway.stet
times the refusals.

Generated responses are trimmed by a slow model too, from the root and from inside.
test/responses.stet times responses of megabytes, 256 levels, and records of 20,000 fields.
