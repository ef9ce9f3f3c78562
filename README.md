# fieldmask
This Stet package lets an API's clients say which fields they want. It reads a selection such as
`id,author(name),comments(*,-email)` against your schema, and gives you a mask, which is the set of
fields that the selection names. You can narrow a mask to what the client may see, ask it which
fields to load, and have it trim your JSON response. The package uses no ports.

If some of your fields are secret, be sure to read
[Keeping fields from getting out](#keeping-fields-from-getting-out).

## From a schema to a trimmed response
Add the package to your program with `stet add PATH/TO/THIS/FOLDER local/fieldmask`. Then this runs
as it is:

```stet
import local/fieldmask { Preset, RecordType, Schema, nested, plain }

fn main() {
  // At startup, declare your record types, and say what a client may see.
  types = [
    RecordType { name: "Post", fields: [plain("id"), plain("title"), nested("author", "User")] },
    RecordType {
      name: "User",
      fields: [plain("name"), plain("email"), nested("posts", "Post")],
      defaults: ["name"],
    },
  ]

  presets = [Preset { record: "User", name: "contact", selection: "name,email" }]
  schema = Schema.new(types, root: "Post", max_depth: 2, presets: presets)
  allowed = schema.parse("id,title,author.name")

  // For each request, read the client's selection, and keep only what's allowed.
  asked = schema.parse("author(@contact),id") catch e { return Console.print("400 {e}") }
  mask = asked.intersect(allowed)
  cache_key = mask.text_within(10_000) catch e { return Console.print("400 {e}") }
  Console.print(cache_key)  // id,author(name)

  // Ask the mask what to load.
  Console.print("{mask.wants("author.email")}")  // false
  Console.print("{mask.wanted_fields().map(field => field.name)}")  // ["id", "author"]
  Console.print("{mask.wanted_fields("author").map(field => field.name)}")  // ["name"]

  // Trim the response before you send it.
  response = `{"id":7,"token":"s3","author":{"name":"Ann","email":"ann@example.com"}}`
  body = mask.trim(response) catch e { return Console.print("500 {e}") }
  Console.print(body)  // {"id":7,"author":{"name":"Ann"}}
}
```

A `plain` field has no fields inside it, and a `nested` one holds a record or a list of records. A
type's `defaults` are what a client gets when it doesn't choose, and they're the plain fields unless
you list them. A preset is a named selection, which may use the presets that are declared before it.

demo/main.stet is a larger example, which answers each of its arguments as a request:

    stet build demo/main.stet -o tmp/demo
    tmp/demo 'id,author(name),comments(*,-email)' 'id,author(nmae)'

## The notation
| Selection | What it names |
|-|-|
| `id,title` | Those fields. Order, repeats and whitespace don't matter. |
| `author.name`, `author(name,email)` | Fields inside a record. |
| `author` | The record's default fields. Blank text is the root's defaults. |
| `*` | Each field at this level, so a nested record gets its defaults. |
| `**` | Everything from here down to the depth limit. |
| `@contact` | A preset of this record's type, as if its text were written here. |
| `-title`, `-author`, `-author(name)`, `-@contact` | Fields to leave out. A record goes whole. |

An exclusion wins wherever it's written, even in a preset, and can't be inside another exclusion. A
record that's given nothing but exclusions, as in `author(-name)`, starts from its defaults.

### Keys
A record type may name one of its plain fields as its key, as in `key: "id"`. A client that gets
anything inside a record then gets its key too, so it can cache the record or link to it. If a
Post's key is `id` and a User's is `login`, these are the results:

| A client asks for | It gets | Why |
|-|-|-|
| `author.name` | `id,author(name,login)` | The root and each record on the way down get their keys. |
| `title,author(name,-name)` | `id,title` | A key doesn't bring in a record that has no wanted fields. |
| `author(name,-login)` | `id,author(name,-login)` | An exclusion wins, even over a key. |

Only `parse` adds keys. Once in a mask, they're ordinary fields, so `without` can take one out, and
the intersection of `author.name` and `author.email` is `id,author(login)`.

### The standard form
A mask prints with its fields in their declared order, in groups, with no spaces. A wholly wanted
record that has records inside it prints as `**`, and the empty mask prints as `-*`. A wanted record
that lacks its key has that excluded in its declared place, as in `-id,title`. `parse` reads the
text back as the same mask, so it makes a good cache key while the schema lasts.

## The calls
| Call | What it does |
|-|-|
| `Schema.new(types, root, max_depth, presets, max_expansion, max_work)` | Checks your declarations, or fails with a `SchemaError`. Make one for each root type, at startup. |
| `schema.parse(text)` | Returns a mask, or fails with a `SelectionError`, which has a `problem`, a byte `offset`, a `line` and a `column`. It prints as `column 11: User has no field 'nmae'`. |
| `schema.parse_hidden(text)` | Does the same for a text that names fields to hide. |
| `mask.wants(path)` | Says whether a field, or any part of a record, is wanted. It fails if the schema has no such path. |
| `mask.wanted_fields(path)` | Lists a record's wanted fields, one level down, in declared order. Each is a `Field`, with its `name` and, if it holds records, their type in `record`. |
| `mask.trim(response, path)` | Takes JSON text, and returns it with only the wanted fields, or fails with a `ResponseError`. |
| `a.intersect(b)`, `a.union(b)`, `a.without(b)` | Combine masks, or fail with `DifferentSchemas`. |
| `a == b`, `a.is_subset_of(b)`, `mask.is_empty()` | Compare masks by their fields. |
| `mask.text()`, `"{mask}"` | Print the standard form, however long it is. |
| `mask.text_within(max_bytes)` | Returns the standard form if it fits, or fails with `TextTooLong`. |

### Hiding fields
The mask from `parse_hidden` has exactly the fields that would be excluded if each top-level item
had `-` in front. So a record goes whole, no key comes along unless the text covers it, and blank
text hides nothing. The text can't have an exclusion, or use a preset that has one.

```stet
secrets = schema.parse_hidden("author.email")
allowed = schema.parse("**").without(secrets)

// Or refuse a request that wants a secret.
is_forbidden = not asked.intersect(secrets).is_empty()
```

### Listing and trimming
`wanted_fields` and `trim` start at the root, or at the record whose dotted `path` you give. A path
that isn't a record's fails with a `SelectionError`. A record that isn't wanted, or is past the
depth limit, just has no wanted fields.

The response, like any field that holds records, may be an object, `null`, or a list of those or of
further lists. Lists keep their length and order. An object keeps just its wanted members, in the
order they came, and nothing is added for one that's missing. A member that its type doesn't declare
is dropped, even under `**`.

A `ResponseError` is your service's fault, and never holds a value or an undeclared name from the
response.

| Case | It prints as | When |
|-|-|-|
| `invalid_json` | `the response isn't valid JSON` | It isn't JSON, or any object in it repeats a name. |
| `nested_too_deeply` | `the response is nested too deeply` | It has more than 256 levels of objects and lists. |
| `too_large` | `the response is too large` | It has 1 GiB or more. A response is read whole, and takes several times its size in memory. |
| `expected_record(place)` | `[1].comments[2]: expected a record` | A string, a number or a boolean stands in place of the starting record or of a wanted one. |

### Keeping fields from getting out
- **An exclusion covers one path, and not a type's field everywhere.** The same goes for a field to
  hide. With a depth limit of 4, `**,-author.email` still has `author.posts.author.email`. If a
  secret can be reached in several ways, list what's allowed instead.
- **An exclusion covers only its own selection.** A `union` with another mask can bring the field
  back.
- **Don't hide fields by taking away a mask from `parse`.** Use `parse_hidden`. A mask from `parse`
  has only a named record's defaults, and has keys that you didn't name. So taking away
  `parse("author")` can leave the e-mail address in, and take the post's `id` out.
- **A mask of what a client may see gets keys too.** To keep a key from a client, exclude it there,
  at each path where its record is allowed.
- **A wanted plain field keeps its whole value,** even if that's an object or a list. To trim inside
  one, declare it as `nested`.
- **A standard form is good only for the schema that printed it.** A mask of all of today's fields
  can print as `**`, which then takes in a `password` that you add later. So drop such cache keys
  when the schema changes.
- **Save a rule of what a client may see as your own text, with its plain fields spelled out.**
  Wildcards, presets and a record's bare name can all grow with the schema. A key that you declare
  later comes along even with spelled-out fields.
- **Save fields to hide as your own text too,** so that a hidden record's new fields are hidden with
  it. Their standard form may have exclusions, so it reads back with `parse` and not with
  `parse_hidden`.

An error's message repeats what a client wrote, up to 64 characters of an unknown name. Only the
characters that NOTES.md lists are escaped, so quotes, backslashes and `<` print as they are.

### Limits
A few bytes of a selection can stand for a huge number of fields, so there are four limits. NOTES.md
says exactly how they count.

**`max_depth`** is the most names that a path may have, and can be from 1 to 100. Naming something
deeper is an error, while wildcards, defaults and presets just stop there. It's also an error to ask
for a record by name if it starts from its defaults and none of them fit.

**`max_expansion`** limits what your own declarations stand for, and is 100,000 fields unless you
set it. Recursive defaults can double with each level, so `Schema.new` fails with
`defaults_too_large` if one record's take more than that. To fit, lower `max_depth`, or take a
recursive field out of the defaults. It fails with `preset_too_large` if one preset's uses of other
presets take more than that. The limit is for each preset, and not for all of them together.

**`max_work`** limits what one `parse` or `parse_hidden` writes out for presets, defaults and `*`,
and is 1,000,000 fields unless you set it. Past the limit, the call fails with `too_large`. Names
that the client spells out and `**` count nothing, so a standard form always reads back. Spelled-out
names still cost their number times their records' width, so limit the length of a client's text
too.

**`text_within`** limits printing, which `max_work` doesn't count. Use it whenever you print a
client's mask, for a cache key or a log, since four bytes from a client can print as a gigabyte. It
stops at the limit, and never returns a part of the text.

## What's proved, and what's only tested
These are proved for every schema, text and mask. A parsed mask is one from `parse`.
- **An exclusion wins wherever it's written,** in any order, in a group or in a preset. It wins over
  a key too.
- **A parsed mask has just the plain fields that its text selects** within the depth limit, and the
  keys that come with them. Text that breaks the grammar is never accepted.
- **A parsed mask that has a field has the key of each record around it,** unless the text excludes
  that key. A key never brings in a record, and a schema with no keys adds nothing.
- **Fields to hide are just those that excluding their text would remove,** within the depth limit.
  Taking them from a mask removes each of those plain fields, and no other.
- **An unknown field or preset is never accepted,** even in an exclusion or in fields to hide, and
  nor is a group or a dot under a plain field.
- **A record that the client asks for by name, with nothing inside but exclusions, is never lost to
  the depth limit.** The text is accepted only if there's room for one of that record's defaults.
- **A schema has the types, defaults, keys and presets that you declared,** and each key is a plain
  field of its type.
- **`wants` is true for just the mask's plain fields, and the records that they're in.** It's never
  true past the depth limit, and fails only for text that isn't a path of the schema.
- **`intersect`, `union` and `without` give exactly the plain fields** that are in both, in either,
  or in just the first. An intersection wants no field or record that either mask doesn't.
- **`is_subset_of`, `==` and `is_empty` go by the plain fields alone,** keys included.
- **Combining masks fails exactly when their schemas differ** in their types, fields, defaults,
  keys, root or depth limit, or in the order of their types or fields.
- **A field is listed exactly when the mask wants it,** in declared order and with its type. Listing
  fails only for text that isn't empty or the path of a record.
- **A trimmed response has each wanted member of the original, and no other,** in the same order and
  with plain values unchanged. This is proved for each response that doesn't have half a surrogate
  pair, such as a lone `\ud83d`.
- **Trimming fails exactly when** its path is bad, or one of the four cases in the table applies.
- **`text_within` never returns more bytes than its limit.**
- **No call panics or loops forever,** and each recursion has a bounded depth. That leaves out `==`
  on masks, which is Stet's own comparison. Stet doesn't carry this proof over to a program that
  says `must not panic` itself, so use `must only panic explicitly` there.

These are only tested:
- Valid selections and declarations are accepted, and each error has the right problem, position and
  message. A name past the depth limit is refused, and so is an exclusion inside another.
- The right characters are whitespace, and the right ones end a name.
- Equal masks print identically, and the text reads back. `text_within` gives the whole standard
  form exactly when that fits.
- A response with half a surrogate pair is trimmed rightly, and no trimming error holds anything
  private. Trimming again by a subset of the mask gives the same as trimming the original.
- `max_expansion` and `max_work` are enforced, and declaring keys changes neither count, nor any
  selection's error.
- The calls are quick on large inputs, and they and `==` fit the stack at the highest depth limit.
  Nothing is proved about time or memory.

The tests in tests/ compare generated schemas, selections and responses with slow models. The
scripts in test/ run selections and responses of megabytes through the built package.
