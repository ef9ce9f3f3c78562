# Notes

## Rules that must always hold
1. A field that I excluded is never wanted, wherever I wrote the exclusion.
2. I get each field that I asked for and didn't exclude, and the key of each record that those are
   in unless I excluded it, and nothing else. Keys never make a selection want another record, or
   change whether it's accepted or what its error is.
3. Selections that name the same fields are equal and print identically, and what's printed reads
   back as the same mask, under the schema that printed it.
4. An intersection wants just the fields that both masks want, so a client can't get past a mask of
   what it's allowed to see.
5. Taking away fields to hide removes each field that excluding them would, and no other.
6. No mask wants a path that's longer than the depth limit, but a record that I name and that starts
   from its defaults is never silently lost to that limit.
7. A mistake in a selection is an error at its exact position, and never a crash or a guess.
8. In an accepted schema, neither the defaults of a record that a client can name, nor the presets
   that any one preset uses, count for more than `max_expansion` fields.
9. A request is refused as too large exactly when it counts for more than `max_work` fields, by the
   count below, and the work stops there.
10. Printing within a limit gives the whole standard form exactly when that fits. Refusing takes
    time and memory that go by the limit and the mask's own size, and not by the text's length. In
    that size, a partly wanted record counts for all of its fields.
11. A field is listed exactly when the mask says that it's wanted.
12. A trimmed response has every wanted field that the original had, with plain values unchanged,
    and no other field. Trimming it again by a subset of its mask gives the same as trimming the
    original by that subset.
13. Listing and trimming never crash or loop, and their time doesn't grow with the number of paths
    that `**` stands for.
14. An error's message never repeats more than 64 characters of an unknown name in a selection or a
    path, and no trimming error holds a value or an undeclared name from the response.

## Other rules
### The count for `max_work`
A request that's too large is reported at column 1. It counts for the sum of these three:
- Each use of a preset counts one for each different path in it, to a record or a plain field,
  that's within the depth limit there. Inclusions and exclusions are counted apart, so `a(b,-c)` is
  4: `a` and `a.b`, and then `a` and `a.c`.
- Once groups are merged, each field that a `*` or defaults fill in counts one. In a record that the
  client's own text doesn't name, so does each other field, since the record is written out at its
  full width. The root counts as named. This leaves out what's under a `**`, or under defaults that
  are all that their record has.
- Exclusions are written out apart. Each record below the root that one goes through counts all its
  fields, once, unless the client's own text names it on the way to an exclusion. This leaves out
  what's in a record that's excluded whole.

The last two leave out fields that the depth limit has no room for, and both are 0 if the root has
`-*` or `-**`. Adding keys counts nothing, here or toward `max_expansion`.

Fields to hide count for their presets and as exclusions. The root's defaults, which a request of
only exclusions starts from, aren't counted for them.

### Schemas
- Names are case-sensitive. They can have any character except ASCII whitespace, ASCII control
  characters and `,.()*@`, and can't start with `-`.
- A schema is refused if some type's defaults never reach a plain field, or if the root's don't
  within the depth limit. So is one with a preset that's blank, or whose own text goes past that
  limit.
- A key that its type doesn't have is `unknown_key`, and one that isn't a plain field is
  `key_holds_records`. Being a key doesn't make a field a default.
- For defaults, `max_expansion` counts all the fields of each record that's written out, default or
  not, apart from those that the depth limit has no room for. It doesn't count a record under which
  every field is a default, or a type that no client can reach.
- For a preset, `max_expansion` counts each use of another as `max_work` does, and nothing else. The
  first preset that's too large is refused, without writing out the rest. If it also has a mistake,
  either may be reported.
- A `SchemaError` prints the names that the service declared whole and unescaped, even an unknown
  type, default or key. An unknown name in a preset's text is printed as a client's is.
- Masks from two `Schema.new` calls can be combined even if their presets, `max_expansion` and
  `max_work` differ.

### Selections
- Groups under the same field are merged before defaults apply, so `author(-id),author(email)` is
  `author(-id,email)`, which is just the e-mail address.
- Excluding part of a record, as in `-author.id`, doesn't ask for the rest of it.
- Excluding a field doesn't exclude its record's key. A key that's asked for, even by a wildcard or
  as a default, keeps its record wanted when all else there is excluded.
- Whitespace is a space, a tab, a line feed, a form feed or a carriage return. A selection of any
  other space, such as a no-break one, isn't blank.

### Mistakes in a selection
- An empty group, a stray comma, and a group after a wildcard or a preset are errors.
- Only the first mistake is reported. A group or a path under a plain field is reported at its `(`
  or `.`. A group that's never closed is reported at its `(`, unless the text ends where a field is
  due, as in `author(name,`, which is `expected a field` at its end.
- Outside an exclusion, a record's bare name is an error if its defaults have no room, whatever else
  the text chooses in it.
- So is a record that has only exclusions once its groups and presets are merged. That's reported at
  its first name outside an exclusion, and only if the text has no other mistake. It's an error even
  if the record is also excluded, if a `**` covers it, as in `**,page(-total)`, or if a preset has
  its bare name. A preset's own text may have such a record.
- Fields to hide are refused as their exclusions would be, with positions in their own text.
- A message shows the first 64 code points of an unknown field or preset, and then `...` if there
  were more. It writes these in the form `\u{202e}`: U+0080 to U+00A0, U+00AD, U+061C, U+2000 to
  U+200F, U+2028 to U+202F, U+2060 to U+206F, and U+FEFF. The error's `problem` holds the whole
  name, unescaped.

### Paths and responses
- Only an empty path is the root. One of just whitespace is a bad path, as it is for `wants`.
- For listing and trimming, a path to a plain field is an error at its last name, even if it's past
  the depth limit. `max_work` doesn't apply to either call.
- Trimming reports a bad path ahead of anything that's wrong with the response.
- The starting record has to be an object, `null` or a list of those, even if it isn't wanted.
- Lists in a response don't count toward the depth limit.
- A record that isn't wanted, or that the depth limit has no room for, is dropped with its name,
  whatever it holds. One that's wanted stays, even if it ends up as `{}`.
- A trimmed response has no whitespace between tokens. Numbers keep their exact spelling, and
  strings keep their characters, though their escapes may change.
- Invalid JSON and deep nesting are refused even in a part that isn't wanted. If a response has
  both, either may be reported.
- `expected_record` is reported only if the response has no other fault. Its place is the first such
  in the text, with positions from 0. At the very top it's empty, and only `expected a record` is
  printed.
- Names match exactly, once their JSON escapes are read, so `"author.name"` is one undeclared name.
- Where a response's names are compared or matched, half a surrogate pair is read as U+FFFD, so
  `{"\ud800":1,"\ud801":2}` repeats a name. In a plain field's value, each half is kept.
- A response that starts with a byte-order mark isn't valid JSON.
