# Notes

## Open questions about the spec
None.

## Rules that must always hold
1. A field that I excluded is never wanted, wherever I wrote the exclusion.
2. I get each field that I asked for and didn't exclude, and no other but the keys of the records
   that those are in. I don't have to ask for those keys, and get each one that I didn't exclude.
3. Selections that name the same fields are equal and print identically, and what's printed reads
   back as the same mask, under the schema that printed it.
4. An intersection wants just the fields that both masks want, so a client can't get past a mask of
   what it's allowed to see.
5. No mask wants a path that's longer than the depth limit.
6. A mistake in a selection is an error at its exact position, and never a crash or a guess.
7. No record that a client can name has defaults that take more than `max_expansion` fields.
8. A record that I name and that starts from its defaults is never silently lost to the depth limit.
9. No request, however short, gets more than `max_work` fields written out for it. Keys count
   nothing toward this limit or `max_expansion`.
10. An error's message never repeats more than 64 characters of an unknown name in a selection or a
    path.
11. A trimmed response has every wanted field that the original had, with plain values unchanged,
    and no other field.
12. Trimming a trimmed response by a subset of its mask gives the same as trimming the original by
    that subset.
13. A field is listed exactly when the mask says that it's wanted.
14. No trimming error holds a value or an undeclared name from the response.
15. Listing and trimming never crash or loop, and their time doesn't grow with the number of paths
    that `**` stands for.
16. A key never makes a selection want a record that it wouldn't want without keys.
17. Declaring keys doesn't change which selections are accepted, or their errors. A schema with no
    keys is untouched by the rules for them.
18. Taking away fields to hide removes each field that excluding them would, and no other.
19. Printing within a limit gives the whole standard form exactly when that fits. Refusing takes
    time and memory that go by the limit and the mask's own size, and not by the text's length.
20. No accepted preset has more than `max_expansion` fields written out for the presets that it
    uses.

## Other rules
- Groups under the same field are merged before defaults apply, so `author(-id),author(email)` is
  `author(-id,email)`, which is just the e-mail address.
- Excluding part of a record, as in `-author.id`, doesn't ask for the rest of it.
- A record with no wanted fields left isn't wanted.
- A client may exclude a key, so `title,-id` has no `id`. `without` can take a key out too.
- A record without its key prints with the key excluded in its declared place, as in `-id,title`.
- Excluding a field doesn't exclude its record's key. A key that's asked for, even by a wildcard or
  as a default, keeps its record wanted when all else there is excluded.
- Names are case-sensitive. They can have any character except ASCII whitespace, ASCII control
  characters and `,.()*@`, and can't start with `-`.
- Whitespace is a space, a tab, a line feed, a form feed or a carriage return. A selection of any
  other space, such as a no-break one, isn't blank.
- An empty group, a stray comma, and a group after a wildcard or a preset are errors.
- Only the first mistake is reported. A group that's never closed is reported at its `(`, and a
  group or a path under a plain field at its `(` or `.`.
- Text that ends where a field is due, as in `author(name,`, is `expected a field` at its end,
  though its group is also unclosed.
- A record with only exclusions and no room for its defaults is reported at its first name outside
  an exclusion, and only if the text has no other mistake. It's an error even if the record is also
  excluded, if a `**` covers it, as in `**,page(-total)`, or if a preset has its bare name. A
  preset's own text may have such a record.
- A `SchemaError` prints the names that the service declared whole and unescaped, even an unknown
  type, default or key. An unknown name in a preset's text is printed as a client's is.
- `wants` answers false for a real path that's past the depth limit.
- A schema is refused if some type's defaults never reach a plain field, or if the root's don't
  within the depth limit. So is one with a preset that's blank, or whose own text goes past that
  limit.
- `max_expansion` counts all the fields of each record that's written out, default or not, apart
  from those that the depth limit has no room for. Types that no client can reach aren't counted.
- If a preset has a mistake and also uses too much of other presets, either may be reported.
- A request is too large if these add up to more than `max_work`:
  - Each use of a preset counts one for each different path in it, to a record or a plain field,
    that's within the depth limit there. Inclusions and exclusions are counted apart, so `a(b,-c)`
    is 4: `a` and `a.b`, and then `a` and `a.c`.
  - Once groups are merged, each field that a `*` or defaults fill in counts one. In a record that
    the client's own text doesn't name, so does each other field, since the record is written out at
    its full width. The root counts as named.
  - Exclusions are written out apart. Each record below the root that one goes through counts all
    its fields, once, unless the client's own text names it on the way to an exclusion.
- Those last two leave out fields that the depth limit has no room for. The first also leaves out
  what's under a `**`, or under defaults that are all that their record has. The second leaves out
  what's in a record that's excluded whole. Both are 0 if the root has `-*` or `-**`.
- Fields to hide count for their presets and as exclusions. The root's defaults, which a request
  of only exclusions starts from, aren't counted for them.
- Masks from two `Schema.new` calls can be combined if the types, their keys, their order, the root
  and the depth limit are the same. Presets, `max_expansion` and `max_work` may differ.
- Only an empty path is the root. One of just whitespace is a bad path, as it is for `wants`.
- A path to a plain field is an error for listing and trimming even if it's past the depth limit.
- Trimming reports a bad path ahead of anything that's wrong with the response.
- The starting record has to be an object, `null` or a list of those, even if it isn't wanted.
- Where a response's names are compared or matched, half a surrogate pair is read as U+FFFD, so
  `{"\ud800":1,"\ud801":2}` repeats a name. In a plain field's value, each half is kept.
- A response that starts with a byte-order mark isn't valid JSON.
