# Notes

## Open questions about the spec
SPEC.md is a short brief. These are the readings that were chosen, and the owner may want others.

- **How deep does a wildcard go?** `*` names each field at its own level, so a nested record gets
  its defaults. `**` is every field at every level, down to the depth limit.
- **What does a record mean with no group after it?** Its type's default fields. After `-`, it
  means the whole record.
- **What does a selection with only exclusions start from?** The defaults, so `-title` is the
  default fields without `title`, and `author(-name)` is the author's defaults without `name`.
- **Does an exclusion inside a preset beat the client's own inclusion?** Yes, since the spec says
  "wherever it is written". Use `union` to add to a mask regardless of how it was written.
- **What does the depth limit count?** The names in a path, whether or not their types are recursive.
- **Where is "a group under a field that has no children"?** At the `(`, or at the `.` of a path.
- **May a schema be refused for the size of its defaults?** Yes, past `max_expansion`, since any
  client could otherwise use up the memory with one name. Taking every schema would need a standard
  form that prints a bare name for a record's defaults, and a notation for all but the defaults.
- **Should a service be able to hide a type's field everywhere?** It can't, since an exclusion covers
  one path. `**,-author.email` still has `author.posts.author.email`.
- **Is `page(-total)` an error where a bare `page` is past the depth limit?** No, the record is
  silently left out. An error would tell the client why, but would also refuse
  `page(-items),page.total`, unless it waited until the groups were merged.
- **Should `parse` limit its own work?** It doesn't, so the service has to limit the text's length.
  A preset is copied each time that it's named, and its size has no limit.

## Rules that must always hold
1. A field that I excluded is never wanted, wherever I wrote the exclusion.
2. I get each field that I asked for and didn't exclude, and no other.
3. Selections that name the same fields are equal and print identically, and what's printed reads
   back as the same mask.
4. An intersection wants just the fields that both masks want, so a client can't get past a mask of
   what it's allowed to see.
5. No mask wants a path that's longer than the depth limit.
6. A mistake in a selection is an error at its exact position, and never a crash or a guess.
7. No record that a client can name has defaults that take more than `max_expansion` fields.

## Other rules
- Groups under the same field are merged before defaults apply, so `author(-id),author(email)` is
  `author(-id,email)`, which is just the e-mail address.
- Excluding part of a record, as in `-author.id`, doesn't ask for the rest of it.
- A record with no wanted fields left isn't wanted.
- Names are case-sensitive. They can have any character except ASCII whitespace, ASCII control
  characters and `,.()*@`, and can't start with `-`.
- Whitespace is a space, a tab, a line feed, a form feed or a carriage return. A selection of any
  other space, such as a no-break one, isn't blank.
- An empty group, a stray comma, and a group after a wildcard or a preset are errors.
- Only the first mistake is reported. A group that's never closed is reported at its `(`.
- Naming a record is an error if the depth limit leaves no room for any of its defaults. Excluding
  that record is allowed. It's left out with no error if its group has only exclusions, or if a
  preset that names it is used too far down.
- `wants` answers false for a real path that's past the depth limit.
- A schema is refused if some type's defaults never reach a plain field, or if the root's don't
  within the depth limit. So is one with a preset that's blank, or whose own text goes past that
  limit.
- `max_expansion` counts all the fields of each record that's written out, default or not, apart
  from those that the depth limit has no room for. Types that no client can reach aren't counted.
- Masks from two `Schema.new` calls can be combined if the types, their order, the root and the
  depth limit are the same. Presets and `max_expansion` may differ.
