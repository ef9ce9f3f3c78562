# Reviews

## 2027-01-08, at 2755380
**No bug found.**

### What I tried
All of it went through a separate program that imports the package.
- About 24,000 generated cases, against a new model written in Python. They had recursive types,
  keys, presets, exclusions and odd names. Printing, reading back, combining, comparing and trimming
  all agreed, including for responses with half a surrogate pair.
- By hand: mistakes and their positions, the depth limit meeting presets and exclusions, broken
  JSON, repeated and escaped names, and 256 and 257 levels.
- Sizes: an 11 MB selection, 5,000 types, an object with a million members, and responses of 1 GiB
  and a byte less. Only the last took more than a few seconds: 13 s and 9 GB.
- The demo and README.md's example, which also proves under `must only panic explicitly`.

### For the owner to decide
Each follows the rules as written, but could hurt a service. Blog is the schema in tests/keys.tests.
1. **Hiding a field with `without` strips keys.** In Blog, `**` without `author.email` also loses
   `id` and `author.login`, since parsing `author.email` added them. Clients then get records that
   they can't identify. `**,-author.email` keeps both.
2. **Keys upset a check that refuses forbidden fields.** `title` and `author.email` now intersect in
   `id`, so "refuse if it overlaps the secret mask" refuses an innocent request. And `author.name`
   isn't a subset of `**,-author.login`, though the client never asked for the login.
3. **Declaring a key widens each existing mask of what's allowed.** With `title,author.name`
   allowed, a client gets `author.login`. It gets it even by asking only for the forbidden
   `author.email`.
4. **A preset's size has no limit in `Schema.new`.** Take a Node with `x`, `l: Node` and `r: Node`,
   at a depth limit of 100. If `p0` is `x` and each later preset is like `l.@p0,r.@p0`, going up to
   `p22` takes 3 s and 2.4 GB at startup, and each further one doubles that. Only the service's own
   declarations can do this.

Two costs that the owner has already accepted are large for a short request. A selection of 60 KB
took 1.5 GB to parse, with 1,000 fields to a record at a depth of 100. One of 2.7 KB, `**` with 400
exclusions, printed as 176 MB, with about 200 fields to a record at a depth of 4.

## 2027-01-08, at 3ff654c
**No bug found.** This review looked where the one above didn't.

### What I tried
All but the demo went through a separate program that imports the package.
- About 280,000 generated selections, many of them damaged at random, against a new model written in
  Python. It agreed on each standard form, and on the problem, offset, line and column of each of
  some 120,000 errors. It also agreed on which of 9,000 schemas are refused.
- 150,000 generated responses, over half of them invalid, against Python's JSON reader. They agreed
  on what's refused, the place of a misplaced value, and what's kept.
- By hand: bad and odd declarations and paths, byte-order marks, line endings, names that JSON has
  to escape, limits of 0 and 2^56, and arguments to the demo that aren't UTF-8.
- One schema and one mask shared by four threads, for two million requests. The deepest selection
  and response also gave the same answers in tasks, on helper threads, and built for JavaScript and
  Wasm.
- Time: 24 MB of JSON under 250 levels, and 300,000 names that are nearly alike, each took under a
  second. A chain of 20,000 types took 6 s in `Schema.new`.

### For the owner to decide
Each follows the rules as written, but could hurt a service. In the first two, the root Post has
`id` and `author: User`, User has `name` and `email` with the default `name`, and the depth limit
is 2.
1. **Hiding a record with `without` hides only its defaults.** `**` without `author` is
   `id,author(email)`, so the e-mail address gets out. `**,-author` is `id`. The mask to take away
   has to be `author(**)`, and README.md doesn't warn of that.
2. **A stored standard form can widen when the schema grows.** `id,author(name,email)` prints as
   `**`. If a service saves that as what a client may see, and User later gets a `password`, the
   saved text wants `author.password`. The original text doesn't.
3. **Limiting a request's length doesn't limit the cost of printing its mask.** Take a Node with
   `x`, `l: Node`, `r: Node` and 100 records of 1,000 plain fields, at a depth limit of 15. If `p0`
   is `*` and each later preset is like `l.@p0,r.@p0`, then `@p11` is within the default `max_work`
   and parses in 0.07 s. It prints as 1.8 GB, in 3 s. README.md says that printing isn't counted,
   but also suggests the text as a cache key.

NOTES.md says that a group that's never closed is reported at its `(`. For `author(` and
`author(name,`, the error is `expected a field`, at the end of the text. The field is missing too,
so I took that for the first mistake, and not for a bug.
