# Reviews

## 2027-01-08, at 2755380
**No bug found.**

### What I tried
All of it went through a separate program that imports the package.
- About 24,000 generated cases, against a new model written in Python. They had recursive types,
  keys, presets, exclusions and odd names. Printing, reading back, combining, comparing and trimming
  all agreed, including for responses with half a surrogate pair.
- By hand: mistakes and their positions, the depth limit meeting presets and exclusions, broken
  JSON, repeated and escaped names, and 256 and 257 levels.
- Sizes: an 11 MB selection, 5,000 types, an object with a million members, and responses of 1 GiB
  and a byte less. Only the last took more than a few seconds: 13 s and 9 GB.
- The demo and README.md's example, which also proves under `must only panic explicitly`.

### For the owner to decide
Each follows the rules as written, but could hurt a service. Blog is the schema in tests/keys.tests.
1. **Hiding a field with `without` strips keys.** In Blog, `**` without `author.email` also loses
   `id` and `author.login`, since parsing `author.email` added them. Clients then get records that
   they can't identify. `**,-author.email` keeps both.
2. **Keys upset a check that refuses forbidden fields.** `title` and `author.email` now intersect in
   `id`, so "refuse if it overlaps the secret mask" refuses an innocent request. And `author.name`
   isn't a subset of `**,-author.login`, though the client never asked for the login.
3. **Declaring a key widens each existing mask of what's allowed.** With `title,author.name`
   allowed, a client gets `author.login`. It gets it even by asking only for the forbidden
   `author.email`.
4. **A preset's size has no limit in `Schema.new`.** Take a Node with `x`, `l: Node` and `r: Node`,
   at a depth limit of 100. If `p0` is `x` and each later preset is like `l.@p0,r.@p0`, going up to
   `p22` takes 3 s and 2.4 GB at startup, and each further one doubles that. Only the service's own
   declarations can do this.

Two costs that the owner has already accepted are large for a short request. A selection of 60 KB
took 1.5 GB to parse, with 1,000 fields to a record at a depth of 100. One of 2.7 KB, `**` with 400
exclusions, printed as 176 MB, with about 200 fields to a record at a depth of 4.
