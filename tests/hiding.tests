// A service names its secrets, and takes them away from a mask or looks for them in one.
import fieldmask { Mask }
import ./helpers { refusal }
import ./schemas { small_blog }

fn asked(text: Str) -> Mask { small_blog().parse(text) }

fn hidden(text: Str) -> Mask { small_blog().parse_hidden(text) }

test "a hidden record goes whole" {
  expect asked("**").without(hidden("author")).text() == "id,title"
  expect asked("**").without(hidden("title,author(*)")).text() == "id"
  expect hidden("author").text() == "-id,author(name,email,login)"
  expect hidden("*").text() == "**"
}

test "a key is hidden only if the text covers it" {
  expect asked("**").without(hidden("author.email")).text() == "id,title,author(name,login)"
  expect asked("author.name").without(hidden("author.login")).text() == "id,author(name,-login)"
  expect hidden("author.email").text() == "-id,author(email,-login)"
  expect hidden("author.email") == hidden("author.@contact")
}

test "a request overlaps hidden fields only if it wants one of them" {
  expect hidden("author.email").intersect(asked("title")).is_empty()
  expect hidden("author.email").intersect(asked("author(*)")).text() == "-id,author(email,-login)"
}

test "blank text hides nothing" { expect hidden(each("", " \n")).text() == "-*" }

test "fields to hide are refused as exclusions are, at positions in their own text" {
  expect refusal(() => hidden(each("author(-name)", "author.@anon")))
    == "column 8: an exclusion can't be inside another"
  expect refusal(() => hidden("-title")) == "column 1: an exclusion can't be inside another"
  expect refusal(() => hidden("title,nmae")) == "column 7: Post has no field 'nmae'"
}

test "an ordinary mask that's taken away still has its keys, and just its record's defaults" {
  expect asked("**").without(asked("author")).text() == "-id,title,author(email,-login)"
}
