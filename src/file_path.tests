// In these paths, $ is a text that the user typed.
fn path(text: Str) -> FilePath {
  var whole = FilePath.of(:empty)
  for index, word in text.split('/').list() {
    if index > 0 { whole = whole.followed_by(FilePath.slash()) }
    whole = whole.followed_by(match word {
      "" => FilePath.of(:empty)
      "." => FilePath.of(:here)
      ".." => FilePath.of(:up)
      "$" => FilePath.typed("option")
      else => FilePath.named(word)
    })
  }

  whole
}

fn is_shown(file: Str, shown: FilePath) -> Bool {
  shown.tidied().stands_for(path(file).absolute(), [FilePath.of(:start)])
}

test "a path may leave out leading folders, and nothing else" {
  file = "library/2020/a"
  expect is_shown(file, path(each("a", "2020/a", "library/2020/a", "./library//2020/./a")))
  expect not is_shown(file, path(each("library/a", "backup/2020/a", "old/library/2020/a", "2020")))
}

test "a path that starts from a known folder leaves out none" {
  expect not is_shown(
    "library/a",
    each(path("./a"), path("/a"), path("../a"), path("a").absolute()),
  )
  expect is_shown("a", each(path("./a"), path("x/../a"), path("a").absolute()))
  expect is_shown("~/a", FilePath.home().joined(path("a")))
}

test "joining is as in Python" {
  expect path(each("a", "a/")).joined(path(each("b", "./b"))) == path("a/b")
  expect path("a").joined(path("/b")) == path("/b")
  expect path("").joined(path("b")) == path("b")
  expect path("/").joined(path("b")) == path("/b")
}

test "a path is its parent and its name" {
  whole = path(each("a", "a/b", "/a", "$", "a/$", "../a"))
  expect whole.parent().joined(whole.name()) == whole
}

test "a typed path may have folders" {
  expect is_shown("$", path("$").name())
  expect not path("$").stands_for(path("backup").joined(path("$").name()).absolute(), [])
  expect is_shown("$", path("$").parent().name().joined(path("$").name()))
  expect path("old_").followed_by(path("$")).name() != path("$").name()
}

test "a relative path is the same file, even if its base isn't known" {
  expect path("a/b/c").relative_to(each(path("a"), path("./a/"))) == path("b/c")
  unsettled = path("a/b/c").relative_to(FilePath.home())
  expect is_shown("a/b/c", unsettled) and not is_shown(each("x/b/c", "x/a/b/c"), unsettled)
}
