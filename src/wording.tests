fn photo() -> Wording { Wording.of("photo") }

// The wording of a text in which each @ stands for the photo's name.
fn about_photo(text: Str) -> Wording {
  var pieces = List<Piece>()
  for index, part in text.split('@').list() {
    if index > 0 { pieces.push(:field(photo())) }
    pieces.push(:literal(part))
  }

  Wording.spliced(pieces)
}

test "a message mentions a name that stands by itself" {
  text = each("delete @", "delete '@'...", "@->x", "in old/@, now", "\x1b[32m@\x1b[0m", "@→x")
  expect about_photo(text).mentions(photo())
}

test "a longer name is another file" {
  expect not about_photo("delete @.xmp").mentions(photo())
  expect not about_photo("delete @").mentions(about_photo("@.xmp"))
  expect about_photo("delete @.xmp now").mentions(about_photo("sidecars/@.xmp"))
  expect not about_photo("delete @").mentions(photo().derived("parent"))
}

test "a literal file is mentioned by its last part" {
  expect Wording.literal("Would write undo.log.").mentions(Wording.literal("logs/undo.log"))
  expect Wording.literal("Would create sorted").mentions(Wording.literal("out/sorted/"))
  expect not Wording.literal("Would write redo.log").mentions(Wording.literal("undo.log"))
}

test "a file that has no name is never mentioned" {
  expect not about_photo("delete @").mentions(Wording.blank())
}

test "a prefix doesn't become part of the name after it" {
  prefix = Wording.literal("[dry run] ")
  expect Wording.spliced([:field(prefix), :field(photo())]).mentions(photo())
}

test "every name that a file may have needs a message" {
  var file = photo()
  file.include(about_photo("@.xmp"))
  expect not file.is_covered_by([about_photo("delete @")])
  expect file.is_covered_by([about_photo("delete @"), about_photo("delete @.xmp")])
}

test "a value with very many names is still mentioned by a message that shows it" {
  var file = photo()
  for step in 0..40 { file.include(file.derived("step {step}")) }
  expect file.names.size == 1
  expect file.is_covered_by([Wording.spliced([:literal("delete "), :field(file)])])
  expect not about_photo("delete @").mentions(file)
}

test "a message announces the action that it names" {
  expect Wording.literal("Would RENAME:").announces(:rename)
  expect Wording.literal("a -> b").announces(each(Action.rename, Action.duplicate))
  expect not Wording.literal("a -> b").announces(:delete)
  expect not Wording.literal("copy a -> b").announces(:rename)
  expect not Wording.literal("remove a").announces(:rename)
  expect not Wording.literal(each("Skipping rename", "Can't rename")).announces(:rename)
}
