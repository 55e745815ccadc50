import ./mentions { Files, Message }

// Whether the message shows at least one of the paths that the file may have.
fn Wording.mentions(self, file: Wording) -> Bool {
  not Message(self)
    .shown(Files([file.paths], PathSet.of(FilePath.of(:start)), :write, "open"))[0]
    .is_empty()
}

// Whether each path that the file may have is shown by one of the messages.
fn Wording.is_covered_by(self, messages: [Wording]) -> Bool {
  @paths.all.all(path => messages.any(message => message.mentions(Wording.path(path))))
}

fn photo() -> Wording { Wording.of("photo") }

// The wording of a text in which each @ stands for the photo's name.
fn about_photo(text: Str) -> Wording {
  var pieces = List<Piece>()
  for index, part in text.split('@').list() {
    if index > 0 { pieces.push(:field(photo())) }
    pieces.push(:literal(part))
  }

  Wording.spliced(pieces)
}

test "a message mentions a name that stands by itself" {
  text = each("delete @", "delete '@'...", "@->x", "\x1b[32m@\x1b[0m", "@→x")
  expect about_photo(text).mentions(photo())
  expect about_photo("in old/@, now").mentions(about_photo("old/@"))
  expect not about_photo("in old/@, now").mentions(photo())
}

test "a longer name is another file" {
  expect not about_photo("delete @.xmp").mentions(photo())
  expect not about_photo("delete @").mentions(about_photo("@.xmp"))
  expect about_photo("delete @.xmp now").mentions(about_photo("sidecars/@.xmp"))
  expect not about_photo("delete @").mentions(photo().derived("parent"))
}

test "a literal file is mentioned by its last part" {
  expect Wording.literal("Would write undo.log.").mentions(Wording.literal("logs/undo.log"))
  expect Wording.literal("Would create sorted").mentions(Wording.literal("out/sorted/"))
  expect not Wording.literal("Would write redo.log").mentions(Wording.literal("undo.log"))
}

test "a file that has no name is never mentioned" {
  expect not about_photo("delete @").mentions(Wording.blank())
}

test "a prefix doesn't become part of the name after it" {
  prefix = Wording.literal("[dry run] ")
  expect Wording.spliced([:field(prefix), :field(photo())]).mentions(photo())
}

test "every name that a file may have needs a message" {
  var file = photo()
  file.include(about_photo("@.xmp"))
  expect not file.is_covered_by([about_photo("delete @")])
  expect file.is_covered_by([about_photo("delete @"), about_photo("delete @.xmp")])
}

test "a value with very many names is still mentioned by a message that shows it" {
  var file = photo()
  for step in 0..40 { file.include(file.derived("step {step}")) }
  expect file.paths.all.size == 1
  expect file.is_covered_by([Wording.spliced([:literal("delete "), :field(file)])])
  expect not about_photo("delete @").mentions(file)
}

test "a message announces the action that it names" {
  expect Wording.literal("Would RENAME:").announces(:rename)
  expect Wording.literal("a -> b").announces(each(Action.rename, Action.duplicate))
  expect not Wording.literal("a -> b").announces(:delete)
  expect not Wording.literal("copy a -> b").announces(:rename)
  expect not Wording.literal("remove a").announces(:rename)
  expect not Wording.literal(each("Skipping rename", "Can't rename")).announces(:rename)
}

test "a folder that's written into a message may have spaces" {
  message = about_photo("Would delete old/My Photos (2020)/@ now")
  expect message.mentions(about_photo(each("old/My Photos (2020)/@", "x/old/My Photos (2020)/@")))
  expect not message.mentions(
    about_photo(each("new/My Photos (2020)/@", "old/Your Photos (2020)/@"))
  )
}

test "a piece of a longer path isn't shown by itself" {
  name = about_photo(each("@.xmp", "copy of @"))
  message = Wording.spliced([:field(Wording.literal("Would delete card/")), :field(name)])
  expect message.mentions(Wording.spliced([:literal("card/"), :field(name)]))
  expect not message.mentions(Wording.spliced([:literal("backup/"), :field(name)]))
  expect not message.mentions(Wording.literal("card"))
}
