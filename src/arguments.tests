fn text(word: Str) -> Value { Value.of(:text(word)) }

test "a parameter gets the argument at its position or with its name, or else its default" {
  var arguments = Arguments.of([text("first")])
  arguments.keywords["mode"] = text("w")
  expect arguments.find(0, "file", text("default")) == text("first")
  expect arguments.find(1, "mode", text("default")) == text("w")
  expect arguments.find(2, "buffering", text("default")) == text("default")
}

test "after a spread of unknown length, a parameter may get any later argument" {
  var arguments = Arguments {}
  arguments.push_many(text("spread"))
  arguments.push(text("last"))
  expect arguments.find(0, "file", text("default")).atoms.value
    == [:text("default"), :text("spread"), :text("last")]
  expect arguments.find(none, "file", text("default")) == text("default")
}
