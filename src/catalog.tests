test "a name is looked up whole" {
  expect library_behavior("os.rename") == :changes(:rename, "src dst")
  expect library_behavior(each("os.system", "os.path.os.rename", "rename", "builtins.eval")) is none
}

test "a list's remove isn't os.remove" {
  expect member_behavior("remove") is not some(:changes(_, _))
  expect member_behavior("unlink") is some(:changes(:delete, _))
}

test "only a known module has constants" {
  expect library_behavior("re.IGNORECASE") == :data
  expect library_behavior("helpers.WIPE") is none
}

test "a module that does something when it's imported isn't known" {
  expect is_known_module("os.path")
  expect not is_known_module(each("antigravity", "unittest.__main__", ".os", ""))
}

test "any mode that can write is a change" {
  expect is_read_only_mode(each("r", "rb", "rt"))
  expect not is_read_only_mode(each("w", "a", "x", "r+", "rb+"))
}
