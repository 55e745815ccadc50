// Lists, tuples, sets and dicts.
part of walk

// What a `for` over the value may give. An item has the same name as the list that it's from.
fn Walker.items_of(self, source: Value) -> Value {
  var items = Value.impossible()
  for atom in source.atoms.value {
    match atom {
      :unset | :nothing | :bool(_) | :whole(_) => {}
      :text(_) | :ordinary | :command_line => items.include(source.with_atom(:ordinary))
      else => items.include(source.with_atom(:unknown))
    }
  }

  items
}
