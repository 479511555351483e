// A script that used one of the others would replace that helper without being refused.
test "every name that the helpers define is reserved" {
  tree = Tree.parse(helpers)
  for variable in tree.variables {
    if variable.scope == 0 and not variable.bindings.is_empty() {
      expect reserved.words().has(variable.name)
    }
  }
}
