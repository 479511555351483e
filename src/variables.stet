// Works out which variable each name means, by Python's rules of scope, and where its value comes
// from.
part of tree

// A position in Tree.variables.
pub type Var = Size

pub data Variable {
  name: Text,
  scope: Id,
  bindings: List<Id> = [],  // A builtin has none.
  reads: List<Id> = [],
}

pub fn Tree.variable(self, id: Id) -> Var { @variable_at.get(id) else panic("the node is a name") }

fn Tree.is_binding(self, id: Id) -> Bool {
  @kind(id) is :store | :parameter | :function | :class | :import_name
}

// `x += 1` and `del x` need the old x too.
fn Tree.is_read(self, id: Id) -> Bool {
  @kind(id) == :load or (@kind(id) == :store and @kind(@parent(id)) is :update | :delete)
}

// Returns the function, class or comprehension in which each node runs.
fn Tree.scopes(self) -> List<Id> {
  var scopes: List<Id> = [0]
  for id in 1..@nodes.size {
    parent = @parent(id)
    is_inside = @kind(parent) is :function | :lambda | :class
      and (@role(id) == :body or @kind(id) == :parameter)
    var scope = if is_inside or @is_comprehension(parent) { parent } else { scopes[parent] }
    if @kind(parent) == :parameter or @is_first_iterable(id) { scope = scopes[scope] }
    if @kind(parent) == :named_value and @role(id) == :target {
      while @is_comprehension(scope) { scope = scopes[scope] }
    }

    scopes.push(scope)
  }

  scopes
}

fn Tree.resolve_names(edit self) {
  scopes = @scopes()
  var declared = Map<(Id, Text), Text>()  // Each is "local", "global" or "nonlocal".
  for id, node in @nodes {
    if node.kind == :shared_name { declared[(scopes[id], node.name)] = node.detail }
    if @is_binding(id) { _ = declared.get_or_insert((scopes[id], node.name), "local") }
  }

  var known = Map<(Id, Text), Var>()
  for id in 0..@nodes.size {
    if not @is_binding(id) and not @is_read(id) { continue }
    name = "{@name(id)}"
    var scope = scopes[id]
    while scope != 0 {
      is_visible = @kind(scope) != :class or scope == scopes[id]
      match declared.get((scope, name)) {
        some("local") if is_visible => break
        some("global") if is_visible => scope = 0
        else => scope = scopes[scope]
      }
    }

    variable: Var = known.get_or_insert((scope, name), @variables.size)
    if variable == @variables.size { @variables.push(Variable { name, scope }) }
    @variable_at[id] = variable
    if @is_binding(id) { @variables[variable].bindings.push(id) }
    if @is_read(id) { @variables[variable].reads.push(id) }
  }
}

// Returns the full name of a builtin or of something imported, such as `len` or `math.sqrt`.
pub fn Tree.library_name(self, id: Id) -> Text? {
  if @kind(id) == :attribute { return "{try @library_name(@part(id, :value))}.{@name(id)}" }
  if @kind(id) != :load { return none }
  bindings = @variables[@variable(id)].bindings
  first = bindings.first() else return "{@name(id)}"
  origin = @nodes[first].detail
  if @kind(first) != :import_name or bindings.any(binding => @nodes[binding].detail != origin) {
    return none
  }

  origin
}

// Returns the library name of what a call calls, or "" for any other node.
pub fn Tree.called_name(self, id: Id) -> Text {
  if @kind(id) == :call { @library_name(@part(id, :callee)) else "" } else { "" }
}

// Returns the def, the class or the assigned value that a name always stands for.
pub fn Tree.definition(self, id: Id) -> Id? {
  if @kind(id) != :load { return none }
  [binding] = @variables[@variable(id)].bindings else return none
  if @kind(binding) is :function | :class { return binding }
  if @kind(@parent(binding)) == :assign { @part(@parent(binding), :value) } else { none }
}

// Returns the variable that a statement such as `x = 1` sets.
pub fn Tree.assigned(self, statement: Id) -> Var? {
  if @kind(statement) != :assign { return none }
  [target] = @children_as(statement, :target) else return none
  if @kind(target) == :store { @variable(target) } else { none }
}

pub fn Tree.is_local_to(self, variable: Var, region: Region) -> Bool {
  region.has(@variables[variable].scope)
}

// Returns the variables that a region sets and that outlive it.
pub fn Tree.bound_in(self, region: Region) -> List<Var> {
  var bound = List<Var>()
  for id in region.first..region.after {
    if @is_binding(id) and not @is_local_to(@variable(id), region) {
      bound.push_unique(@variable(id))
    }
  }

  bound
}

// Returns the names in a region whose values may come from before it.
pub fn Tree.inputs(self, region: Region) -> List<Id> {
  var inputs = List<Id>()
  for id in region.first..region.after {
    if @is_read(id)
        and not @is_local_to(@variable(id), region)
        and not @is_set_since(region.first, id) {
      inputs.push(id)
    }
  }

  inputs
}

// Returns a name that may read the value which a statement leaves in a variable.
pub fn Tree.later_read(self, variable: Var, statement: Id) -> Id? {
  for id in @variables[variable].reads {
    if @may_read_from(id, statement) { return id }
  }

  none
}

pub fn Tree.may_read_from(self, name: Id, statement: Id) -> Bool {
  if name >= @after(statement) { return not @is_set_since(@after(statement), name) }

  // An earlier line can run afterwards if it's in a function. So can any line of a loop or a
  // function around the statement, even one of the statement's own.
  @path_up(name).any(outer => {
    if @contains(statement, outer) { return false }
    if not @contains(outer, statement) { return @kind(outer) is :function | :lambda | :generator }
    @kind(outer) is :for_loop | :while_loop | :function
      and not @is_local_to(@variable(name), @region(outer))
      and not @is_set_since(outer, name)
  })
}

// Says whether every way to a name sets its variable somewhere from the node `first` on.
pub fn Tree.is_set_since(self, first: Id, name: Id) -> Bool {
  @is_set_between(@variable(name), first, name)
}

pub fn Tree.is_set_between(self, variable: Var, first: Id, id: Id) -> Bool {
  bindings = @variables[variable].bindings

  // A handler deletes its variable when it ends.
  deleted: Id = bindings.last_where(
    each => each < id and match @kind(@parent(each)) {
      :delete => true
      :handler => not @contains(@parent(each), id)
      else => false
    }
  ) else 0
  bindings.any(binding => max(first, deleted) <= binding < id and @reaches(binding, id, first))
}

fn Tree.reaches(self, binding: Id, id: Id, first: Id) -> Bool {
  var inner = binding
  while not @contains(@parent(inner), id) { inner = @parent(inner) }
  outer = @parent(inner)
  var branch = id
  while branch != outer and @parent(branch) != outer { branch = @parent(branch) }

  if branch == inner or @kind(inner) == :handler { return false }  // Only one handler runs.
  if @role(inner) == :target or @kind(inner) is :with_item | :parameter {
    return @role(branch) == :body and @sets(inner, @variable(binding))
  }

  @role(inner) == @role(branch) and @always_sets(inner, @variable(binding), first)
}

// Says whether a target, such as `(a, b)`, includes a variable.
fn Tree.sets(self, target: Id, variable: Var) -> Bool {
  @variables[variable].bindings.any(binding => @contains(target, binding))
}

// Says whether a variable has been set whenever the line after a statement is reached. Only the
// lines from the node `first` on count.
pub fn Tree.always_sets(self, statement: Id, variable: Var, first: Id = 0) -> Bool {
  if @after(statement) <= first { return false }
  match @kind(statement) {
    :assign if @leaves_scope_of(statement, variable) => true
    :assign | :update => @children_as(statement, :target).any(target => @sets(target, variable))
    :import_statement => @sets(statement, variable)
    :function | :class => @variable(statement) == variable
    :jump | :return_statement => true
    :raise => not @is_assert(statement)
    :handler => @block_sets(statement, :body, variable, first)
    :with_statement =>
      not block.may_catch(self, statement) and @block_sets(statement, :body, variable, first)
    :if_statement => (@block_sets(statement, :body, variable, first)
        or first > (@child(statement, :orelse) else first))
      and @block_sets(statement, :orelse, variable, first)
    :try_statement => (@block_sets(statement, :body, variable, first)
        or @block_sets(statement, :orelse, variable, first))
      and @children_as(statement, :other).all(handler => @always_sets(handler, variable, first))
    else => false
  }
}

fn Tree.block_sets(self, statement: Id, role: Role, variable: Var, first: Id) -> Bool {
  @children_as(statement, role).any(inner => @always_sets(inner, variable, first))
}

// Returns a variable that a statement reads, that may have no value before it, and that's set
// between its start and the node `end`.
pub fn Tree.unset_input(self, statement: Id, end: Id) -> Var? {
  for id in @inputs(@region(statement)) {
    variable = @variable(id)
    is_bound = @variables[variable].bindings.any(binding => statement <= binding < end)
    if is_bound and not @is_set_between(variable, 0, statement) { return variable }
  }

  none
}
