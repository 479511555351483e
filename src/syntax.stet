// Tells apart the forms of Python's syntax that share a kind, and finds their parts. With these and
// the roles, no other code has to know the order of a node's children, or how its text is spelled.
part of tree

pub fn Tree.is_async(self, function: Id) -> Bool { @is_marked(function, :function, "async") }
pub fn Tree.is_assert(self, id: Id) -> Bool { @is_marked(id, :raise, "assert") }
pub fn Tree.is_await(self, id: Id) -> Bool { @is_marked(id, :other, "await") }

fn Tree.is_marked(self, id: Id, kind: Kind, keyword: Str) -> Bool {
  @kind(id) == kind and @nodes[id].detail == keyword
}

// To ast, an `elif` is the same as an `if` inside an `else`.
pub fn Tree.is_elif(self, id: Id) -> Bool {
  @kind(id) == :if_statement and @text(id).starts_with("elif")
}

pub fn Tree.is_yield_from(self, id: Id) -> Bool {
  @kind(id) == :yield_value and @text(id).starts_with("yield from")
}

// Recognizes a statement that's just a string, as a docstring is.
pub fn Tree.is_lone_string(self, statement: Id) -> Bool {
  @kind(statement) == :expression_statement and @kind(@part(statement, :value)) == :string
}

// Returns the last word of what a call calls, such as the `append` of `xs.append(x)` or the `len`
// of `len(xs)`, whoever defined it. For any other node, this is "".
pub fn Tree.called_word(self, id: Id) -> Str {
  if @kind(id) == :call { @name(@part(id, :callee)) } else { "" }
}

// Returns the x of `x.method(…)`.
pub fn Tree.receiver(self, id: Id) -> Id? {
  callee = try @child(id, :callee)
  if @kind(callee) == :attribute { @part(callee, :value) } else { none }
}

// Returns the part that's worked out before any other: the condition of an `if`, the subject of a
// `match`, the first item of a `with` or the first operand of an `and`. A `try` has none.
pub fn Tree.head(self, id: Id) -> Id? {
  first: Id = try @children(id).first()
  if @role(first) == :body { none } else { first }
}

// Returns the value that goes with a key in `{key: value}`.
pub fn Tree.value_for(self, key: Id) -> Id {
  @next_sibling(key) else panic("each key of a dict is followed by its value")
}

// Returns the def or lambda that a node is in, or 0.
pub fn Tree.function_around(self, id: Id) -> Id {
  @path_up(@parent(id)).first_where(outer => @kind(outer) is :function | :lambda) else 0
}

// Returns the handlers of a `try`, or the cases of a `match`.
pub fn Tree.cases(self, statement: Id) -> List<Id> {
  @children(statement).filter(id => @kind(id) is :handler | :case)
}

pub fn Tree.is_comprehension(self, id: Id) -> Bool {
  @kind(id) is :list_comprehension | :set_comprehension | :dict_comprehension | :generator
}

pub fn Tree.all_clauses(self, comprehension: Id) -> List<Id> {
  @children(comprehension).filter(child => @kind(child) == :clause)
}

// The first thing that a comprehension loops over is worked out once, outside it.
pub fn Tree.first_iterable(self, comprehension: Id) -> Id {
  @part(@all_clauses(comprehension)[0], :iterable)
}

pub fn Tree.is_first_iterable(self, id: Id) -> Bool {
  clause = @parent(id)
  @role(id) == :iterable and @kind(clause) == :clause and @all_clauses(@parent(clause))[0] == clause
}
