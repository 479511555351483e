// Reads a script with Python's own ast module. python.py answers the port, and never runs the
// script.

// The kinds of syntax that the analysis tells apart. python.py says which ast classes each stands
// for.
pub type Kind =
  | script
  | function
  | class
  | parameter
  | assign
  | update
  | expression_statement
  | return_statement
  | delete
  | raise
  | jump
  | pass
  | for_loop
  | while_loop
  | if_statement
  | with_statement
  | with_item
  | try_statement
  | handler
  | match_statement
  | case
  | import_statement
  | import_name
  | shared_name
  | load
  | store
  | store_part
  | constant
  | string
  | format_string
  | format_field
  | attribute
  | subscript
  | slice
  | starred
  | call
  | keyword
  | lambda
  | operation
  | logic
  | compare
  | choice
  | named_value
  | yield_value
  | list
  | tuple
  | set
  | dict
  | list_comprehension
  | set_comprehension
  | dict_comprehension
  | generator
  | clause
  | hint
  | other

// What a node is to its parent.
pub type Role =
  | body
  | orelse
  | finally
  | target
  | value
  | condition
  | iterable
  | callee
  | argument
  | key
  | decorator
  | pattern
  | other

// Nodes are listed with each before its children, so a node's descendants are those up to `after`.
pub data Node {
  kind: Kind,
  role: Role,
  name: Text,  // An identifier, an operator or a literal's value, if it has one.
  // What else tells it from others of its kind: the dotted name that's imported, or the keyword
  // "global", "nonlocal", "async", "assert" or "await". A parameter has "*" if it takes the other
  // arguments, and "/" if it can't be passed by name.
  detail: Text,
  parent: Size,
  after: Size,
  line: Size,
  start: Size,  // Where its text starts and ends, in bytes.
  end: Size,
}

pub data Parsed { source: Text, nodes: List<Node> }
pub data InvalidScript { message: Text }

pub port Python {
  // The source comes back with plain line ends and no byte-order mark.
  parse(script: [u8]) readonly -> Parsed fails InvalidScript

  // This is quicker, where the nodes aren't needed.
  check(script: [u8]) readonly fails InvalidScript
}
