// Lets the tree of a script whose calls have been written out speak of the script as its owner
// wrote it: with the lines, the code and the names that are in the functions.
part of tree

// A run of the new text, from `at` to the next piece. It's a copy of the original from `start` on,
// unless it has a line: then it stands for all of `start..end`.
pub data Piece { at: Size, start: Size, end: Size, call: Size, line: Size? = none }

// A variable that was given a new name, how to quote it, and the call if it's the function's own.
pub data Local { quote: Text, call: Size? = none, may_be_unset: Bool = false }

pub data Site { quote: Text = "", line: Size = 0, caller: Size = 0 }

// What a statement is there for, where the plan needs to know.
pub type Duty =
  | passes    // Gives an argument to its parameter.
  | returns   // Gives a call its value.
  | receives  // Gives that value a name of the caller's.
  | encloses  // Has a call's lines in one of its blocks.
  // An early `return` sets its call's flag, and the lines that it skips are under a gate, which is
  // an `if` on that flag. There's no other gate to skip after the last.
  | leaves(call: Size)
  | leaves_loop
  | gate(is_last: Bool)
  | ends(List<Text>)  // A `pass` that comes after the last use of these variables.

pub data Origins {
  original: Text = "",
  pieces: List<Piece> = [],
  sites: List<Site> = [Site {}],    // One for each call, after one for the script itself.
  duties: Map<Size, Duty> = Map(),  // By where each statement starts in the new text.
  locals: Map<Text, Local> = Map(),
}

pub fn Tree.parse_inlined(text: Str, take origins: Origins) -> Tree {
  var tree = Tree.parse(text)
  tree.origins = origins
  (old_ends, new_ends) = (line_ends(tree.origins.original), line_ends(text))
  for id in 1..tree.nodes.size {
    start = tree.nodes[id].start
    piece = tree.origins.piece_at(start)

    // A decorated function starts above its own line.
    below = tree.line(id) - line_at(new_ends, start)
    line = piece.line else line_at(old_ends, piece.start + start - piece.at)
    tree.nodes[id].line = line + below
  }

  tree.ignore_unused_functions()
  tree
}

fn line_ends(text: Str) -> List<Int> {
  var ends = List<Int>()
  for at, byte in text.bytes {
    if byte == '\n' { ends.push(at) }
  }

  ends
}

fn line_at(ends: [Int], at: Int) -> Int { ends.partition_point(end => end < at) + 1 }

fn Origins.piece_at(self, at: Int) -> Piece {
  @pieces[@pieces.partition_point(piece => piece.at <= at) - 1]
}

// Returns a node's text as it was in the original.
fn Tree.original_text(self, id: Id) -> Str {
  if @origins.pieces.is_empty() { return @text(id) }
  node = @nodes[id]
  (first, last) = (@origins.piece_at(node.start), @origins.piece_at(node.end - 1))
  start = if first.line is none { first.start + node.start - first.at } else { first.start }
  end = if last.line is none { last.start + node.end - last.at } else { last.end }
  @origins.original[start..if first.call == last.call and start < end { end } else { first.end }]
}

pub fn Tree.duty(self, statement: Id) -> Duty? { try @origins.duties.get(@nodes[statement].start) }

pub fn Tree.local(self, variable: Var) -> Local? {
  try @origins.locals.get(@variables[variable].name)
}

pub fn Tree.is_gate(self, id: Id) -> Bool {
  @kind(id) == :if_statement and @duty(id) is some(:gate(_))
}

// Says whether a statement stands for a `return` from the function that has a variable.
fn Tree.leaves_scope_of(self, statement: Id, variable: Var) -> Bool {
  @duty(statement) is some(:leaves(call)) and @local(variable)?.call == call
}

// Returns the calls that lead to a node, innermost first.
pub fn Tree.sites(self, id: Id) -> List<Site> {
  var sites = List<Site>()
  var call = if @origins.pieces.is_empty() { 0 } else { @origins.piece_at(@nodes[id].start).call }
  while call != 0 {
    sites.push(@origins.sites[call])
    call = @origins.sites[call].caller
  }

  sites
}

pub fn Tree.quote_variable(self, variable: Var) -> Text {
  @local(variable)?.quote else "`{@variables[variable].name}`"
}

// A parameter may have been replaced by its argument, so each reading has a name of its own.
pub fn Tree.quote_name(self, id: Id) -> Text {
  if @kind(id) == :load and @original_text(id) != @text(id) {
    @quote(id)
  } else {
    @quote_variable(@variable(id))
  }
}

// A function whose calls have all been written out is only kept for the reader. Its code becomes
// `pass`, apart from its strings, whose lines mustn't be indented.
fn Tree.ignore_unused_functions(edit self) {
  var unused = List<(Var, Id)>()
  for variable, known in @variables {
    [binding] = known.bindings else continue
    statement = @parent(binding)
    function = if @assigned(statement) is none { binding } else { @part(statement, :value) }
    is_plain = @kind(function) is :function | :lambda and @child(function, :decorator) is none
    if is_plain and @kind(known.scope) != :class and @duty(function) != :encloses {
      unused.push((variable, function))
    }
  }

  loop {
    still = unused.filter(
      ((variable, _)) => @variables[variable].reads.all(
        name => unused.any(((_, function)) => @contains(function, name))
      )
    )
    if still.size == unused.size { break }
    unused = still
  }

  for (_, function) in unused {
    for id in @inside(function).first..@after(function) {
      is_running = @path_up(id).any(outer => @parent(outer) == function and @has_effect(outer))
      if is_running { continue }
      edit node = @nodes[id]
      node.kind = if node.kind is :string | :format_string { :string } else { :pass }
      node.name = ""
    }
  }

  @variables.clear()
  @variable_at.clear()
  @resolve_names()
}

// Says whether a part of a function is a parameter whose default calls something or sets a name.
fn Tree.has_effect(self, id: Id) -> Bool {
  @kind(id) == :parameter and @nodes[id..@after(id)].any(node => node.kind is :call | :named_value)
}
