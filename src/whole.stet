// Works out which of a script's values have a whole record in them, and where.
//
// sharing.stet follows objects, and takes a field for its record. This follows contents: a copy of
// a record counts, and so does a line that has been parsed, but a field doesn't.

import ./effects { Effects, Script }
import ./fillers { Filling }
import ./library
import ./python
import ./sharing { Holder }
import ./streams
import ./survey { Survey }
import ./tree { Id, Tree }

// One step into a collection or an object. Its key is "" if it could be any.
pub data Level { is_value: Bool, key: Text = "" }

pub const item = Level { is_value: false }
const value = Level { is_value: true }

// The way from a value to a record in it. A record's own is empty.
pub type Way = List<Level>

// A loop such as `x = (x, r)` has ever longer ways, which say nothing new.
const longest_way = 4

// These functions and methods give all of a record in another form.
const conversions = "str repr dumps loads strip lstrip rstrip lower upper replace encode decode split join copy items values _asdict _replace"

fn record() -> List<Way> { [Way()] }
pub fn itself(ways: [Way]) -> List<Way> { ways.filter(way => way.is_empty()) }

fn inside(level: Level, ways: [Way]) -> List<Way> {
  ways.map(way => [level] + way.first_items(longest_way - 1))
}

// Returns what's in a collection's members, or in a dict's values.
pub fn parts(ways: [Way], key: Str = "") -> List<Way> {
  ways
    .filter(
      way => way.first() is some(level) and (key == "" or level.key == "" or level.key == key)
    )
    .map(way => copy way[1..])
}

// Looping over a dict gives its keys.
fn items(ways: [Way], position: Str = "") -> List<Way> {
  parts(ways.filter(way => way.first()?.is_value == false), position)
}

fn key_of(tree: Tree, key: Id) -> Text {
  if tree.kind(key) is :string | :constant { tree.name(key) } else { "" }
}

pub type Records {
  script: read Script,
  survey: read Survey,
  loading: Effects,
  found: Map<Holder, Set<Way>> = Map(),
  has_grown: Bool = true,
}

pub fn Records.of(script: Script, survey: Survey) -> Records {
  var records = Records {
    script,
    survey,
    loading: script.effects(survey.load.regions(survey.block)),
  }

  while replace(edit records.has_grown, false) {
    records.add(list_holder(survey.lists.load), records.loaded())
    for id in 0..script.tree.nodes.size { records.visit(id) }
    for filter in survey.lists.filters {
      records.add(list_holder(filter.filling), records.filled(filter.filling).0)
    }
  }

  records
}

fn Records.add(edit self, holder: Holder, ways: [Way]) {
  for way in ways {
    if @found.get_or_insert(holder, Set()).add(way) { @has_grown = true }
  }
}

fn Records.visit(edit self, id: Id) {
  tree = @script.tree
  match tree.kind(id) {
    :assign | :named_value | :with_item => for target in tree.children_as(id, :target) {
      @assign(target, @ways_of(id, :value))
    }
    :for_loop | :clause => @assign(tree.part(id, :target), items(@ways_of(id, :iterable)))
    :lambda => @add(:returned_by(id), @ways_of(id, :body))
    :return_statement => @add(:returned_by(tree.function_around(id)), @returned(id))
    :yield_value => {
      given = @ways_of(id, :value)
      yielded = if tree.is_yield_from(id) { given } else { inside(item, given) }
      @add(:returned_by(tree.function_around(id)), yielded)
    }
    :call => @visit_call(id)
    else => {}
  }
}

// A function that splits a line up and returns its fields together has parsed it.
fn Records.returned(self, returning: Id) -> List<Way> {
  tree = @script.tree
  given = tree.child(returning, :value) else return []
  is_parsed = (tree.kind(given) == :tuple or has_fields(tree, given))
    and tree.all(tree.region(tree.function_around(returning)), :call).any(
      call => tree.called_word(call) is "split" | "loads" and not itself(@ways(call)).is_empty()
    )
  if is_parsed { record() } else { @ways(given) }
}

fn has_fields(tree: Tree, id: Id) -> Bool {
  tree.kind(id) == :dict or (tree.kind(id) == :call and library.called(tree, id) == :record_class)
}

fn Records.assign(edit self, target: Id, ways: [Way]) {
  tree = @script.tree
  match tree.kind(target) {
    :tuple | :list => for position, part in tree.children(target) {
      @assign(part, items(ways, "{position}"))
    }
    :store_part | :subscript | :attribute => @assign(
      tree.part(target, :value),
      inside(Level { is_value: true, key: part_key(tree, target) }, ways),
    )
    :load => @add(sharing.holder_of(tree, target), ways)
    :store | :parameter => for holder in [
      Holder.loop_item(target),
      :variable(tree.variable(target)),
    ] {
      @add(holder, ways)
    }
    else => {}
  }
}

// Returns the b of `a.b`, or of `a["b"]`.
fn part_key(tree: Tree, id: Id) -> Text {
  if tree.child(id, :key) is some(key) { key_of(tree, key) } else { tree.name(id) }
}

fn Records.visit_call(edit self, call: Id) {
  tree = @script.tree
  arguments = tree.children_as(call, :argument)
  for function in functions_called(tree, call) {
    skipped = if tree.kind(tree.parent(function)) == :class { 1 } else { 0 }
    for position, parameter in tree.children(function).filter(id => tree.kind(id) == :parameter) {
      given: Id = tree.keyword(call, tree.name(parameter))
        else arguments.get(position - skipped)
        else continue
      @assign(parameter, @ways(given))
    }
  }

  for callback in library.callbacks(tree, call) {
    :own(function) = library.callee(tree, callback) else continue
    for parameter in tree.children_as(function, :argument) {
      @assign(parameter, items(@ways_of(call, :argument)))
    }
  }
}

// Returns the script's function that a call runs, or its methods that have the right name.
pub fn functions_called(tree: Tree, call: Id) -> List<Id> {
  if library.called(tree, call) is :own(function) { return [function] }
  if tree.receiver(call) is none { [] } else { tree.methods_named(tree.called_word(call)) }
}

fn Records.held_by(self, holder: Holder) -> List<Way> { (@found.get(holder) else return []).keys() }

pub fn Records.ways_of(self, id: Id, role: python.Role) -> List<Way> {
  @script.tree.children_as(id, role).flat_map(child => @ways(child))
}

pub fn Records.ways_of_keywords(self, call: Id) -> List<Way> {
  @script.tree.children_as(call, :other).flat_map(keyword => @ways_of(keyword, :value))
}

// Returns where an expression's value may have whole records.
pub fn Records.ways(self, id: Id) -> List<Way> {
  tree = @script.tree

  // The dicts and the like that a filter makes are its list's records.
  if has_fields(tree, id)
      and @survey.lists.filters.any(
        filter => @survey.block.steps[filter.filling.step].effects.covers(id)
      ) {
    return record()
  }

  match tree.kind(id) {
    :load => @ways_of_name(id)
    :subscript if streams.slice_bounds(tree, id) is some((from, to)) => {
      is_most = not from.starts_with("-") and (to.is_empty() or to.starts_with("-"))
      @ways(tree.part(id, :value)).filter(way => is_most or not way.is_empty())
    }
    :subscript | :attribute => parts(@ways(tree.part(id, :value)), part_key(tree, id))
    :logic | :named_value | :starred | :format_string | :format_field => @ways_of(id, :value)
    :choice => @ways_of(id, :body) + @ways_of(id, :orelse)
    :operation => {
      // Records may be numbers, whose sum isn't one.
      is_joining = tree.name(id) == "BitOr"
        or tree.children(id).any(part => tree.kind(part) is :list | :tuple | :string)
      @ways_of(id, :value).filter(way => is_joining or not way.is_empty())
    }
    :tuple | :list | :set | :dict => @ways_of_display(id)
    _ if tree.is_comprehension(id) => inside(
      if tree.kind(id) == :dict_comprehension { value } else { item },
      @ways_of(id, :value),
    ) + itself(@ways_of(tree.all_clauses(id)[0], :iterable))
    :call => @ways_of_call(id)
    else => []
  }
}

fn Records.ways_of_name(self, name: Id) -> List<Way> {
  tree = @script.tree
  Survey { lists, block, .. } = @survey
  step = block.step_at(name) else -1
  if step <= lists.load.step or not lists.variables().has(tree.variable(name)) {
    return @held_by(sharing.holder_of(tree, name))
  }

  filling = lists.chain(tree, block, name).last()?.filling else lists.load
  @held_by(list_holder(filling))
}

// A variable may hold one filter's list and then another's, so each has a holder of its own.
fn list_holder(filling: Filling) -> Holder { :returned_by(filling.binding) }

// The load's items are the records, however they're made, unless each is plainly one field.
fn Records.loaded(self) -> List<Way> {
  tree = @script.tree
  (ways, made) = @filled(@survey.lists.load)
  is_one_field = not made.is_empty()
    and made.all(
      id => is_field(tree, id) and not @script.objects.may_be_collection(sharing.shares(tree, id))
    )
  if is_one_field { [] } else { ways + inside(item, record()) }
}

// Returns what's in a load's or a filter's list, and any expressions that make its items.
fn Records.filled(self, filling: Filling) -> (List<Way>, List<Id>) {
  tree = @script.tree
  statement = @survey.block.steps[filling.step].statement
  if tree.child(statement, :value) is some(list) {
    is_written_out = tree.kind(list) == :list_comprehension
    return (@ways(list), if is_written_out { tree.children_as(list, :value) } else { [] })
  }

  appended = tree.variables[filling.list].reads
    .filter(name => tree.contains(statement, name))
    .flat_map(name => tree.children_as(tree.parent(tree.parent(name)), :argument))
  (inside(item, appended.flat_map(id => @ways(id))), appended)
}

// Recognizes the likes of `float(r["temp"])`.
fn is_field(tree: Tree, id: Id) -> Bool {
  if tree.kind(id) != :call {
    return tree.kind(id) == :subscript and part_key(tree, id) != ""
  }

  match library.called(tree, id) {
    :method(:computes, receiver) => is_field(tree, receiver)
    :function(:computes) => tree.child(id, :argument) is some(given) and is_field(tree, given)
    else => false
  }
}

fn Records.ways_of_display(self, id: Id) -> List<Way> {
  tree = @script.tree
  var ways = List<Way>(), key = ""
  for position, part in tree.children(id) {
    if tree.role(part) == :key {
      key = key_of(tree, part)
    } else if tree.role(part) == :iterable or tree.kind(part) == :starred {
      ways.append(@ways(part))
    } else {
      if tree.kind(id) == :tuple { key = "{position}" }
      ways.append(inside(Level { is_value: tree.kind(id) == :dict, key }, @ways(part)))
    }
  }

  ways
}

fn Records.ways_of_call(self, call: Id) -> List<Way> {
  tree = @script.tree
  name = tree.called_word(call)
  given = @ways_of(call, :argument)
  named = @ways_of_keywords(call)
  receiver = if tree.receiver(call) is some(owner) { @ways(owner) } else { [] }
  if conversions.words().has(name) and not itself(given + receiver).is_empty() { return record() }
  if library.is_opening(tree, call) and @loading.covers(call) { return inside(item, record()) }
  match library.called(tree, call) {
    :own(function) => @held_by(:returned_by(function))
    :method(:picks | :stores | :rearranges, _) => parts(receiver) + given
    :method(:pairs, _) => inside(item, inside(Level { is_value: false, key: "1" }, parts(receiver)))
    :method(:copies, _) if name == "values" => inside(item, parts(receiver))
    :method(:copies | :reads, _) if name is not "keys" | "readline" => receiver + given
    :function(:picks) if tree.children_as(call, :argument) is [_] or name == "next" =>
      items(given) + named
    :function(:picks) => given
    :function(:copies) if name is "dict" | "OrderedDict" => given.filter(
      way => way.first()?.is_value != false
    ) + inside(value, items(items(given), "1") + named)
    :function(:copies | :streams | :parses) if name != "Counter" =>
      itself(given) + inside(item, items(given))
    :function(:zips) => itself(given) + @zipped(call)
    :function(:maps) => itself(given) + inside(item, @mapped(call, items(given)))
    :record_class => itself(given + named)
    // A library may return a copy of what it's given, which `hash` and the other builtins don't.
    :unknown if tree.called_name(call) == "" or tree.called_name(call).has('.') =>
      itself(given + named)
    else => []
  }
}

fn Records.zipped(self, call: Id) -> List<Way> {
  tree = @script.tree
  var ways = List<Way>()
  for position, argument in tree.children_as(call, :argument) {
    key = match tree.called_name(call) {
      "zip" => "{position}"
      "enumerate" => "1"
      else => ""
    }

    ways.append(inside(item, inside(Level { is_value: false, key }, items(@ways(argument)))))
  }

  ways
}

fn Records.mapped(self, call: Id, given: [Way]) -> List<Way> {
  tree = @script.tree
  callback = tree.child(call, :argument) else return []
  match library.callee(tree, callback) {
    :own(function) => @held_by(:returned_by(function))
    :function(:copies) | :record_class | :unknown => given
    else => if conversions.words().has(tree.name(callback)) { given } else { [] }
  }
}
