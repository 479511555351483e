// What Python's own functions and methods do. A call that isn't listed here may do anything.
import ./tree { Id, Tree }

pub type Behavior =
  | computes  // Makes a new value from its arguments.
  | splits    // Makes a new list or dict of text or numbers.
  | reduces   // Loops over its argument, and makes a new value.
  | picks     // Returns one of the items, or a default.
  | copies    // Puts the items in a new collection.
  | pairs     // Puts the items in a new collection of tuples.
  | streams   // Returns an iterator over the items.
  | zips      // Returns an iterator over tuples of the items.
  | maps      // Returns an iterator over a function's results.
  | parses    // Returns an iterator over new values.
  | fills     // Makes a defaultdict.
  | opens
  | reads   // Reads from a file.
  | stores  // Adds its arguments to the receiver.
  | stores_items
  | rearranges  // Changes the receiver, and may return one of its items.
  | acts        // Prints, or has some other effect that leaves the script's values alone.

fn index(groups: [(Behavior, Str, Str)]) -> Map<Text, Behavior> {
  var behaviors = Map<Text, Behavior>()
  for (behavior, prefix, names) in groups {
    for name in names.words() { behaviors["{prefix}{name}"] = behavior }
  }

  behaviors
}

const functions = index([
  (
    :computes,
    "",
    "abs bool chr divmod float format hex int isinstance len ord pow range repr round str",
  ),
  (:computes, "", "Exception KeyError RuntimeError SystemExit TypeError ValueError"),
  (
    :computes,
    "math.",
    "ceil copysign cos degrees exp fabs floor hypot isclose isfinite isinf isnan",
  ),
  (:computes, "math.", "atan2 log log10 log2 pow radians sin sqrt tan trunc"),
  (:computes, "datetime.", "date datetime time timedelta timezone date.fromisoformat"),
  (
    :computes,
    "datetime.datetime.",
    "combine fromisoformat fromtimestamp strptime utcfromtimestamp",
  ),
  (:computes, "re.", "compile fullmatch match search sub"),
  (:computes, "os.path.", "basename dirname join splitext"),
  (:computes, "", "decimal.Decimal fractions.Fraction json.dumps json.loads pathlib.Path"),
  (:computes, "", "operator.attrgetter operator.itemgetter collections.namedtuple"),
  (:computes, "str.", "lower rstrip strip upper"),
  (:splits, "", "re.findall re.split str.split"),
  (:reduces, "", "all any sum math.fsum math.prod"),
  (:reduces, "statistics.", "fmean mean median median_high median_low mode pstdev pvariance"),
  (:reduces, "statistics.", "quantiles stdev variance"),
  (:picks, "", "max min next"),
  (:copies, "", "dict frozenset list set sorted tuple heapq.nlargest heapq.nsmallest"),
  (:copies, "collections.", "Counter OrderedDict deque"),
  (:streams, "", "filter iter reversed"),
  (:streams, "itertools.", "chain islice"),
  (:zips, "", "enumerate zip itertools.pairwise"),
  (:maps, "", "map"),
  (:parses, "csv.", "DictReader reader"),
  (:fills, "", "collections.defaultdict"),
  (:opens, "", "open bz2.open codecs.open gzip.open io.open lzma.open"),
  (
    :acts,
    "",
    "exit input print quit sys.exit pprint.pprint json.dump json.load csv.DictWriter csv.writer",
  ),
  (:acts, "", "argparse.ArgumentParser os.path.exists time.perf_counter time.sleep time.time"),
  (:acts, "", "datetime.date.today datetime.datetime.now sys.stderr.write sys.stdout.write"),
  (:acts, "logging.", "basicConfig critical debug error getLogger info warning"),
])

const methods = index([
  (
    :computes,
    "",
    "capitalize casefold center count decode encode endswith find format index isalpha",
  ),
  (:computes, "", "isdigit ljust lower lstrip partition removeprefix removesuffix replace rjust"),
  (:computes, "", "rpartition rstrip startswith strip title upper zfill"),
  (
    :computes,
    "",
    "astimezone date isocalendar isoformat strftime time timestamp total_seconds weekday",
  ),
  (:computes, "", "fullmatch group groups match search is_integer quantize total"),
  (:splits, "", "findall groupdict rsplit split splitlines"),
  (:reduces, "", "join issubset issuperset"),
  (:picks, "", "get"),
  (:copies, "", "copy difference intersection keys union values"),
  (:pairs, "", "items most_common"),
  (:opens, "", "open"),
  (:reads, "", "read read_text readline readlines"),
  (:stores, "", "add append appendleft insert setdefault"),
  (:stores_items, "", "extend update"),
  (:rearranges, "", "clear discard pop popitem popleft remove reverse sort subtract"),
  (:acts, "", "close flush write write_text writeheader writelines writerow writerows"),
  (:acts, "", "add_argument parse_args critical debug error info warning"),
])

const plain_values = [
  "sys.argv", "sys.maxsize", "sys.stderr", "sys.stdout", "math.e", "math.inf", "math.nan",
  "math.pi", "datetime.timezone.utc", "datetime.datetime.max", "datetime.datetime.min",
]

// Says whether a library's name is one that unrecognized code isn't expected to change.
pub fn is_known(name: Str) -> Bool {
  is_builtin_error = not name.has('.') and (name.ends_with("Error") or name == "StopIteration")
  functions.has(name) or plain_values.has(name) or is_builtin_error
}

pub fn is_known_module(name: Str) -> Bool {
  module = name.cut('.').0
  functions.any((function, _) => function.starts_with("{module}."))
}

pub type Callee =
  | function(Behavior)
  | method(Behavior, Id)  // This has the receiver.
  | own(Id)               // This has the script's def or lambda.
  | record_class
  | unknown

// Says what calling an expression would do.
pub fn callee(tree: Tree, id: Id) -> Callee {
  if tree.library_name(id) is some(name) and functions.get(name) is some(behavior) {
    return :function(behavior)
  }

  if tree.kind(id) == :attribute and methods.get(tree.name(id)) is some(behavior) {
    if is_misleading(tree, id, behavior) { return :unknown }
    return :method(behavior, tree.part(id, :value))
  }

  definition = tree.definition(id) else id
  match tree.kind(definition) {
    :function | :lambda if tree.child(definition, :decorator) is none => :own(definition)
    :class if is_record_class(tree, definition) => :record_class
    else => match tree.called_name(definition) {
      "collections.namedtuple" => :record_class
      "operator.attrgetter" | "operator.itemgetter" => :function(:picks)
      else => :unknown
    }
  }
}

// Says whether a method may do more than its name is listed for.
fn is_misleading(tree: Tree, method: Id, behavior: Behavior) -> Bool {
  match tree.name(method) {
    "replace" => may_move_file(tree, method)
    // From Python 3.14 on, a Path has a `copy(target)`.
    "copy" => tree.library_name(method) is none
      and tree.role(method) == :callee
      and tree.next_sibling(method) is not none
    // `list.sort(xs)` changes its argument.
    else => behavior is :stores | :stores_items | :rearranges
      and is_class(tree, tree.part(method, :value))
  }
}

// A Path's `replace` takes just a target. A text's takes two arguments, and a date's takes numbers.
fn may_move_file(tree: Tree, method: Id) -> Bool {
  receiver = tree.part(method, :value)
  if tree.library_name(receiver) is some(owner) { return owner.starts_with("pathlib.") }
  if is_text_or_date(tree, receiver) { return false }
  if tree.role(method) != :callee { return imports_pathlib(tree) }
  [_, given] = tree.children(tree.parent(method)) else return false
  match tree.kind(given) {
    :keyword if tree.name(given) != "" => tree.name(given) == "target"
    :keyword | :starred =>
      imports_pathlib(tree) and may_have_one_item(tree, tree.part(given, :value))
    else =>
      tree.kind(tree.definition(given) else given) != :constant and tree.called_name(given) != "int"
  }
}

fn is_text_or_date(tree: Tree, id: Id) -> Bool {
  if tree.definition(id) is some(earlier) and earlier < id { return is_text_or_date(tree, earlier) }
  if tree.kind(id) != :call { return tree.kind(id) is :string | :format_string }
  maker = tree.called_name(id)
  maker == "str"
    or maker.starts_with("datetime.")
    or (tree.receiver(id) is not none
      and tree.called_word(id) is "date" | "lower" | "strip" | "upper")
}

fn imports_pathlib(tree: Tree) -> Bool {
  tree.nodes.any(node => node.kind == :import_name and node.detail.starts_with("pathlib"))
}

fn may_have_one_item(tree: Tree, id: Id) -> Bool {
  made = tree.definition(id) else id
  tree.kind(made) != :tuple or tree.children(made).count(part => tree.kind(part) != :starred) < 2
}

// Recognizes the likes of `list` and `collections.Counter`.
pub fn is_class(tree: Tree, id: Id) -> Bool {
  tree.library_name(id) is some(name) and functions.get(name) is some(:copies | :fills)
}

pub fn makes_dict(name: Str) -> Bool {
  name is "dict" | "collections.OrderedDict" | "collections.defaultdict"
}

pub fn called(tree: Tree, call: Id) -> Callee { callee(tree, tree.part(call, :callee)) }

// A dataclass or a NamedTuple that has only fields.
fn is_record_class(tree: Tree, class: Id) -> Bool {
  [maker] = tree.children(class).filter(child => tree.role(child) != :body) else return false
  name = tree.library_name(maker) else tree.called_name(maker)
  name is "dataclasses.dataclass" | "typing.NamedTuple"
    and tree.children_as(class, :body)
      .all(field => tree.kind(field) is :pass | :assign | :expression_statement)
    and tree.children_as(class, :body).all(field => tree.all(tree.region(field), :call).is_empty())
}

// Returns the arguments that a library's function will call.
pub fn callbacks(tree: Tree, call: Id) -> List<Id> {
  var found = List<Id>()
  if tree.keyword(call, "key") is some(key) and not makes_dict(tree.called_name(call)) {
    found.push(key)
  }

  if tree.called_name(call) is "map" | "filter" | "collections.defaultdict"
      and tree.child(call, :argument) is some(first) {
    found.push(first)
  }

  found.filter(id => tree.kind(id) != :constant)
}

// Says whether a call makes values that could be of any shape.
pub fn is_parsing(tree: Tree, call: Id) -> Bool {
  tree.called_name(call) is "json.load" | "json.loads" or tree.called_word(call) == "parse_args"
}

pub fn is_appending(tree: Tree, call: Id) -> Bool {
  called(tree, call) is :method(_, _)
    and tree.called_word(call) is "append" | "appendleft" | "extend" | "insert"
}

// These methods of Python's collections change them too, but count as unrecognized code.
const rarer_changes = "__delattr__ __delitem__ __iadd__ __ior__ __setattr__ __setitem__ difference_update extendleft intersection_update move_to_end rotate symmetric_difference_update"

pub fn changes_receiver(method: Str) -> Bool {
  methods.get(method) is some(:stores | :stores_items | :rearranges)
    or rarer_changes.words().has(method)
}

// Recognizes the likes of `setattr(x, …)` and `dict.update(x, …)`.
pub fn changes_argument(tree: Tree, call: Id) -> Bool {
  name = tree.called_name(call)
  name is "setattr" | "delattr" | "operator.setitem" | "operator.delitem" | "operator.iadd"
      | "operator.ior"
    or (tree.receiver(call) is some(receiver)
      and changes_receiver(tree.called_word(call))
      and is_class(tree, receiver))
}

// Recognizes a method that changes its receiver, such as `xs.append`, where it isn't called.
pub fn is_handed_on(tree: Tree, id: Id) -> Bool {
  tree.kind(id) == :attribute
    and tree.role(id) != :callee
    and callee(tree, id) is :method(:stores | :stores_items | :rearranges, _)
}

pub fn is_opening(tree: Tree, id: Id) -> Bool {
  tree.kind(id) == :call and called(tree, id) is :function(:opens) | :method(:opens, _)
}

// Says whether a call of `open` only reads.
pub fn opens_to_read(tree: Tree, call: Id) -> Bool {
  position = if called(tree, call) is :method(_, _) { 0 } else { 1 }
  arguments = tree.children_as(call, :argument)
  if arguments.size > position and tree.keyword(call, "mode") is not none {
    return false  // It's some other `open` than a Path's.
  }

  mode: Id = tree.keyword(call, "mode") else arguments.get(position) else return true
  tree.kind(mode) == :string and tree.name(mode) is "r" | "rt" | "rb"
}

// Says whether the code around an expression loops over its value.
pub fn is_iterated(tree: Tree, id: Id) -> Bool {
  parent = tree.parent(id)
  if tree.role(id) == :iterable or tree.kind(parent) == :starred { return true }
  if tree.kind(parent) == :yield_value { return tree.is_yield_from(parent) }
  if tree.kind(parent) == :assign and tree.role(id) == :value {
    return tree.children_as(parent, :target).all(target => tree.kind(target) is :tuple | :list)
  }

  if tree.kind(parent) != :call or tree.role(id) != :argument { return false }
  match called(tree, parent) {
    :function(:picks) if tree.called_name(parent) == "next" => tree.child(parent, :argument) == id
    :function(:picks) => tree.children_as(parent, :argument).size == 1
    :function(behavior) => behavior is :reduces | :copies | :streams | :zips | :maps | :parses
    :method(:acts, _) => tree.called_word(parent) is "writelines" | "writerows"
    :method(behavior, _) => behavior is :reduces | :copies | :stores_items
    else => false
  }
}
