// Has the new script stop if an update such as `+=` would change a list inside a record.
//
// `totals[site] += r["x"]` adds numbers or joins lists, and only the log shows which. So it's
// planned as a sum, and _Owned in helpers.py looks at the value each time.
import ./edits { Edit }
import ./effects { Script }
import ./sharing { Transfer, Holder, Reach, Share, Whereabouts }
import ./survey { Survey }
import ./tree { Id, Tree }

// Apart from the first, these are _Owned's functions.
type Check =
  | unneeded
  | check_sort   // Any collection that the target is has to be a record's.
  | check_owner  // It may be the script's own, so the records' collections have to be tracked.

// The new script may have several copies of a line, so an update is known by its target's text.
pub type Updates { checks: Map<Text, Check> }

pub fn Updates.of(script: Script, survey: Survey) -> Updates {
  tree = script.tree
  parts = parts_of_records(script, survey)
  unknown = from_unknown_code(script)
  own = own_collections(script, survey)
  steps = survey.block.steps
  lists = survey.lists.names(tree)
  var checks = Map<Text, Check>()
  for update in in_place(tree) {
    target = tree.part(update, :target)
    object = sharing.shares(tree, target)
    is_converting = survey.lists.conversions.any(step => steps[step].region.has(update))
    is_loading = survey.loading_steps().any(step => steps[step].effects.covers(update))
    may_be_edited = tree.text(target).has('\n') or lists.any(name => tree.contains(target, name))
    may_be_unknown =
      unknown.may_be(object) or script.exposure.may_be_handed_back(tree, script.objects, target)
    is_unknown = may_be_unknown and parts.may_hold(script.exposure.given_away)
    check: Check = if is_converting or not (parts.may_be(object) or is_unknown) {
      :unneeded
    } else if is_loading
        or may_be_edited
        or may_be_unknown
        or own.any(found => found.may_be(object)) {
      :check_owner
    } else {
      :check_sort
    }

    edit known = checks.get_or_insert(tree.text(target), check)
    if known != check { known = :check_owner }
  }

  Updates { checks }
}

pub fn Updates.need_checks(self) -> Bool { @checks.any((_, check) => check != :unneeded) }
pub fn Updates.need_owners(self) -> Bool { @checks.any((_, check) => check == :check_owner) }

// Returns the holders that may reach the records, or whatever the records were made from.
fn parts_of_records(script: Script, survey: Survey) -> Reach {
  holders = survey.holders().flat_map(list => sharing.origins(script.transfers, list))
  Reach.of(script.transfers, holders, :included)
}

// Unrecognized code may return what it's given, or pass it to any of the script's functions.
fn from_unknown_code(script: Script) -> Reach {
  tree = script.tree
  parameters = tree.all(tree.region(0), :parameter).map(id => Holder.variable(tree.variable(id)))
  Reach.of(script.transfers, parameters + [:unrecognized], :included)
}

// Returns where the collections that the script makes for itself may be. A copy is one of those.
fn own_collections(script: Script, survey: Survey) -> List<Whereabouts> {
  lists = survey.holders()
  transfers = script.transfers.filter(transfer => not lists.has(transfer.to))
  copies = transfers.filter(transfer => transfer.from.is_copy).map(transfer => Transfer {
    ..transfer,
    from: Share { holder: :collection, up: transfer.from.up - 1 },
  })

  [Whereabouts.of(transfers + copies, :collection), Whereabouts.of(transfers, :parsed)]
}

// Returns the updates that would change a collection, if that's what their target is.
fn in_place(tree: Tree) -> List<Id> {
  tree.all(tree.region(0), :update).filter(id => {
    value = tree.part(id, :value)
    is_number = tree.kind(value) == :constant or tree.called_name(value) is "float" | "int" | "len"
    tree.name(id) == "Mult"
      or (tree.name(id) is "Add" | "Sub" | "BitOr" | "BitAnd" | "BitXor" and not is_number)
  })
}

// Adds the checks to the rewritten script.
pub fn Updates.applied(self, written: Tree) -> Text {
  changes = in_place(written).filter_map(update => {
    check = @checks.get(written.text(written.part(update, :target))) else :check_owner
    if check == :unneeded { none } else { checking(written, update, check) }
  })

  edits.apply(written.source, 0, written.source.size, changes)
}

// A target such as `a[b]` is taken apart, so that each of its parts is still worked out just once.
fn checking(tree: Tree, update: Id, check: Check) -> Edit? {
  target = tree.part(update, :target)
  if tree.kind(target) == :store {
    return edits.replacing(tree, update, checked_update(tree, update, check, tree.name(target)))
  }

  var start = "_py_whole = {operand(tree, tree.part(target, :value))}"
  var place = "_py_whole.{tree.name(target)}"
  if tree.child(target, :key) is some(key) {
    // A slice is a copy.
    if ([key] + tree.children(key)).any(id => tree.kind(id) is :slice | :starred) { return none }
    start.add("; _py_key = {operand(tree, key)}")
    place = "_py_whole[_py_key]"
  }

  edits.replacing(
    tree,
    update,
    "{start}; _py_part = {place}; {checked_update(tree, update, check, "_py_part")}; {place} = _py_part",
  )
}

table symbol(operator: Str) -> Str {
  "Add"    => "+="
  "Sub"    => "-="
  "Mult"   => "*="
  "BitOr"  => "|="
  "BitAnd" => "&="
  else     => "^="
}

fn checked_update(tree: Tree, update: Id, check: Check, name: Str) -> Text {
  value = operand(tree, tree.part(update, :value))
  "{name} {symbol(tree.name(update))} _Owned.{check.name}({name}, {value})"
}

fn operand(tree: Tree, id: Id) -> Text {
  text = tree.text(id)
  if text.has('\n') or tree.kind(id) is :tuple | :yield_value | :named_value {
    "({text})"
  } else {
    text
  }
}
