// Has the new script stop if one of its own lines is about to change a record.
//
// The survey refuses a line that plainly does. But a record that has been through a library looks
// like any other value, so _Owned in helpers.py looks at the object each time.
import ./edits { Edit }
import ./effects { Script }
import ./library
import ./lists
import ./sharing { Reach, Share, Whereabouts }
import ./survey { Survey, reserved }
import ./tree { Id, Tree }

// A change to the object that `subject` gives.
data Touch { at: Id, subject: Id }

// The new script may have several copies of a line, so a subject is known by its text.
pub type Touches { is_checked: Map<Text, Bool> }

pub fn Touches.of(script: Script, survey: Survey) -> Touches {
  tree = script.tree
  suspects = Suspects.of(script, survey)
  var is_checked = Map<Text, Bool>()
  for Touch { at, subject } in touches(tree) {
    edit known = is_checked.get_or_insert(tree.text(subject), false)
    if suspects.has(script, subject) and not survey.is_only_loading(tree, at) { known = true }
  }

  Touches { is_checked }
}

pub fn Touches.need_checks(self) -> Bool { @is_checked.any((_, is_checked) => is_checked) }

// Adds the checks to the rewritten script.
pub fn Touches.applied(self, written: Tree) -> Text {
  var changes = List<Edit>()
  for Touch { at, subject } in touches(written) {
    if not (@is_checked.get(written.text(subject)) else (not is_added(written, subject)))
        or written.path_up(subject)
          .any(id => is_helper(written, id) or lists.is_echoed(written, id)) {
      continue
    }

    check = if written.kind(at) == :attribute { "check_receiver" } else { "check_object" }
    changes.push(edits.before(written, subject, "_Owned.{check}("))
    changes.push(edits.after(written, subject, ")"))
  }

  edits.apply(written.source, 0, written.source.size, changes)
}

fn is_added(tree: Tree, id: Id) -> Bool { reserved.words().has(tree.name(id)) }

fn is_helper(tree: Tree, id: Id) -> Bool {
  tree.kind(id) is :class | :function and is_added(tree, id)
}

fn touches(tree: Tree) -> List<Touch> {
  var found = List<Touch>()
  for at, node in tree.nodes {
    subject: Id = if node.kind == :store_part {
      tree.part(at, :value)
    } else if node.kind == :call and library.changes_argument(tree, at) {
      tree.child(at, :argument) else continue
    } else if node.kind == :attribute and library.changes_receiver(node.name) {
      tree.part(at, :value)
    } else {
      continue
    }

    if tree.kind(subject) is not :starred | :generator { found.push(Touch { at, subject }) }
  }

  found
}

// The places that a record, or a collection in one, may have got to.
type Suspects {
  records: Whereabouts,
  parts: Reach?,  // This is none if the records have only numbers and text in them.
  are_given_away: Bool,
}

fn Suspects.of(script: Script, survey: Survey) -> Suspects {
  holders = survey.holders()
  records = Whereabouts.exactly(script.transfers, holders, depth: 1)
  has_parts = script.objects.may_hold_changeable(holders.map(holder => Share { holder, down: 2 }))
  parts: Reach? = if has_parts {
    Reach.of(script.transfers, holders, :included, depth: 1)
  } else {
    none
  }

  given = (copy script.exposure.given_away) + sharing.class_variables(script.tree)
  Suspects {
    are_given_away: records.may_hold(given)
      or (parts is some(all) and all.may_hold(given))
      or script.may_give_away_unseen(),
    records,
    parts,
  }
}

fn Suspects.has(self, script: Script, subject: Id) -> Bool {
  tree = script.tree
  object = sharing.shares(tree, subject)
  if tree.library_name(subject) is not none
      or is_self(tree, subject)
      or is_own_attribute(tree, subject) {
    return false
  }

  if @are_given_away and script.exposure.may_be_handed_back(tree, script.objects, subject) {
    return true
  }

  if @parts is some(parts) {
    return parts.may_be(object)
      and not survey.is_own_field(tree, subject, value => parts.may_be(value))
  }

  @records.may_be(object)
    and not survey.is_own_field(tree, subject, value => @records.may_be(value))
}

// No load can make an object of a class that has methods.
fn is_self(tree: Tree, id: Id) -> Bool {
  tree.kind(id) == :load
    and tree.name(id) == "self"
    and tree.kind(tree.parent(tree.variables[tree.variable(id)].scope)) == :class
}

// Recognizes a `self.totals` that's only ever set to a new collection.
fn is_own_attribute(tree: Tree, id: Id) -> Bool {
  if tree.kind(id) != :attribute or not is_self(tree, tree.part(id, :value)) { return false }
  settings = tree.all(tree.region(0), :store_part)
    .filter(part => tree.name(part) == tree.name(id))
    .map(part => tree.parent(part))
  not settings.is_empty() and settings.all(statement => {
    if tree.kind(statement) != :assign { return tree.kind(statement) == :update }
    value = tree.part(statement, :value)
    tree.kind(value) is :dict | :list | :set
      or (tree.kind(value) == :call and library.called(tree, value) is :function(:copies | :fills))
  })
}
