// Has the new script stop if one of its own lines is about to change a record, or a collection in
// one. trail.stet says which lines need a check, and _Owned in helpers.py makes it.
import ./edits { Edit }
import ./effects { Script }
import ./lists
import ./survey { Survey, reserved }
import ./trail { Check, Touch, touches }
import ./tree { Id, Tree }

// The new script may have several copies of a line, so a touch is known by its subject's text.
data Likeness { is_update: Bool, subject: Text }

fn Likeness.of(tree: Tree, touch: Touch) -> Likeness {
  Likeness { is_update: touch.is_update(tree), subject: tree.text(touch.subject) }
}

pub type RecordChecks { checks: Map<Likeness, Check> }

pub fn RecordChecks.of(script: Script, survey: Survey) -> RecordChecks {
  var checks = Map<Likeness, Check>()
  for touch in touches(script.tree) {
    check = survey.trail.check_for(script, survey, touch)
    edit known = checks.get_or_insert(Likeness.of(script.tree, touch), check)
    if known != check { known = :by_identity }
  }

  RecordChecks { checks }
}

pub fn RecordChecks.are_needed(self) -> Bool { @checks.any((_, check) => check != :unneeded) }
pub fn RecordChecks.need_owners(self) -> Bool { @checks.any((_, check) => check == :by_identity) }

// Adds the checks to the rewritten script.
pub fn RecordChecks.applied(self, written: Tree) -> Text {
  var wrappings = List<Edit>(), updates = List<Edit>()
  all = touches(written)
  for touch in @to_check(written, all, is_update: false) {
    if @check_for(written, touch) == :unneeded or cannot_be_wrapped(written, touch.subject) {
      continue
    }

    function = if written.kind(touch.at) == :attribute { "check_receiver" } else { "check_object" }
    wrappings.push(edits.before(written, touch.subject, "_Owned.{function}("))
    wrappings.push(edits.after(written, touch.subject, ")"))
  }

  // An update is written anew, with the wrappings that are inside it.
  for touch in @to_check(written, all, is_update: true) {
    update = Update { tree: written, at: touch.at, wrappings }
    is_wrapped = update.text(touch.subject) != written.text(touch.subject)
    check: Check = if is_wrapped { :by_identity } else { @check_for(written, touch) }
    if check != :unneeded and update.checked(check) is some(text) {
      updates.push(edits.replacing(written, touch.at, text))
    }
  }

  wrappings.retain(each => not updates.any(update => update.start <= each.start < update.end))
  edits.apply(written.source, 0, written.source.size, wrappings + updates)
}

// Returns the updates, or the other touches, unless none of the original's needed a check.
fn RecordChecks.to_check(self, written: Tree, all: [Touch], is_update: Bool) -> List<Touch> {
  is_needed = @checks.any((like, check) => like.is_update == is_update and check != :unneeded)
  all.filter(touch => is_needed and touch.is_update(written) == is_update)
}

// A subject that isn't known is either one of the rewrite's own names, or one that it has edited.
// That gets the check that suits any.
fn RecordChecks.check_for(self, written: Tree, touch: Touch) -> Check {
  if @checks.get(Likeness.of(written, touch)) is some(check) { return check }
  if is_added(written, touch.subject) { :unneeded } else { :by_identity }
}

// Recognizes the helpers' own code, and code that an f-string prints.
fn cannot_be_wrapped(tree: Tree, subject: Id) -> Bool {
  tree.path_up(subject).any(
    id => (tree.kind(id) is :class | :function and is_added(tree, id)) or lists.is_echoed(tree, id)
  )
}

fn is_added(tree: Tree, id: Id) -> Bool { reserved.words().has(tree.name(id)) }

// A `+=` or the like in the rewritten script.
data Update { tree: read Tree, at: Id, wrappings: [Edit] }

// A target such as `a[b]` is taken apart, so that each of its parts is still worked out just once.
fn Update.checked(self, check: Check) -> Text? {
  tree = @tree
  target = tree.part(@at, :target)
  if tree.kind(target) == :store { return @of_variable(tree.name(target), check) }

  var start = "_py_whole = {@operand(tree.part(target, :value))}"
  var place = "_py_whole.{tree.name(target)}"
  if tree.child(target, :key) is some(key) {
    // A slice is a copy.
    if ([key] + tree.children(key)).any(id => tree.kind(id) is :slice | :starred) { return none }
    start.add("; _py_key = {@operand(key)}")
    place = "_py_whole[_py_key]"
  }

  "{start}; _py_part = {place}; {@of_variable("_py_part", check)}; {place} = _py_part"
}

table symbol(operator: Str) -> Str {
  "Add"    => "+="
  "Sub"    => "-="
  "Mult"   => "*="
  "BitOr"  => "|="
  "BitAnd" => "&="
  else     => "^="
}

fn Update.of_variable(self, name: Str, check: Check) -> Text {
  value = @operand(@tree.part(@at, :value))
  "{name} {symbol(@tree.name(@at))} _Owned.check_{check.name}({name}, {value})"
}

fn Update.operand(self, id: Id) -> Text {
  text = @text(id)
  needs_brackets = text.has('\n') or @tree.kind(id) is :tuple | :yield_value | :named_value
  if needs_brackets { "({text})" } else { text }
}

fn Update.text(self, id: Id) -> Text {
  edits.apply(@tree.source, @tree.nodes[id].start, @tree.nodes[id].end, @wrappings)
}
