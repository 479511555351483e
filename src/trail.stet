// Answers "may this line change a record?". Each pass reads its own copies of the records, so later
// scans would miss the change.
//
// A line that plainly does is refused (`plain_changes`). Where only the running script can tell, as
// when a record has been through a library, the line is checked as it runs (`check_for`).
import ./changes { Change }
import ./effects { Script }
import ./library
import ./sharing { Holder, Reach, Share, Transfer, Whereabouts }
import ./survey { Survey }
import ./tree { Id, Tree, Var }

// Where the records may have got to, from the surest to the most cautious.
pub type Trail {
  lists: List<Holder>,        // The log and its filters.
  pub readonly plain: Reach,  // The records and their fields, by routes that aren't guesses.
  records: Whereabouts,       // The records themselves, by any route.
  // The records and the collections in them. This is none if they have only numbers and text.
  parts: Reach?,
  sources: Reach,  // All of that, and whatever the records were made from.
  is_record_given_away: Bool,
  is_source_given_away: Bool,
  // These tell a record's collection from others that may be in the same places.
  own: OwnCollections,
  // Unrecognized code may pass what it's given to any of the script's functions.
  parameters: Reach,
}

// Where the collections that the script makes for itself may be.
data OwnCollections { made: Whereabouts, made_or_copied: Whereabouts, parsed: Whereabouts }

pub fn Trail.of(script: Script, variables: [Var]) -> Trail {
  (tree, transfers) = (script.tree, script.transfers)
  lists = variables.map(list => Holder.variable(list))
  records = Whereabouts.exactly(transfers, lists, depth: 1)
  parts: Reach? = if script.objects.may_hold_changeable(fields_of(lists)) {
    Reach.of(transfers, lists, :included, depth: 1)
  } else {
    none
  }

  sources = Reach.of(transfers, sharing.origins(transfers, lists), :included)
  given = (copy script.exposure.given_away) + sharing.class_variables(tree)
  parameters = tree.all(tree.region(0), :parameter).map(id => Holder.variable(tree.variable(id)))
  Trail {
    plain: Reach.of(transfers, lists, :until_stored, depth: 1, follows_guesses: false),
    is_record_given_away: records.may_hold(given)
      or (parts is some(all) and all.may_hold(given))
      or script.may_give_away_unseen(),
    is_source_given_away: sources.may_hold(script.exposure.given_away),
    own: OwnCollections.of(transfers.filter(transfer => not lists.has(transfer.to))),
    parameters: Reach.of(transfers, parameters, :included),
    lists,
    records,
    parts,
    sources,
  }
}

fn fields_of(lists: [Holder]) -> List<Share> { lists.map(holder => Share { holder, down: 2 }) }

fn OwnCollections.of(transfers: [Transfer]) -> OwnCollections {
  copies = transfers.filter(transfer => transfer.from.is_copy).map(transfer => Transfer {
    ..transfer,
    from: Share { holder: :collection, up: transfer.from.up - 1 },
  })

  OwnCollections {
    made: Whereabouts.of(transfers, :collection),
    made_or_copied: Whereabouts.of(transfers + copies, :collection),
    parsed: Whereabouts.of(transfers, :parsed),
  }
}

// Returns the places that plainly change a record, and then those that change a record's list or
// dict that has been stored in some other collection. Where the script keeps its own lists beside
// such a field, a change is taken to be to one of those.
pub fn Trail.plain_changes(self, script: Script) -> List<Change> {
  writes = script.changes.filter(change => change.manner == :writes)
  direct = writes.filter(
    change => gives_record(script.tree, change.subject, value => @plain.may_be(value))
  )
  parts = @parts else return direct
  if not script.objects.may_be_collection(fields_of(@lists)) { return direct }
  direct
    + writes.filter(change => parts.may_be(change.object) and not @own.made.may_be(change.object))
}

// A place that changes the object which `subject` gives, as far as the syntax shows.
pub data Touch { at: Id, subject: Id }

// An update such as `totals[site] += r["x"]` adds numbers or joins lists, and only the log shows
// which.
pub fn Touch.is_update(self, tree: Tree) -> Bool { tree.kind(@at) == :update }

pub fn touches(tree: Tree) -> List<Touch> {
  var found = List<Touch>()
  for at, node in tree.nodes {
    subject = match node.kind {
      :store_part => tree.part(at, :value)
      :attribute if library.changes_receiver(node.name) => tree.part(at, :value)
      :call if library.changes_argument(tree, at) => tree.child(at, :argument) else continue
      :update if may_be_in_place(tree, at) => tree.part(at, :target)
      else => continue
    }

    if tree.kind(subject) is not :starred | :generator { found.push(Touch { at, subject }) }
  }

  found
}

// Says whether an update would change a collection, if that's what its target is.
fn may_be_in_place(tree: Tree, update: Id) -> Bool {
  value = tree.part(update, :value)
  is_number = tree.kind(value) == :constant or tree.called_name(value) is "float" | "int" | "len"
  tree.name(update) == "Mult"
    or (tree.name(update) is "Add" | "Sub" | "BitOr" | "BitAnd" | "BitXor" and not is_number)
}

// How the new script has to look at an object before it changes it.
pub type Check =
  | unneeded
  | by_type      // If an update's target is a collection at all, it has to be a record's.
  | by_identity  // It may be the script's own, so the records' objects have to be tracked.

pub fn Trail.check_for(self, script: Script, survey: Survey, touch: Touch) -> Check {
  if touch.is_update(script.tree) { return @check_for_update(script, survey, touch) }
  is_needed =
    @may_give_record(script, touch.subject) and not survey.is_only_loading(script.tree, touch.at)
  if is_needed { :by_identity } else { :unneeded }
}

fn Trail.may_give_record(self, script: Script, subject: Id) -> Bool {
  tree = script.tree
  if tree.library_name(subject) is not none
      or is_self(tree, subject)
      or is_own_attribute(tree, subject) {
    return false
  }

  (@is_record_given_away and script.exposure.may_be_handed_back(tree, script.objects, subject))
    or gives_record(tree, subject, value => @may_be_record_or_part(value))
}

fn Trail.may_be_record_or_part(self, value: [Share]) -> Bool {
  if @parts is some(parts) { parts.may_be(value) } else { @records.may_be(value) }
}

fn Trail.check_for_update(self, script: Script, survey: Survey, touch: Touch) -> Check {
  tree = script.tree
  Touch { at, subject } = touch
  steps = survey.block.steps
  object = sharing.shares(tree, subject)
  may_be_handed_back =
    script.exposure.may_be_handed_back(tree, script.objects, subject) or @parameters.may_be(object)
  is_suspect = @sources.may_be(object) or (may_be_handed_back and @is_source_given_away)
  is_converting = survey.lists.conversions.any(step => steps[step].region.has(at))
  if not is_suspect or is_converting { return :unneeded }

  may_be_own = may_be_handed_back
    or @own.made_or_copied.may_be(object)
    or @own.parsed.may_be(object)
    or survey.loading_steps().any(step => steps[step].effects.covers(at))
  if may_be_own or @may_be_edited(tree, subject) { :by_identity } else { :by_type }
}

// The new script can't tell such a target by its text, so it gets the check that suits any.
fn Trail.may_be_edited(self, tree: Tree, target: Id) -> Bool {
  names = tree.all(tree.region(target), :load) + tree.all(tree.region(target), :store)
  tree.text(target).has('\n') or names.any(name => @lists.has(:variable(tree.variable(name))))
}

fn gives_record(tree: Tree, id: Id, may_be_record: fn([Share]) -> Bool) -> Bool {
  may_be_record(sharing.shares(tree, id)) and not is_own_field(tree, id, may_be_record)
}

// A summary such as `{"top": r, "values": []}` may hold a record in one field, and the script's own
// list in another. This says whether `summary["values"]` is a field that's never given a record.
fn is_own_field(tree: Tree, id: Id, may_be_record: fn([Share]) -> Bool) -> Bool {
  if tree.kind(id) is not :subscript | :store_part
      or may_be_record(sharing.shares(tree, tree.part(id, :value))) {
    return false
  }

  key = tree.child(id, :key) else return false
  if tree.kind(key) != :string { return false }

  var values = List<Id>(), others = List<Id>()
  for same in tree.all(tree.region(0), :string) {
    if tree.name(same) != tree.name(key) { continue }
    owner = tree.parent(same)
    if tree.called_word(owner) == "setdefault" { others.extend(tree.children_as(owner, :argument)) }
    if tree.role(same) != :key { continue }
    if tree.kind(owner) == :dict { values.push(tree.value_for(same)) }
    if tree.kind(owner) == :store_part and tree.kind(tree.parent(owner)) == :assign {
      values.push(tree.part(tree.parent(owner), :value))
    }
  }

  for keyword in tree.all(tree.region(0), :keyword) {
    if tree.name(keyword) == tree.name(key) { others.push(tree.part(keyword, :value)) }
  }

  not values.is_empty()
    and not (values + others).any(value => may_be_record(sharing.shares(tree, value)))
}

// No load can make an object of a class that has methods.
fn is_self(tree: Tree, id: Id) -> Bool {
  tree.kind(id) == :load
    and tree.name(id) == "self"
    and tree.kind(tree.parent(tree.variables[tree.variable(id)].scope)) == :class
}

// Recognizes a `self.totals` that's only ever set to a new collection.
fn is_own_attribute(tree: Tree, id: Id) -> Bool {
  if tree.kind(id) != :attribute or not is_self(tree, tree.part(id, :value)) { return false }
  settings = tree.all(tree.region(0), :store_part)
    .filter(part => tree.name(part) == tree.name(id))
    .map(part => tree.parent(part))
  not settings.is_empty() and settings.all(statement => {
    if tree.kind(statement) != :assign { return tree.kind(statement) == :update }
    value = tree.part(statement, :value)
    tree.kind(value) is :dict | :list | :set
      or (tree.kind(value) == :call and library.called(tree, value) is :function(:copies | :fills))
  })
}
