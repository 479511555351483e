// Finds the changes to settings that a calculation can depend on without naming them, such as
// Decimal's precision.
import ./block { Step }
import ./effects { Effects, Script }
import ./library
import ./obstacles { Obstacle, obstacle }
import ./tree { Id, Region, Tree }

// These are the names that give access to a setting, change it and depend on it.
table Setting | access: Str                          | changes: Str      | uses: Str {
  arithmetic  | "getcontext localcontext setcontext" | "localcontext setcontext prec rounding Emin Emax traps" | "Add Sub Mult Div FloorDiv Mod Pow USub abs format quantize round sum"
  time        | "setlocale tzset"                    | "setlocale tzset" | "astimezone fromtimestamp strftime strptime timestamp"
}

pub type Settings { changes: List<(Setting, Id)> = [], is_accessed: Bool = false }

fn is_named(tree: Tree, id: Id, names: Str) -> Bool {
  tree.kind(id) != :string and names.words().has(tree.name(id))
}

pub fn Settings.of(tree: Tree) -> Settings {
  var settings = Settings {}
  for setting in Setting.all {
    if not tree.nodes.any(node => setting.access.words().has(node.name)) { continue }
    settings.is_accessed = true
    for id in 0..tree.nodes.size {
      is_change = is_named(tree, id, setting.changes)
        and (tree.kind(id) is :attribute | :store_part or tree.role(id) == :callee)
      if is_change { settings.changes.push((setting, id)) }
    }
  }

  settings
}

// Returns a place in some code that may change any setting. A library could, too.
pub fn Settings.possible_change(self, code: Effects) -> Id? {
  if not @is_accessed { return none }
  places = code.unknown_code() + @changes.map(change => change.1).filter(id => code.covers(id))
  Id(try places.first())
}

// Returns a place in `later` that changes a setting which `user` depends on.
pub fn Settings.change_for(self, tree: Tree, user: Effects, later: Effects) -> Id? {
  for (setting, at) in @changes {
    is_used = later.covers(at) and user.regions.any(region => setting.is_used_in(tree, region))
    if is_used { return at }
  }

  none
}

// Working out the name of a file doesn't count.
fn Setting.is_used_in(self, tree: Tree, region: Region) -> Bool {
  for id in region.first..region.after {
    has_format = tree.kind(id) == :format_field and tree.child(id, :other) is not none
    if (has_format or is_named(tree, id, @uses))
        and not tree.path_up(id).any(outer => library.is_opening(tree, outer)) {
      return true
    }
  }

  false
}

// Finds a later step that changes a setting which some code would need when it's run again.
pub fn changed_setting(script: Script, code: Effects, later: [Step]) -> Obstacle? {
  for step in later {
    at = script.settings.change_for(script.tree, code, step.effects) else continue
    line = script.tree.line(code.regions[0].first)
    reason = "this changes how numbers are worked out, and line {line} is run again for each pass"
    return obstacle(script.tree, at, reason)
  }

  none
}
