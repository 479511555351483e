// Checks that the load can be run again for each pass.
part of loading

// Fails unless running the load again gives the same records and does nothing else.
pub fn Load.check(self, script: Script, block: Block) {
  tree = script.tree
  statement = block.steps[@filling.step].statement
  done = @repeated_effects(script, block)
  for (id, _) in done.others {
    if tree.library_name(id) == "sys.stdin" {
      fail obstacle(tree, id, "standard input can't be read a second time")
    }
  }

  if script.first_effect(done, may_read_files: true) is some(effect) {
    fail obstacle(tree, statement, "loading is repeated for each pass, but {effect}")
  }

  fillers.check_items_are_final(script, statement, @filling.list)
  if @loader is some(loader) and loader.list is some(list) {
    fillers.check_items_are_final(script, loader.function, list)
  }

  for id in done.regions.flat_map(region => tree.all(region, :yield_value)) {
    fillers.check_yield_is_final(script, id)
  }

  @check_calls(tree, block, done.called_inputs)
  @check_nothing_is_left_behind(tree, block)
  @check_inputs_stay(script, block, done.called_inputs)
  @check_shared_values(script, block)
  holding.check_streams(script, self, done.regions)
}

// The filling step no longer runs in its place, so it sets no variables and leaves the file unread.
fn Load.check_nothing_is_left_behind(self, tree: Tree, block: Block) {
  step = block.steps[@filling.step]
  for variable in tree.bound_in(step.region) + @readers {
    if variable == @filling.list { continue }
    for id in tree.variables[variable].reads {
      is_loading = @readers.has(variable) and @regions(block).any(region => region.has(id))
      if is_loading or tree.name(tree.parent(id)) == "close" { continue }
      if tree.may_read_from(id, step.statement) and not is_set_by_condition(tree, id) {
        fail obstacle(
          tree,
          id,
          "{tree.quote_name(id)} is left over from loading, which no longer happens first",
        )
      }
    }
  }
}

// Recognizes the second x of `if x := …: f(x)` or `[f(x) for … if (x := …)]`.
fn is_set_by_condition(tree: Tree, name: Id) -> Bool {
  tree.path_up(name).any(inner => {
    outer = tree.parent(inner)
    tests = if tree.role(inner) == :body {
      [outer]
    } else if tree.is_comprehension(outer) and tree.kind(inner) != :clause {
      tree.all_clauses(outer)
    } else {
      List<Id>()
    }

    tests
      .flat_map(test => tree.children_as(test, :condition))
      .any(condition => sets_if_true(tree, condition, tree.variable(name)))
  })
}

fn sets_if_true(tree: Tree, condition: Id, variable: Var) -> Bool {
  match tree.kind(condition) {
    :named_value => tree.variable(tree.part(condition, :target)) == variable
    :compare => {
      left = tree.part(condition, :value)
      tree.kind(left) == :named_value and sets_if_true(tree, left, variable)
    }
    :logic => tree.name(condition) == "And"
      and tree.children(condition).any(part => sets_if_true(tree, part, variable))
    else => false
  }
}

// The load keeps the values that its own names had, but not those of the functions that it calls.
fn Load.check_inputs_stay(self, script: Script, block: Block, called_inputs: [Id]) {
  tree = script.tree
  for id in @inputs(tree, block) + called_inputs {
    // Each reading starts from the first value, and may carry others from one record to the next.
    first_value = script.watch(id, skipped: block.steps[@filling.step].region)
    any_value = script.watch(id)
    first_use = @steps.first_where(step => block.steps[step].effects.covers(id))
      else panic("the load reads it")
    for step in @steps[0]..block.steps.size {
      watch = if step <= @filling.step { first_value } else { any_value }
      for at in watch.visible_changes(tree, block.steps[step].effects) {
        is_kept = step >= @filling.step and tree.kind(at) == :store and not called_inputs.has(id)
        is_unused = step < first_use and not @steps.has(step)
        if not is_kept and not is_unused {
          fail obstacle(
            tree,
            at,
            "this changes {tree.quote_name(id)}, which loading needs again for each pass",
          )
        }
      }
    }
  }
}

// Returns what running the load again does that the script could see. A step may change what the
// steps above it made, unless that's done as the records are read: the script's own reader is left
// unread, so its own objects would miss the change.
fn Load.repeated_effects(self, script: Script, block: Block) -> Effects {
  tree = script.tree
  (regions, skipped) = (@regions(block), @final_handlers(script, block))
  owned = @readers + [@filling.list]
  inputs = @inputs(tree, block).map(id => tree.variable(id))
  made = @prepared(tree, block).filter(variable => not inputs.has(variable))
  to_others = script.effects(regions, owned + made, skipped).changes
  reading = @steps.filter(
    step => step == @filling.step
      or tree.bound_in(block.steps[step].region).any(variable => @readers.has(variable))
  )

  var done = script.effects(regions, owned, skipped)
  done.changes.retain(
    change => to_others.has(change)
      or reading.any(step => block.steps[step].effects.covers(change.at))
  )
  done
}

// A function reads the script's own variables, and wouldn't see a reading's.
fn Load.check_calls(self, tree: Tree, block: Block, called_inputs: [Id]) {
  prepared = @prepared(tree, block)
  for name in called_inputs.filter(id => prepared.has(tree.variable(id))) {
    step = block.steps[
      @steps.first_where(at => at != @filling.step and block.steps[at].effects.covers(name))
        else continue
    ]
    fail obstacle(
      tree,
      step.statement,
      "{tree.quote(step.statement)} uses {tree.quote_name(name)} by name, but each pass has its own, so pass it in as an argument",
    )
  }
}

// If the records hold the header itself, each reading's have their own, and would miss a change to
// the script's.
fn Load.check_shared_values(self, script: Script, block: Block) {
  tree = script.tree
  later = block.steps[@filling.step + 1..].flat_map(step => copy step.effects.changes)
  for variable in @prepared(tree, block).filter(each => not @readers.has(each)) {
    holders = [Holder.variable(variable)]
    records = [Share { holder: :variable(@filling.list) }]
    if not Whereabouts.exactly(script.transfers, holders, depth: 0).may_hold(records) { continue }
    aliases = Reach.of(
      script.transfers.filter(transfer => transfer.to != records[0].holder),
      holders,
      :included,
    )
    change = later.first_where(each => each.manner == :writes and aliases.may_be(each.object))
      else continue
    fail obstacle(
      tree,
      change.at,
      "{tree.quote(change.at)} may change {tree.quote_variable(variable)}, which is a part of the records",
    )
  }
}
