// Shows that the endings which flow.stet works out are those of the ways through a flow.
part of flow

// The endings of the ways that pass a place, or of all ways if there's none.
spec fn endings_via(flow: Flow, via: Place?) -> Endings {
  match flow {
    :end(ending) => Endings.of(ending).only_if(via is none)
    :place(here) => Endings.of(:finishes).only_if(via is none or via == here)
    :either(one, other) => endings_via(one, via).union(endings_via(other, via))
    :attempt(body, handler, orelse) => {
      start = endings_via(body, via)
      whole = endings_via(body, none)
      Endings { ..start, finishes: false, raises: false }
        .union(endings_via(handler, none).only_if(start.raises))
        .union(endings_via(handler, via).only_if(whole.raises))
        .union(endings_via(orelse, none).only_if(start.finishes))
        .union(endings_via(orelse, via).only_if(whole.finishes))
    }
    :repeat(body, orelse) => {
      start = endings_via(body, via)
      later = last_round(endings_via(body, none), endings_via(orelse, none))
      last_round(start, endings_via(orelse, via))
        .union(later.only_if(start.finishes or start.continues))
    }
    :protect(body, finally) => {
      start = endings_via(body, via)
      Endings { reads: start.reads }
        .union(after_finally(start, endings_via(finally, none)))
        .union(after_finally(endings_via(body, none), endings_via(finally, via)))
    }
    :call(body, returned, orelse) => {
      start = endings_via(body, via)
      whole = endings_via(body, none)
      Endings { ..start, finishes: false, returns: false }
        .union(endings_via(returned, none).only_if(start.returns))
        .union(endings_via(returned, via).only_if(whole.returns))
        .union(endings_via(orelse, none).only_if(start.finishes))
        .union(endings_via(orelse, via).only_if(whole.finishes))
    }
  }
}

spec fn last_round(body: Endings, orelse: Endings) -> Endings {
  Endings { ..body, finishes: body.breaks, breaks: false, continues: false }.union(orelse)
}

spec fn after_finally(body: Endings, finally: Endings) -> Endings {
  Endings { ..body, reads: false }.only_if(finally.finishes)
    .union(Endings { ..finally, finishes: false }.only_if(body.meets(all_but_reading)))
}

spec fn has(set: Endings, ending: Ending) -> Bool { set.meets(Endings.of(ending)) }

proof fn covers_every_way(flow: Flow, way: Way, place: Place) {
  claim if run(flow, way, place) is some(found) {
    has(endings_via(flow, none), found.ending)
      and (not found.has_passed or has(endings_via(flow, place), found.ending))
  }

  :choose(_, first, second) = way else return
  match flow {
    :end(_) | :place(_) => {}
    :either(one, other) => {
      covers_every_way(one, first, place)
      covers_every_way(other, first, place)
    }
    :attempt(body, handler, orelse) => {
      covers_every_way(body, first, place)
      covers_every_way(handler, second, place)
      covers_every_way(orelse, second, place)
    }
    :repeat(body, orelse) => {
      covers_every_way(body, first, place)
      covers_every_way(orelse, first, place)
      covers_every_way(flow, second, place)
    }
    :protect(body, finally) => {
      covers_every_way(body, first, place)
      covers_every_way(finally, second, place)
    }
    :call(body, returned, orelse) => {
      covers_every_way(body, first, place)
      covers_every_way(returned, second, place)
      covers_every_way(orelse, second, place)
    }
  }
}

// An ending to reach, and whether to pass the place on the way.
spec data Goal { ending: Ending, must_pass: Bool = false }

spec fn can_reach(flow: Flow, goal: Goal, place: Place) -> Bool {
  has(if goal.must_pass { endings_via(flow, place) } else { endings_via(flow, none) }, goal.ending)
}

spec fn reaches(flow: Flow, way: Way, goal: Goal, place: Place) -> Bool {
  run(flow, way, place) is some(found)
    and found.ending == goal.ending
    and (found.has_passed or not goal.must_pass)
}

// Some ending other than a reading, if there's one.
spec fn any_ending(set: Endings) -> Ending {
  if set.finishes { return :finishes }
  if set.breaks { return :breaks }
  if set.continues { return :continues }
  if set.raises { :raises } else { :returns }
}

spec fn way_to(flow: Flow, goal: Goal, place: Place) -> Way {
  claim if can_reach(flow, goal, place) { reaches(flow, result, goal, place) }

  Goal { ending, must_pass } = goal
  match flow {
    :end(_) | :place(_) => :choose(true, :unfinished, :unfinished)
    :either(one, other) => if can_reach(one, goal, place) {
      :choose(true, way_to(one, goal, place), :unfinished)
    } else {
      :choose(false, way_to(other, goal, place), :unfinished)
    }
    :attempt(body, handler, orelse) => {
      if ending is not :finishes | :raises and can_reach(body, goal, place) {
        return :choose(true, way_to(body, goal, place), :unfinished)
      }

      // The place is passed either in the body or in what follows it.
      finishing = Goal { ending: :finishes, must_pass }
      raising = Goal { ending: :raises, must_pass }
      if can_reach(body, finishing, place) and can_reach(orelse, Goal { ending }, place) {
        :choose(true, way_to(body, finishing, place), way_to(orelse, Goal { ending }, place))
      } else if can_reach(body, raising, place) and can_reach(handler, Goal { ending }, place) {
        :choose(true, way_to(body, raising, place), way_to(handler, Goal { ending }, place))
      } else if endings_via(body, none).finishes and can_reach(orelse, goal, place) {
        :choose(true, way_to(body, Goal { ending: :finishes }, place), way_to(orelse, goal, place))
      } else {
        :choose(true, way_to(body, Goal { ending: :raises }, place), way_to(handler, goal, place))
      }
    }
    :repeat(body, orelse) => {
      // Two rounds are enough: one to pass the place, and one to end.
      start = endings_via(body, place)
      goes_again = must_pass and not has(last_round(start, endings_via(orelse, place)), ending)
      rest = Goal { ending, must_pass: must_pass and not goes_again }
      leaving = if ending == :finishes { Goal { ..rest, ending: :breaks } } else { rest }
      last: Way = if can_reach(orelse, rest, place) {
        :choose(false, way_to(orelse, rest, place), :unfinished)
      } else {
        :choose(true, way_to(body, leaving, place), :unfinished)
      }

      round = Goal { ending: if start.finishes { :finishes } else { :continues }, must_pass }
      if goes_again { :choose(true, way_to(body, round, place), last) } else { last }
    }
    :protect(body, finally) => {
      if ending == :reads and can_reach(body, goal, place) {
        return :choose(true, way_to(body, goal, place), :unfinished)
      }

      passes_in_body = must_pass
        and has(after_finally(endings_via(body, place), endings_via(finally, none)), ending)
      start = if passes_in_body { endings_via(body, place) } else { endings_via(body, none) }
      rest = Goal { ending, must_pass: must_pass and not passes_in_body }
      overrides = ending != :finishes and can_reach(finally, rest, place)
      first = Goal {
        ending: if overrides { any_ending(start) } else { ending },
        must_pass: passes_in_body,
      }

      second = if overrides { rest } else { Goal { ..rest, ending: :finishes } }
      :choose(true, way_to(body, first, place), way_to(finally, second, place))
    }
    :call(body, returned, orelse) => {
      if ending is not :finishes | :returns and can_reach(body, goal, place) {
        return :choose(true, way_to(body, goal, place), :unfinished)
      }

      // The place is passed either in the body or in what follows it.
      finishing = Goal { ending: :finishes, must_pass }
      returning = Goal { ending: :returns, must_pass }
      if can_reach(body, finishing, place) and can_reach(orelse, Goal { ending }, place) {
        :choose(true, way_to(body, finishing, place), way_to(orelse, Goal { ending }, place))
      } else if can_reach(body, returning, place) and can_reach(returned, Goal { ending }, place) {
        :choose(true, way_to(body, returning, place), way_to(returned, Goal { ending }, place))
      } else if endings_via(body, none).finishes and can_reach(orelse, goal, place) {
        :choose(true, way_to(body, Goal { ending: :finishes }, place), way_to(orelse, goal, place))
      } else {
        :choose(true, way_to(body, Goal { ending: :returns }, place), way_to(returned, goal, place))
      }
    }
  }
}

proof fn some_way_reads(flow: Flow, place: Place) {
  require endings_via(flow, place).reads
  claim any way: Way { reads_after(flow, way, place) }

  prove reads_after(flow, way_to(flow, Goal { ending: :reads, must_pass: true }, place), place)
}
