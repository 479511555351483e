// Works out at which places in a script the log may still be read. It knows how control can pass
// between statements, and nothing else about Python.
part proofs/flow

// A point just before some code, or just after it. The caller numbers the code.
pub data Place { code: Size, is_after: Bool = false }

// How a piece of code ends. A way through it is only followed as far as one reading of the log, so
// code that may read has that as one of its endings.
pub type Ending = finishes | breaks | continues | raises | returns | reads

pub type Flow =
  | end(Ending)
  | place(Place)
  | either(Flow, Flow)  // Conditions are ignored, so each of these may run.
  | attempt(body: Flow, handler: Flow, orelse: Flow)
  | repeat(body: Flow, orelse: Flow)
  | protect(body: Flow, finally: Flow)
  | call(body: Flow, returned: Flow, orelse: Flow)  // Catches a return, as `attempt` does a raise.

// Each part runs if the one before it finished. Halving them keeps a long script's flow shallow.
pub fn in_order(take parts: List<Flow>) -> Flow {
  if parts.size <= 1 { return parts.pop() else :end(:finishes) }
  rest = parts.split_off(parts.size / 2)
  :attempt(in_order(parts), :end(:raises), in_order(rest))
}

// One way through a flow: a choice, and the ways through the two parts that may then run.
spec type Way = unfinished | choose(Bool, Way, Way)

// How a way ended, and whether it had passed a certain place.
spec data Run { ending: Ending, has_passed: Bool }

// What a flow means. These are Python's rules for `if`, `try`, loops, `finally` and calls.
spec fn run(flow: Flow, way: Way, place: Place) -> Run? {
  :choose(takes_first, first, second) = way else return none
  match flow {
    :end(ending) => Run { ending, has_passed: false }
    :place(here) => Run { ending: :finishes, has_passed: here == place }
    :either(one, other) => if takes_first {
      run(one, first, place)
    } else {
      run(other, first, place)
    }
    :attempt(body, handler, orelse) => {
      start = try run(body, first, place)
      match start.ending {
        :finishes => joined(start, try run(orelse, second, place))
        :raises => joined(start, try run(handler, second, place))
        else => start
      }
    }
    :repeat(body, orelse) => {
      if not takes_first { return run(orelse, first, place) }
      start = try run(body, first, place)
      match start.ending {
        :finishes | :continues => joined(start, try run(flow, second, place))
        :breaks => Run { ..start, ending: :finishes }
        else => start
      }
    }
    :protect(body, finally) => {
      start = try run(body, first, place)
      if start.ending == :reads { return start }
      both = joined(start, try run(finally, second, place))
      if both.ending == :finishes { Run { ..both, ending: start.ending } } else { both }
    }
    :call(body, returned, orelse) => {
      start = try run(body, first, place)
      match start.ending {
        :finishes => joined(start, try run(orelse, second, place))
        :returns => joined(start, try run(returned, second, place))
        else => start
      }
    }
  }
}

spec fn joined(start: Run, rest: Run) -> Run {
  Run { ending: rest.ending, has_passed: start.has_passed or rest.has_passed }
}

spec fn reads_after(flow: Flow, way: Way, place: Place) -> Bool {
  run(flow, way, place) is some(found) and found.has_passed and found.ending == :reads
}

spec fn passes(flow: Flow, way: Way, place: Place) -> Bool {
  run(flow, way, place) is some(found) and found.has_passed
}

// The places in a flow at which the log has to be under guard.
pub type Guarded { flow: Flow, before_reading: Set<Place>, reached: Set<Place> }
  claim every place: Place {
    @before_reading.has(place) == endings_via(@flow, place).reads
      and @reached.has(place) == endings_via(@flow, place).meets(all_endings)
  }

pub fn Guarded.of(take flow: Flow) -> Guarded {
  claim result.flow == old flow

  var before_reading = Set<Place>(), reached = Set<Place>()
  add_places(flow, Endings { reads: true }, edit before_reading)
  add_places(flow, all_endings, edit reached)
  Guarded { flow, before_reading, reached }
}

// A place that no way reaches stays under guard, in case it was left out of the flow by mistake.
pub fn Guarded.has(self, place: Place) -> Bool {
  // A release at any other place loses no record, whichever way the script goes.
  claim every way: Way {
    if reads_after(@flow, way, place) { result }
  } by {
    covers_every_way(@flow, way, place)
  }

  // A script that comes to a place is only kept under guard if some way from there does read.
  claim every way: Way {
    if result and passes(@flow, way, place) {
      any other: Way { reads_after(@flow, other, place) }
    }
  } by {
    covers_every_way(@flow, way, place)
    some_way_reads(@flow, place)
  }

  @before_reading.has(place) or not @reached.has(place)
}

data Endings {
  finishes: Bool = false,
  breaks: Bool = false,
  continues: Bool = false,
  raises: Bool = false,
  returns: Bool = false,
  reads: Bool = false,
}

fn Endings.of(ending: Ending) -> Endings {
  Endings {
    finishes: ending == :finishes,
    breaks: ending == :breaks,
    continues: ending == :continues,
    raises: ending == :raises,
    returns: ending == :returns,
    reads: ending == :reads,
  }
}

fn Endings.union(self, other: Endings) -> Endings {
  Endings {
    finishes: @finishes or other.finishes,
    breaks: @breaks or other.breaks,
    continues: @continues or other.continues,
    raises: @raises or other.raises,
    returns: @returns or other.returns,
    reads: @reads or other.reads,
  }
}

fn Endings.meets(self, other: Endings) -> Bool {
  (@finishes and other.finishes)
    or (@breaks and other.breaks)
    or (@continues and other.continues)
    or (@raises and other.raises)
    or (@returns and other.returns)
    or (@reads and other.reads)
}

fn Endings.only_if(self, condition: Bool) -> Endings {
  if condition { self } else { Endings {} }
}

const all_but_reading = Endings {
  finishes: true,
  breaks: true,
  continues: true,
  raises: true,
  returns: true,
}

const all_endings = Endings { ..all_but_reading, reads: true }

// Returns each way in which a flow may end.
fn endings(flow: Flow) -> Endings {
  claim result == endings_via(flow, none)

  match flow {
    :end(ending) => Endings.of(ending)
    :place(_) => Endings.of(:finishes)
    :either(one, other) => endings(one).union(endings(other))
    :attempt(body, handler, orelse) => {
      start = endings(body)
      Endings { ..start, finishes: false, raises: false }
        .union(endings(handler).only_if(start.raises))
        .union(endings(orelse).only_if(start.finishes))
    }
    :repeat(body, orelse) => {
      start = endings(body)
      Endings { ..start, finishes: start.breaks, breaks: false, continues: false }.union(
        endings(orelse)
      )
    }
    :protect(body, finally) => {
      start = endings(body)
      rest = endings(finally).only_if(start.meets(all_but_reading))
      (if rest.finishes { start } else { Endings { reads: start.reads } }).union(Endings {
        ..rest,
        finishes: false,
      })
    }
    :call(body, returned, orelse) => {
      start = endings(body)
      Endings { ..start, finishes: false, returns: false }
        .union(endings(returned).only_if(start.returns))
        .union(endings(orelse).only_if(start.finishes))
    }
  }
}

// Adds the places from which a flow may come to one of the wanted endings.
fn add_places(flow: Flow, wanted: Endings, edit found: Set<Place>) {
  claim every place: Place {
    found.has(place) == ((old found).has(place) or endings_via(flow, place).meets(wanted))
  }

  match flow {
    :end(_) => {}
    :place(here) => if wanted.finishes { _ = found.add(here) }
    :either(one, other) => {
      add_places(one, wanted, edit found)
      add_places(other, wanted, edit found)
    }
    :attempt(body, handler, orelse) => {
      start = endings(body)
      raises = endings(handler).meets(wanted)
      finishes = endings(orelse).meets(wanted)
      add_places(body, Endings { ..wanted, finishes, raises }, edit found)
      add_places(handler, wanted.only_if(start.raises), edit found)
      add_places(orelse, wanted.only_if(start.finishes), edit found)
    }
    :repeat(body, orelse) => {
      again = endings(flow).meets(wanted)
      add_places(
        body,
        Endings { ..wanted, finishes: again, continues: again, breaks: wanted.finishes },
        edit found,
      )
      add_places(orelse, wanted, edit found)
    }
    :protect(body, finally) => {
      start = Endings { ..endings(body), reads: false }
      rest = endings(finally)
      overrides = Endings { ..rest, finishes: false }.meets(wanted)
      before = if overrides { all_but_reading } else { wanted.only_if(rest.finishes) }
      add_places(body, Endings { ..before, reads: wanted.reads }, edit found)
      after = Endings { ..wanted, finishes: start.meets(wanted) }
      add_places(finally, after.only_if(start.meets(all_but_reading)), edit found)
    }
    :call(body, returned, orelse) => {
      start = endings(body)
      returns = endings(returned).meets(wanted)
      finishes = endings(orelse).meets(wanted)
      add_places(body, Endings { ..wanted, finishes, returns }, edit found)
      add_places(returned, wanted.only_if(start.returns), edit found)
      add_places(orelse, wanted.only_if(start.finishes), edit found)
    }
  }
}
