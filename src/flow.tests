const here = Place { code: 1 }

fn needs_guard(take parts: List<Flow>) -> Bool { Guarded.of(in_order(parts)).has(here) }

test "a place is guarded if a reading comes after it" {
  expect needs_guard([:place(here), :end(:finishes), :either(:end(:returns), :end(:reads))])
  expect not needs_guard([:either(:end(:finishes), :end(:reads)), :place(here)])
  expect not needs_guard([:either(:place(here), :end(:reads))])
}

test "so is a place that isn't in the flow, or can't be reached" {
  expect needs_guard([])
  expect needs_guard([:end(:returns), :place(here)])
}

test "a loop may go round to a reading, unless it's left" {
  (ending, is_guarded) =
    each((Ending.finishes, true), (Ending.continues, true), (Ending.breaks, false))
  body = in_order([:either(:end(:reads), :place(here)), :end(ending)])
  expect needs_guard([:repeat(body, :end(:finishes))]) == is_guarded
}

test "a finally runs after a return, and can cancel it" {
  body = in_order([:place(here), :end(:returns)])
  expect needs_guard([:protect(body, :end(:reads))])
  expect not needs_guard([:protect(body, :end(:finishes)), :end(:reads)])
  expect needs_guard([:repeat(:protect(body, :end(:breaks)), :end(:returns)), :end(:reads)])
}

test "a handler doesn't catch what its else raises" {
  raising = in_order([:place(here), :end(:raises)])
  expect needs_guard([:attempt(raising, :end(:reads), :end(:finishes))])
  expect not needs_guard([:attempt(:either(:end(:raises), :end(:finishes)), :end(:reads), raising)])
}

test "a return only skips the rest of its own call" {
  body = in_order([:place(here), :end(:returns)])
  expect not needs_guard([:call(body, :end(:finishes), :end(:reads))])
  expect needs_guard([:call(body, :end(:finishes), :end(:finishes)), :end(:reads)])
  expect needs_guard([:call(body, :end(:reads), :end(:finishes))])
}
