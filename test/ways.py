"""Runs a rewritten script's `main` every way that it can go, for release_points.py.

The script leaves each decision to this module: which branch to take, how often to loop, and whether
a call raises or a handler catches. Each way gives a list of events.
"""
import contextlib
import json
import os
import sys

MOST_WAYS = 400
choices, made, events = [], [], []


class Stopped(Exception):
    pass


def choose(count):
    made.append((choices[len(made)] if len(made) < len(choices) else 0, count))
    return made[-1][0]


def act(*_, results=1):
    choice = choose(results + 1)
    if choice == results:
        raise KeyError
    return choice


def flip(*_):
    return act(results=2)


def caught():
    return BaseException if choose(2) else ()


def look(record):
    return record


def times(*_):
    """Two rounds of one loop are enough to get from any place to any other."""
    if flip():
        yield True
        if ["again"] not in events and flip():
            events.append(["again"])
            yield True
        act()


def again(rounds):
    return next(rounds, False)


def keeper():
    """Returns a test that lets a loop over the records have any number of them."""
    rounds = times()
    return lambda _: events.append(["read"]) or again(rounds)


def note(at, is_fair=True):
    """Notes whether the guard would stop a change to the log. Moving it to where it is does no harm."""
    try:
        os.rename("log", "log")
        events.append(["released", at])
    except Stopped:
        events.append(["guarded" if is_fair else "excused", at])


def probe(at, *_):
    note(at)
    act()


def leave(at):
    """Lets a function return or raise straight away, which shows what may follow the call."""
    if choose(2):
        events.append(["left", at])
        return act() + 1


@contextlib.contextmanager
def managed(at):
    act()
    try:
        yield
    except BaseException:
        note(at, is_fair=False)  # Nothing is released on the way out of a statement that raises.
        if not flip():
            raise
    else:
        note(at)
        act()


def stop(_reason):
    raise Stopped


def explore():
    """Prints the ways, and whether that's all of them."""
    script, ways = {}, []
    with open("new.py") as source:
        exec(source.read(), script)
    script["_Watch"].stop = stop
    sys.addaudithook(lambda event, args: event == "open" and events.append(["read"]))
    while len(ways) < MOST_WAYS and (choices or not ways):
        made.clear()
        events.clear()
        with contextlib.suppress(KeyError, SystemExit):
            script["main"]()
        ways.append(events[:])
        while made and made[-1][0] + 1 == made[-1][1]:
            made.pop()
        choices[:] = [choice for choice, _ in made[:-1]] + [choice + 1 for choice, _ in made[-1:]]
    print(json.dumps([ways, not choices]))
