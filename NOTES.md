# Notes

## Open questions
None.

## Rules that must always hold
The known exceptions are under "Limits" in README.md.

1. The rewritten script prints what the original printed, given a log that the original could load and filter. Every reading gives the records that the original loaded, and each call returns, prints and raises what it did, from its own arguments.
2. Each total sees the same records in the same order as before, and ties pick the same record.
3. A calculation never shares a pass with one whose final result it needs.
4. A loop with unrecognized effects is never merged, and no file is moved earlier, or more often, than in the original.
5. There are no more passes than the dependencies force, and the reason given for each is true.
6. The log isn't held in memory. Where a scan or the load still collects items in a list or keeps whole records by key, or a loop adds items to a text, the explanation says so.
7. The original script is never run and never overwritten.
8. Running a rewritten script never loses a record or a file's contents that the original would have kept, even with a log that the original couldn't load or filter.
9. Searching a list, or asking for its length or its ends, never makes the number of readings grow with the size of the log.
10. A refusal gives the real cause and the line to change, and writes nothing.
11. A change that the script's own line makes to a record, or to a list in one, never gives a wrong report. That includes `+=`.
12. Moving scans into a function whose calls can be merged never costs a pass, and never makes the rewrite hold records that it didn't hold before. But streaming comes first: a filter that a function returns is streamed, even where the flat script would have held it and so saved a pass.

## Other rules
### Scripts and loads
- A script has to be UTF-8, in syntax that the Python this was built with can read. The new one has plain line ends.
- A script is refused if it uses `eval`, `exec`, `globals()`, `locals()`, `vars()`, `import *` or a name of the added helpers, such as `_log`, or if it compares records with `is`.
- A line between the log's opening and its load is repeated for each reading if it may move the file or a reader, or change a value, such as the header, that the load both makes and needs. It can't have effects, or call a function that uses such a value by name. Unrecognized code there may be given the header, and the load then uses a copy of it as that code left it, unless a reader or a repeated line needs it too, which is refused.
- A load can set its variables by `:=` or in branches, and each reading starts with the values that they had above it, or with none. Loops right after it may convert the records in place. It's refused if it carries a variable over to the next time that it runs, changes a record after appending or yielding it, or puts an iterator in a record.
- A `try` around the load may only catch `OSError`, `IOError`, `EnvironmentError`, `FileNotFoundError`, `PermissionError`, `IsADirectoryError` and `NotADirectoryError`. Each handler has to end by exiting, raising or returning, which includes argparse's `error` or `exit` and a function of the script's that always exits. One in a function whose result is the log can't return, and the list can't be scanned in a handler or the `finally`.
- The first thousand records are also read where the load used to be, so a later failure to read may miss its handlers. Lines that are added to a file of the log after it's first read are left out, and a change of folder makes no difference.

### Passes
- A calculation's error is raised on its original line, and only if that line is reached.
- Dependencies are found cautiously, in four ways. All that a statement sets needs all that it reads. Two names that share an object anywhere do so on every line. A change to a collection may change whatever was taken from it, and a record's field counts as the record. Unrecognized code may change whatever it was given, or one of the script's functions changes, and may hand that back, so a change to anything that came from such code may be to it. A pass's reason counts as true if it names such a dependency.
- An argument of `dict`, `OrderedDict`, `defaultdict`, `update` or `|=` counts both as a mapping and as pairs, unless it's plainly one of those. A class's own collections count as given to unrecognized code, and its properties and operators count as calls. Looking up a key in a `defaultdict`, other than by `.get`, counts as changing it, and so may `+=` on a part of some JSON or on an option.
- A `replace` with one argument is taken to move a file, unless it's plainly a text's or a date's, or is given a number or a date's keyword. In a script that imports pathlib, so is one that's handed on, or whose `*` or `**` arguments may be just one.
- A line that only works out a value is repeated inside a calculation that needs it early. Any other line that may change an input makes the calculation wait for it. So does one that makes a table which the result holds and the script changes, or that sets a variable which a lambda keeps for later.
- A calculation with a `while` loop, in itself or in a function that it calls, waits for each line above it that may exit, return or raise by the script's own words, and for each `if` around it, even if that costs a pass. The first kind includes `assert`, a parser's `error`, a `break` or `continue` that skips it, the script's functions and methods that exit or raise, and the other branch of an `if`. A conditional expression, `and`, `or`, `match` and `while` count as an `if`. If what it waits for is in its own statement, it isn't merged. A loop in a filter or a repeated line waits for what's above that line.
- A scan in a loop that makes a new collection reads the log each time around. The list's length and its ends are only read once. A loop inside an `if` is only merged if the script's last scans are all in that branch, and one inside a `try` only if the load is too, unless that statement has a call that's written out.
- If every calculation in the first shared pass may wait for an unmerged scan, its reason says that they don't wait for "other merged ones".

### What's held
- A filter's list is built if something needs it as a list, or if its inputs may change before its last scan. Decimal's settings count as an input of any arithmetic, and the locale and the time zone of any work on dates. A script that changes one of those after its load has used it is refused.
- A search is an `in` or a `not in`, here or in a function that's passed the list, or an `any`, `all` or `next` that's called for each record. It builds a filter's list if the loop around it may get longer with the log.
- A scan needs a real list if it's in an `f"{…=}"`, or in a generator or a lambda that's kept for later, even through `enumerate` or `map`. So it's refused if it's of the log, and it holds a filter.
- A dict or a set that keeps whole records is listed as held, whatever its key is. A whole record is an item of the load, unless that's plainly one field, or a dict or the like that a filter makes. So is a copy of one, a line that's stripped, split or parsed, anything that holds one, and what a library returns when it's given one. A value that a scan builds field by field isn't, and nor are a dict's keys, as in a `Counter`.
- A `sorted(…)` that's cut on the spot by `[:N]`, `[-N:]`, `[0]` or `[-1]` is an extreme, even in a call that's left as it is. N is a whole number, a name, or an attribute of one. It stays a list, and is listed as held, if the cut plainly takes nearly everything, if it may have effects, as when it calls unrecognized code or a key that's passed to a call that's left as it is, if it compares by `cmp_to_key` or the script's own `__lt__`, or if it has `*` or `**` arguments. In a call that's left as it is, so does one that's of a slice or in an `f"{…=}"`.
- Such a sort only drops items while its keys are sure to be in one order: numbers other than NaN, text, dates and times, paths, addresses, UUIDs, and tuples, lists and ordered dataclasses of those. At any other key, a comparison that fails, or an N that turns out to be `None` or negative, it sorts all its items, and reads the log again if it has dropped some. Rule 1 comes before rules 5 and 6 there, and the explanation can't say so.

### The script's own functions
- A call that's given the log or a filter, or whose function uses one by name, is planned as if the function's body were written there. Its variables are renamed, so that `column` becomes `column_1`, and each argument and effect happens as often as before and in the same order. It shows no line of its own in a traceback, and if it raises, its variables last until the script's do, so a file that it left open isn't closed yet.
- A call is left as it is in the cases below. Each of its scans then reads the log by itself, and the reason gives the cause. The script is refused if that function uses the log by name.
  - A loop or a comprehension repeats it, its arguments don't fit, or it's in the third part of a chained comparison, a later item of a `with`, a handler's type or a case's guard.
  - Its function is decorated, recursive, a generator, a method or async, or takes `*` or `**` arguments.
  - Its function defines a class, or a function whose name the script may show, or keeps its variables for later while the load is in a loop, or has a `return` that a `finally`, an `except*` or an async block may undo.
  - The script is only accepted that way, or its calls would be nested too deeply for Python.
- A function that returns a filter makes a filter, and an early `return` costs no pass, unless a `while` loop has to wait for it. What a function can't do without a real list is refused at its own line.
- A function that may return one of several lists holds them, and is refused if one is the log itself. An `if not rows: return []` doesn't count, if all that follows is a list comprehension over `rows`, or a loop over it that appends, and the return of that list. A filter is also held if it's made in a `try` or a `with` that the load isn't in, other than a file's.
- No pass runs in the middle of an `if`, a `try` or such a `with` around a call. A scan that needs a value from there reads the log by itself.
- Scans, filters and held lists are listed once for each call, with " in `CALL` on line N" for each call that leads to them, innermost first. A returned filter is listed once, by the caller's name and line for it, or as the call if it has no name. One that's written in a call goes by its parameter's name.

### When the new script stops
- A script that's stopped runs no handlers, `finally` blocks or exit functions. Its other files are flushed, unless that may write over their contents while a record may still be bad. A bad record stops it in that way if the scan is in a call that's left as it is, or in a `try` or a `with` that the load isn't in, other than a file's.
- The guard covers each file of the log under any name, and each link and folder that it's loaded through. Adding lines to the log's end is always allowed.
- A scan may still be to come if any way through the script leads to one whose pass hasn't run, whatever its conditions are. Any call may raise, any handler may catch that, and any `with` but a file's may swallow it. If the list is passed to an `async def`, a scan may be to come until the load's block ends.
- The guard is released before a statement, at the end of a `with`'s body, or right after the expression that has the last scans. So it still holds in a condition or a `with` item that's reached without passing one of those, in a `with` that an exception leaves before its last scan, and all through an `async for`, an `async with` or a `try` with `except*` that has a scan. A call that's left as it is only releases it if it's the statement's one scan, and no scan can follow however the call ends.
- The check for bad records takes the load and the filters made so far through every record, with the values that their inputs had at the time. It costs one reading, or none if they've all been through, and isn't counted as a pass. A link, a folder that's moved or deleted as a whole, and a temporary file that the script has written count as having contents, but a module in `__pycache__` doesn't.
- A handler for a bad record's error can change files as it did in the original, if the script had only printed and set variables of the load's own block since the load. Otherwise the check stops it.
- A filter that's never scanned, and is made after the log has been changed, can't be checked. The script stops before a second change to the log, and goes on with any other file, as rule 1 asks.
- A log of several files is read once more if the script moves or deletes even an empty file before the first full reading, to find out which files they are. If there's a handler for a missing file, that reading is always made, where the load used to be.
- A change to a record that isn't refused stops the script, even if no later scan would see it. That covers a record that has come back through unrecognized code or a route that's only guessed at, one that an unmerged loop has just been given, and `+=`, `-=`, `*=`, `|=`, `&=` or `^=` on a collection in a record or in a filter's item. Adding an empty list doesn't count, and nor does finishing a record while it's loaded. These checks can make a pass up to two thirds longer. If the records hold the header itself, a later change to that is refused.
