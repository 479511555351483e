# Notes

## Open questions
None.

## Rules that must always hold
1. The rewritten script prints what the original printed, given a log that the original could load and filter.
2. Each total sees the same records in the same order as before, and ties pick the same record.
3. A calculation never shares a pass with one whose final result it needs.
4. A loop with unrecognized effects is never merged.
5. There are no more passes than the dependencies force, and the reason given for each is true.
6. The log isn't held in memory. Where a scan or the load still collects items in a list or keeps whole records by key, or a loop adds items to a text, the explanation says so.
7. The original script is never run and never overwritten.
8. Running a rewritten script never loses a record that the original would have kept, within the limit that README.md gives.
9. Searching a list, or asking for its length or its ends, never makes the number of readings grow with the size of the log.
10. A refusal gives the real cause, and the line to change.
11. A log that the original couldn't load or filter never costs a file's contents that the original would have kept, within the limit that README.md gives.
12. A list that's changed inside a record by `+=` never gives a wrong report.
13. Moving scans into a function whose calls can be merged never costs a pass, and never makes the rewrite hold records that it didn't hold before. The exception is that streaming comes first: a filter that a function returns is streamed, even where the flat script would have held it and so saved a pass.
14. Calls never get mixed up: each one returns, prints and raises what it did in the original, from its own arguments.
15. Every reading gives the records that the original loaded, or the script is refused.
16. No file is moved earlier, or more often, than in the original.
17. A change that the script's own line makes to a record never gives a wrong report, within what README.md assumes.

## Other rules
- A script that can't do without its list, as when it sorts the list in place or changes its records, is refused. Nothing is written, and the line is named.
- A call that's given the log or a filter, or whose function uses one by name, is planned as if the function's body were written there, with its own variables. Each argument is worked out, and each effect happens, as often as before and in the same order.
- A function that returns a filter makes a filter. An early `return` costs no pass, unless a `while` loop has to wait for it. What a function can't do without a real list is refused at its own line.
- A call is left as it is if a loop or a comprehension repeats it, or if its function is decorated, recursive, a generator, a method or async, or takes `*` or `**` arguments. If the script is accepted, the call's reason gives that cause.
- A call is also left as it is if its function defines a class, or a function whose name the script may show, or keeps its variables for later while the load is in a loop, or has a `return` that a `finally`, an `except*` or an async block may undo. So is one in the third part of a chained comparison, a later item of a `with`, a handler's type or a case's guard, and one whose arguments don't fit. So are a function's calls if the script is only accepted that way, and all calls if they'd be nested too deeply for Python.
- A function that may return one of several lists holds them, as an `if` outside one would, and is refused if one is the log itself. An `if not rows: return []` doesn't count if all that follows is a list comprehension over `rows`, or a loop over it that appends, and the return of that list. Any other filter there, such as `list(filter(…))`, is held, and so is one below any other test, such as `len(rows) == 0`. A filter that's made in a `try` or a `with` that the load isn't in, other than a file's, is held in a function too.
- No pass runs in the middle of an `if`, a `try` or such a `with` around a call. A scan that needs a value from there reads the log by itself.
- A call that's written out shows no line of its own in a traceback. If it raises, its variables last until the script's do, so a file that it left open isn't closed yet.
- Scans and filters are listed once for each call, with " in `CALL` on line N" for each call that leads to them, innermost first. So are lines under "Still held in memory". A returned filter is listed once, by the caller's name and line for it, or as the call if it has no name. One that's written in a call goes by its parameter's name.
- A `replace` with one argument is taken to move a file, as `rename` does, unless it's plainly a text's or a date's, or is given a number or a date's keyword. In a script that imports pathlib, so is one that's handed on, or whose `*` or `**` arguments may be just one.
- Printing is an unrecognized effect, so a loop that prints keeps a pass to itself.
- A scan that was merged into a pass which has already run isn't "still to come".
- A pass's reason is true if the dependency that it names is a cautious guess, in one of the four ways listed below.
- A script isn't refused because unrecognized code below its load, such as `bisect.insort(skipped, …)`, may change its records or what the load uses. README.md says what's assumed.
- A line between the log's opening and its load is repeated for each reading if it may move the file or a reader, or change a value, such as the header, that the load both makes and needs. The script is refused if that line has effects, or calls a function that uses such a value by name.
- Unrecognized code there may be given the header, and the load then uses a copy of it as that code left it. The script is refused if a reader or a repeated line needs that header too.
- `except OSError` catches "only failures to open a file", as do `IOError`, `EnvironmentError`, `FileNotFoundError`, `PermissionError`, `IsADirectoryError` and `NotADirectoryError`. A failure to read that comes after the first thousand records may miss such a handler.
- One log is streamed: the loaded list that's scanned most. Other files are loaded as before.
- A calculation's error is raised on its original line, and only if that line is reached. An error in loading or in a filter comes when a scan reaches the bad record, which may be later than before, or never.
- The first thousand records are also read where the load used to be. Lines that are added to a file of the log after it's first read are left out.
- A scan may still be to come if any way through the script leads to one, whatever its conditions are. Any call may raise, any handler may catch that, and any `with` but a file's may swallow it. If the list is passed to an `async def`, a scan may be to come until the load's block ends.
- The guard is released before a statement, at the end of a `with`'s body, or right after the expression that has the last scans. So it still holds in a condition or a `with` item that's reached without passing one of those, in a `with` that an exception leaves before its last scan, and all through an `async for`, an `async with` or a `try` with `except*` that has a scan. A call that's left as it is only releases it if it's the statement's one scan, and no scan can follow however the call ends.
- A script that's stopped, to save its log or by one of its checks, runs no handlers, `finally` blocks or exit functions. Its other files are flushed, unless that may write over their contents while a record may still be bad. A bad record stops it in that way if the scan is in a call that's left as it is, or in a `try` or a `with` that the load isn't in, other than a file's.
- The check for bad records counts a link, and any folder that's moved or deleted as a whole, as having contents. It counts a temporary file that the script has written too, but not a module that Python saves in `__pycache__`.
- A handler for a bad record's error can change files as it did in the original, if the script had only printed and set variables of the load's own block since the load. Otherwise the check stops it.
- A filter that's never scanned, and is made after the log has been changed, can't be checked. The script stops before a second change to the log, and goes on with any other file, as rule 1 asks.
- A log of several files is read once more if the script moves or deletes even an empty file before the first full reading, to find out which files they are. If there's a handler for a missing file, that reading is always made, where the load used to be.
- A handler also ends by exiting if it calls argparse's `error` or `exit`, or a function of the script's that always exits. One in a function whose result is the log can't return. The list can't be scanned in a handler or the `finally` of its load's `try`.
- If every calculation in the first shared pass may wait for an unmerged scan, its reason says that they don't wait for "other merged ones".
- A line that only works out a value is repeated inside a calculation that needs it early. Any other line that may change an input makes the calculation wait for it. So does one that makes a table which the result holds and the script changes, or that sets a variable which a lambda keeps for later.
- A calculation that has a `while` loop, itself or in a function that it calls, waits for each line above it that may exit, return or raise by the script's own words. Those include `assert`, a parser's `error`, a `break` or `continue` that skips it, the script's functions and methods that exit or raise, and the other branch of an `if` around it. If that line is in the calculation's own statement, it isn't merged. A loop in a filter or a repeated line waits for what's above that line.
- Such a calculation is never run before each `if` around it has let it through, even if that costs a pass. A conditional expression, `and`, `or`, `match` and a `while` statement count as an `if`. If the condition is in the calculation's own statement, it isn't merged.
- Dependencies are found cautiously, in four ways. All that a statement sets needs all that it reads. Two names that share an object anywhere do so on every line. A change to a collection may change whatever was taken from it, and a record's field counts as the record. Unrecognized code may change whatever it was given, or one of the script's functions changes, and may hand that back, so a change to anything that came from such code may be to it. "Needs" and "may change" in the explanation mean no more than that.
- An argument of `dict`, `OrderedDict`, `defaultdict`, `update` or `|=` counts both as a mapping and as pairs, unless it's plainly one of those. A class's own collections count as given to unrecognized code.
- `+=` and the like on a part of some JSON, or on an option, may count as changing a collection. A property or an operator of the script's own classes counts as a call.
- If `+=`, `-=`, `*=`, `|=`, `&=` or `^=` is about to be done to a list, a dict or a set that's in a record or in a filter's item, the script stops, even if no later scan would see it. Adding an empty list doesn't count, and nor does finishing a record while it's loaded.
- If one of the script's own lines is about to change a record, or a collection in one, that has come back through unrecognized code or a route that's only guessed at, the script stops, even if no later scan would see it. If the records hold the header itself, a later change to that is refused.
- A whole record is an item of the load, unless that's plainly one field, or a dict or the like that a filter makes. So is a copy of one, a line that's stripped, split or parsed, anything that holds one, and what a library returns when it's given one. A value that a scan builds field by field isn't, and records that are only a dict's keys, as in a `Counter`, aren't listed.
- Looking up a key in a `defaultdict` counts as changing it. `.get` doesn't.
- A scan that depends on an enclosing loop's variable reads the log each time around, and so does each scan in a call that's left as it is, and each that makes a new collection. The list's length and its ends are only read once. A loop inside an `if` is only merged if the script's last scans are all in that branch, and one inside a `try` only if the load is too, unless that statement has a call that's written out.
- A scan in a generator or a lambda that's kept for later needs a real list, even if it's handed on through `enumerate` or `map`.
- A scan in an `f"{…=}"` can't be edited, since its code is printed. It's refused if it's of the log, and holds a filter.
- A filter's list is still built if something needs it as a list, or if its inputs may change before its last scan. Decimal's settings count as an input of any arithmetic, and the locale and the time zone of any work on dates. A script that changes one of those after its load has used it is refused.
- A load can set its variables by `:=` or in branches. Each reading starts with the values that they had above it, or with none.
- A load is refused if it carries a variable over to the next time that it runs, changes a record after appending or yielding it, or puts an iterator in a record.
- A `sorted(…)` that's cut on the spot by `[:N]`, `[-N:]`, `[0]` or `[-1]` is an extreme, even in a call that's left as it is. N is a whole number, a name, or an attribute of one. Any other cut, such as `[0:5]`, `[:n + 1]` or `[:options["top"]]`, leaves it a list. So does one that plainly takes nearly everything, such as `[-0:]`, or `[:n]` where `n` is only ever `None` or negative. If that only shows when the script runs, the sort holds its items then.
- Such a sort also stays a list, and is listed as held, if it has effects or may have, as when it calls unrecognized code or a key that's passed to a call that's left as it is. So it does if it compares by `cmp_to_key` or the script's own `__lt__`, if it has `*` or `**` arguments, and in a call that's left as it is if it's of a slice or in an `f"{…=}"`.
- It only drops items while its keys are sure to be in one order: numbers other than NaN, text, dates and times, paths, addresses, UUIDs, and tuples, lists and ordered dataclasses of those. At any other key, or a comparison that fails, it sorts all its items as the original did. After its first thousand items that takes another reading. Rule 1 comes before rules 5 and 6 there, and the explanation can't say so.
- It doesn't compare an item that it has dropped with a later one. So it may give an answer where the original failed to compare those two, as with `(temp, record)` pairs whose only ties are far apart.
- `heapq.nlargest` and `nsmallest` may put values in another order if one is NaN and they're asked for all the values that there are.
- A search is an `in` or a `not in`, here or in a function that's passed the list. It builds the filter's list if the loop around it may get longer with the log. `any`, `all` and `next` count too, when they're called for each record. Other scans inside a loop still read the log each time around.
- Scripts that use `eval`, `exec`, `globals()`, `locals()`, `vars()`, `import *` or a name of the added helpers, such as `_log`, are refused. So is one that compares records with `is`, or that uses the log by name in a function whose call is left as it is.
- A script has to be UTF-8, in syntax that the Python this was built with can read. The new one has plain line ends.
