# ---- Added by single-pass: what it takes to stream the log. ----
# _Log and _Filter stand in for the script's lists, and a _Pass feeds one reading to several calculations.
# The rest stops the script before it can give a wrong report or lose a file, in one of two ways:
# - _Watch.stop ends it at once. That's for a fault in the log or the files, wherever the script has got to.
# - _Calculation.stop_if_reached is for a fault in the script's own code, which a pass may be running early.
import atexit as _atexit
import builtins as _py
import collections as _collections
import contextlib as _contextlib
import contextvars as _contextvars
import gc as _py_gc
import itertools as _itertools
import math as _math
import os as _os
import queue as _queue
import stat as _py_stat
import sys as _sys
import threading as _threading
import types as _py_types
import weakref as _weakref


class _Log:
    """Stands in for the list of records, and reads them again each time it's looped over.

    Every reading is checked against the first.
    """
    BATCH_SIZE = 1000
    last_lent = [], "[]"
    number = -1  # A filter's number is its step in the script, and the load comes before them all.

    def __init__(self, read, guard, reads_all=False, inputs_change=False):
        self.read, self.guard, self.size, self.checksums, self.known = read, guard, None, {}, {}
        self.frozen_read, self.inputs_change = _Frozen(inputs_change).function(read), inputs_change
        guard.folder = guard.folder or _Guard.working_folder()
        for _ in self.batches():  # A missing file is reported here, as it was before.
            if not reads_all:
                break
        guard.record_check.log = self

    def __iter__(self):
        for batch in self.batches():
            yield from _Log.lend(batch)

    def through(self, convert, inputs_change=False):
        def converted(read=self.read):  # The load is done with a batch before any of it is converted.
            records = read()
            batches = _py.iter(lambda: [*_itertools.islice(records, _Log.BATCH_SIZE)], [])
            return convert(_itertools.chain.from_iterable(batches))

        return _Log(converted, self.guard, inputs_change=inputs_change)

    def batches(self, is_frozen=False):
        _Log.check_unchanged(*_Log.last_lent)  # A loop that ends with a break skips its own check.
        records = _itertools.islice(self.frozen_read() if is_frozen else self.read(), self.size)
        record_check = self.guard.record_check
        is_comparable = not (is_frozen and self.inputs_change) or record_check.has_lost_log  # A copy may print differently.
        for index in _itertools.count():
            try:
                batch = self.guard.load(_itertools.islice(records, self.BATCH_SIZE))
            except _py.Exception as error:
                if index in self.checksums:  # These records could be read before.
                    _Watch.stop(record_check.real_cause(f"the log changed while this script was reading it: {error!r}"))
                record_check.errors.append(error)
                raise
            if record_check.tracks_owners:
                _Owned.add(batch)
            checksum = _py.hash(_py.repr(batch))
            if is_comparable and self.checksums.setdefault(index, checksum) != checksum:
                _Watch.stop(record_check.real_cause("the log changed while this script was reading it"))
            if _py.len(batch) < self.BATCH_SIZE:
                self.size = index * self.BATCH_SIZE + _py.len(batch)
                yield batch
                return
            yield batch

    @_py.staticmethod
    def lend(records):
        """Hands records to code that wasn't recognized, and stops the script if that changes them."""
        lent = _Log.last_lent = records, _py.repr(records)
        yield from records
        _Log.check_unchanged(*lent)

    @_py.staticmethod
    def check_unchanged(records, text):
        if _py.repr(records) != text:
            _Watch.stop("a record was changed, and later passes wouldn't see that")


class _Filter:
    """Stands in for a list that was made from the records."""

    def __init__(self, records, number, select, inputs_change=False):
        self.records, self.number, self.select, self.guard = records, number, select, records.guard
        self.frozen_select, self.known = _Frozen(inputs_change).function(select), {}
        self.guard.record_check.filters.append(self)

    def __iter__(self):
        for record in self.guard.record_check.filtering(self.number, self.select(self.records)):
            yield from _Log.lend([record])

    def made_from(self, log):
        source = self.records.made_from(log) if _py.isinstance(self.records, _Filter) else log
        return self.guard.record_check.filtering(self.number, self.frozen_select(source))

    def check(self, log):
        _Watch.state.is_checking = True
        try:
            _count(self.made_from(log))
        except _py.BaseException as error:
            self.guard.record_check.outcomes[self.number] = error


class _Frozen:
    """Makes functions that go on seeing the values which their variables have now.

    The guard may run a load or a filter long after its last scan, when the script has moved on.
    """

    def __init__(self, copies_objects):
        self.copies_objects, self.functions, self.copies = copies_objects, {}, {}

    def function(self, original):
        if original not in self.functions:
            names, variables = _Frozen.names_in(original.__code__), {"__builtins__": _py, "__name__": __name__}
            cells = [_py_types.CellType() for _ in original.__closure__ or []]
            made = self.functions[original] = _py_types.FunctionType(original.__code__, variables, closure=(*cells,))
            made.__defaults__ = (*(self.value(value, names) for value in original.__defaults__ or []),)
            made.__kwdefaults__ = {name: self.value(value, names) for name, value in (original.__kwdefaults__ or {}).items()}
            variables.update({name: self.value(_py.globals()[name], names) for name in names if name in _py.globals()})
            for cell, source in _py.zip(cells, original.__closure__ or []):
                with _contextlib.suppress(_py.ValueError):  # It has no value yet.
                    cell.cell_contents = self.value(source.cell_contents, names)
        return self.functions[original]

    @_py.staticmethod
    def names_in(code):
        inner = [each for each in code.co_consts if _py.isinstance(each, _py_types.CodeType)]
        return {*code.co_names}.union(*_py.map(_Frozen.names_in, inner))

    def value(self, value, names):
        if _py.isinstance(value, _py_types.FunctionType) and value.__globals__ is _py.globals():
            return self.function(value)
        if not self.copies_objects:
            return value
        if _py.isinstance(value, _py_types.ModuleType):
            return _py_types.SimpleNamespace(**{name: self.copy(part) if name in names else part
                                                for name, part in _py.vars(value).items()})
        return self.copy(value)

    def copy(self, value):
        from copy import deepcopy  # Few scripts need this, and one may have a copy.py of its own beside it.
        try:
            return deepcopy(value, self.copies)
        except _py.Exception:
            return value


class _Owned:
    """Knows the records and the collections inside them, for as long as the script can reach them."""
    CHANGEABLE = _py.list, _py.dict, _py.set, _collections.deque
    PLAIN = {_py.str, _py.float, _py.int, _py.bool, _py.type(None)}
    known, room = {}, 0  # Each is kept by its id, which nothing else can have meanwhile.

    @_py.staticmethod
    def check_by_type(target, operand):
        """Comes before a `+=` or the like whose target is one of them, if it's a collection at all."""
        if _py.type(target) not in _Owned.PLAIN and _py.isinstance(target, _Owned.CHANGEABLE) and operand not in ([], ()):
            _Calculation.stop_if_reached("an update such as += would change a collection inside a record, and other scans "
                                         "wouldn't see that. Make it start from a copy")
        return operand

    @_py.staticmethod
    def check_by_identity(target, operand):
        """Comes before one whose target may also be a collection of the script's own."""
        return _Owned.check_by_type(target, operand) if _py.id(target) in _Owned.known else operand

    @_py.staticmethod
    def check_object(target):
        """Comes before an assignment to a part of what may be one of them."""
        changed = target.maps[0] if _py.type(target) is _collections.ChainMap else target
        if _py.id(changed) in _Owned.known and not _py.isinstance(changed, _py.tuple):
            _Calculation.stop_if_reached("a record was changed, and later passes wouldn't see that")
        return target

    @_py.staticmethod
    def check_receiver(target):
        """Comes before an `append` or the like, which may also be the name of a dataclass's field."""
        return target if _py.hasattr(_py.type(target), "__dataclass_fields__") else _Owned.check_object(target)

    @_py.staticmethod
    def add(values):
        known, plain, kind = _Owned.known, _Owned.PLAIN, _py.type
        if _py.len(known) > _Owned.room:
            for key in [*known]:
                if _sys.getrefcount(known.get(key)) <= 2:  # Only this table and this call have it.
                    known.pop(key, None)
            _Owned.room = 2 * _py.len(known) + _Log.BATCH_SIZE
        while values := [value for value in values if kind(value) not in plain and _py.id(value) not in known and (
                _py.isinstance(value, (_Owned.CHANGEABLE, _py.tuple)) or _py.hasattr(kind(value), "__dataclass_fields__"))]:
            known.update(_py.zip(_py.map(_py.id, values), values))
            values = _py_gc.get_referents(*values)

    @_py.staticmethod
    def adding(records):
        for record in records:
            if _py.type(record) not in _Owned.PLAIN and _py.id(record) not in _Owned.known:
                _Owned.add([record])
            yield record


class _Uncaught:
    """Keeps a bad record's error from the handlers around a scan, which weren't around the load."""

    def __init__(self, records):
        self.records, self.known = records, _py.getattr(records, "known", {})

    def __iter__(self):
        try:
            yield from self.records
        except _py.Exception as error:
            _Calculation.stop_if_reached(f"a record couldn't be read or filtered: {error!r}")


class _Listlike(_Uncaught):
    """Stands in for a list in one of the script's own functions, whose scans are left as they are."""

    def __init__(self, records, last_user=None):
        _Uncaught.__init__(self, records)
        self.last_user = last_user  # The number of the parameter, if any, through which the last scan is made.

    @_py.staticmethod
    def hand_on(records, user, next_user):
        if _py.isinstance(records, _Listlike) and records.last_user == user:
            return _Listlike(records.records, next_user)  # The caller's own can still release the guard.
        return records

    @_py.staticmethod
    def release(records, user, value=None):
        if _py.isinstance(records, _Listlike) and records.last_user == user:
            records.records.guard.release()
        return value

    def __len__(self):
        return _count(self)

    def __getitem__(self, index):
        if _py.isinstance(index, _py.slice) and index.stop is None and index.start >= 0:
            return [*_py.iter(self)][index]
        return _item(self, index)


class _Pass:
    """Reads the log once, and hands each batch of records to each calculation in turn."""

    def __init__(self, log, is_spare=False):
        """A spare is the copy of a pass that runs when an early return skips it, and works just the same.

        `is_spare` is only a mark, by which single-pass (in outline.stet) tells it from the planned passes.
        """
        self.log, self.calculations = log, []

    def add(self, calculate):
        self.calculations.append(_Calculation(calculate, self.log))
        return self.calculations[-1].result

    def run(self, is_frozen=False):
        for batch in _itertools.chain(self.log.batches(is_frozen), [None]):
            for calculation in self.calculations:
                calculation.feed(batch)


class _Calculation:
    """Runs the script's own code, so sums round and ties break exactly as they did.

    Its thread is only there to pause it between batches: no two ever run at once. An error is kept
    until the script asks for the result, which is where it happened before.
    """

    class Failure(_py.BaseException):
        """A reason to stop the script, if it gets as far as asking for the result."""

    class Current(_threading.local):
        """What's known of the calculation that this thread is running, if any."""
        is_running = False
        failure = None
        early_filters = None  # The filters that it applies for itself, ahead of the lines that make them.

    current = Current()

    def __init__(self, calculate, log):
        self.inbox, self.paused = _queue.SimpleQueue(), _queue.SimpleQueue()
        self.is_done, self.value, self.error = False, None, None
        _threading.Thread(target=_contextvars.copy_context().run, args=(self.work, calculate, log), daemon=True).start()
        self.paused.get()

    def work(self, calculate, log):
        self.current.is_running, self.current.early_filters = True, []
        readings = [_py.iter(self.next_batch, None), log.batches()]  # Only a sort that starts again needs its own.
        try:
            self.value = _py_sorted.retrying(lambda: calculate(_itertools.chain.from_iterable(readings.pop(0))))
        except _py.BaseException as error:
            self.error = error
        for records in _py.reversed(self.current.early_filters):  # The log may be gone by the time that they're made.
            with _contextlib.suppress(_py.BaseException):
                _count(records)
        self.is_done, self.error = True, self.current.failure or self.error
        self.paused.put(None)

    def next_batch(self):
        self.paused.put(None)
        return self.inbox.get()

    def feed(self, batch):
        if not self.is_done:
            self.inbox.put(batch)
            self.paused.get()

    def result(self):
        if _py.isinstance(self.error, _Calculation.Failure):
            _Calculation.stop_if_reached(*self.error.args)
        if self.error is not None:
            raise self.error
        return self.value

    @_py.staticmethod
    def stop_if_reached(reason):
        """Stops the script when it asks for this calculation's result, or at once outside a calculation."""
        if _Calculation.current.is_running:
            _Calculation.current.failure = _Calculation.Failure(reason)  # A handler in the calculation may catch it.
            raise _Calculation.current.failure
        _Watch.stop(reason)


class _Guard:
    """Keeps the log's files where they were and as they were, until it's released.

    Any change that it allows still has to get past its RecordCheck.
    """
    active = []

    class RecordCheck:
        """Lets no file's contents go until the load and the filters have been through every record.

        The original got no further than its load or a filter if a record was bad, and so kept every file.
        """

        def __init__(self, leaves_trace, tracks_owners):
            self.leaves_trace, self.tracks_owners = leaves_trace, tracks_owners
            self.log, self.filters, self.lock = None, [], _threading.Lock()
            self.errors = []  # Each error that a bad record has caused.
            self.outcomes = {}  # By its number, the error that ended the load or a filter, or None for a filter that finished.
            self.raised = None  # The type of such an error, once the script has had it as the original did.
            self.has_lost_log = False  # Once the script has changed its log, a later filter can't be checked.

        def filtering(self, number, records):
            """Passes on a filter's records, and notes how they end."""
            def noted():
                try:
                    for record in _Owned.adding(records) if self.tracks_owners else records:
                        yield record
                except (_py.Exception, _py.SystemExit) as error:
                    self.outcomes[number] = error
                    self.errors.append(error)
                    raise
                self.outcomes[number] = None

            passed_on = noted()
            if _Calculation.current.is_running and _py.all(each.number != number for each in self.filters):
                _Calculation.current.early_filters.append(passed_on)
            return passed_on

        def unfinished(self):
            log = [self.log] if self.log and self.log.size is None else []
            return [each for each in log + self.filters if each.number not in self.outcomes]

        def first_error(self):
            """Returns the error that the original would have stopped at, of those that are known."""
            errors = (self.outcomes.get(each.number) for each in [_Log, *self.filters])
            return _py.next((error for error in errors if error is not None), None)

        def has_passed(self):
            return not self.unfinished() and self.first_error() is None

        def finish(self):
            """Takes the load and the filters through every record in one reading, unless they all have been."""
            with self.lock:
                if not self.unfinished() or _Log.number in self.outcomes:
                    return
                reading = _Pass(self.log)
                for each in self.unfinished():
                    if each is not self.log:
                        reading.add(each.check)
                _Watch.state.is_checking = True
                try:
                    reading.run(is_frozen=True)
                except (_py.Exception, _py.SystemExit) as error:
                    self.outcomes[_Log.number] = error
                finally:
                    _Watch.state.is_checking = False

        def before_loss(self, verb, is_log):
            """Stops the script if a record is bad."""
            if is_log or not self.has_lost_log:
                self.finish()
            error = self.first_error()
            if _py.type(error) is self.raised:
                self.log, self.filters, self.outcomes = None, [], {}
            elif error is not None:
                _Watch.stop(f"stopped before {verb} a file, since a record couldn't be read or filtered: {error!r}")
            self.has_lost_log = self.has_lost_log or is_log

        def real_cause(self, fault):
            """Only this check reads a log that the script has changed, so a fault in that isn't the log's."""
            if self.has_lost_log:
                return "stopped before changing the log again, since a filter made after the first change can't be checked"
            return fault

    def __init__(self, has_several_files=False, leaves_trace=False, tracks_owners=False):
        self.record_check = _Guard.RecordCheck(leaves_trace, tracks_owners)
        self.has_several_files, self.is_released = has_several_files, False
        self.folder = None  # The working folder at the time of the load.
        self.paths = {}  # The real path of each name that the load opens.
        self.sizes = {}  # Each file's size when it was loaded, by its identity.
        self.parts = {}  # The log's name, by the identity of each file, link and folder that leads to it.

    def __enter__(self):
        _Guard.active.append(self)
        return self

    def __exit__(self, raised, error, _):
        self.is_released = True
        if error in self.record_check.errors and not self.record_check.leaves_trace:
            self.record_check.raised = raised
        if self.record_check.has_passed():
            _Guard.active.remove(self)

    def release(self, value=None):
        self.is_released = True
        return value

    def load(self, records):
        """Runs the load's own code. The files that it opens meanwhile are the log."""
        _Watch.state.loading = self
        try:
            return [*records]
        finally:
            _Watch.state.loading = None

    def add(self, path):
        """Counts a file as part of the log. A pipe won't do, as it would seem empty the second time."""
        if _py.isinstance(path, (_py.str, _py.bytes, _os.PathLike)):
            name = _os.fsdecode(path)
            whole = _os.path.join(self.folder or _Guard.working_folder(), name)
            if name not in self.paths and _os.path.isfile(whole):
                self.paths[name] = _os.path.realpath(whole)
                for part in [*_Guard.folders_to(self.paths[name]), *_Guard.links_to(whole)]:
                    self.parts[_Watch.identity(_os.lstat(part))] = name
            if name in self.paths or _os.path.isdir(whole) or not _os.path.exists(whole):
                return path
        _Watch.stop(self.record_check.real_cause(f"{path} has to be a regular file, since it's read more than once"))

    @_py.staticmethod
    def working_folder():
        try:
            return _os.getcwd()
        except _py.FileNotFoundError:
            return ""  # It's been deleted, so only a whole path can be opened.

    @_py.staticmethod
    def folders_to(path):
        parent = _os.path.dirname(path)
        return [] if parent == path else [*_Guard.folders_to(parent), path]

    @_py.staticmethod
    def links_to(path):
        for part in _py.filter(_os.path.islink, _Guard.folders_to(path)):
            yield part
            yield from _Guard.links_to(_os.path.join(_os.path.dirname(part), _os.readlink(part)))

    def reopen(self, path, *args, **options):
        """Opens a file of the log, from any folder, and without what's been added since the load."""
        name = _os.fsdecode(self.add(path))
        try:
            file = _Watch.real_open(self.paths.get(name) or _os.path.join(self.folder, name), *args, **options)
        except _py.OSError as error:
            error.filename = _os.fspath(path)
            raise
        raw = _Watch.raw(file)
        status, read_into = _os.fstat(raw.fileno()), raw.readinto
        size = self.sizes.setdefault(_Watch.identity(status), status.st_size)

        def read_loaded_part(buffer):
            left, count = size - raw.tell(), read_into(buffer)
            has_grown = count > left and _os.fstat(raw.fileno()).st_size > size
            return _py.max(left, 0) if has_grown else count

        raw.name, raw.readinto = _os.fspath(path), read_loaded_part
        return file

    def before_change(self, status, verb, start):
        """Stops the script if it mustn't change a file from the byte `start` on."""
        identity = _Watch.identity(status)
        has_unknown_files = self.has_several_files and self.record_check.log in self.record_check.unfinished()
        if start >= status.st_size or (verb == "emptying" and not status.st_size and identity not in self.parts):
            if has_unknown_files:
                self.sizes.setdefault(identity, status.st_size)  # It may turn out to be one of the log's.
            return
        if has_unknown_files:
            self.record_check.finish()  # Only a full reading finds them all.
        is_log = identity in self.parts and start < self.sizes.get(identity, _math.inf)
        if is_log and not self.is_released:
            _Watch.stop(f"stopped before {verb} the log {self.parts[identity]!r}, since a scan of it may still be to come")
        if is_log or status.st_size or _py_stat.S_ISDIR(status.st_mode):
            self.record_check.before_loss(verb, is_log)


class _Watch:
    """Tells the guards of each change that the script is about to make to a file.

    Python announces most of them to an audit hook. Writes to an open file are the exception, so
    `open` is replaced by a version that watches its files.
    """

    class State(_threading.local):
        """What this thread is doing with files. Those of a load, a check or a stop aren't watched."""
        loading = None  # The guard whose load it's running.
        is_checking = is_stopping = False
        is_in_open = False  # If so, the file's writes will be watched one by one.

    WHOLE, END = -1, _math.inf  # Where a change starts.
    real_open = _py.staticmethod(_py.open)
    state = State()
    files = _weakref.WeakKeyDictionary()  # Each file that was opened for writing, by its raw file.
    stopping = _threading.Lock()

    @_py.staticmethod
    def start():
        checks = {"open": _Watch.on_open, "os.truncate": _Watch.on_truncate, "os.rename": _Watch.on_rename,
                  "os.remove": _Watch.on_remove, "shutil.rmtree": _Watch.on_remove, "mmap.__new__": _Watch.on_map}
        # A hook is never removed. If it held on to this script's variables, its files wouldn't close at the end.
        _sys.addaudithook(_py.eval("lambda event, args: event in checks and checks[event](*args)", {"checks": checks}))
        modules = [_py.vars(_sys.modules[name]) for name in ("builtins", "io", "bz2") if name in _sys.modules]
        replaced = [(names, name) for names in [_py.globals(), *modules] for name in names if names[name] is _Watch.real_open]
        for names, name in replaced:
            names[name] = _py.vars(_Watch)["open"]
        complain = _sys.unraisablehook
        _sys.unraisablehook = lambda problem: _Watch.is_from_closing(problem.exc_value) or complain(problem)

        @_atexit.register
        def finish():
            for raw, file in [*_Watch.files.items()]:  # Python only closes them once nothing is watching.
                with _contextlib.suppress(_py.Exception):
                    if _Watch.is_unsafe_to_flush(raw):
                        file().flush()
            checks.clear()
            _sys.unraisablehook = complain
            for names, name in replaced:
                names[name] = _Watch.real_open
            for raw in [*_Watch.files]:
                del raw.write, raw.truncate

    @_py.staticmethod
    def is_from_closing(error):
        """A reading that stops early closes the load's generators, which a bare `except` takes for a bad record."""
        return _py.isinstance(error.__context__, _py.GeneratorExit) or error.args == ("generator ignored GeneratorExit",)

    @_py.staticmethod
    def open(file, *args, **options):
        if _Watch.state.loading:
            return _Watch.state.loading.reopen(file, *args, **options)
        _Watch.state.is_in_open = True
        try:
            opened = _Watch.real_open(file, *args, **options)
        finally:
            _Watch.state.is_in_open = False
        if opened.writable() and opened.seekable():
            _Watch.files[_Watch.raw(opened)] = _weakref.ref(opened)
            _Watch.watch_writes(_Watch.raw(opened))
        return opened

    @_py.staticmethod
    def watch_writes(raw):
        write, truncate = raw.write, raw.truncate

        def checked_write(data):
            _Watch.check(raw.fileno(), "writing over", _Watch.END if "a" in raw.mode else raw.tell())
            return write(data)

        def checked_truncate(size=None):
            _Watch.on_truncate(raw.fileno(), raw.tell() if size is None else size)
            return truncate(size)

        raw.write, raw.truncate = checked_write, checked_truncate

    @_py.staticmethod
    def on_open(path, _mode, flags):
        if _py.isinstance(path, _py.int) or flags & _os.O_EXCL or not flags & (_os.O_WRONLY | _os.O_RDWR):
            return
        if _os.path.isdir(path):  # tempfile opens a folder's name to make a file in it.
            return
        if flags & _os.O_TRUNC:
            _Watch.check(path, "emptying", _Watch.WHOLE)
        elif not _Watch.state.is_in_open:
            _Watch.check(path, "writing over", _Watch.END if flags & _os.O_APPEND else _Watch.WHOLE)

    @_py.staticmethod
    def on_truncate(file, size):
        _Watch.check(file, "cutting", size)

    @_py.staticmethod
    def on_map(descriptor, _length, access, _offset):
        is_read_only = access == _sys.modules["mmap"].ACCESS_READ
        if not is_read_only and _py.any(not raw.closed and raw.fileno() == descriptor for raw in [*_Watch.files]):
            _Watch.check(descriptor, "writing over", _Watch.WHOLE)

    @_py.staticmethod
    def on_remove(path, folder=None, verb="deleting"):
        _Watch.check(path, verb, _Watch.WHOLE, dir_fd=None if folder == -1 else folder, follow_symlinks=False)

    @_py.staticmethod
    def on_rename(source, target, source_folder, target_folder):
        if _os.path.basename(_os.path.dirname(_os.fsdecode(target))) == "__pycache__":  # An import does this.
            return
        _Watch.on_remove(source, source_folder, "moving")
        _Watch.on_remove(target, target_folder, "replacing")

    @_py.staticmethod
    def check(file, verb, start, **options):
        if not _Guard.active or _Watch.state.loading or _Watch.state.is_stopping or _Watch.state.is_checking:
            return
        try:
            status = _os.stat(file, **options)
        except (_py.OSError, _py.ValueError):
            return  # There's nothing there to lose.
        for guard in [*_Guard.active]:
            guard.before_change(status, verb, start)

    @_py.staticmethod
    def stop(reason):
        """Ends the script at once, since a handler could hide an exception, or try another way."""
        _Watch.stopping.acquire()
        _Watch.state.is_stopping = True
        logs = {identity for guard in [*_Guard.active] for identity in [*guard.parts]}
        for raw, file in [*_Watch.files.items()]:
            with _contextlib.suppress(_py.Exception):
                if _Watch.identity(_os.fstat(raw.fileno())) not in logs and not _Watch.is_unsafe_to_flush(raw):
                    file().flush()
        with _contextlib.suppress(_py.Exception):
            _sys.__stdout__.flush()
        with _contextlib.suppress(_py.OSError):
            _os.write(2, f"single-pass: {reason}\n".encode(errors="replace"))
        _os._exit(1)

    @_py.staticmethod
    def is_unsafe_to_flush(raw):
        """Says whether a file's buffer may write over its contents, while a record may still be bad."""
        start = _Watch.END if "a" in raw.mode else 0 if raw.readable() else raw.tell()
        return start < _os.fstat(raw.fileno()).st_size and not _py.all(guard.record_check.has_passed() for guard in [*_Guard.active])

    @_py.staticmethod
    def identity(status):
        return status.st_dev, status.st_ino

    @_py.staticmethod
    def raw(file):
        buffer = _py.getattr(file, "buffer", file)
        return _py.getattr(buffer, "raw", buffer)


_Watch.start()


class _py_sorted:
    """Stands in for a `sorted` that's cut on the spot, and keeps only the items that the cut wants.

    That gives the same answer so long as the keys are all in one order. If one is NaN, say, the answer
    depends on every item, so it's left to `sorted` itself.
    """
    SIMPLE = _py.int, _py.float, _py.str, _py.bytes, _py.object, _py.type(None), _py.dict, _collections.OrderedDict
    MODULES = "datetime", "decimal", "fractions", "ipaddress", "pathlib", "uuid"

    class Unordered(_py.BaseException):
        """The items that have been dropped are needed after all."""

    class Mode(_threading.local):
        keeps_all = False  # This is true while a thread starts its sort again.

    mode = Mode()

    def __init__(self, items, key=None, reverse=False):
        self.items, self.key, self.reverse = _itertools.chain(items), key, reverse  # A chain that has ended stays so.

    @_py.staticmethod
    def given(records):
        """Chooses the sort in a function that may be given other things besides the log."""
        return _py_sorted if _py.isinstance(records, _Listlike) else _py.sorted

    @_py.staticmethod
    def retrying(calculate):
        """Runs code that has no effects, and runs it again if its sort needs all of its items."""
        outer = _py_sorted.mode.keeps_all
        try:
            for _py_sorted.mode.keeps_all in False, True:
                with _contextlib.suppress(_py_sorted.Unordered):
                    return calculate()
        finally:
            _py_sorted.mode.keeps_all = outer

    def __getitem__(self, cut):
        few = cut if _py.isinstance(cut, _py.slice) else _py.slice(-1, None) if cut else _py.slice(1)
        count = _py_sorted.count_of(few)
        if count is None or not _py.isinstance(self.reverse, _py.int) or self.mode.keeps_all:
            return _py.sorted(self.items, key=self.key, reverse=self.reverse)[cut]
        size = _py.max(count, _Log.BATCH_SIZE)
        first = self.take(size)
        kept = self.best(first, few)
        if kept is None:
            kept = self.ranked(first + self.take(None))
        while batch := self.take(size):
            if (kept := self.best(kept + batch, few)) is None:  # The earlier ones go first, so ties stay in order.
                raise _py_sorted.Unordered
        return [item for _, item in kept][cut]

    @_py.staticmethod
    def count_of(few):
        """Returns the N of [:N] or [-N:], or None if a slice may take nearly everything."""
        match few.start, few.stop, few.step:
            case None, _py.int(stop), None if 0 <= stop <= _sys.maxsize:
                return stop
            case _py.int(start), None, None if 0 < -start <= _sys.maxsize:
                return -start

    def take(self, size):
        """Returns the next items, each after its key."""
        key, pairs = self.key, []
        for item in _itertools.islice(self.items, size):
            try:
                pairs.append((item if key is None else key(item), item))
            except (_py.Exception, _py.SystemExit):
                _count(self.items)  # `sorted` has all of its items before any key, so their errors come first.
                raise
        return pairs

    def ranked(self, pairs):
        return _py.sorted(pairs, key=lambda pair: pair[0], reverse=self.reverse)

    def best(self, pairs, few):
        """Returns the pairs that are worth keeping, or None if there's no telling."""
        with _contextlib.suppress(_py.Exception):  # `sorted` may fail at some other comparison, or at none.
            if _py_sorted.are_ordered([key for key, _ in pairs]):
                ranked = self.ranked(pairs)
                return ranked[few] or ranked[:1]  # Even [:0] fails if the keys can't be compared.

    @_py.staticmethod
    def are_ordered(keys):
        """Says whether all comparisons of such keys are sure to agree with each other, unless they fail."""
        for kind in {*_py.map(_py.type, keys)}:
            own = [key for key in keys if _py.type(key) is kind]
            judge = _py.next(base for base in kind.__mro__ if {"__lt__", "__gt__"} & _py.vars(base).keys())
            if judge in (_py.tuple, _py.list):
                is_ordered = _py_sorted.are_ordered([part for key in own for part in key])
            elif _py.getattr(_py.vars(judge).get("__dataclass_params__"), "order", False):
                names = [name for name, field in judge.__dataclass_fields__.items() if field.compare]
                is_ordered = _py_sorted.are_ordered([_py.getattr(key, name, None) for key in own for name in names])
            else:
                is_known = judge in _py_sorted.SIMPLE or judge.__module__.partition(".")[0] in _py_sorted.MODULES
                is_ordered = is_known and not _py.any(key != key for key in own)
            if not is_ordered:
                return False
        return True


def _py_local(read):
    """Reads what was a function's variable before the call was written out, and fails as that did."""
    try:
        return read()
    except _py.NameError:
        name = [*read.__code__.co_names, *read.__code__.co_freevars][0].rpartition("_")[0]
    raise _py.UnboundLocalError(f"cannot access local variable {name!r} where it is not associated with a value")


def _py_value(read):
    """Returns a variable's value, or NameError itself if it has none."""
    try:
        return read()
    except _py.NameError:
        return _py.NameError


def _split_lines(file):
    return (part for line in file for part in line.splitlines())


def _recall(records, question, answer):
    """A stand-in is only read once for its length or its ends, however often those are asked for."""
    known = _py.getattr(records, "known", {})
    if question not in known:
        known[question] = answer(_py.iter(records))
    return known[question]


def _count(records):
    return _recall(records, "count", lambda items: _py.sum(1 for _ in items))


def _item(records, index):
    """Returns records[index], for a number or for a slice such as [:5] or [-5:]."""
    if _py.isinstance(index, _py.slice):
        reach = index.start if index.stop is None else index.stop
    else:
        reach = index if index < 0 else index + 1
    if reach >= 0:
        return _recall(records, reach, lambda items: [*_itertools.islice(items, reach)])[index]
    return _recall(records, reach, lambda items: [*_collections.deque(items, maxlen=-reach)])[index]
# ---- End of what single-pass added. ----
