# ---- Added by single-pass: what it takes to stream the log. ----
import builtins as _py
import collections as _collections
import contextvars as _contextvars
import itertools as _itertools
import os as _os
import queue as _queue
import threading as _threading


class _Log:
    """Stands in for the list of records, and reads them again each time it's looped over.

    Every reading is checked against the first, and lines added to the log since then are left out.
    """
    BATCH_SIZE = 1000
    last_lent = [], "[]"

    def __init__(self, read):
        self.read, self.size, self.checksums = read, None, []
        _py.next(self.batches())  # A missing file is reported here, as it was before.

    def __iter__(self):
        for batch in self.batches():
            yield from _Log.lend(batch)

    def through(self, convert):
        return _Log(lambda: convert(self.read()))

    def batches(self):
        _Log.check_unchanged(*_Log.last_lent)  # A loop that ends with a break skips its own check.
        records = _itertools.islice(self.read(), self.size)
        for index in _itertools.count():
            batch = [*_itertools.islice(records, self.BATCH_SIZE)]
            checksum = _py.hash(_py.repr(batch))
            if index == _py.len(self.checksums):
                self.checksums.append(checksum)
            elif self.checksums[index] != checksum:
                raise _py.SystemExit("single-pass: the log changed while this script was reading it")
            if _py.len(batch) < self.BATCH_SIZE:
                self.size = index * self.BATCH_SIZE + _py.len(batch)
                yield batch
                return
            yield batch

    @_py.staticmethod
    def lend(records):
        """Hands records to code that wasn't recognized, and stops the script if that changes them."""
        lent = _Log.last_lent = records, _py.repr(records)
        yield from records
        _Log.check_unchanged(*lent)

    @_py.staticmethod
    def check_unchanged(records, text):
        if _py.repr(records) != text:
            raise _py.SystemExit("single-pass: a record was changed, and later passes wouldn't see that")


class _Filter:
    """Stands in for a list that was made from the records."""

    def __init__(self, records, select):
        self.records, self.select = records, select

    def __iter__(self):
        for record in self.select(self.records):
            yield from _Log.lend([record])


class _Listlike:
    """Stands in for a list in one of the script's own functions, whose code is left as it is."""

    def __init__(self, records):
        self.records = records

    def __iter__(self):
        return _uncaught(self.records)

    def __len__(self):
        return _count(self)

    def __getitem__(self, index):
        if _py.isinstance(index, _py.slice) and index.stop is None and index.start >= 0:
            return [*_py.iter(self)][index]
        return _item(_py.iter(self), index)


class _Pass:
    """Reads the log once, and hands each batch of records to each calculation in turn."""

    def __init__(self, log):
        self.log, self.calculations = log, []

    def add(self, calculate):
        self.calculations.append(_Calculation(calculate))
        return self.calculations[-1].result

    def run(self):
        for batch in _itertools.chain(self.log.batches(), [None]):
            for calculation in self.calculations:
                calculation.feed(batch)


class _Calculation:
    """Runs the script's own code, so sums round and ties break exactly as they did.

    Its thread is only there to pause it between batches: no two ever run at once. An error is kept
    until the script asks for the result, which is where it happened before.
    """

    def __init__(self, calculate):
        self.inbox, self.paused = _queue.SimpleQueue(), _queue.SimpleQueue()
        self.is_done, self.value, self.error = False, None, None
        _threading.Thread(target=_contextvars.copy_context().run, args=(self.work, calculate), daemon=True).start()
        self.paused.get()

    def work(self, calculate):
        try:
            self.value = calculate(_itertools.chain.from_iterable(_py.iter(self.next_batch, None)))
        except _py.BaseException as error:
            self.error = error
        self.is_done = True
        self.paused.put(None)

    def next_batch(self):
        self.paused.put(None)
        return self.inbox.get()

    def feed(self, batch):
        if not self.is_done:
            self.inbox.put(batch)
            self.paused.get()

    def result(self):
        if self.error is not None:
            raise self.error
        return self.value


def _rereadable(path):
    if _py.isinstance(path, _py.int) or _os.path.exists(path) and not _os.path.isfile(path):
        raise _py.SystemExit(f"single-pass: {path} has to be a regular file, since it's read more than once")
    return path


def _uncaught(records):
    try:
        yield from records
    except _py.Exception as error:
        raise _py.SystemExit(f"single-pass: a record couldn't be read or filtered: {error!r}")


def _split_lines(file):
    return (part for line in file for part in line.splitlines())


def _count(records):
    return _py.sum(1 for _ in records)


def _item(records, index):
    """Returns records[index], for a number or for a slice such as [:5] or [-5:]."""
    if _py.isinstance(index, _py.slice):
        reach = index.start if index.stop is None else index.stop
    else:
        reach = index if index < 0 else index + 1
    if reach >= 0:
        return [*_itertools.islice(records, reach)][index]
    return [*_collections.deque(records, maxlen=-reach)][index]
# ---- End of what single-pass added. ----
