# ---- Added by single-pass: what it takes to stream the log. ----
import builtins as _py
import collections as _collections
import itertools as _itertools
import os as _os


class _Log:
    """Stands in for the list of records, and reads them again each time it's looped over.

    Every reading is checked against the first, and lines added to the log since then are left out.
    """
    BATCH_SIZE = 1000
    last_lent = [], "[]"

    def __init__(self, read):
        self.read, self.size, self.checksums = read, None, []
        _py.next(self.batches())  # A missing file is reported here, as it was before.

    def __iter__(self):
        for batch in self.batches():
            yield from _Log.lend(batch)

    def batches(self):
        _Log.check_unchanged(*_Log.last_lent)  # A loop that ends with a break skips its own check.
        records = _itertools.islice(self.read(), self.size)
        for index in _itertools.count():
            batch = [*_itertools.islice(records, self.BATCH_SIZE)]
            checksum = _py.hash(_py.repr(batch))
            if index == _py.len(self.checksums):
                self.checksums.append(checksum)
            elif self.checksums[index] != checksum:
                raise _py.SystemExit("single-pass: the log changed while this script was reading it")
            if _py.len(batch) < self.BATCH_SIZE:
                self.size = index * self.BATCH_SIZE + _py.len(batch)
                yield batch
                return
            yield batch

    @_py.staticmethod
    def lend(records):
        """Hands records to code that wasn't recognized, and stops the script if that changes them."""
        lent = _Log.last_lent = records, _py.repr(records)
        yield from records
        _Log.check_unchanged(*lent)

    @_py.staticmethod
    def check_unchanged(records, text):
        if _py.repr(records) != text:
            raise _py.SystemExit("single-pass: a record was changed, and later passes wouldn't see that")


def _rereadable(path):
    if _py.isinstance(path, _py.int) or _os.path.exists(path) and not _os.path.isfile(path):
        raise _py.SystemExit(f"single-pass: {path} has to be a regular file, since it's read more than once")
    return path


def _split_lines(file):
    return (part for line in file for part in line.splitlines())


def _count(records):
    return _py.sum(1 for _ in records)


def _item(records, index):
    """Returns records[index], for a number or for a slice such as [:5] or [-5:]."""
    if _py.isinstance(index, _py.slice):
        reach = index.start if index.stop is None else index.stop
    else:
        reach = index if index < 0 else index + 1
    if reach >= 0:
        return [*_itertools.islice(records, reach)][index]
    return [*_collections.deque(records, maxlen=-reach)][index]
# ---- End of what single-pass added. ----
