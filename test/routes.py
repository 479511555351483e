"""The ways for a script to reach an object under another name."""
# Each route sets `found` to `table['1']`.
ROUTES = [
    "found = dict(table)['1']",
    "pairs = list(table.items())\nfound = dict(pairs)['1']",
    "found = dict([('1', table['1'])])['1']",
    "found = dict(**table)['1']",
    "found = [v for v in dict({k: v for k, v in table.items()}).values()][0]",
    "def same(d): return d\nfound = [v for v in dict(same(table)).values()][0]",
    "def made(pairs): return dict(pairs)\nfound = made(zip(table, table.values()))['1']",
    "found = collections.OrderedDict(sorted(table.items()))['1']",
    "found = collections.defaultdict(dict, table)['1']",
    "found = collections.defaultdict(dict, table.items())['1']",
    "other = {}\nother.update(table.items())\nfound = other['1']",
    "other = {}\nother.update(**table)\nfound = other['1']",
    "other = {}\nother |= table.items()\nfound = other['1']",
    "other = []\nother[:] = table.values()\nfound = other[0]",
    "found = next(map(dict, [table.items()]))['1']",
    "found = [v for v in next(map(enumerate, [table.values()]))][0][1]",
    "found = [table.copy().popitem()[1]][0]",
    "found = [operator.itemgetter('1', '1')(table)[0]][0]",
    "found = [max(*table.values(), *table.values(), key=len)][0]",
    "found = [max(*[table['1']] * 2, key=len)][0]",
    "found = dict.get(table, '1')",
    "found = statistics.median_low(enumerate(table.values()))[1]",
    "mixed = [table['1'], [table['1']]]\nfound = [mixed[1][0]][0]",
    "def first(*all): return all[0]\nfound = first(*table.values())",
    "found = collections.ChainMap(table)['1']",
    "found = copy.copy(table)['1']",
    "found = types.SimpleNamespace(inner=table).inner['1']",
    "found = random.choice(list(table.values()))",
    "found = functools.reduce(lambda a, b: a, table.values())",
    "for _, group in itertools.groupby(table.values(), len): found = next(group)",
    "heap = []\nheapq.heappush(heap, (1, table['1']))\nfound = heap[0][1]",
    "waiting = queue.Queue()\nwaiting.put(table)\nfound = waiting.get()['1']",
    "other = []\nput = other.append\nput(table)\nfound = other[0]['1']",
    "kept = []\ndef keep(x): kept.append(x)\nfor step in [keep]: step(table)\nfound = kept[0]['1']",
    "kept = []\nlist(table.values()).sort(key=lambda x: kept.append(x))\nfound = kept[0]",
    "getters = [lambda: table]\nfound = getters[0]()['1']",
    "class Box: inner = table\nfound = Box.inner['1']",
    "class Box:\n    def __init__(self): self.inner = table\nfound = Box().inner['1']",
    "class Box:\n    def find(self, key): return table[key]\nfound = Box().find('1')",
    "@dataclasses.dataclass\nclass Box: inner: dict\nfound = dataclasses.replace(Box(table)).inner['1']",
    "class Found(Exception): pass\ntry: raise Found(table)\nexcept Found as error: found = error.args[0]['1']",
    "try: raise KeyError(table)\nexcept KeyError as error: found = error.args[0]['1']",
    "def taker():\n    kept.append((yield))\n    yield\nkept, taking = [], taker()\nnext(taking)\ntaking.send(table)\nfound = kept[0]['1']",
    "found = collections.ChainMap(table['1'])",
    "async def fetch(): return table\nasync def keep(): kept.append(await fetch())\n"
    "kept = []\nfor _ in keep().__await__(): pass\nfound = kept[0]['1']",
]
START = "import copy, dataclasses, functools, heapq, itertools, operator, queue, random, statistics, types\n"
