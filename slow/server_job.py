"""Writes a trace of a server job, for timing.

    python3 slow/server_job.py old 4 > old.trace
    python3 slow/server_job.py new 8 > new.trace

Each has about 10 million events. A third argument sets the number of requests. If a fourth says
`mixed`, each kind of request begins at its own call path, so the rounds don't line up with the
requests, and the alignment has far more to do.
"""
import collections
import random
import sys

is_new = sys.argv[1] == "new"
worker_count = int(sys.argv[2])
request_count = int(sys.argv[3]) if len(sys.argv) > 3 else 150_000
is_mixed = sys.argv[4:] == ["mixed"]

job = random.Random(1)  # Decides what both builds have in common.
run = random.Random(2 + is_new)  # Decides offsets, addresses and the threads' turns.

WORDS = "http json db cache auth pool read write parse build send row item user node list".split()
FUNCTIONS = ["_".join(job.sample(WORDS, job.randint(2, 4))) for _ in range(1500)]


class Site:
    def __init__(self):
        frames = ["main", "serve", "dispatch"] + job.choices(FUNCTIONS, k=job.randint(1, 26))
        frames.append(job.choice(["xmalloc", "operator new", "vec_grow", "string_new"]))
        self.path = ";".join(f"{frame}+0x{run.randrange(8, 4096):x}" for frame in frames)
        self.least = job.choice([16, 24, 32, 64, 128, 256])
        self.spread = job.choice([1, 16, 64, 256, 1024, 4096])
        self.change = None


start = Site()
kinds = [[Site() for _ in range(8)] for _ in range(6)]  # A first block, a buffer and three loops.
rare = [Site() for _ in range(1950)]
for number, site in enumerate(job.sample([s for k in kinds for s in k[2:]], 8) + rare[:32]):
    site.change = ["new", "larger", "frequent", "later"][number % 4]
    site.extra = Site()


def request(number):
    """Returns the request's actions, as (event, block, site, size)."""
    choice = random.Random(number)
    sites = choice.choice(kinds)
    actions, to_free = [], []

    def allocate(site):
        size, fate = site.least + choice.randrange(site.spread), choice.random()
        change = site.change if is_new else None
        blocks = [(site, size + 48 * (change == "larger"))]
        if change == "new":
            blocks.append((site.extra, 40))
        if change == "frequent":
            blocks.append((site, size))
        for at, size in blocks:
            block = len(actions)
            actions.append(("alloc", block, at, size))
            if fate < 0.2 or (change == "later" and fate < 0.6):
                actions.append(("keep", block, None, 0))
            elif fate < 0.26:
                actions.append(("pass", block, None, 0))
            elif fate < 0.6:
                actions.append(("free", block, None, 0))
            else:
                to_free.append(("free", block, None, 0))

    allocate(sites[0] if is_mixed else start)
    size = 64 + choice.randrange(192)
    actions.append(("alloc", -1, sites[1], size))
    left = choice.randint(10, 50) - 2
    for loop in range(3):
        count = left if loop == 2 else choice.randint(0, left)
        left -= count
        for turn in range(count):
            is_rare = choice.random() < 0.05
            allocate(choice.choice(rare) if is_rare else sites[2 + 2 * loop + turn % 2])
            if turn % 8 == 3:
                size *= 2
                actions.append(("realloc", -1, sites[1], size))

    return actions + to_free[::-1] + [("free", -1, None, 0)]


class Arena:
    """Hands out the most recently freed address of a size class, as malloc does."""

    def __init__(self, number):
        self.top = (0x7F00 + 64 * is_new + number << 32) + 0x8D0
        self.spare = collections.defaultdict(list)

    def allocate(self, size):
        rounded = size + 23 & ~15
        if self.spare[rounded]:
            return self.spare[rounded].pop(), self.spare[rounded]
        self.top += rounded
        return self.top - rounded, self.spare[rounded]


write = sys.stdout.write
kept, passed = [], collections.deque()
numbers = iter(range(request_count))


def free(thread, block):
    write(f"free {thread} 0x{block[0]:x}\n")
    block[1].append(block[0])


def worker(number):
    thread, arena = f"worker{number}", Arena(number)
    for actions in map(request, numbers):
        blocks = {}
        for event, key, site, size in actions:
            if event == "alloc":
                blocks[key] = arena.allocate(size)
                write(f"alloc {thread} 0x{blocks[key][0]:x} {size} {site.path}\n")
            elif event == "realloc":
                old, blocks[key] = blocks[key], arena.allocate(size)
                old[1].append(old[0])
                write(f"realloc {thread} 0x{old[0]:x} 0x{blocks[key][0]:x} {size} {site.path}\n")
            elif event == "free":
                free(thread, blocks[key])
            else:
                (kept if event == "keep" else passed).append(blocks[key])
            if run.random() < 0.4:
                yield
        while len(passed) > 200:
            free(thread, passed.popleft())


setup = Arena(worker_count)
for site in rare[-200:]:
    kept.append(setup.allocate(site.least))
    write(f"alloc main 0x{kept[-1][0]:x} {site.least} {site.path}\n")

workers = [worker(number) for number in range(worker_count)]
while workers:
    turn = run.choice(workers)
    if next(turn, "done") == "done":
        workers.remove(turn)

run.shuffle(kept)
for block in list(passed) + kept:
    free("main", block)
