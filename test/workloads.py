"""The large rosters and plans that the scripts share."""
import time
from concurrent.futures import ThreadPoolExecutor

from harness import Client, eventually, submission

# As many as a document may have.
TARGETS = [f"xx-{i}" for i in range(100)]


def chain(intermediates=10, targets=TARGETS):
    """Returns the pairs that lead from English, through yy-0, yy-1 and so on, to each target."""
    languages = ["en"] + [f"yy-{i}" for i in range(intermediates)]
    return list(zip(languages, languages[1:])) + [(languages[-1], target) for target in targets]


def crowd(size):
    return [f"crowd-{i}" for i in range(size)]


def spare_pairs(number, sources=10, targets=TARGETS):
    """Returns pairs that no route can use, and that only take memory. Each number has its own."""
    return [(f"zz-{number * sources + i}", target) for i in range(sources) for target in targets]


def register_spare_pairs(names, also=(), **shape):
    for number, name in enumerate(names):
        Client(name).register(spare_pairs(number, **shape) + list(also))


def save_many_plans(owner="ray", pairs=chain(0), documents=(TARGETS,) * 2_200, limit=10):
    """Bo registers the pairs, and the owner submits a document for each of these lists of targets."""
    Client("bo").register(pairs)
    client = Client(owner, "requester")
    for i, targets in enumerate(documents):
        client.submit(str(i), targets, limit=limit)


def submit_another(requester, targets=TARGETS):
    """Returns the kind of reply."""
    return requester.ask("submit", **submission(str(time.monotonic()), targets))["kind"]


def submit_until_refused(requester):
    """Returns how many were accepted."""
    count = 0
    while submit_another(requester) == "status":
        count += 1
    return count


def fill_memory(count, targets=TARGETS, intermediates=10):
    """Ray's documents fit while they have no routes, but their plans don't once Bo registers."""
    def submit_share(share):
        client = Client("ray", "requester")
        for i in range(share, count, 10):
            client.submit(str(i), targets)

    with ThreadPoolExecutor(10) as pool:
        list(pool.map(submit_share, range(10)))
    rita = Client("rita", "requester")
    Client("bo").register(chain(intermediates, targets))
    eventually(lambda: submit_another(rita, targets) == "try_later")
