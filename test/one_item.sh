#!/bin/sh
# Runs the built program, $PROGRAM, on belongings that compete for exemptions for one item. Many
# belongings get the best answer, and too many exemptions get an answer that says it may not be.
# Either way, the answer comes quickly.
set -eu

python3 - <<'PYTHON'
import itertools, json, os, random, resource, subprocess

# Each run takes a few seconds at most. It's killed if it uses far more than that of the processor.
limit_time = lambda: resource.setrlimit(resource.RLIMIT_CPU, (20, 20))

def screen(values, caps, *flags, shared_caps=(), marked=(), entry={}):
    kinds = dict.fromkeys(["debts", "income", "spending", "transactions", "earlier_relief"], [])
    with open("tables.json", "w") as file:
        json.dump({"kinds": {**kinds, "belongings": ["vehicle"]}, "procedures": [{
            "name": "Order", "covers": [], "unprotected_belongings": "sold", "entry": entry,
            "exemptions": [
                {"name": f"Exemption {i}", "kinds": ["vehicle"], "cap": cap, "one_item": True}
                for i, cap in enumerate(caps)] + [
                {"name": f"Shared {i}", "kinds": ["vehicle"], "cap": cap}
                for i, cap in enumerate(shared_caps)],
        }]}, file)
    with open("household.json", "w") as file:
        json.dump({
            "date": "2027-01-09", "client": "Ana", "members": [{"name": "Ana"}],
            "debts": [], "income": [], "spending": [], "transactions": [],
            "belongings": [
                {"name": f"Item {i}", "kind": "vehicle", "value": value, "owners": {"Ana": 100},
                 "must_keep": i in marked}
                for i, value in enumerate(values)],
        }, file)
    command = [os.environ["PROGRAM"], "tables.json", "household.json", *flags]
    return subprocess.check_output(command, text=True, preexec_fn=limit_time)

values = random.Random(1).sample(range(1, 9000), 1000)
[option] = json.loads(screen(values, [None, None], "--json"))["options"]
assert sorted(use["used"] for use in option["exemptions"]) == sorted(values)[-2:]
assert not option["may_protect_more"]

warning = "too many combinations to try. Another may protect more."
assert warning not in screen(values[:30], [None] * 3)
assert warning in screen(values[:30], [None] * 15)

# A search that's cut short keeps what's marked, unless that would pass the limit.
unprotected = lambda option: [belonging["unprotected"] for belonging in option["belongings"]]
small_last = values[:30] + [3, 2, 1]
[plain] = json.loads(screen(small_last, [None] * 15, "--json"))["options"]
assert unprotected(plain)[30:] == [3, 2, 1]
for entry, expected in [({}, [0, 0, 0]), ({"max_unprotected": sum(unprotected(plain))}, [3, 2, 1])]:
    output = screen(small_last, [None] * 15, "--json", marked=[30, 31, 32], entry=entry)
    [option] = json.loads(output)["options"]
    assert unprotected(option)[30:] == expected and option["may_protect_more"]

rng = random.Random(1)
values = [rng.randrange(1, 100) * 50 for _ in range(1000)]
screen(values, [rng.randrange(5, 50) * 100 for _ in range(4)], shared_caps=[1525])

# Time is bounded whether caps are shared by no belongings, a few or half of them.
for size, count, share in itertools.product([300, 1000], [3, 12], [0, 0.001, 0.5]):
    print(size, count, share, flush=True)
    values = [rng.randrange(50, 9000) for _ in range(size)]
    caps = [rng.randrange(500, 5000) for _ in range(count)]
    screen(values, caps, shared_caps=[int(sum(values) * share)] * 2)

# It's bounded with marks too, when a limit calls for a search with them and one without.
caps = [rng.randrange(500, 5000) for _ in range(8)]
for marked in [range(3), range(1000)]:
    assert warning in screen(values, caps, marked=marked, entry={"max_unprotected": 0})
PYTHON
