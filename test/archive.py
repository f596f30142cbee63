#!/usr/bin/env python3
"""Runs two copies of the built server on one database, beside a fake meter, and compares what they
requeue and show with a plain model of SPEC.md. ITEMS sets the size of the archive."""
import collections, concurrent.futures, functools, http.server, json, os, random, subprocess
import threading, time, urllib.error, urllib.parse, urllib.request

ITEMS = int(os.environ.get("ITEMS", 12_000))  # more than two of a change's batches
PORTS = [int(os.environ["PORT"]), int(os.environ["PORT"]) + 1]
TOKEN = "a token that is only for this test"

# The model. Every number is in hundredths.
Limits = collections.namedtuple("Limits", "target tolerance peak_ceiling")
Reading = collections.namedtuple("Reading", "loudness loudness_uncertainty true_peak peak_uncertainty")


def passes(limits, loudness, peak):
    return abs(loudness - limits.target) <= limits.tolerance and peak <= limits.peak_ceiling


def verdict(limits, reading):
    return "compliant" if passes(limits, reading.loudness, reading.true_peak) else "noncompliant"


def around(middle, margin):
    return range(middle - margin, middle + margin + 1)


@functools.cache
def could_flip(reading, old, new):
    return any(passes(old, loudness, peak) != passes(new, loudness, peak)
               for loudness in around(reading.loudness, reading.loudness_uncertainty)
               for peak in around(reading.true_peak, reading.peak_uncertainty))


rng = random.Random(1)
READINGS = [Reading(rng.randint(-2700, -1900), rng.randint(0, 10), rng.randint(-400, 0), rng.randint(0, 4))
            for _ in range(10_000)]
stored = {f"p{n}": rng.choice(READINGS) for n in range(ITEMS)}


def remeasured(reference):
    return stored[reference]._replace(loudness=stored[reference].loudness + 3)


def in_units(numbers):
    return {name: hundredths / 100 for name, hundredths in numbers._asdict().items()}


orders = []
held = []  # Calls that come while `is_open` is clear. They wait for it, and then get a wild reading.
is_open = threading.Event()
is_open.set()


class Meter(http.server.BaseHTTPRequestHandler):
    def do_POST(self):
        reference = json.loads(self.rfile.read(int(self.headers["content-length"])))["reference"]
        if is_open.is_set():
            orders.append(reference)
            reading = remeasured(reference)
        else:
            held.append(reference)
            is_open.wait()
            reading = Reading(0, 0, 0, 0)
        body = json.dumps(in_units(reading)).encode()
        self.send_response(200)
        self.send_header("content-length", str(len(body)))
        self.end_headers()
        self.wfile.write(body)

    def log_message(self, *_):
        pass


def call(path, body=None, copy=0):
    request = urllib.request.Request(
        f"http://127.0.0.1:{PORTS[copy]}{path}", None if body is None else json.dumps(body).encode(),
        {"authorization": f"Bearer {TOKEN}", "content-type": "application/json"})
    with urllib.request.urlopen(request, timeout=1800) as reply:
        return reply.read() if path == "/healthz" else json.load(reply)


def is_up(copy):
    try:
        call("/healthz", copy=copy)
        return True
    except urllib.error.URLError:
        return False


def wait_until(is_done, seconds):
    deadline = time.monotonic() + seconds
    while not is_done():
        assert time.monotonic() < deadline, "waited too long"
        time.sleep(0.5)


def enter_spec(limits):
    began = time.monotonic()
    spec = call("/specs", {"name": "House", "limits": in_units(limits)})
    print(f"spec {spec['id']} requeued {spec['requeued']} in {time.monotonic() - began:.1f} s", flush=True)
    return spec


def add_items(references, title="A program", copy=0):
    call("/items", {"items": [
        {"reference": reference, "title": title, "measured_on": "2020-01-01", "reading": in_units(stored[reference])}
        for reference in references]}, copy)


def search(filter):
    found, after = {}, ""
    while after is not None:
        page = call("/items?" + urllib.parse.urlencode({"filter": filter, "after": after}))
        found.update((item["reference"], item["verdict"]) for item in page["items"])
        after = page.get("next")
    return found


def check_verdicts(spec, limits):
    wait_until(lambda: call(f"/specs/{spec['id']}")["verdicts"]["pending"] == 0, 120 + ITEMS / 500)
    measured = set(orders)
    assert search("") == {reference: verdict(limits, remeasured(reference) if reference in measured else reading)
                          for reference, reading in stored.items()}


def check_one_change(old, new):
    expected = {reference for reference, reading in stored.items() if could_flip(reading, old, new)}
    spec = enter_spec(new)
    assert spec["requeued"] == len(expected) > 0
    check_verdicts(spec, new)
    assert search("was_requeued").keys() == expected
    assert sorted(orders) == sorted(expected), "each requeued item is measured once, and no other"
    before, after = search(f"spec_id = {spec['id'] - 1}"), search("not was_requeued")
    assert all(before[reference] == shown for reference, shown in after.items())


def check_busy_changes(first, second):
    """The second change comes while the first's measurements, and new items, are being saved."""
    late = [f"late{n}" for n in range(200)]
    stored.update((reference, rng.choice(READINGS)) for reference in late)
    enter_spec(first)
    with concurrent.futures.ThreadPoolExecutor(2) as pool:
        adding = pool.map(lambda reference: add_items([reference], copy=1), late)
        time.sleep(0.1)
        spec = enter_spec(second)
        list(adding)
    check_verdicts(spec, second)


def check_report_across(new):
    """A change, and its measurements, come after a report's first page. The other copy has the rest."""
    def pages(after, copy):
        while after is not None:
            page = call("/items?" + urllib.parse.urlencode({"sort": "loudness", "after": after}), copy=copy)
            yield [(item["id"], item["spec_id"], item["verdict"]) for item in page["items"]], page.get("next")
            after = page.get("next")

    before = list(pages("", copy=0))
    spec = enter_spec(new)
    assert spec["requeued"] > 0
    check_verdicts(spec, new)
    assert [shown for shown, _ in pages(before[0][1], copy=1)] == [shown for shown, _ in before[1:]]


def check_mistake(old, typo):
    """A typo is previewed and entered. The other copy withdraws it while both wait for the meter."""
    measured = set(orders)
    latest = {reference: remeasured(reference) if reference in measured else reading
              for reference, reading in stored.items()}
    expected = {reference for reference, reading in latest.items() if could_flip(reading, old, typo)}
    preview = call("/specs/preview", {"name": "House", "limits": in_units(typo)})
    assert preview["requeued"] == preview["new_measurements"] == len(expected) > 0
    assert preview["would_pass"] == sum(verdict(typo, reading) == "compliant" for reading in latest.values())

    is_open.clear()
    spec = enter_spec(typo)
    assert call(f"/specs/{spec['id']}")["verdicts"] == preview["verdicts"]
    wait_until(lambda: len(held) == 8, 60)
    entry = call(f"/specs/{spec['id']}/withdraw", {}, copy=1)
    assert (entry["id"], entry["restores"], entry["cancelled"]) == (spec["id"] + 1, spec["id"] - 1, len(expected))
    is_open.set()
    time.sleep(2)
    assert set(orders) == measured and len(held) == 8, "nothing more is measured"
    assert search(f"spec_id = {spec['id']} and verdict = 'cancelled'").keys() == expected
    assert search("loudness = 0") == {}
    check_verdicts(entry, old)


def main():
    house = Limits(-2300, 100, -100)
    enter_spec(house)
    references = list(stored)
    for at in range(0, ITEMS, 1000):
        add_items(references[at:at + 1000])

    # The largest batch there can be: every text is at its limit, and JSON takes 12 bytes a character.
    longest = [chr(0x1F300 + n) * 200 for n in range(1000)]
    stored.update((reference, rng.choice(READINGS)) for reference in longest)
    add_items(longest, title="\U0001F3AC" * 500)

    check_one_change(house, Limits(-2305, 100, -110))
    check_busy_changes(Limits(-2305, 115, -110), Limits(-2300, 115, -105))
    check_report_across(Limits(-2320, 115, -105))
    check_mistake(Limits(-2320, 115, -105), Limits(-2650, 50, -105))


def run(story, meter_handler=Meter):
    meter = http.server.ThreadingHTTPServer(("127.0.0.1", 0), meter_handler)
    threading.Thread(target=meter.serve_forever, daemon=True).start()
    settings = {"ADMIN_TOKEN": TOKEN, "METER_URL": f"http://127.0.0.1:{meter.server_port}", "METER_TOKEN": "unused"}
    servers = [subprocess.Popen([os.environ["PROGRAM"]], env={**os.environ, **settings, "PORT": str(port)},
                                stderr=open(f"server-{port}.log", "w")) for port in PORTS]
    try:
        wait_until(lambda: is_up(0) and is_up(1), 60)
        story()
    finally:
        for server in servers:
            server.terminate()
            server.wait()


if __name__ == "__main__":
    run(main)
