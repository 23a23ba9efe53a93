#!/usr/bin/env python3
# Runs the built program, $PROGRAM, against a partner on $PORT whose true daily reads are known.
import datetime
import http.server
import itertools
import json
import os
import random
import subprocess
import threading
import time

RELEASED = datetime.date(2017, 1, 1)
TEN_YEARS = 3650
rng = random.Random(1)
histories = {}


class Partner(http.server.BaseHTTPRequestHandler):
    def do_GET(self):
        episode = self.path.removeprefix("/episodes").lstrip("/")
        body = json.dumps(histories[episode] if episode else {"episodes": list(histories)}).encode()
        self.send_response(200)
        self.send_header("Content-Length", str(len(body)))
        self.end_headers()
        self.wfile.write(body)

    def log_message(self, *_):
        pass


class Server(http.server.ThreadingHTTPServer):
    request_queue_size = 32


def date_of(day):
    return str(RELEASED + datetime.timedelta(day))


def statement(day, reads, delay=2):
    return {"date": date_of(day), "published": f"{date_of(day + delay)}T03:00:00Z", "reads": reads}


def displayed(count):
    for unit, suffix in (10**6, "M"), (10**3, "K"):
        if count >= unit:
            return f"{count / unit:.1f}{suffix}"
    return str(count)


def fading_reads(days):
    return [rng.randrange(1 + 200_000 // (day + 1)) for day in range(days)]


def publish(reads, missing=0.0):
    weekly, lifetime = [], []
    for day, total in enumerate(itertools.accumulate(reads)):
        if rng.random() >= missing:
            weekly.append(statement(day, sum(reads[max(day - 6, 0):day + 1])))
            if rng.random() < 0.1:  # A first version, which was wrong.
                weekly.append(statement(day, rng.randrange(1000), delay=1))
        if rng.random() >= missing:
            lifetime.append(statement(day, displayed(total)))
    return {"released": str(RELEASED), "weekly": weekly, "lifetime": lifetime}


def recover(title, episodes, exit_code):
    histories.clear()
    histories.update({f"episode-{n}": history for n, history in enumerate(episodes)})
    started = time.monotonic()
    settings = {**os.environ, "PARTNER_URL": os.environ["URL"]}
    run = subprocess.run([os.environ["PROGRAM"], "--json"], env=settings, capture_output=True)
    print(f"{title}: {time.monotonic() - started:.2f} s", flush=True)
    assert (run.returncode, run.stderr) == (exit_code, b""), (run.returncode, run.stderr)
    reports = [json.loads(line) for line in run.stdout.splitlines()]
    assert [report["episode"] for report in reports] == list(histories)
    return reports


def check_holds_truth(report, reads):
    history = histories[report["episode"]]
    last = max(figure["date"] for figure in history["weekly"] + history["lifetime"])
    dates = [date for date in map(date_of, range(len(reads))) if date <= last]
    assert [day["date"] for day in report["days"]] == dates
    for day, truth in zip(report["days"], reads):
        assert 0 <= day["min"] <= truth and (day["max"] is None or truth <= day["max"]), (day, truth)


def check_one_wrong_figure(kind, day, wrong):
    reads = fading_reads(TEN_YEARS)
    history = publish(reads)
    history[kind].append(statement(day, wrong(reads), delay=3))
    [report] = recover(f"a wrong {kind} figure on day {day}", [history], 1)
    check_holds_truth(report, reads)
    for figures in report["contradictions"]:
        assert (kind, date_of(day)) in [(figure["kind"], figure["date"]) for figure in figures]


server = Server(("127.0.0.1", int(os.environ["PORT"])), Partner)
threading.Thread(target=server.serve_forever, daemon=True).start()

truth = fading_reads(TEN_YEARS)
[report] = recover("ten years with no gaps", [publish(truth)], 0)
assert [(day["min"], day["max"]) for day in report["days"]] == [(n, n) for n in truth]

truths = [fading_reads(365) for _ in range(300)]
reports = recover("300 episodes with gaps", [publish(reads, missing=0.1) for reads in truths], 0)
for report, truth in zip(reports, truths):
    check_holds_truth(report, truth)

check_one_wrong_figure("weekly", 3000, lambda reads: sum(reads[2994:3001]) + 200)
check_one_wrong_figure("lifetime", 2, lambda _: "9.9B")
check_one_wrong_figure("lifetime", 3600, lambda _: "0")

noise = {
    "released": str(RELEASED),
    "weekly": [statement(day, rng.randrange(10**5)) for day in range(TEN_YEARS)],
    "lifetime": [statement(day, displayed(rng.randrange(10**7))) for day in range(TEN_YEARS)],
}
recover("ten years of random figures", [noise], 1)
