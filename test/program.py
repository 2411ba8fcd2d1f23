# Runs the built program against servers on the loopback address.
import http.server
import json
import os
import subprocess
import threading
from dataclasses import dataclass

bodies = {}


@dataclass(frozen=True)
class Inputs:
    """What the servers send, and the options. A move is a pair of (match, robot) pairs."""
    tasks: list
    listings: list
    notes: list
    team: int
    top: int = 8
    partners: list = ()
    rivals: list = ()
    skipped: list = ()
    moves: list = ()


class Servers(http.server.BaseHTTPRequestHandler):
    def do_GET(self):
        body = json.dumps(bodies[self.path]).encode()
        self.send_response(200)
        self.send_header("Content-Length", str(len(body)))
        self.end_headers()
        self.wfile.write(body)

    def log_message(self, *_):
        pass


server = http.server.ThreadingHTTPServer(("127.0.0.1", int(os.environ["PORT"])), Servers)
threading.Thread(target=server.serve_forever, daemon=True).start()


def options_of(inputs):
    yield from ("--team", str(inputs.team), "--top", str(inputs.top))
    lists = [("--with", inputs.partners), *(("--rival", group) for group in inputs.rivals), ("--skip", inputs.skipped)]
    for name, robots in lists:
        if robots:
            yield from (name, ",".join(map(str, robots)))
    for source, target in inputs.moves:
        yield from ("--move", "{}:{}={}:{}".format(*source, *target))


def printed_by(arguments, results, notes):
    """`arguments` begins with the event's code. `results` and `notes` are the servers' whole answers."""
    bodies[f"/events/{arguments[0]}/results"] = results
    bodies[f"/events/{arguments[0]}/notes"] = notes
    url = f"http://127.0.0.1:{server.server_port}"
    return subprocess.run(
        [os.environ["PROGRAM"], *arguments],
        env={"RESULTS_URL": url, "SCOUTING_URL": url},
        check=True, stdout=subprocess.PIPE, encoding="utf-8",
    ).stdout


def printed_report(inputs):
    results = {"tasks": inputs.tasks, "results": inputs.listings}
    return printed_by(["e", *options_of(inputs)], results, {"notes": inputs.notes})
