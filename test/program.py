# Runs the built program against servers on the loopback address.
import http.server
import json
import os
import subprocess
import threading

bodies = {}


class Servers(http.server.BaseHTTPRequestHandler):
    def do_GET(self):
        body = json.dumps(bodies[self.path]).encode()
        self.send_response(200)
        self.send_header("Content-Length", str(len(body)))
        self.end_headers()
        self.wfile.write(body)

    def log_message(self, *_):
        pass


server = http.server.ThreadingHTTPServer(("127.0.0.1", int(os.environ["PORT"])), Servers)
threading.Thread(target=server.serve_forever, daemon=True).start()


def printed_report(tasks, results, notes, team, top=8, partners=(), rivals=(), skipped=(), moves=()):
    bodies["/events/e/results"] = {"tasks": tasks, "results": results}
    bodies["/events/e/notes"] = {"notes": notes}
    url = f"http://127.0.0.1:{server.server_port}"
    lists = [("--with", partners), *(("--rival", group) for group in rivals), ("--skip", skipped)]
    options = [word for name, robots in lists if robots for word in (name, ",".join(map(str, robots)))]
    options += [word for source, target in moves for word in ("--move", "{}:{}={}:{}".format(*source, *target))]
    return subprocess.run(
        [os.environ["PROGRAM"], "e", "--team", str(team), "--top", str(top), *options],
        env={"RESULTS_URL": url, "SCOUTING_URL": url},
        check=True, stdout=subprocess.PIPE, encoding="utf-8",
    ).stdout
