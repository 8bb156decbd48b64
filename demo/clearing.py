"""A pretend clearing service, for trying the resender: python3 demo/clearing.py PORT

It keeps its batches in memory, takes any token, and stops after an hour. Each line is settled the
first time it's polled: a fund whose name starts with CLOSED or MERGED returns it, and any other
fund accepts it.
"""
import http.server
import json
import sys
import threading
import time


def settle(line):
    if line["status"] != "pending":
        return line
    for prefix, reason in [("CLOSED", "account_closed"), ("MERGED", "fund_merged")]:
        if line["fund"].startswith(prefix):
            return {**line, "status": "bounced", "reason": reason, "returned_cents": line["cents"]}
    return {**line, "status": "delivered"}


class Handler(http.server.BaseHTTPRequestHandler):
    def do_PUT(self):
        body = self.rfile.read(int(self.headers.get("Content-Length", 0)))
        number = int(self.path.split("/")[2])
        if self.path.endswith("/withdrawal"):
            batch = {"batch": number, "status": "withdrawn", "lines": []}
        else:
            lines = [{**line, "status": "pending"} for line in json.loads(body)["lines"]]
            batch = {"batch": number, "status": "accepted", "lines": lines}
        self.reply(self.server.batches.setdefault(number, batch))

    def do_GET(self):
        batch = self.server.batches.get(int(self.path.split("/")[2]))
        if batch is None:
            return self.send_error(404)
        batch["lines"] = [settle(line) for line in batch["lines"]]
        self.reply(batch)

    def reply(self, batch):
        body = json.dumps(batch).encode()
        self.send_response(200)
        self.send_header("Content-Type", "application/json")
        self.send_header("Content-Length", str(len(body)))
        self.end_headers()
        self.wfile.write(body)

    def log_message(self, *_):
        pass


def start(port):
    server = http.server.HTTPServer(("127.0.0.1", port), Handler)
    server.batches = {}
    threading.Thread(target=server.serve_forever, daemon=True).start()
    return server


if __name__ == "__main__":
    start(int(sys.argv[1]))
    time.sleep(3600)
