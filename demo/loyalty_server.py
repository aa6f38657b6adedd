"""A stand-in for the loyalty server, which keeps its accounts in memory and takes any token.

    python3 demo/loyalty_server.py PORT
"""
import collections
import http.server
import json
import sys
import threading


class Loyalty:
    max_request_bytes = float("inf")

    def __init__(self):
        self.accounts = collections.defaultdict(lambda: {"version": 0, "awards": {}})
        self.balances = collections.Counter()
        self.applied = set()

    def look_up(self, request):
        since = request.get("since", "")
        accounts = {}
        for member in request["members"]:
            account = self.accounts[member]
            awards = {id: award for id, award in account["awards"].items() if award["quarter"] >= since}
            accounts[member] = {"version": account["version"], "awards": awards}
        return {"accounts": accounts}

    def post(self, request):
        return {"results": {entry["id"]: {"status": self.apply(entry)} for entry in request["entries"]}}

    def apply(self, entry):
        if entry["id"] in self.applied:
            return "applied"
        account = self.accounts[entry["member"]]
        if entry["version"] != account["version"]:
            return "conflict"

        for adjustment in entry["adjustments"]:
            self.balances[entry["member"]] += adjustment["points"]
            if "award" in adjustment:
                account["awards"][adjustment["purchase"]] = adjustment["award"]
            else:
                del account["awards"][adjustment["purchase"]]
        account["version"] += 1
        self.applied.add(entry["id"])
        return "applied"


def http_server(loyalty, port):
    routes = {"/accounts/lookup": loyalty.look_up, "/adjustments/bulk": loyalty.post}
    lock = threading.Lock()

    class Handler(http.server.BaseHTTPRequestHandler):
        def do_POST(self):
            if int(self.headers["Content-Length"]) > loyalty.max_request_bytes:
                return self.send_error(413)
            request = self.rfile.read(int(self.headers["Content-Length"]))
            if self.path not in routes:
                return self.send_error(404)
            with lock:
                body = json.dumps(routes[self.path](json.loads(request))).encode()
            self.send_response(200)
            self.send_header("Content-Type", "application/json")
            self.send_header("Content-Length", str(len(body)))
            self.end_headers()
            self.wfile.write(body)

        def log_message(self, *_):
            pass

    return http.server.ThreadingHTTPServer(("127.0.0.1", port), Handler)


if __name__ == "__main__":
    http_server(Loyalty(), int(sys.argv[1])).serve_forever()
