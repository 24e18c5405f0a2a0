# A stand-in for GitHub on the loopback address, for the scripts that run the built program.
import http.server
import json
import os
import threading
import urllib.parse

page_size = 100


class Handler(http.server.BaseHTTPRequestHandler):
    protocol_version = "HTTP/1.1"
    disable_nagle_algorithm = True

    def do_GET(self):
        tracker, url = self.server, urllib.parse.urlsplit(self.path)
        tracker.calls.append(url.path)
        if tracker.token:
            assert self.headers["Authorization"] == f"Bearer {tracker.token}"

        found = tracker.rows_at(url.path)
        rows = found or []
        page = int(urllib.parse.parse_qs(url.query).get("page", ["1"])[0])
        body = json.dumps(rows[(page - 1) * page_size : page * page_size]).encode()
        self.send_response(404 if found is None else 200)
        if len(rows) > page * page_size:
            self.send_header("Link", f'<{tracker.origin}{url.path}?page={page + 1}>; rel="next"')
        self.send_header("Content-Length", str(len(body)))
        self.end_headers()
        self.wfile.write(body)

    def log_message(self, *_):
        pass


# Serves until the script ends. `rows_at` gives the list at a path, or None if there's no such list.
class Tracker(http.server.ThreadingHTTPServer):
    def __init__(self, rows_at, prefix="", token=None):
        super().__init__(("127.0.0.1", 0), Handler)
        self.rows_at, self.prefix, self.token = rows_at, prefix, token
        self.origin = f"http://127.0.0.1:{self.server_port}"
        self.calls = []
        threading.Thread(target=self.serve_forever, daemon=True).start()

    # For a run that calls this tracker, and keeps its cache and its marks in `folder`.
    def environment(self, folder="."):
        settings = {name: value for name, value in os.environ.items() if name != "GITHUB_TOKEN"}
        settings["GITHUB_API_URL"] = self.origin + self.prefix
        settings["XDG_CACHE_HOME"] = os.path.abspath(f"{folder}/cache")
        settings["XDG_STATE_HOME"] = os.path.abspath(f"{folder}/state")
        if self.token:
            settings["GITHUB_TOKEN"] = self.token
        return settings
