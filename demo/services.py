"""Runs a command against stand-ins for the two rule services, which stop when it ends.

usage: python3 demo/services.py COMMAND [ARGUMENT...]
"""
import contextlib
import http.server
import json
import os
import pathlib
import subprocess
import sys
import threading
import urllib.parse

HERE = pathlib.Path(__file__).resolve().parent
ADDRESSES = json.loads((HERE / "addresses.json").read_text())
RULEBOOKS = [json.loads(file.read_text()) for file in sorted(HERE.glob("rulebooks/*.json"))]


@contextlib.contextmanager
def serving(addresses=ADDRESSES, rulebooks=RULEBOOKS):
    """Serves these records, and yields an environment that points to them."""
    books = {f"/local/areas/{book['authority']}/rulebook": book for book in rulebooks}
    books["/national/rulebook"] = books.pop("/local/areas/national/rulebook")

    class Handler(http.server.BaseHTTPRequestHandler):
        def handle(self):
            # When one service fails, the program hangs up on the other.
            with contextlib.suppress(ConnectionError):
                super().handle()

        def do_GET(self):
            url = urllib.parse.urlsplit(self.path)
            address = dict(urllib.parse.parse_qsl(url.query)).get("address")
            if url.path == "/local/areas" and address in addresses:
                self.reply({"areas": addresses[address]})
            elif url.path in books:
                self.reply(books[url.path])
            else:
                self.send_error(404)

        def reply(self, value):
            body = json.dumps(value).encode()
            self.send_response(200)
            self.send_header("Content-Type", "application/json")
            self.send_header("Content-Length", str(len(body)))
            self.end_headers()
            self.wfile.write(body)

        def log_message(self, *_):
            pass

    with http.server.ThreadingHTTPServer(("127.0.0.1", 0), Handler) as server:
        threading.Thread(target=server.serve_forever, kwargs={"poll_interval": 0.01}, daemon=True).start()
        base = f"http://127.0.0.1:{server.server_port}"
        try:
            yield {**os.environ, "NATIONAL_URL": f"{base}/national", "LOCAL_URL": f"{base}/local"}
        finally:
            server.shutdown()


if __name__ == "__main__":
    if len(sys.argv) < 2:
        sys.exit(__doc__)
    with serving() as environment:
        sys.exit(subprocess.run(sys.argv[1:], env=environment).returncode)
