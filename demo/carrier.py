"""A stand-in carrier: python3 carrier.py COMMAND...

Runs the command with CARRIER_URL and CARRIER_TOKEN set, and prints each segment that it sends,
with the second at which it came. Ends when the command does.
"""
import http.server
import json
import os
import subprocess
import sys
import threading
import time

began = time.monotonic()
printing = threading.Lock()


class Carrier(http.server.BaseHTTPRequestHandler):
    def do_POST(self):
        segment = json.loads(self.rfile.read(int(self.headers["content-length"])))
        line = {"second": round(time.monotonic() - began, 6), **segment}
        with printing:
            print(json.dumps(line, ensure_ascii=False), flush=True)
        self.send_response(202)
        self.send_header("content-length", "0")
        self.end_headers()

    def log_message(self, *_):
        pass


class Server(http.server.ThreadingHTTPServer):
    request_queue_size = 1024


server = Server(("127.0.0.1", 0), Carrier)
threading.Thread(target=server.serve_forever, daemon=True).start()
url = f"http://127.0.0.1:{server.server_port}/segments"
settings = {**os.environ, "CARRIER_URL": url, "CARRIER_TOKEN": "demo"}
sys.exit(subprocess.call(sys.argv[1:], env=settings))
