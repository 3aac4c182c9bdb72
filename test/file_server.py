# A helper for the scripts: serves files from memory, and runs the built program against them.
import http.server
import os
import subprocess
import threading

files = {}
cut_short = set()  # These files lose their last line on the way.
unsized = set()  # These are sent with no length.


class Handler(http.server.BaseHTTPRequestHandler):
    def do_GET(self):
        body = files[self.path].encode()
        self.send_response(200)
        if self.path not in unsized:
            self.send_header("Content-Length", str(len(body)))
        self.end_headers()
        self.wfile.write(body[: body.rindex(b"\n", 0, -1) + 1] if self.path in cut_short else body)

    def log_message(self, *_):
        pass


server = http.server.ThreadingHTTPServer(("127.0.0.1", int(os.environ["PORT"])), Handler)
threading.Thread(target=server.serve_forever, daemon=True).start()


def run(*arguments):
    command = [os.environ["PROGRAM"], "--source", os.environ["URL"], *arguments]
    return subprocess.run(command, capture_output=True, text=True, timeout=300)
