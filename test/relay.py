# Stands between a script and the server, as a bad network would. It listens on the port after PORT.
# A GET under /cut/N/ is cut off after N bytes of its body, and one under /refuse/N/ gets status N.
import http.server
import os
import urllib.request


class Relay(http.server.BaseHTTPRequestHandler):
    def relay(self):
        _, fault, number, route = self.path.split("/", 3)
        is_get = self.command == "GET"
        if is_get and fault == "refuse":
            return self.reply(int(number), b"")
        sent = None if is_get else self.rfile.read(int(self.headers["Content-Length"]))
        request = urllib.request.Request(f"{os.environ['URL']}/{route}", sent, dict(self.headers))
        with urllib.request.urlopen(request) as answer:
            self.reply(answer.status, answer.read(), int(number) if is_get else None)

    do_GET = do_POST = relay

    def reply(self, status, body, cut=None):
        self.send_response(status)
        self.send_header("Content-Length", len(body))
        self.end_headers()
        self.wfile.write(body[:cut])


http.server.HTTPServer(("127.0.0.1", int(os.environ["PORT"]) + 1), Relay).serve_forever()
