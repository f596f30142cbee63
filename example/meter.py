"""A stand-in meter for README.md's example. It measures every program at -22.4 LUFS."""
import http.server, json

READING = {"loudness": -22.4, "loudness_uncertainty": 0.05, "true_peak": -3, "peak_uncertainty": 0.2}


class Meter(http.server.BaseHTTPRequestHandler):
    def do_POST(self):
        self.rfile.read(int(self.headers["content-length"]))
        body = json.dumps(READING).encode()
        self.send_response(200)
        self.send_header("content-length", str(len(body)))
        self.end_headers()
        self.wfile.write(body)


http.server.HTTPServer(("127.0.0.1", 9000), Meter).serve_forever()
