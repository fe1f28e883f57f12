"""Opens the built page in Chromium, for what a page test can't reach."""
import http.server
import json
import os
import queue
import shutil
import signal
import subprocess
import tempfile
import threading
from pathlib import Path

SITE = Path(os.environ["SITE"])
SUPPORT = Path(__file__).parent


def serve(script, scene, answers):
    """Serves the site with the script in it, and puts what that sends back in `answers`.

    Once the script has asked for /go-offline, every request for a file is cut off.
    """
    page = (SITE / "index.html").read_text()
    shared, own = (SUPPORT / "page.js").read_text(), (SUPPORT.parent / script).read_text()

    # The braces keep the script's names out of the page's way.
    code = f'"use strict";\n{{\nconst scene = {json.dumps(scene)};\n{shared}\n{own}\n}}'
    changed = {
        "/": ("text/html", page.replace("<script", '<script src="/test.js"></script><script', 1)),
        "/test.js": ("text/javascript", code),
    }

    class Handler(http.server.SimpleHTTPRequestHandler):
        def __init__(self, *args):
            super().__init__(*args, directory=SITE)

        def do_GET(self):
            if self.path == "/go-offline":
                self.server.is_offline = True
                self.reply("text/plain", "")
            elif self.server.is_offline:
                self.close_connection = True
            elif self.path in changed:
                self.reply(*changed[self.path])
            else:
                super().do_GET()

        def do_POST(self):
            answer = json.loads(self.rfile.read(int(self.headers["Content-Length"])))
            self.reply("text/plain", "")
            answers.put(answer)

        def reply(self, content_type, text):
            self.send_response(200)
            self.send_header("Content-Type", f"{content_type}; charset=utf-8")
            self.end_headers()
            self.wfile.write(text.encode())

        def log_message(self, *_):
            pass

    server = http.server.ThreadingHTTPServer(("127.0.0.1", 0), Handler)
    server.is_offline = False
    threading.Thread(target=server.serve_forever, args=[0.05], daemon=True).start()
    return server


def open_chromium(address, profile):
    program = os.environ.get("CHROME_PATH") or shutil.which("chromium") or "google-chrome"
    flags = ["--headless", "--disable-background-networking", f"--user-data-dir={profile}"]
    if os.environ.get("STET_NO_BROWSER_SANDBOX") == "1":
        flags.append("--no-sandbox")
    return subprocess.Popen(
        [program, *flags, address], stderr=subprocess.DEVNULL, start_new_session=True
    )


def block_storage(profile):
    """Turns on Chromium's own setting that lets no site keep any data."""
    preferences = Path(profile, "Default", "Preferences")
    preferences.parent.mkdir()
    preferences.write_text(json.dumps({"profile": {"default_content_setting_values": {"cookies": 2}}}))


def visit(script, scene=None, timeout=60, fragment="", blocks_storage=False):
    """Runs a script of site/test before the page's own, and returns what it gives `answerWith`."""
    return visits([fragment], script, scene, timeout, blocks_storage)[0]


def visits(fragments, script, scene=None, timeout=60, blocks_storage=False):
    """Does that at each fragment with one profile. The browser is killed after each, as in a crash."""
    answers = queue.Queue()

    def one_visit(address, profile):
        browser = open_chromium(address, profile)
        try:
            answer = answers.get(timeout=timeout)
            assert "error" not in answer, answer["error"]
            return answer["value"]
        finally:
            os.killpg(browser.pid, signal.SIGKILL)
            browser.wait()

    with serve(script, scene, answers) as server:
        with tempfile.TemporaryDirectory(ignore_cleanup_errors=True) as profile:
            if blocks_storage:
                block_storage(profile)
            address = f"http://127.0.0.1:{server.server_port}/"
            try:
                return [one_visit(address + fragment, profile) for fragment in fragments]
            finally:
                server.shutdown()
