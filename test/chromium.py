"""Drives a real Chromium over its DevTools pipe, for what Stet's page tests can't set up."""
import contextlib, fcntl, functools, http.server, json, os, shutil, subprocess, sys, tempfile, threading, time


class Refused(Exception):
    pass


class Files(http.server.SimpleHTTPRequestHandler):
    def log_message(self, *_):
        pass


class Browser:
    """Serves the site in SITE, and opens it in a browser that has saved nothing yet."""

    def __enter__(self):
        program = os.environ.get("CHROME_PATH") or shutil.which("chromium") or sys.exit("no Chromium")
        files = functools.partial(Files, directory=os.environ["SITE"])
        self.server = http.server.ThreadingHTTPServer(("127.0.0.1", 0), files)
        threading.Thread(target=self.server.serve_forever, daemon=True).start()
        self.url = f"http://127.0.0.1:{self.server.server_port}/"

        # Chromium reads commands from descriptor 3, and answers on 4.
        (its_input, commands), (answers, its_output) = os.pipe(), os.pipe()
        ends = [fcntl.fcntl(end, fcntl.F_DUPFD, 10) for end in (its_input, its_output)]
        self.profile = tempfile.mkdtemp()
        self.process = subprocess.Popen(
            ["bash", "-c", f'exec "$@" 3<&{ends[0]} 4>&{ends[1]}', "-", program, "--headless",
             "--no-sandbox", "--remote-debugging-pipe", f"--user-data-dir={self.profile}"],
            pass_fds=ends, stdout=subprocess.DEVNULL, stderr=subprocess.DEVNULL)
        for end in [its_input, its_output, *ends]:
            os.close(end)
        self.commands, self.answers = open(commands, "wb", 0), open(answers, "rb")
        self.sent = 0
        return self

    def __exit__(self, *_):
        self.send("Browser.close")
        self.process.wait()
        self.server.shutdown()
        shutil.rmtree(self.profile, ignore_errors=True)

    def send(self, method, session=None, **params):
        self.sent += 1
        command = {"id": self.sent, "method": method, "params": params}
        if session:
            command["sessionId"] = session
        self.commands.write(json.dumps(command).encode() + b"\0")

    def call(self, method, session=None, **params):
        self.send(method, session, **params)
        while True:
            answer = json.loads(b"".join(iter(lambda: self.answers.read(1) or b"\0", b"\0")))
            if answer.get("id") == self.sent:
                if "error" in answer:
                    raise Refused(answer)
                return answer["result"]


class Tab:
    def __init__(self, browser, width=1280, height=800, font=16):
        self.browser = browser
        target = browser.call("Target.createTarget", url="about:blank")["targetId"]
        self.session = browser.call("Target.attachToTarget", targetId=target, flatten=True)["sessionId"]
        self.call("Page.enable")
        self.set_window(width, height, font)

    def call(self, method, **params):
        return self.browser.call(method, self.session, **params)

    def set_window(self, width, height, font):
        self.call("Page.setFontSizes", fontSizes={"standard": font})
        self.call("Emulation.setDeviceMetricsOverride", width=width, height=height,
                  deviceScaleFactor=1, mobile=False)

    def run(self, script):
        answer = self.call("Runtime.evaluate", expression=script, awaitPromise=True,
                           returnByValue=True, userGesture=True)
        assert "exceptionDetails" not in answer, answer
        return answer["result"].get("value")

    def visit(self, query=""):
        self.call("Page.navigate", url=self.browser.url + query)
        self.wait_until_open()

    def wait_until_open(self):
        """The page takes a link out of its address once it has opened it."""
        self.wait_until("!location.search && !!document.querySelector('.workbench')")

    def wait_until(self, condition):
        deadline = time.time() + 60
        while time.time() < deadline:
            # A tab that's between two pages refuses to run anything.
            with contextlib.suppress(Refused):
                if self.run(condition):
                    return
            time.sleep(0.02)
        sys.exit(f"this never came true: {condition}")

    def click(self, label):
        self.run(f"""[...document.querySelectorAll('button')]
            .find(it => (it.ariaLabel ?? it.textContent.trim()) == {json.dumps(label)}).click()""")

    def settle(self):
        self.run("new Promise(done => requestAnimationFrame(() => requestAnimationFrame(done)))")

    def press_pointer(self, x, y, count=1):
        for step in ["mousePressed", "mouseReleased"]:
            self.call("Input.dispatchMouseEvent", type=step, x=x, y=y, button="left", clickCount=count)
        self.settle()
