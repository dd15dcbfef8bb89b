"""Drives the built page in Chromium, for the display settings that test_tabs can't change."""
import contextlib
import fcntl
import functools
import http.server
import json
import os
import shutil
import signal
import subprocess
import tempfile
import threading

# A script that hangs is stopped after this many seconds.
TIME_LIMIT = 300


class QuietHandler(http.server.SimpleHTTPRequestHandler):
    def log_message(self, *_):
        pass


@contextlib.contextmanager
def open_tab():
    """Serves the site in $SITE on the loopback address, and yields a tab that shows it."""
    signal.signal(signal.SIGALRM, give_up)
    signal.alarm(TIME_LIMIT)
    handler = functools.partial(QuietHandler, directory=os.environ["SITE"])
    server = http.server.ThreadingHTTPServer(("127.0.0.1", 0), handler)
    threading.Thread(target=server.serve_forever, daemon=True).start()
    their_input, commands = os.pipe()
    replies, their_output = os.pipe()

    # Chromium reads commands from descriptor 3, and replies on 4.
    def connect_pipes():
        ends = [fcntl.fcntl(end, fcntl.F_DUPFD, 5) for end in (their_input, their_output)]
        os.dup2(ends[0], 3)
        os.dup2(ends[1], 4)

    program = os.environ.get("CHROME_PATH") or shutil.which("chromium") or "google-chrome"
    profile = tempfile.mkdtemp()
    chromium = subprocess.Popen(
        # Its sandbox can't start in a container, and it only ever loads this page.
        [program, "--headless", "--no-sandbox", "--disable-gpu", "--hide-scrollbars",
         "--disable-background-networking", "--remote-debugging-pipe",
         f"--user-data-dir={profile}"],
        preexec_fn=connect_pipes, close_fds=False, start_new_session=True,
        stdout=subprocess.DEVNULL, stderr=subprocess.DEVNULL)
    os.close(their_input)
    os.close(their_output)
    try:
        yield Tab(commands, replies, f"http://127.0.0.1:{server.server_port}/")
    finally:
        os.killpg(chromium.pid, signal.SIGKILL)
        chromium.wait()
        shutil.rmtree(profile, ignore_errors=True)


def give_up(*_):
    raise TimeoutError(f"still running after {TIME_LIMIT} seconds")


class Tab:
    def __init__(self, commands, replies, address):
        self.commands, self.replies = open(commands, "wb"), replies
        self.unread, self.last_id, self.session = b"", 0, {}
        target = self.send("Target.createTarget", url="about:blank")
        self.session = self.send("Target.attachToTarget", flatten=True, **target)
        self.send("Page.enable")
        self.set_display()
        self.send("Page.navigate", url=address)
        self.await_page()

    def receive(self):
        while b"\0" not in self.unread:
            more = os.read(self.replies, 1 << 20)
            assert more, "Chromium has stopped"
            self.unread += more
        message, self.unread = self.unread.split(b"\0", 1)
        return json.loads(message)

    def send(self, method, **params):
        self.last_id += 1
        command = {"id": self.last_id, "method": method, "params": params, **self.session}
        self.commands.write(json.dumps(command).encode() + b"\0")
        self.commands.flush()
        while (reply := self.receive()).get("id") != self.last_id:
            pass
        assert "error" not in reply, (method, reply)
        return reply["result"]

    def run(self, function, *arguments):
        """Calls a JavaScript function in the page, and returns its result."""
        call = f"({function})(...{json.dumps(arguments)})"
        reply = self.send("Runtime.evaluate", expression=call, awaitPromise=True, returnByValue=True)
        assert "exceptionDetails" not in reply, reply["exceptionDetails"]
        return reply["result"].get("value")

    def set_display(self, width=1100, font=16, contrast=None, is_motion_reduced=False,
                    is_touch=False):
        """`contrast` is "light" or "dark" for a high-contrast theme."""
        self.send("Emulation.setDeviceMetricsOverride",
                  width=width, height=800, deviceScaleFactor=1, mobile=False)
        self.send("Emulation.setTouchEmulationEnabled", enabled=is_touch)
        self.send("Page.setFontSizes", fontSizes={"standard": font})
        self.send("Emulation.setEmulatedMedia", features=[
            {"name": "forced-colors", "value": "active" if contrast else "none"},
            {"name": "prefers-color-scheme", "value": contrast or "light"},
            {"name": "prefers-reduced-motion",
             "value": "reduce" if is_motion_reduced else "no-preference"},
        ])

    def await_page(self):
        while not self.run("() => !window.isStale && !!document.querySelector('main')"):
            pass

    def open_match(self, races, **setup):
        record = json.dumps({"setup": setup, "races": races})
        self.run("record => { localStorage.match = record; window.isStale = true }", record)
        self.send("Page.reload")
        while self.receive().get("method") != "Page.loadEventFired":
            pass
        self.await_page()

    def click(self, label):
        self.run("""async label => {
          const named = control => (control.ariaLabel ?? control.textContent).trim() == label
          ;[...document.querySelectorAll('button, summary, label')].find(named).click()
          await new Promise(requestAnimationFrame)
        }""", label)

    def end_movement(self):
        """Skips to the end of each animation, and stops those that have no end."""
        self.run("""() => {
          for (const animation of document.getAnimations()) {
            if (animation.effect.getComputedTiming().endTime == Infinity) animation.cancel()
            else animation.finish()
          }
        }""")

    def picture(self, element):
        """Returns rows of pixels, each as its luminance. `element` is a JavaScript expression."""
        clip = self.run("""() => {
          const element = %s
          element.scrollIntoView({ block: 'center', inline: 'center', behavior: 'instant' })
          const { x, y, width, height } = element.getBoundingClientRect()
          const box = { x: x + scrollX, y: y + scrollY, width, height, scale: 1 }
          return Object.fromEntries(Object.entries(box).map(([k, v]) => [k, Math.round(v)]))
        }""" % element)
        png = self.send("Page.captureScreenshot", clip=clip)["data"]
        return self.run("""async png => {
          const bytes = Uint8Array.from(atob(png), letter => letter.charCodeAt(0))
          const image = await createImageBitmap(new Blob([bytes]))
          const canvas = new OffscreenCanvas(image.width, image.height).getContext('2d')
          canvas.drawImage(image, 0, 0)
          const { data } = canvas.getImageData(0, 0, image.width, image.height)
          const light = at => (data[at] / 255) ** 2.2
          const luminance = at => .2126 * light(at) + .7152 * light(at + 1) + .0722 * light(at + 2)
          return Array.from({ length: image.height }, (_, y) =>
            Array.from({ length: image.width }, (_, x) => luminance(4 * (y * image.width + x))))
        }""", png)
