"""Opens the built site in Chromium, for what a page test can't set up or see."""
import functools, http.server, json, os, shutil, subprocess, sys, tempfile, threading


class QuietHandler(http.server.SimpleHTTPRequestHandler):
    def log_message(self, *_):
        pass


def find_chromium():
    names = [os.environ.get("CHROME_PATH"), os.environ.get("CHROME"),
             "chrome-headless-shell", "chromium", "chromium-browser", "google-chrome"]
    for path in map(shutil.which, filter(None, names)):
        if path:
            return path
    with open(os.environ["SKIP_FILE"], "w") as reason:
        reason.write("Chromium wasn't found.")
    sys.exit(0)


class Tab:
    def __enter__(self):
        self.profile = tempfile.TemporaryDirectory(ignore_cleanup_errors=True)
        flags = ["--headless", "--remote-debugging-pipe", f"--user-data-dir={self.profile.name}"]
        if os.geteuid() == 0:
            flags.append("--no-sandbox")  # Chromium won't start as root without it.

        # It takes commands on descriptor 3, and answers on 4.
        self.process = subprocess.Popen(
            ["sh", "-c", 'exec "$@" 3<&0 4>&1 >/dev/null 2>&1', "sh", find_chromium(), *flags],
            stdin=subprocess.PIPE, stdout=subprocess.PIPE)
        handler = functools.partial(QuietHandler, directory=os.environ["SITE"])
        self.server = http.server.ThreadingHTTPServer(("127.0.0.1", 0), handler)
        threading.Thread(target=self.server.serve_forever, daemon=True).start()

        self.calls, self.unread, self.session = 0, b"", {}
        target = self.call("Target.createTarget", url="about:blank")
        self.session = self.call("Target.attachToTarget", flatten=True, **target)
        self.call("Page.enable")
        self.call("Emulation.setFocusEmulationEnabled", enabled=True)
        return self

    def __exit__(self, *_):
        self.process.terminate()
        self.process.wait()
        self.profile.cleanup()

    def receive(self, is_wanted):
        while True:
            while b"\0" not in self.unread:
                self.unread += self.process.stdout.read1() or sys.exit("Chromium has stopped.")
            text, self.unread = self.unread.split(b"\0", 1)
            if is_wanted(message := json.loads(text)):
                return message

    def call(self, method, **params):
        self.calls += 1
        command = {"id": self.calls, "method": method, "params": params, **self.session}
        self.process.stdin.write(json.dumps(command).encode() + b"\0")
        self.process.stdin.flush()
        reply = self.receive(lambda message: message.get("id") == self.calls)
        assert "result" in reply, reply
        return reply["result"]

    def run(self, script):
        reply = self.call("Runtime.evaluate", expression=script, awaitPromise=True, returnByValue=True)
        assert "exceptionDetails" not in reply, (script, reply)
        return reply["result"].get("value")

    def open_example(self, media):
        """Loads the page afresh, with these values for its media features."""
        origin = f"http://127.0.0.1:{self.server.server_port}"
        self.call("Storage.clearDataForOrigin", origin=origin, storageTypes="all")
        self.call("Emulation.setDeviceMetricsOverride", width=1280, height=800, deviceScaleFactor=1, mobile=False)
        self.call("Emulation.setEmulatedMedia", features=[{"name": name, "value": media[name]} for name in media])
        self.call("Page.navigate", url=origin)
        self.receive(lambda message: message.get("method") == "Page.loadEventFired")
        self.run("(async () => { while (!document.querySelector('main')) await new Promise(requestAnimationFrame) })()")

    def settle(self):
        self.run("new Promise(requestAnimationFrame)")
        self.run("Promise.allSettled(document.getAnimations().map(it => it.finished))")

    def luminances(self, box):
        """The relative luminance of each pixel in a part of the window, from 0 to 1."""
        picture = self.call("Page.captureScreenshot", clip={**box, "scale": 1})["data"]
        return self.run("""(async png => {
          const image = await createImageBitmap(new Blob([Uint8Array.from(atob(png), it => it.charCodeAt())]))
          const context = new OffscreenCanvas(image.width, image.height).getContext('2d')
          context.drawImage(image, 0, 0)
          const { data } = context.getImageData(0, 0, image.width, image.height)
          const linear = at => data[at] <= 10 ? data[at] / 3294.6 : ((data[at] / 255 + 0.055) / 1.055) ** 2.4
          return Array.from({ length: data.length / 4 }, (_, pixel) =>
            0.2126 * linear(4 * pixel) + 0.7152 * linear(4 * pixel + 1) + 0.0722 * linear(4 * pixel + 2))
        })""" + f"('{picture}')")
