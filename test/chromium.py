"""Opens the served page in Chromium, for scripts that need to know where each word is drawn."""
import contextlib
import json
import os
import shutil
import subprocess
import sys
from pathlib import Path

from served import URL, wait_for


class Tab:
    def __init__(self, process):
        self.process = process
        self.session = {}
        target = self.send("Target.createTarget", url="about:blank")
        self.session = self.send("Target.attachToTarget", **target, flatten=True)

    def send(self, method, **params):
        message = {"id": 1, "method": method, "params": params, **self.session}
        self.process.stdin.write(json.dumps(message).encode() + b"\0")
        self.process.stdin.flush()
        while True:
            reply = json.loads(b"".join(iter(lambda: self.process.stdout.read(1) or b"\0", b"\0")))
            if "id" in reply:
                assert "error" not in reply, reply
                return reply["result"]

    def run(self, script):
        reply = self.send("Runtime.evaluate", expression=script, awaitPromise=True, returnByValue=True)
        assert "exceptionDetails" not in reply, reply
        return reply["result"].get("value")

    def wait_for(self, selector):
        wait_for(lambda: self.run(f"!!document.querySelector({json.dumps(selector)})"))

    def visit(self, path):
        self.run("document.body?.replaceChildren()")
        self.send("Page.navigate", url=URL + path)

        # The server draws a screen first, in its own time zone, and then the page takes it over.
        # #first-draw ends the document, so one that's still loading lacks it too.
        is_taken_over = "document.readyState != 'loading' && !!document.querySelector('body:not(:has(#first-draw)) main h1')"
        wait_for(lambda: self.run(is_taken_over))

    def click(self, label):
        named = f"it => (it.ariaLabel ?? it.textContent).startsWith({json.dumps(label)})"
        self.run(f"[...document.querySelectorAll('button')].find({named}).click()")

    def set_language(self, language):
        self.send("Emulation.setUserAgentOverride", userAgent="Chrome", acceptLanguage=language)

    def resize(self, width):
        self.send("Emulation.setDeviceMetricsOverride", width=width, height=800, deviceScaleFactor=1, mobile=False)


@contextlib.contextmanager
def tab_of(browser):
    """A tab that's signed in as one of served.py's browsers is."""
    program = next(filter(None, map(shutil.which, ["chromium", "chromium-browser", "google-chrome"])), None)
    if program is None:
        Path(os.environ["SKIP_FILE"]).write_text("It needs Chromium.")
        sys.exit()

    # Chromium reads its commands from file 3, and answers on file 4. Its sandbox won't run as root.
    flags = ["--headless", "--remote-debugging-pipe", "--user-data-dir=chromium", "--no-proxy-server"]
    flags += ["--no-sandbox"] if os.geteuid() == 0 else []
    command = ["sh", "-c", 'exec "$@" 3<&0 4>&1 >chromium.log 2>&1', "sh", program, *flags]
    with subprocess.Popen(command, stdin=subprocess.PIPE, stdout=subprocess.PIPE) as process:
        try:
            tab = Tab(process)
            for cookie in next(it.cookiejar for it in browser.handlers if hasattr(it, "cookiejar")):
                tab.send("Network.setCookie", name=cookie.name, value=cookie.value, url=URL, secure=cookie.secure)
            yield tab
        finally:
            process.terminate()
