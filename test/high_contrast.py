#!/usr/bin/env python3
"""Opens the built page in Chromium with forced colors, which a page test can't turn on."""
import functools
import http.server
import json
import os
import pathlib
import subprocess
import sys
import tempfile
import threading
import time

MEASURES = (pathlib.Path(__file__).parent / "high_contrast" / "measures.js").read_text()

# The page's clock is moved to March 1, 2027, as in the other tests.
SET_CLOCK = """{
  const now = Date.now, shift = Date.UTC(2027, 2, 1, 12) - now()
  Date.now = () => now() + shift
}"""


class Tab:
    """Drives Chromium by its DevTools protocol, which it speaks on descriptors 3 and 4."""

    def __init__(self, url, profile):
        flags = ["--headless", "--remote-debugging-pipe", f"--user-data-dir={profile}"]
        if os.geteuid() == 0:
            flags.append("--no-sandbox")  # Chromium has no sandbox for root.
        self.process = subprocess.Popen(
            ["sh", "-c", 'exec "$@" 3<&0 4>&1 >/dev/null 2>&1', "sh"]
            + [os.environ.get("CHROME_PATH", "chromium"), *flags],
            stdin=subprocess.PIPE,
            stdout=subprocess.PIPE,
        )
        self.url, self.last_id, self.session = url, 0, {}
        target = self.send("Target.createTarget", url="about:blank")
        self.session = self.send("Target.attachToTarget", flatten=True, **target)
        self.send("Page.enable")
        self.send("Page.addScriptToEvaluateOnNewDocument", source=SET_CLOCK + MEASURES)
        self.visit("people")

    def receive(self):
        message = bytearray()
        while (byte := self.process.stdout.read(1)) != b"\0":
            if not byte:
                sys.exit("Chromium has stopped, or wasn't found on PATH or by CHROME_PATH.")
            message += byte
        return json.loads(message)

    def send(self, method, **params):
        self.last_id += 1
        request = {"id": self.last_id, "method": method, "params": params, **self.session}
        self.process.stdin.write(json.dumps(request).encode() + b"\0")
        self.process.stdin.flush()
        while (reply := self.receive()).get("id") != self.last_id:
            pass
        assert "error" not in reply, reply
        return reply["result"]

    def run(self, code):
        reply = self.send("Runtime.evaluate", expression=code, returnByValue=True)
        assert "exceptionDetails" not in reply, reply
        return reply["result"].get("value")

    def wait_for(self, selector):
        deadline = time.monotonic() + 60
        while not self.run(f"!window.isLeaving && !!document.querySelector({selector!r})"):
            assert time.monotonic() < deadline, f"{selector} never appeared"
            time.sleep(0.02)

    def visit(self, step):
        self.run("window.isLeaving = true")
        self.send("Page.navigate", url=f"{self.url}?step={step}")
        self.wait_for("h1")

    def open_with(self, step, **household):
        self.run(f"localStorage.household = JSON.stringify({json.dumps(household)})")
        self.visit(step)

    def set_colors(self, theme, forced):
        features = {"prefers-color-scheme": theme, "forced-colors": forced}
        self.send(
            "Emulation.setEmulatedMedia",
            features=[{"name": name, "value": value} for name, value in features.items()],
        )
        self.run("document.getAnimations().forEach(it => it.finish())")

    def close(self):
        self.process.stdin.close()  # Chromium quits when its pipe closes.
        self.process.wait()


def person(name, born, **answers):
    return {"name": name, "born": born, "care": "not_needed", "must_sleep_alone": False, **answers}


ANA = person("Ana", "1990-05-01")
EVE = person("Eve", "2019-01-10", gender="girl")
ED = person("Ed", "2023-04-20", gender="boy")


def faults_in_the_answer(tab, theme):
    tab.open_with("answer", people=[ANA, EVE, ED])
    tab.set_colors(theme, "active")
    for code, expected in [
        ("all('.steps [aria-current]').map(it => it.innerText)", ["Your bedrooms"]),
        ("new Set(all('.steps span').map(textContrast)).size", 1),
        ("all('.steps [aria-current]').map(standsOut)", [True]),
        ("all('.bar').map(hasEdge)", [True, True]),
        ("all('.bar:first-child.current').map(standsOut)", [True]),
        ("all('.room').map(hasEdge)", [True, True]),
    ]:
        if (found := tab.run(code)) != expected:
            yield f"{code} is {found}, and not {expected}"


def faults_on_screen(tab, theme):
    tab.set_colors(theme, "none")
    tab.run("let painted = paintedBoxes()")
    tab.set_colors(theme, "active")
    for fault, code in [
        ("is hard to read", "elementsWithText().filter(it => textContrast(it) < 4.5)"),
        ("has no edge", "painted.filter(it => !hasEdge(it))"),
        ("doesn't stand out", "all(marked).filter(it => !standsOut(it))"),
    ]:
        for name in tab.run(f"[...new Set({code}.map(nameOf))]"):
            yield f"{name} {fault}"


def faults_on_any_screen(tab, theme):
    """Whatever the ordinary look shows by color has to show with forced colors too."""
    people = [
        ANA,
        person("Bo", "1989-02-01", plans={"moves_out": "2030-01-01"}),
        EVE,
        {**ED, "custody": [True] * 7 + [False] * 7},
        person("Bean", "2027-03-01", gender="girl", plans={"is_due": True}),
    ]
    tab.open_with("people", people=[])
    yield from faults_on_screen(tab, theme)

    # Each screen is a step, with a button to press and something that it brings up.
    for step, *press in [
        ("people",),
        ("people", "[aria-label='Edit Eve']", "dialog[open]"),
        ("couples",),
        ("custody",),
        ("caregivers",),
        ("sleeping",),
        ("answer",),
        ("answer", ".entries .small", ".entries [aria-current]"),
        ("answer", ".rule", "dialog[open] .cited"),
    ]:
        tab.open_with(step, people=people, chosen_pair={"first": "Eve", "second": "Ed"})
        if press:
            tab.run(f"all({press[0]!r})[0].click()")
            tab.wait_for(press[1])
        yield from faults_on_screen(tab, theme)


class QuietHandler(http.server.SimpleHTTPRequestHandler):
    def log_message(self, *_):
        pass


def main():
    handler = functools.partial(QuietHandler, directory=os.environ["SITE"])
    server = http.server.ThreadingHTTPServer(("127.0.0.1", 0), handler)
    threading.Thread(target=server.serve_forever, daemon=True).start()
    with tempfile.TemporaryDirectory(ignore_cleanup_errors=True) as profile:
        tab = Tab(f"http://127.0.0.1:{server.server_port}/", profile)
        try:
            faults = {
                f"{theme}: {fault}"
                for theme in ["light", "dark"]
                for check in [faults_in_the_answer, faults_on_any_screen]
                for fault in check(tab, theme)
            }
        finally:
            tab.close()
    sys.exit("\n".join(sorted(faults)) or None)


main()
