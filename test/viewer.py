"""A picture that's open in Chromium. Its clock is stopped, and moved on by the test."""
import xml.etree.ElementTree as xml
from pathlib import Path

from reference import hotel

# Times are in seconds.
FRAME, HOUR = 0.016, 3600
BUTTONS_END_Y = 52


class Picture:
    def __init__(self, browser, script, *options):
        path = Path("picture.svg")
        path.write_text(hotel(script, "draw", *options), encoding="utf-8")
        self.width, self.height = map(int, xml.parse(path).getroot().get("viewBox").split()[2:])
        self.next, self.back = (self.width - 95, 30), (self.width - 240, 30)
        self.browser = browser
        browser.open(path, self.width, self.height)
        browser.evaluate(Path(__file__).with_name("measure.js").read_text())
        browser.evaluate("new Promise(requestAnimationFrame).then(() => picture.pauseAnimations())")

    def seek(self, time):
        self.browser.evaluate(f"picture.setCurrentTime({time})")

    def wait(self, seconds):
        self.browser.evaluate(f"picture.setCurrentTime(picture.getCurrentTime() + {seconds})")

    def click(self, *points):
        self.browser.click(*points)
        self.wait(FRAME)

    def frame(self):
        """What's showing now, as measure.js reports it."""
        return self.browser.evaluate("frame()")

    def frame_at(self, time):
        self.seek(time)
        return self.frame()

    def buttons(self):
        return self.browser.evaluate("buttons()")

    def stop(self):
        """The number of the one thing that's showing. The stops come before the scenes."""
        [number] = self.browser.evaluate(
            "[...picture.querySelectorAll(':scope > g')].flatMap((g, at) => isShowing(g) ? [at] : [])"
        )
        return number

    def pixels(self):
        """A screenshot of everything below the buttons."""
        return self.browser.screenshot(0, BUTTONS_END_Y, self.width, self.height - BUTTONS_END_Y)
