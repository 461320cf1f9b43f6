# Types by a clock that only moves when the script says, so the times are exact on any machine.
import time

SAVED = "JSON.parse(localStorage.getItem(Object.keys(localStorage).find(key => key.endsWith('profile'))))"


class Typist:
    def __init__(self, tab):
        # A key is sent with the time of day, so this finds when the page's clock began.
        tab.evaluate("addEventListener('keydown', event => window.stamp = event.timeStamp, { once: true })")
        sent = time.time()
        tab.press("Escape", timestamp=sent)
        self.tab, self.origin = tab, sent - tab.evaluate("stamp") / 1000
        self.now = tab.evaluate("var now = Math.ceil(performance.now()); performance.now = () => now; now")

    def wait(self, ms):
        self.now += ms
        self.tab.evaluate(f"now = Math.max(now, {self.now})")

    def type(self, keys, late_by=0):
        """Presses a key every 100 ms. A busy page only gets to each one `late_by` ms afterwards."""
        for key in keys:
            self.now += 100
            self.tab.evaluate(f"now = Math.max(now, {self.now + late_by})")
            self.tab.press(key, timestamp=self.origin + self.now / 1000)

    def saved_times(self):
        self.tab.expect(f"{SAVED}?.scores.map(score => score.accuracy)", [100])
        return sorted(
            (chr(record["pair"]["from"]) + chr(record["pair"]["to"]), gap)
            for record in self.tab.evaluate(SAVED)["records"]
            for gap in record["gaps"]
        )
