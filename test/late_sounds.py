#!/usr/bin/env -S python3 -B
"""Listens to what reaches the speakers, for sounds that are played after their moment."""
import itertools

from support.browser import open_tab

# `listen` starts on what the page plays from now on. `loudest` gives the peak of that, once the
# browser has let half a second of it through. No frame passes meanwhile, so nothing new happens.
EAR = """
  window.AudioContext = class extends AudioContext {
    constructor() {
      super();
      this.output = new GainNode(this);
      this.output.connect(super.destination);
      window.audio = this;
    }
    get destination() { return this.output }
  };

  let ear, since;
  window.listen = () => {
    ear = audio.output.connect(new AnalyserNode(audio, {fftSize: 32768}));
    since = audio.currentTime;
  };
  window.loudest = async () => {
    const samples = new Float32Array(ear.fftSize);
    let peak = 0;
    do {
      await new Promise(resolve => setTimeout(resolve, 20));
      ear.getFloatTimeDomainData(samples);
      peak = samples.reduce((peak, sample) => Math.max(peak, Math.abs(sample)), peak);
    } while (audio.currentTime < since + 0.5);
    return peak;
  };
"""

with open_tab() as tab:
    tab.use_touch_screen(390, 800)
    tab.load()
    tab.run(EAR)

    # A visit's first touch hauls for 7.2 seconds, and the browser allows no sound until it ends.
    tab.finger_down(".stage")
    tab.pass_frames(144)
    assert tab.run("listen(); return audio.state") == "suspended"
    tab.finger_up()
    peak = tab.run("return loudest()")
    assert peak == 0, f"the first haul's sounds were played as it ended, with a peak of {peak:.2f}"

    # The next haul begins the waltz, with one note in its first fifth of a second.
    tab.press("Start over")
    tab.run("listen()")
    tab.finger_down(".stage")
    tab.pass_frames(4)
    peak = tab.run("return loudest()")
    assert 0 < peak <= 0.12, f"the waltz's first note has a peak of {peak:.2f}"

# A browser can stop the sound at any time, as for a phone call. Whatever was playing then, or was
# due while it was stopped, it comes back to silence, and new sounds play as usual. Between them
# these tries have every sound, and each sound comes once with a stop after it and once within one.
TRIES = [
    ("Start over", "hold on"),
    ("Start over", "miss the bell"),
    ("Show me how", "watch"),
    ("Plant a rumor", "hold on"),
]

with open_tab() as tab:
    tab.use_touch_screen(390, 800)
    for (button, way), first_stop in itertools.product(TRIES, [10, 50]):
        case = f"{button} and {way}, with the first stop at frame {first_stop}"
        tab.open_evening(2, hearts=("upper", "lower"))
        tab.run(EAR)
        tab.tap(".stage")
        tab.press("Earlier evening")
        tab.press(button)
        if way == "hold on":
            tab.finger_down(".stage")
        elif way == "miss the bell":
            tab.tap(".stage")

        tab.pass_frames(first_stop)
        later_peaks = []
        for _ in range(3):
            tab.run("await audio.suspend()")
            tab.pass_frames(40)
            peak = tab.run("listen(); await audio.resume(); return loudest()")
            assert peak == 0, f"{case}: the sound came back with a peak of {peak:.2f}"
            tab.run("listen()")
            tab.pass_frames(40)
            later_peaks.append(tab.run("return loudest()"))
        assert max(later_peaks) > 0, f"{case}: the sound never came back"
        if way == "hold on":
            tab.finger_up()
