#!/usr/bin/env python3
"""Pauses Chromium's real audio process, and then its page, and looks at when the sounds start.

It runs in real time, so it needs an idle machine: stet build && SITE=site/tmp/site slow/stalls.py
"""
import os, signal, sys, time

sys.dont_write_bytecode = True
sys.path.append(os.path.join(os.path.dirname(__file__), "../test"))
from chromium import Browser, Tab

# Notes when each sound was sent, by the wall clock, and when it starts, by the audio's, and a
# sample that tells which it is.
LISTEN = """
  sounds = [];
  const start = AudioBufferSourceNode.prototype.start;
  AudioBufferSourceNode.prototype.start = function (time) {
    const starts = Math.max(time, this.context.currentTime) * 1000;
    sounds.push([Date.now() / 1000, starts, this.buffer.getChannelData(0)[100]]);
    start.call(this, time);
  }"""


def gaps(sounds):
    return [round(later[1] - earlier[1]) for earlier, later in zip(sounds, sounds[1:])]


with Browser() as browser:
    tab = Tab(browser)
    tab.visit("?score=s1.p1.k1.p2_&tempo=12")
    tab.run(LISTEN)
    tab.click("Start pounding")
    time.sleep(2)
    [audio] = [process["id"] for process in browser.call("SystemInfo.getProcessInfo")["processInfo"]
               if "Audio" in process["type"]]
    for seconds in [0.1, 0.5, 2] * 3:
        os.kill(audio, signal.SIGSTOP)
        time.sleep(seconds)
        os.kill(audio, signal.SIGCONT)
        back = time.time()
        time.sleep(2.5)
        sounds = tab.run("sounds")
        even = gaps([sound for sound in sounds if sound[0] > back + 0.85])
        print(f"after a stall of {seconds} s:", gaps([it for it in sounds if it[0] > back - seconds - 0.2]))
        assert min(gaps(sounds)) >= 146 and len(even) >= 8 and set(even) <= {166, 167}

    # A busy page holds the team back, but costs no sound.
    tab.run("sounds = []")
    tab.run("""(async () => {
      for (let turn = 0; turn < 40; turn++) {
        for (const end = performance.now() + turn * 37 % 300; performance.now() < end;);
        await new Promise(done => setTimeout(done, turn * 7 % 20));
      }
    })()""")
    tab.click("Stop")
    sounds = tab.run("sounds")
    print("on a busy page:", gaps(sounds))
    assert min(gaps(sounds)) >= 146
    assert all(sound[2] == sounds[at % 4][2] for at, sound in enumerate(sounds))
