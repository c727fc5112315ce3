#!/usr/bin/env python3
"""Plays the largest relay that's allowed on the built server, from start to finish.

It has the most beats and chords and the widest ranges, and every chord has the melody's note, so
each beat has hundreds of voicings. Its leaps are the narrowest, so few of those can follow each other.
It's played again with set chords and all three stricter rules, and with just the rule on parallel
octaves, which is the slowest to search since it rules out moves and no voicings. Last, it's
played with leaps of up to an octave, where the rule on awkward leaps rules out the most.
Two of them also get a hint across too wide a gap, whose refusal has to find who would leap.
"""
import json
import os
import subprocess
import tempfile
import time
import urllib.request
import uuid

URL = os.environ["URL"]
EMAIL, PASSWORD = "director@example.com", "a-long-test-password"
SETUP = {
    "title": "The largest",
    "melody": "C6 - - - - - |" * 16,
    "chords": "C Cm Cdim Csus4 F Fm Fsus4 Ab Am Adim F#dim Gsus4 C7 F7 D7 Ab7",
    "ranges": {
        "soprano": {"low": 60, "high": 84},
        "alto": {"low": 60, "high": 84},
        "tenor": {"low": 48, "high": 72},
        "bass": {"low": 36, "high": 60},
    },
    "widest_leap": "third",
}
STRICT = {
    **SETUP,
    "melody": "C6[C/E] - - - - -[C] |" * 16,
    "stricter": {"no_parallel_octaves": True, "close_spacing": True, "no_six_fours": True},
}
NO_OCTAVES = {**SETUP, "stricter": {"no_parallel_octaves": True}}
WIDEST = {**NO_OCTAVES, "widest_leap": "full_octave"}

cookie = ""
slowest = {}


def call(export, **arguments):
    global cookie
    headers = {
        "Content-Type": "application/json",
        "Idempotency-Key": str(uuid.uuid4()),
        "Origin": URL,
        "Cookie": cookie,
    }
    request = urllib.request.Request(f"{URL}/_calls/{export}", json.dumps(arguments).encode(), headers)
    started = time.monotonic()
    with urllib.request.urlopen(request, timeout=20) as reply:
        cookie = reply.headers.get("Set-Cookie", cookie).split(";")[0]
        body = reply.read()
    slowest[export] = max(slowest.get(export, 0), time.monotonic() - started)
    return json.loads(body or "null")


def wait_for_server():
    for _ in range(300):
        try:
            return urllib.request.urlopen(f"{URL}/healthz", timeout=5).close()
        except OSError:
            time.sleep(0.1)
    raise SystemExit("The server didn't start.")


def notes_from_hints(relay, turn):
    notes = []
    while (hint := call("hints/ask", id=relay, turn=turn, chosen=notes)) != "ready":
        _beat, note = hint["suggested"]
        notes.append(note)
    return notes


def finish(setup, director):
    relay = call("directing/start", setup=setup)

    if setup in [SETUP, NO_OCTAVES]:
        call("choir/seat", id=director, section="alto")
        gap = call("hints/ask", id=relay, turn={"measure": 0, "voice": "alto"}, chosen=[72, None, 84])
        assert gap["stuck"]["detail"].startswith("The altos would have no way"), gap

    # The melody never moves, so each voice can repeat its first measure.
    lines = {}
    for measure in range(16):
        for voice in ["alto", "tenor", "bass"]:
            call("choir/seat", id=director, section=voice)
            turn = {"measure": measure, "voice": voice}
            if voice not in lines:
                lines[voice] = notes_from_hints(relay, turn)
            verdict = call("turns/write", id=relay, turn=turn, notes=lines[voice])
            assert verdict == "accepted", verdict

    return relay


def play():
    call("account/sign_in", email=EMAIL, password=PASSWORD)
    director = call("choir/newcomers")[0]["id"]
    relays = [finish(setup, director) for setup in [SETUP, STRICT, NO_OCTAVES, WIDEST]]
    assert [listed["id"] for listed in call("relays/overview")["finished"]] == relays[::-1]
    for export, seconds in slowest.items():
        print(f"The slowest {export} took {seconds * 1000:.0f} ms.")


settings = {**os.environ, "ADMIN_EMAIL": EMAIL, "ADMIN_PASSWORD": PASSWORD}
with tempfile.TemporaryDirectory() as data:
    server = subprocess.Popen([os.environ["PROGRAM"]], env={**settings, "DATA": data})
    try:
        wait_for_server()
        play()
    finally:
        server.terminate()
        server.wait()
