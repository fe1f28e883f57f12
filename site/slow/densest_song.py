#!/usr/bin/env python3
"""The densest song is saved unclipped, in less time than it plays for, and without a hitch in it.

It's tried online and then offline. That takes a few minutes, on a machine that's otherwise idle:

    stet build && SITE=site/tmp/site site/slow/densest_song.py
"""
import sys
from pathlib import Path

sys.dont_write_bytecode = True
sys.path.insert(0, str(Path(__file__).parent.parent / "test"))
from support.songs import notes_in_midi, save, song_of
from support.sound import read_wav

# Four goats sing a C in every step, at the fastest tempo, in the shortest passages. As played, they
# would take twenty minutes.
octaves = {"melody": 72, "bass": 48, "harmony": 72, "bells": 84}
parts = {voice: [(pitch, step, 1) for step in range(4)] for voice, pitch in octaves.items()}
song = {**song_of(500, 50, 4, parts), "tempo": 200}

for is_offline in [False, True]:
    answer = save(400, steps=["Play song"], song=song, is_offline=is_offline)
    sound, onsets = read_wav(answer["files"][1]), sorted(answer["onsets"])
    longest_step = max(later - earlier for earlier, later in zip(onsets, onsets[1:]))
    print(f"{answer['seconds']:.0f} s to make, a peak of {sound.peak:.2f}, no step over {longest_step} ms")
    assert len(notes_in_midi(answer["files"][0])) == 8000
    assert sound.seconds == 303 and 0.2 < sound.peak < 0.99
    assert answer["seconds"] < 300

    # A step takes 150 ms, and a stall would add at least 80.
    assert longest_step < 200
