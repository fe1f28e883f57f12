"""Arranges songs in the built page, and saves their files."""
import base64

from .built_page import visit


def save(timeout=120, **scene):
    """Does the scene's steps, and saves the song as MIDI and then as WAV. songs.js has the details."""
    answer = visit("support/songs.js", scene, timeout)
    answer["files"] = [base64.b64decode(file) for file in answer["files"]]
    return answer


def notes_in_midi(file):
    """The second at which each note begins, and its pitch."""
    notes, seconds, beat, at = [], 0, 0, 22
    while at < len(file):
        ticks = 0
        while True:
            ticks, at = ticks * 128 + file[at] % 128, at + 1
            if file[at - 1] < 128:
                break
        seconds += beat * ticks / 96
        kind = file[at] // 16
        if kind == 9:
            notes.append((seconds, file[at + 1]))
        if file[at:at + 2] == b"\xff\x51":
            beat = int.from_bytes(file[at + 3:at + 6], "big") / 1e6
        at += {0xC: 2, 0xF: 3 + file[at + 2]}.get(kind, 3)
    return notes


def song_of(count, tempo, steps, parts, times=1):
    """A saved song of like passages. A part lists each note's pitch, first step and steps."""
    sheet = {
        "tempos": [tempo] * steps,
        "parts": [
            [voice, [{"from": 0, "to": 1, "toll": 1, "pitch": p, "start": s, "steps": n} for p, s, n in part]]
            for voice, part in parts.items()
        ],
    }
    passages = [{"id": i, "sheet": sheet, "times": times} for i in range(count)]
    return {"passages": passages, "next_id": count}


def pick(*rows):
    return [f"Pick phrase {row} for the song" for row in rows]


def play_until(row):
    return ["Play", [f"Replay phrase {row}", None], "Pause"]


TWO_TUNES = [
    *play_until(6), *pick(1, 3, 6, 6), ["Times to play passage 1", "2"],
    "Gruff in passage 2", "Move passage 2 earlier",
    "Tunes", "Two ways round", *play_until(9), *pick(9, 9),
]
