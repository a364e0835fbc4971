"""Helps the other scripts to write journals as `greenlight record` does. Times are in milliseconds."""
import datetime
import json
import zlib

INTERVAL = 200


def stamp(boot):
    wall = datetime.datetime(2027, 1, 1) + datetime.timedelta(milliseconds=boot)
    return {"boot": boot, "wall": wall.isoformat() + "Z"}


def write_line(journal, value):
    start = json.dumps(value)[:-1]
    print(f'{start},"crc32":{zlib.crc32(start.encode())}}}', file=journal)


def write_header(journal):
    write_line(journal, {"pid": 1, "name": "init", "interval": INTERVAL, "start": stamp(0)})


def write_batch(journal, changes):
    write_line(journal, {"changes": changes})


def change(now, seen=(), gone=()):
    """How the sample at `now` differs from the one before it."""
    return {"previous": stamp(max(now - INTERVAL, 0)), "at": stamp(now), "seen": seen, "gone": gone}
