#!/usr/bin/env python3
"""Runs the built program, $PROGRAM, on 24-hour exports and on damaged ones."""

import math
import os
import random
import subprocess
import unittest
from datetime import datetime, timedelta
from pathlib import Path
from xml.parsers import expat

START = datetime(2027, 1, 7, 18, 30)
SECONDS = range(24 * 3600 + 1)


def has_signal(second):
    """It's lost for 12 seconds in every 5 minutes. Those pauses make the run quick to divide."""
    return not 100 <= second % 300 < 112


def stamp(second):
    return (START + timedelta(seconds=second)).isoformat() + ".000Z"


def meters_between(start, end):
    """Goes by the chord between the positions, which isn't the formula that the program uses."""

    def in_space(position):
        lat, lon = map(math.radians, position)
        return math.cos(lat) * math.cos(lon), math.cos(lat) * math.sin(lon), math.sin(lat)

    return 2 * 6_371_000 * math.asin(math.dist(in_space(start), in_space(end)) / 2)


def report(name, text):
    Path(name).write_text(text)
    command = [os.environ["PROGRAM"], name]
    return subprocess.check_output(command, text=True, timeout=60).splitlines()


class WholeDay(unittest.TestCase):
    def expect_same_as_csv(self, name, export, readings):
        rows = [f"{second},{meters!r}\n" for second, meters in readings]
        expected = report("day.csv", "time,distance\n" + "".join(rows))
        expected.insert(1, "Left out 3,456 of 86,401 points.")
        self.assertEqual(report(name, export), expected)

    def test_tcx(self):
        generator = random.Random(1)
        parts, readings, meters = [], [], 0.0
        for second in SECONDS:
            meters += generator.uniform(2.5, 3.5)
            if has_signal(second):
                readings.append((second, meters))
            if second % 333 == 332:
                parts.append("</Track></Lap><Lap><Track>")
            parts.append(
                f"<Trackpoint><Time>{stamp(second)}</Time>"
                f"<DistanceMeters>{meters if has_signal(second) else ''}</DistanceMeters>"
                "<HeartRateBpm><Value>150</Value></HeartRateBpm>"
                "<Extensions><TPX xmlns='urn:example:more'><Speed>3.0</Speed></TPX></Extensions>"
                "</Trackpoint>\n"
            )

        export = (
            f"<TrainingCenterDatabase><Activities><Activity><Lap><Track>{''.join(parts)}"
            "</Track></Lap></Activity></Activities></TrainingCenterDatabase>"
        )
        self.expect_same_as_csv("day.tcx", export, readings)

    def test_gpx(self):
        generator = random.Random(1)
        parts, readings, meters, last = [], [], 0.0, None
        lat, lon = 51.5, -1.0
        for second in SECONDS:
            lat = round(lat + generator.uniform(1.5e-5, 2e-5), 7)
            lon = round(lon + generator.uniform(3e-5, 4e-5), 7)
            position = ""
            if has_signal(second):
                meters += meters_between(last or (lat, lon), (lat, lon))
                readings.append((second, meters))
                position, last = f"lat='{lat}' lon='{lon}'", (lat, lon)
            parts.append(f"<trkpt {position}><ele>20</ele><time>{stamp(second)}</time></trkpt>\n")

        export = f"<gpx><trk><trkseg>{''.join(parts)}</trkseg></trk></gpx>"
        self.expect_same_as_csv("day.gpx", export, readings)


SOUND = """<gpx xmlns:x='urn:x' a = "&lt;&#65;"><!-- c --><?p q?>
<trk><name>côte &amp; &#x41;<![CDATA[<&]]></name ><trkseg><x:b c='1' d='2'/></trkseg></trk></gpx>
"""
DAMAGE = ["", *"<>/&;'\"=!?-:#] \x01a1", "]]>", "--", "<b>", "</trk>", "<b/>", " c='3'"]


def is_well_formed(contents):
    try:
        return bool(expat.ParserCreate().Parse(contents, True))
    except expat.ExpatError:
        return False


class Damaged(unittest.TestCase):
    def test_xml_is_refused_just_when_expat_refuses_it(self):
        generator = random.Random(1)
        for _ in range(300):
            contents = bytearray(SOUND.encode())
            at = generator.randrange(len(contents))
            contents[at : at + generator.randrange(3)] = generator.choice(DAMAGE).encode()
            Path("damaged.gpx").write_bytes(contents)
            result = subprocess.run([os.environ["PROGRAM"], "damaged.gpx"], capture_output=True)
            with self.subTest(contents):
                self.assertEqual((result.returncode, result.stdout), (2, b""))
                reason = b"two readings" if is_well_formed(contents) else b"XML"
                self.assertIn(reason, result.stderr)


unittest.main()
