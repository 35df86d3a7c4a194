#!/usr/bin/env python3
"""Tests the Python module by itself."""

import sys
import tempfile
import unittest
from fractions import Fraction
from itertools import product
from pathlib import Path

sys.dont_write_bytecode = True
sys.path.insert(0, str(Path(__file__).resolve().parent.parent / "legacy"))
from voices import NotationError, Note, read_notation, read_voice, store_voice


class Reading(unittest.TestCase):
    def test_punctuation_divides_beats(self):
        for beat, shares in [
            ("d", "1"),
            ("d.r", "1/2 1/2"),
            ("d,r.m", "1/4 1/4 1/2"),
            ("d.,r", "1/2 1/4 1/4"),
            ("d,r,m", "1/3 1/3 1/3"),
        ]:
            [bar] = read_notation(beat)
            self.assertEqual(" ".join(str(note.beats) for note in bar.notes), shares)

    def test_notes(self):
        [bar] = read_notation("fe1 : _d' : - / : 0")
        one = Fraction(1)
        self.assertEqual(
            bar.notes,
            [
                Note("fe", one, octave=-1),
                Note("d", one, octave=1, carried=True),
                Note("-", one, breath=True),
                Note("0", one),
            ],
        )

    def test_repeat_signs(self):
        bars = read_notation("|: d |\n| [1 r :| [2 m ||")
        self.assertEqual(
            [(bar.starts_repeat, bar.ends_repeat, bar.ending) for bar in bars],
            [(True, False, None), (False, True, 1), (False, False, 2)],
        )

    def test_double_bars(self):
        bars = read_notation("| d || r |\n| m ||\n| f | s ||")
        self.assertEqual([bar.follows_double_bar for bar in bars], [False, True, False, True, False])

    def test_a_mistake_names_its_bar(self):
        for notation, bar in [("", 1), ("d | x", 2), ("d | | r", 2), ("d.r.m", 1), (":d", 1)]:
            with self.assertRaises(NotationError) as caught:
                read_notation(notation)
            self.assertEqual(caught.exception.bar, bar)

    def test_a_quotation_has_a_space_for_each_gap_and_a_hint_if_it_spans_lines(self):
        for gap in map("".join, product([" ", "\t", "\n", "\r"], repeat=2)):
            hint = " (is a bar line missing?)" if gap.strip(" \t") else ""
            for word, reason in [
                ("d", "'d d' isn't a note"),
                ("d.r", "can't divide the beat 'd.r d.r'"),
            ]:
                with self.assertRaises(NotationError) as caught:
                    read_notation(f"m |\n{word}{gap}{word}\n: f")
                self.assertEqual(str(caught.exception), f"bar 2: {reason}{hint}")


class Storing(unittest.TestCase):
    def setUp(self):
        self.hymn = Path(self.enterContext(tempfile.TemporaryDirectory())) / "pese"

    def test_each_voice_is_kept_apart_and_as_typed(self):
        store_voice(self.hymn, "alto", "d : r\r\n")
        store_voice(self.hymn, "bass", "s1")
        self.assertEqual((self.hymn / "alto.txt").read_bytes(), b"d : r\r\n")
        self.assertEqual(read_voice(self.hymn, "bass"), read_notation("s1"))

    def test_a_refused_voice_changes_nothing(self):
        store_voice(self.hymn, "alto", "d")
        self.assertRaises(NotationError, store_voice, self.hymn, "alto", "x")
        self.assertRaises(ValueError, store_voice, self.hymn, "descant", "d")
        self.assertEqual([path.read_text() for path in self.hymn.iterdir()], ["d"])


unittest.main()
