#!/usr/bin/env python3
"""Puts one odd character at each position of an archive, and compares $PROGRAM with Python's parser.

Whatever $PROGRAM accepts has to come out well-formed. Whatever is still well-formed has to be
accepted, if the change is before the <tmx>, where it can't break a rule of TMX.
"""
import os
import subprocess
import xml.parsers.expat

PROLOG = """<!DOCTYPE tmx SYSTEM "t.dtd" [<!-- c --><!ENTITY e 'x'><?p q?>]><!-- d -->"""
ARCHIVE = PROLOG + (
    '<tmx><body><tu id="1"><note>n</note>'
    '<tuv lang="en" a="b"><seg><![CDATA[Yes]]>&amp;<ph x="1"/></seg></tuv></tu></body></tmx>'
)


def is_well_formed(text):
    try:
        xml.parsers.expat.ParserCreate().Parse(text, True)
    except xml.parsers.expat.ExpatError:
        return False
    return True


for at in range(len(ARCHIVE)):
    for odd in "[]>'\"é×·\u00a0":
        text = ARCHIVE[:at] + odd + ARCHIVE[at:]
        with open("archive.tmx", "w", encoding="utf-8") as file:
            file.write(text)
        arguments = "archive.tmx -a . -o /dev/stdout -r /dev/null".split()
        run = subprocess.run([os.environ["PROGRAM"], *arguments], capture_output=True)
        if run.returncode == 0:
            assert is_well_formed(run.stdout), f"the output isn't well-formed: {text}"
        else:
            assert run.returncode == 1, (text, run.stderr)
            assert at >= len(PROLOG) or not is_well_formed(text), f"it was refused: {text}"
