time 2026-10-07T09:00:00Z
foE  2.85
foF2 6.425
MUF  9.8
