time 2026-10-07T09:30:00Z
foE  2.95
foF2 6.7
MUF  10.2
