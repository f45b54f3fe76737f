time 2026-10-07T09:15:00Z
foE  2.9
foF2 12.9
MUF  19.7
