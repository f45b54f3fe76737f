# The last accepted sounding, in MHz
time 2026-10-06T22:00:00Z
foE  none
foF2 3.000
MUF  5.000

# The channels, in kHz, for a working limit of 4250 kHz
UTC    primary   backup
00-01     3815     1995
01-02     3815     1995
02-03     3815     1995
03-04     3815     1995
04-05     3815     1995
05-06     3815     1995
06-07     3815     none
07-08     3815     none
08-09     3815     none
09-10     3815     none
10-11     3815     none
11-12     3815     none
12-13     3815     none
13-14     3815     none
14-15     3815     none
15-16     3815     none
16-17     3815     none
17-18     3815     none
18-19     3815     1995
19-20     3815     1995
20-21     3815     1995
21-22     3815     1995
22-23     3815     1995
23-24     3815     1995
