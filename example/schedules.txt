# Made-up hours, for trying the program.

Exchange: XNYS
Zone: America/New_York
Mon-Fri: 09:30-16:00

Exchange: XTKS
Zone: Asia/Tokyo
Mon-Fri: 09:00-11:30, 12:30-15:30

# Each session opens on the evening before its trading date.
Exchange: XCME
Zone: America/Chicago
Mon-Fri: 17:00(-1)-16:00
