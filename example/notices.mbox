From notices@xnys.example Mon Jan  4 09:00:00 2027
Subject: Thanksgiving

Dear members,

Exchange: XNYS
Serial: 11
Dates: 2027-11-24
Hours: closed

From notices@xnys.example Tue Jan  5 09:00:00 2027
Subject: Correction: Thanksgiving

Our last notice gave the wrong day.

Exchange: XNYS
Serial: 12
Replaces: 11
Dates: 2027-11-25
Hours: closed
Reason: Thanksgiving Day
Dates: 2027-11-26
Hours: close at 13:00

From notices@xnys.example Wed Jan  6 09:00:00 2027
Subject: Christmas Eve

Exchange: XNYS
Serial: 14
Dates: 24 December 2027
Hours: closed

From notices@xnys.example Wed Jan  6 10:00:00 2027
Subject: Christmas Eve hours

Exchange: XNYS
Serial: 14
Dates: 24 December 2027
Hours: close at 13:00

From notices@xcme.example Wed Jan  6 11:00:00 2027
Subject: Spring notices
MIME-Version: 1.0
Content-Type: multipart/mixed; boundary=part

--part

Please see the attached sheet.

--part
Content-Type: text/csv
Content-Disposition: attachment; filename=notices.csv

exchange,serial,dates,hours,zone,reason
XCME,3,2027-03-14,02:30-06:00,,Sunday test session
XCME,4,2027-06-07 onward,,America/New_York,Move to Eastern time

--part--
