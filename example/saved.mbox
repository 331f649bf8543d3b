From ann@riverside.example Sat May  1 18:00:00 2027
From: Ann Okafor <ann@riverside.example>
To: stats@federation.example
Subject: Riverside
MIME-Version: 1.0
Content-Type: multipart/mixed; boundary="part"

--part
Content-Type: text/plain

The results are attached.
--part
Content-Type: text/csv; charset=utf-8
Content-Disposition: attachment; filename="open.csv"

meet,date,athlete_id,athlete,category,event,mark,wind
Riverside Open,2027-05-01,101,Bo Li,W,100m,11.72,+2.0
Riverside Open,2027-05-01,102,Di Moss,W,100m,11.85,+2.0
Riverside Open,2027-05-01,201,Al Reyes,M,800m,1:52.34,
Riverside Open,2027-05-01,202,Ed Novak,M,LJ,7.95,+2.1
Riverside Open,2027-05-01,202,Ed Novak,M,LJ,7.81,+1.4

--part--

From kim@hilltop.example Sat Jun 12 19:30:00 2027
From: Kim Larsen <kim@hilltop.example>
To: stats@federation.example
Subject: Hilltop
MIME-Version: 1.0
Content-Type: multipart/mixed; boundary="part"

--part
Content-Type: text/plain

The results are attached.
--part
Content-Type: text/csv; charset=utf-8
Content-Disposition: attachment; filename="june.csv"

meet,date,athlete_id,athlete,category,event,mark,wind
Hilltop Games,2027-06-12,201,Al Reyes,M,800m,1:54.02,
Hilltop Games,2027-06-12,102,Di Moss,W,100m,11.79,
Club Night,2027-06-09,101,Bo Li,W,100m,11.60,+0.3

--part--

From pat@home.example Sun Jun 13 09:00:00 2027
From: Pat Moss <pat@home.example>
To: stats@federation.example
Subject: Di's time
MIME-Version: 1.0
Content-Type: multipart/mixed; boundary="part"

--part
Content-Type: text/plain

The results are attached.
--part
Content-Type: text/csv; charset=utf-8
Content-Disposition: attachment; filename="di.csv"

meet,date,athlete_id,athlete,category,event,mark,wind
Hilltop Games,2027-06-12,102,Di Moss,W,100m,11.79,+1.0

--part--

