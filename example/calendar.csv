meet,date
Riverside Open,2027-05-01
Hilltop Games,2027-06-12
