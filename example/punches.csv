badge,time
101,2027-01-04 05:57
101,2027-01-04 05:58
104,2027-01-04 08:58
101,2027-01-04 14:01
102,2027-01-04 14:25
103,2027-01-04 21:56
102,2027-01-04 22:00
102,2027-01-05 05:58
103,2027-01-05 06:02
104,2027-01-05 09:00
101,2027-01-05 13:57
102,2027-01-05 14:00
104,2027-01-05 18:30
103,2027-01-05 21:59
101,2027-01-05 22:03
101,2027-01-06 06:00
103,2027-01-06 06:00
104,2027-01-06 08:57
104,2027-01-06 17:00
101,2027-01-06 17:30
103,2027-01-06 18:00
103,2027-01-06 22:00
