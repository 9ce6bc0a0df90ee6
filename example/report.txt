Roster:  11 shifts, 2027-01-04 06:00 to 2027-01-06 22:00
Clock:   22 punches, 2027-01-04 05:57 to 2027-01-06 22:00
Ignored: 1 double tap

Missing punches
  Mon 4 Jan 08:58  Dee (104)  clocked in, but no exit

Likely swaps
  1.  Tue 5 Jan 06:00-14:00  Gate  Bob (102) worked 8h 00m of it for Ann (101)
      Tue 5 Jan 14:00-22:00  Gate  Ann (101) worked 8h 00m of it for Bob (102)

Cover
  Wed 6 Jan 14:00-22:00  Gate  split cover for Bob (102)
                                 14:00-17:30 Ann (101), 3h 30m
                                 18:00-22:00 Cy (103), 4h 00m

Missed shifts
  Wed 6 Jan 14:00-22:00  Gate  Bob (102)  30m not covered

Late, early or away
  Mon 4 Jan 14:00-22:00  Gate  Bob (102)  25m late, in at 14:25

Unscheduled work
  Tue 5 Jan 17:00-18:30  Dee (104)  1h 30m  stayed on after Desk

Empty posts
  Mon 4 Jan 09:00-17:00  Desk  8h 00m  unconfirmed: a punch is missing
  Mon 4 Jan 14:01-14:25  Gate  24m     empty
  Wed 6 Jan 17:30-18:00  Gate  30m     empty

Totals by post
        Empty  Unconfirmed
  Desk      -       8h 00m
  Gate    54m            -

Totals by person
             Rostered   Worked  Own shifts  Others'  Unscheduled
  Ann (101)   24h 00m  27h 40m     16h 00m  11h 31m           9m
  Bob (102)   24h 00m  15h 37m      7h 35m   8h 00m           2m
  Cy (103)    16h 00m  20h 07m     16h 00m   4h 00m           7m
  Dee (104)   24h 00m  17h 33m     16h 00m        -       1h 33m  1 punch missing
