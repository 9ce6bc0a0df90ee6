badge,name,post,start,end
101,Ann,Gate,2027-01-04 06:00,14:00
102,Bob,Gate,2027-01-04 14:00,22:00
103,Cy,Gate,2027-01-04 22:00,06:00
104,Dee,Desk,2027-01-04 09:00,17:00
101,Ann,Gate,2027-01-05 06:00,14:00
102,Bob,Gate,2027-01-05 14:00,22:00
103,Cy,Gate,2027-01-05 22:00,06:00
104,Dee,Desk,2027-01-05 09:00,17:00
101,Ann,Gate,2027-01-06 06:00,14:00
102,Bob,Gate,2027-01-06 14:00,22:00
104,Dee,Desk,2027-01-06 09:00,17:00
