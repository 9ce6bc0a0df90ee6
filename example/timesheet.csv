badge,name,kind,start,end,minutes,post,rostered_badge,unpaired_punch,corrections
101,Ann,unscheduled,2027-01-04 05:57,2027-01-04 06:00,3,,,,
101,Ann,own,2027-01-04 06:00,2027-01-04 14:00,480,Gate,101,,
101,Ann,cover,2027-01-04 14:00,2027-01-04 14:01,1,Gate,102,,
101,Ann,unscheduled,2027-01-05 13:57,2027-01-05 14:00,3,,,,
101,Ann,swap,2027-01-05 14:00,2027-01-05 22:00,480,Gate,102,,
101,Ann,unscheduled,2027-01-05 22:00,2027-01-05 22:03,3,,,,
101,Ann,own,2027-01-06 06:00,2027-01-06 14:00,480,Gate,101,,
101,Ann,cover,2027-01-06 14:00,2027-01-06 17:30,210,Gate,102,,
102,Bob,own,2027-01-04 14:25,2027-01-04 22:00,455,Gate,102,,
102,Bob,unscheduled,2027-01-05 05:58,2027-01-05 06:00,2,,,,
102,Bob,swap,2027-01-05 06:00,2027-01-05 14:00,480,Gate,101,,
103,Cy,unscheduled,2027-01-04 21:56,2027-01-04 22:00,4,,,,
103,Cy,own,2027-01-04 22:00,2027-01-05 06:00,480,Gate,103,,
103,Cy,unscheduled,2027-01-05 06:00,2027-01-05 06:02,2,,,,
103,Cy,unscheduled,2027-01-05 21:59,2027-01-05 22:00,1,,,,
103,Cy,own,2027-01-05 22:00,2027-01-06 06:00,480,Gate,103,,
103,Cy,cover,2027-01-06 18:00,2027-01-06 22:00,240,Gate,102,,
104,Dee,unscheduled,2027-01-04 08:58,2027-01-04 09:00,2,,,,2
104,Dee,own,2027-01-04 09:00,2027-01-04 17:00,480,Desk,104,,2
104,Dee,unscheduled,2027-01-04 17:00,2027-01-04 17:02,2,,,,2
104,Dee,own,2027-01-05 09:00,2027-01-05 17:00,480,Desk,104,,
104,Dee,unscheduled,2027-01-05 17:00,2027-01-05 18:30,90,,,,
104,Dee,unscheduled,2027-01-06 08:57,2027-01-06 09:00,3,,,,
104,Dee,own,2027-01-06 09:00,2027-01-06 17:00,480,Desk,104,,
