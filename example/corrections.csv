badge,action,time,reason
104,out,2027-01-04 17:02,door log
