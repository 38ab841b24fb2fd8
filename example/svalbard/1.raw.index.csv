satellite,counter,time,status,offset,length
AURORA,254,2027-01-07T12:00:02.4Z,good,0,17
AURORA,255,2027-01-07T12:00:03.4Z,good,17,17
AURORA,0,2027-01-07T12:00:04.4Z,good,34,17
AURORA,1,2027-01-07T12:00:05.4Z,good,51,17
AURORA,2,2027-01-07T12:00:06.4Z,good,68,17
