satellite,counter,time,status,offset,length
AURORA,252,2027-01-07T12:00:00.0Z,good,0,17
AURORA,253,2027-01-07T12:00:01.0Z,good,17,17
AURORA,254,2027-01-07T12:00:02.0Z,good,34,17
AURORA,255,2027-01-07T12:00:03.0Z,good,51,17
AURORA,0,2027-01-07T12:00:04.0Z,good,68,17
AURORA,1,2027-01-07T12:00:05.0Z,damaged,85,17
