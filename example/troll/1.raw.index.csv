satellite,counter,time,status,offset,length
AURORA,0,2027-01-07T12:00:04.7Z,good,0,17
AURORA,1,2027-01-07T12:00:05.7Z,good,17,17
AURORA,2,2027-01-07T12:00:06.7Z,good,34,17
AURORA,3,2027-01-07T12:00:07.7Z,good,51,17
AURORA,4,2027-01-07T12:00:08.7Z,damaged,68,17
AURORA,5,2027-01-07T12:00:09.7Z,damaged,85,17
AURORA,6,2027-01-07T12:00:10.7Z,good,102,17
AURORA,7,2027-01-07T12:00:11.7Z,good,119,17
