satellite,counter,time,status,offset,length
AURORA,1,2027-01-07T12:10:01.7Z,good,0,17
AURORA,2,2027-01-07T12:10:02.7Z,good,17,17
AURORA,3,2027-01-07T12:10:03.7Z,good,34,17
