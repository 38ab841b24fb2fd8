satellite,counter,time,status,offset,length
AURORA,0,2027-01-07T12:10:00.0Z,good,0,17
AURORA,1,2027-01-07T12:10:01.0Z,good,17,17
AURORA,2,2027-01-07T12:10:02.0Z,good,34,17
AURORA,3,2027-01-07T12:10:03.0Z,good,51,17
