2027-01-06T06:40:02Z departed depot
2027-01-06T06:52:31Z door sensor timeout
2027-01-06T06:53:10Z door reopened
2027-01-06T07:04:48Z door sensor timeout
fault: door jam
