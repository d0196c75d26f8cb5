2027-01-06T08:05:44Z departed depot
2027-01-06T08:21:09Z axle temperature high
2027-01-06T08:34:26Z axle temperature high
fault: hot bearing
