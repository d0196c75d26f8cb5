2027-01-05T06:12:12Z departed depot
2027-01-05T06:17:27Z pantograph arc
2027-01-05T06:18:55Z pantograph arc
2027-01-05T06:33:03Z pantograph arc
2027-01-05T06:45:17Z axle sensor timeout
2027-01-05T06:48:54Z line voltage dip
2027-01-05T06:56:39Z pantograph arc
2027-01-05T06:58:23Z line voltage dip
