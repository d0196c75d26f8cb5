2027-01-06T07:10:15Z departed depot
2027-01-06T07:16:40Z pantograph arc
2027-01-06T07:18:03Z line voltage dip
2027-01-06T07:25:57Z pantograph arc
2027-01-06T07:26:12Z line voltage dip
fault: iced wire
