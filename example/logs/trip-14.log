2026-12-14T06:49:47Z departed depot
2026-12-14T06:51:39Z door sensor timeout
2026-12-14T06:55:54Z door reopened
2026-12-14T06:58:08Z line voltage dip
2026-12-14T07:02:30Z horn test
2026-12-14T07:11:01Z door reopened
fault: door jam
