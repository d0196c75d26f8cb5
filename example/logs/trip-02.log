2026-12-02T06:06:21Z departed depot
2026-12-02T06:16:21Z door sensor timeout
2026-12-02T06:19:07Z door reopened
2026-12-02T06:24:33Z line voltage dip
2026-12-02T06:32:12Z door reopened
2026-12-02T06:35:09Z horn test
2026-12-02T06:44:52Z door sensor timeout
fault: door jam
