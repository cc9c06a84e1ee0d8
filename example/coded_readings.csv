station,start,end,amount
Kew,2026-03-02T06:00Z,2026-03-02T12:00Z,0.1
Kew,2026-03-02T12:00Z,2026-03-02T18:00Z,0.1
Kew,2026-03-03T06:00Z,2026-03-03T12:00Z,0
Kew,2026-03-03T12:00Z,2026-03-03T18:00Z,0.1
Kew,2026-03-04T06:00Z,2026-03-04T12:00Z,0
Kew,2026-03-04T12:00Z,2026-03-04T18:00Z,9999
Kew,2026-03-05T06:00Z,2026-03-05T18:00Z,1.4
Lille,2026-03-02T07:00+01:00,2026-03-02T19:00+01:00,6.2
Lille,2026-03-03T07:00+01:00,2026-03-03T19:00+01:00,0
Lille,2026-03-04T07:00+01:00,2026-03-05T07:00+01:00,3.0
