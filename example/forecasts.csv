station,issued,lead,window,probability
Kew,2026-03-01T06:00Z,24,12,0.8
Kew,2026-03-02T06:00Z,24,12,0.2
Kew,2026-03-03T06:00Z,24,12,0.8
Kew,2026-03-04T06:00Z,24,12,0.2
Kew,2026-02-28T06:00Z,48,12,0.6
Kew,2026-03-01T06:00Z,48,12,0.3
Kew,2026-03-02T06:00Z,48,12,0.6
Kew,2026-03-03T06:00Z,48,12,0.3
Lille,2026-03-01T06:00Z,24,12,0.8
Lille,2026-03-02T06:00Z,24,12,0.2
Lille,2026-03-03T06:00Z,24,12,0.2
Lille,2026-02-28T06:00Z,48,12,0.6
Lille,2026-03-01T06:00Z,48,12,0.6
Lille,2026-03-04T06:00Z,48,12,0.3
