dance,time,angle,duration
blue-12,2026-06-21T10:15:02+02:00,38.5,1.21
blue-12,2026-06-21T10:15:05+02:00,51.0,1.34
blue-12,2026-06-21T10:15:07+02:00,-138.0,0.62
blue-12,2026-06-21T10:15:08+02:00,36.2,1.18
blue-12,2026-06-21T10:15:11+02:00,121.4,0.35
blue-12,2026-06-21T10:15:14+02:00,49.7,1.27
red-7,2026-06-21T15:40:31+02:00,112.0,2.95
red-7,2026-06-21T15:40:36+02:00,121.5,3.20
red-7,2026-06-21T15:40:41+02:00,115.3,3.08
white-3,2026-06-21T16:02:10+02:00,-71.0,0.58
white-3,2026-06-21T16:02:12+02:00,-52.4,0.66
