platform,campaign,order_ref,clicked_at,converted_at,value
Meta,Retargeting,1001,2026-10-30T01:15:00-08:00,2026-11-02T01:15:02-08:00,149.00
Meta,Prospecting,,2026-11-02T04:10:00-08:00,2026-11-02T05:40:31-08:00,59.60
Meta,Retargeting,,2026-11-01T10:05:00-08:00,2026-11-03T10:05:12-08:00,240.00
Meta,Prospecting,1005,2026-11-05T11:30:00-08:00,2026-11-05T12:10:03-08:00,111.80
Meta,Retargeting,1006,,2026-11-06T00:55:02-08:00,180.00
