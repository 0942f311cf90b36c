order_ref,placed_at,subtotal,tax,shipping,refunded
#1001,2026-11-02T09:15:00Z,120.00,24.00,5.00,
#1002,2026-11-02T13:40:00Z,45.50,9.10,5.00,
#1003,2026-11-03T18:05:00Z,200.00,40.00,0.00,80.00
#1004,2026-11-04T11:30:00Z,64.99,13.00,5.00,
#1005,2026-11-05T20:10:00Z,89.00,17.80,5.00,111.80
#1006,2026-11-06T08:55:00Z,150.00,30.00,0.00,
#1007,2026-11-06T16:20:00Z,32.00,6.40,5.00,
