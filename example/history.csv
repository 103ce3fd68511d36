date,shop,order,event,amount,fee,promised
2026-11-02,fern-pottery,mug-1,ordered,48.00,3.12,
2026-11-03,fern-pottery,mug-1,shipped,,,
2026-11-05,oak-loom,rug-1,ordered,280.00,18.20,2027-01-15
2026-11-06,oak-loom,rug-2,ordered,240.00,15.60,2027-01-29
2026-11-17,fern-pottery,bowl-2,ordered,72.00,4.68,
2026-11-19,fern-pottery,bowl-2,shipped,,,
2026-11-23,fern-pottery,pay-1,paid_out,112.20,,
2026-12-01,fern-pottery,plates-3,ordered,180.00,11.70,
2026-12-02,fern-pottery,teapot-4,ordered,140.00,9.10,
2026-12-04,fern-pottery,vase-5,ordered,120.00,7.80,
2026-12-06,fern-pottery,vase-5,shipped,,,
2026-12-07,fern-pottery,pay-2,paid_out,388.96,,
2026-12-07,fern-pottery,plates-3,shipped,,,
2026-12-07,fern-pottery,teapot-4,shipped,,,
2026-12-08,fern-pottery,jug-6,ordered,90.00,5.85,
2026-12-08,fern-pottery,mug-7,ordered,48.00,3.12,
2026-12-09,fern-pottery,jug-6,shipped,,,
2026-12-09,fern-pottery,mug-7,shipped,,,
2026-12-09,fern-pottery,vase-5,delivered,,,
2026-12-09,fern-pottery,urn-8,ordered,200.00,13.00,2027-01-20
2026-12-10,fern-pottery,bowl-9,ordered,72.00,4.68,
2026-12-11,fern-pottery,teapot-4,refunded,20.00,,
2026-12-12,fern-pottery,jug-6,disputed,,,
2026-12-14,fern-pottery,pay-3,paid_out,194.12,,
2026-12-14,fern-pottery,plates-3,delivered,,,
