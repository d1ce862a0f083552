{"id":"p1","reference":"ORD-1001","terminal":"IKJ-01","amount":500000,"time":"2025-03-03T10:00:00+01:00"}
{"id":"p2","reference":"ORD-1002","terminal":"IKJ-01","amount":12000000,"time":"2025-03-03T10:00:20+01:00"}
{"id":"p3","reference":"ORD-1003","terminal":"YAB-07","amount":250000,"time":"2025-03-03T10:00:40+01:00"}
{"id":"p4","reference":"ORD-1004","terminal":"YAB-07","amount":780000,"time":"2025-03-03T10:01:00+01:00"}
{"id":"p5","reference":"ORD-1005","terminal":"IKJ-01","amount":900000,"time":"2025-03-03T10:01:30+01:00"}
{"id":"p6","reference":"ORD-1006","terminal":"BRT-22","amount":70000,"time":"2025-03-03T10:02:00+01:00"}
{"id":"p7","reference":"ORD-1007","terminal":"BRT-22","amount":70000,"time":"2025-03-03T10:02:10+01:00"}
{"id":"p8","reference":"ORD-1008","terminal":"IKJ-01","amount":150000,"time":"2025-03-03T10:14:00+01:00"}
