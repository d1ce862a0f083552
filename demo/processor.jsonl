{"id":"c1","reference":"ORD-1001","amount":497500,"fee":2500,"time":"2025-03-03T09:00:03Z"}
{"id":"c2","reference":"ORD-1002","amount":9950000,"fee":50000,"time":"2025-03-03T09:00:25Z"}
{"id":"c3","terminal":"YAB-07","amount":248750,"fee":1250,"time":"2025-03-03T09:00:44Z"}
{"id":"c1","reference":"ORD-1001","amount":497500,"fee":2500,"time":"2025-03-03T09:00:03Z"}
{"id":"c4","reference":"ORD-1005","amount":600000,"time":"2025-03-03T09:01:35Z"}
{"id":"c5","terminal":"BRT-22","amount":70000,"time":"2025-03-03T09:02:12Z"}
{"id":"c6","reference":"ORD-1002","amount":1990000,"fee":10000,"time":"2025-03-03T09:03:00Z"}
{"id":"c7","reference":"ORD-0999","amount":330000,"time":"2025-03-03T09:03:30Z"}
{"heartbeat":"2025-03-03T09:15:00Z"}
