/airlines/AA/days/1 {"accounts":{"fares":190,"flying":800,"stands":55,"compensation":40,"profit":-705},"planes":[{"plane":1,"started_at":"athens","ended_at":"athens","flights":[{"departs":"07:05","from":"athens","to":"syros","fare":1000,"load":{"sold":0,"boarded":0,"missed":0},"flown":{"left":"07:05","landed":"07:35","minutes_late":0,"delay":{"carried":0,"turnaround":0,"wind":0,"stand":0}}},{"departs":"08:00","from":"syros","to":"athens","fare":10,"load":{"sold":19,"boarded":19,"missed":0},"flown":{"left":"08:07","landed":"08:37","minutes_late":7,"delay":{"carried":0,"turnaround":7,"wind":0,"stand":0}}}],"empty_legs":[]},{"plane":2,"started_at":"athens","ended_at":"athens","flights":[],"empty_legs":[]},{"plane":3,"started_at":"athens","ended_at":"athens","flights":[],"empty_legs":[]}],"missed_connections":[{"at":"athens","travelers":1,"inbound":{"airline":"AA","plane":1,"departs":"08:00","from":"syros","to":"athens"},"onward":{"airline":"BB","plane":1,"departs":"08:50","from":"athens","to":"mykonos"},"reason":"inbound_late","at_fault":"AA"}]}
/airlines/BB/days/1 {"accounts":{"fares":180,"flying":1800,"stands":150,"compensation":0,"profit":-1770},"planes":[{"plane":1,"started_at":"athens","ended_at":"athens","flights":[{"departs":"08:50","from":"athens","to":"mykonos","fare":10,"load":{"sold":19,"boarded":18,"missed":1},"flown":{"left":"08:50","landed":"09:25","minutes_late":0,"delay":{"carried":0,"turnaround":0,"wind":0,"stand":0}}},{"departs":"10:00","from":"mykonos","to":"athens","fare":1000,"load":{"sold":0,"boarded":0,"missed":0},"flown":{"left":"10:00","landed":"10:35","minutes_late":0,"delay":{"carried":0,"turnaround":0,"wind":0,"stand":0}}},{"departs":"12:00","from":"athens","to":"mykonos","fare":1000,"load":{"sold":0,"boarded":0,"missed":0},"flown":{"left":"12:00","landed":"12:35","minutes_late":0,"delay":{"carried":0,"turnaround":0,"wind":0,"stand":0}}},{"departs":"13:20","from":"mykonos","to":"athens","fare":1000,"load":{"sold":0,"boarded":0,"missed":0},"flown":{"left":"13:20","landed":"13:55","minutes_late":0,"delay":{"carried":0,"turnaround":0,"wind":0,"stand":0}}}],"empty_legs":[]},{"plane":2,"started_at":"athens","ended_at":"athens","flights":[],"empty_legs":[]},{"plane":3,"started_at":"athens","ended_at":"athens","flights":[],"empty_legs":[]}],"missed_connections":[{"at":"athens","travelers":1,"inbound":{"airline":"AA","plane":1,"departs":"08:00","from":"syros","to":"athens"},"onward":{"airline":"BB","plane":1,"departs":"08:50","from":"athens","to":"mykonos"},"reason":"inbound_late","at_fault":"AA"}]}
/days/1 {"weekday":"mon","wind_beaufort":4,"closures":[],"flights":6,"canceled":0,"travelers":2800,"tickets":37,"with_connections":1,"arrived":36,"unserved":[{"from":"santorini","to":"athens","travelers":137},{"from":"athens","to":"santorini","travelers":132},{"from":"mykonos","to":"athens","travelers":110},{"from":"athens","to":"mykonos","travelers":93},{"from":"heraklion","to":"athens","travelers":82},{"from":"athens","to":"rhodes","travelers":82},{"from":"paros","to":"athens","travelers":72},{"from":"santorini","to":"mykonos","travelers":68},{"from":"athens","to":"naxos","travelers":67},{"from":"athens","to":"heraklion","travelers":65},{"from":"rhodes","to":"athens","travelers":64},{"from":"athens","to":"paros","travelers":62},{"from":"milos","to":"athens","travelers":61},{"from":"athens","to":"kos","travelers":59},{"from":"athens","to":"milos","travelers":58}]}
/airlines {"airlines":[{"code":"AA","name":"Air AA","is_yours":false,"profit":-705,"last_week":-705,"passengers":19},{"code":"BB","name":"Air BB","is_yours":false,"profit":-1770,"last_week":-1770,"passengers":18}]}
