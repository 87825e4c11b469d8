/airlines/BB/days/1 {"accounts":{"fares":1900,"flying":1000,"stands":120,"compensation":0,"profit":780},"planes":[{"plane":1,"started_at":"athens","ended_at":"athens","flights":[],"empty_legs":[]},{"plane":2,"started_at":"athens","ended_at":"athens","flights":[{"departs":"08:00","from":"athens","to":"naxos","fare":50,"load":{"sold":19,"boarded":19,"missed":0},"flown":{"left":"08:00","landed":"08:40","minutes_late":0,"delay":{"carried":0,"turnaround":0,"wind":0,"stand":0}}},{"departs":"10:00","from":"naxos","to":"athens","fare":50,"load":{"sold":19,"boarded":19,"missed":0},"flown":{"left":"10:00","landed":"10:40","minutes_late":0,"delay":{"carried":0,"turnaround":0,"wind":0,"stand":0}}}],"empty_legs":[]},{"plane":3,"started_at":"athens","ended_at":"athens","flights":[],"empty_legs":[]}],"missed_connections":[]}
/airlines/BB/days/2 {"accounts":{"fares":1900,"flying":1000,"stands":120,"compensation":0,"profit":780},"planes":[{"plane":1,"started_at":"athens","ended_at":"athens","flights":[],"empty_legs":[]},{"plane":2,"started_at":"athens","ended_at":"athens","flights":[{"departs":"08:00","from":"athens","to":"naxos","fare":50,"load":{"sold":19,"boarded":19,"missed":0},"flown":{"left":"08:00","landed":"08:40","minutes_late":0,"delay":{"carried":0,"turnaround":0,"wind":0,"stand":0}}},{"departs":"10:00","from":"naxos","to":"athens","fare":50,"load":{"sold":19,"boarded":19,"missed":0},"flown":{"left":"10:00","landed":"10:40","minutes_late":0,"delay":{"carried":0,"turnaround":0,"wind":0,"stand":0}}}],"empty_legs":[]},{"plane":3,"started_at":"athens","ended_at":"athens","flights":[],"empty_legs":[]}],"missed_connections":[]}
/days/1 {"weekday":"mon","wind_beaufort":6,"closures":[{"airport":"astypalaia","from":"16:12","until":"17:29"}],"flights":2,"canceled":0,"travelers":2800,"tickets":38,"with_connections":0,"arrived":38,"unserved":[{"from":"santorini","to":"athens","travelers":132},{"from":"mykonos","to":"athens","travelers":123},{"from":"athens","to":"santorini","travelers":119},{"from":"athens","to":"mykonos","travelers":110},{"from":"athens","to":"heraklion","travelers":87},{"from":"heraklion","to":"athens","travelers":86},{"from":"rhodes","to":"athens","travelers":73},{"from":"athens","to":"rhodes","travelers":71},{"from":"athens","to":"paros","travelers":70},{"from":"santorini","to":"mykonos","travelers":61},{"from":"paros","to":"athens","travelers":59},{"from":"athens","to":"milos","travelers":54},{"from":"mykonos","to":"santorini","travelers":52},{"from":"kos","to":"athens","travelers":51},{"from":"naxos","to":"athens","travelers":51}]}
/days/2 {"weekday":"tue","wind_beaufort":7,"closures":[{"airport":"mykonos","from":"16:06","until":"18:41"},{"airport":"santorini","from":"07:44","until":"09:45"},{"airport":"syros","from":"17:43","until":"19:41"}],"flights":2,"canceled":0,"travelers":2400,"tickets":38,"with_connections":0,"arrived":38,"unserved":[{"from":"athens","to":"santorini","travelers":118},{"from":"santorini","to":"athens","travelers":99},{"from":"mykonos","to":"athens","travelers":92},{"from":"athens","to":"mykonos","travelers":92},{"from":"heraklion","to":"athens","travelers":83},{"from":"athens","to":"heraklion","travelers":71},{"from":"santorini","to":"mykonos","travelers":59},{"from":"rhodes","to":"athens","travelers":55},{"from":"athens","to":"rhodes","travelers":54},{"from":"athens","to":"paros","travelers":53},{"from":"mykonos","to":"santorini","travelers":51},{"from":"paros","to":"athens","travelers":46},{"from":"milos","to":"athens","travelers":46},{"from":"athens","to":"kos","travelers":43},{"from":"naxos","to":"athens","travelers":41}]}
