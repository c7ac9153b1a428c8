{"households":{"silva":"silva","costa":"costa","new":"new"},
"registry":{"opened":"2026-01-01","start":{"people":{"maria":{"name":"Someone","born":"1980-05-01","income":600.00,"home":"silva"},
"ana":{"name":"Someone","born":"2005-02-01","income":400.00,"home":"silva"},
"baby":{"name":"Someone","born":"2025-11-20","income":0.00,"home":"silva"},
"pedro":{"name":"Someone","born":"2010-06-10","income":0.00,"home":"silva"},
"rui":{"name":"Someone","born":"1990-01-01","income":900.00,"home":"costa"}},
"responsible":{"silva":"maria","costa":"rui"}},
"entries":[
{"date":"2026-02-01","change":{"income":["ana",700.00]},"requests":[3]},
{"date":"2026-03-10","change":{"enter":["twin",{"name":"Someone","born":"2005-02-01","income":50.00,"home":"costa"}]},"requests":[1]},
{"date":"2026-03-10","change":{"income":["twin",70.00]},"requests":[2]},
{"date":"2026-03-10","change":{"move":["ana","silva","costa"]},"requests":[4,5]}]},
"bands":{"list":[{"name":"Extreme","up_to":109.00,"is_eligible":true},{"name":"Poor","up_to":218.00,"is_eligible":true},{"name":"Low","up_to":810.50,"is_eligible":false}]},
"open":[
{"id":7,"ask":{"date":"2026-04-01","filed_by":"silva","change":{"income":["maria",2.00]},"note":""}}],
"awaited":[[7,["income"]]],
"decisions":[
{"on":"2026-12-01","verdict":"approved","requests":[
{"id":1,"ask":{"date":"2026-03-10","filed_by":"costa","change":{"enter":["twin",{"name":"Someone","born":"2005-02-01","income":50.00,"home":"costa"}]},"note":""}},
{"id":2,"ask":{"date":"2026-03-10","filed_by":"costa","change":{"income":["twin",70.00]},"note":""}},
{"id":3,"ask":{"date":"2026-02-01","filed_by":"costa","change":{"income":["ana",700.00]},"note":""}},
{"id":4,"ask":{"date":"2026-03-10","filed_by":"silva","change":{"move":["ana","silva","costa"]},"note":""}},
{"id":5,"ask":{"date":"2026-03-10","filed_by":"costa","change":{"move":["ana","silva","costa"]},"note":""}}]},
{"on":"2026-12-01","verdict":{"returned":"Unsigned"},"requests":[
{"id":6,"ask":{"date":"2026-04-01","filed_by":"silva","change":{"income":["maria",1.00]},"note":""}}]},
{"on":"2026-12-01","verdict":{"held":["income"]},"requests":[
{"id":7,"ask":{"date":"2026-04-01","filed_by":"silva","change":{"income":["maria",2.00]},"note":""}}]}],
"next_id":8}
