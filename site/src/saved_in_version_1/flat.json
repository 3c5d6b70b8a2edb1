{"script":{"front":[],"scenes":[["INT. FLAT - DAY","","NADIA (30) steps into a wedding dress. Her brother","drops a cake.","","NADIA (V.O.) (cont'd)","Oh."]]},"catalog":{"items":[[1,{"label":"Cake","category":"prop","names":["cake"],"added_to":[],"left_out_of":[],"changes":[{"passage":{"scene":0,"paragraph":2,"start":0,"end":1},"kind":"destroyed","is_permanent":true}]}]]},"story":[0],"filming":[0]}
