{"stet_version":3,"script":{"front":[],"scenes":[["1 INT. HUT - DAY","","Ana buttons her coat.",""],["2 EXT. LAKE - DAY","","Ana walks on the ice.","","She stops to listen.",""],["3 EXT. ROAD - DAY","","Ben waits by a gate.",""],["4 EXT. WOODS - DAY","","A branch rips the coat.",""],["5 INT. CAFE - NIGHT","","Ana meets Ben."]]},"catalog":{"items":[[1,{"label":"Coat","category":"costume","names":["coat"],"added_to":[],"left_out_of":[],"taken_back_from":[],"changes":[{"passage":{"scene":3,"paragraph":1,"start":2,"end":3},"kind":"torn","is_permanent":true}],"stretches":[{"person":2,"first":0,"last":4}]}],[2,{"label":"ANA","category":"cast","names":["Ana"],"added_to":[],"left_out_of":[],"taken_back_from":[],"changes":[],"stretches":[]}]]},"story":[0,1,2,3,4],"filming":[1,2,3,0,4]}