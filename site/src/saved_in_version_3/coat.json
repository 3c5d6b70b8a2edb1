{"stet_version":3,"script":{"front":[],"scenes":[["1 INT. HUT - DAY","","Ana buttons her coat. She pockets a letter.",""],["2 EXT. LAKE - DAY","","Ana walks on the ice.",""],["3 EXT. ROAD - DAY","","Ben waits. A nurse passes.",""],["4 EXT. WOODS - DAY","","A branch rips the coat. Ana runs.",""],["5 INT. CAFE - NIGHT","","Ana meets Ben.","","Ana pays and leaves.",""],["6 INT. KITCHEN - NIGHT","","Ben burns the letter.",""],["7 EXT. STATION - DAY","","Ana and Ben board a train."]]},"catalog":{"items":[[1,{"label":"ANA","category":"cast","names":["Ana"],"added_to":[],"left_out_of":[],"changes":[]}],[2,{"label":"BEN","category":"cast","names":["Ben"],"added_to":[],"left_out_of":[],"changes":[]}],[3,{"label":"Coat","category":"costume","names":["coat"],"added_to":[6],"left_out_of":[],"changes":[{"passage":{"scene":3,"paragraph":1,"start":2,"end":3},"kind":"torn","is_permanent":true}]}],[4,{"label":"Letter","category":"prop","names":["letter"],"added_to":[],"left_out_of":[],"changes":[{"passage":{"scene":5,"paragraph":1,"start":1,"end":2},"kind":"destroyed","is_permanent":true}]}]]},"story":[0,1,2,3,4,5,6],"filming":[0,3,1,2,4,5,6]}