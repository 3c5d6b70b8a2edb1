{"stet_version":2,"script":{"front":[],"scenes":[["INT. HUT - DAY","","Ana bleeds on her shirt.","","SCENE 2 - EXT. RIVER - DAY","","The river soaks the shirt.",""],["INT. BARN - NIGHT","","The shirt dries."]]},"catalog":{"items":[[1,{"label":"Shirt","category":"costume","names":["shirt"],"added_to":[],"left_out_of":[],"changes":[{"passage":{"scene":0,"paragraph":1,"start":1,"end":2},"kind":"bloodied","is_permanent":false},{"passage":{"scene":0,"paragraph":3,"start":2,"end":3},"kind":"soaked","is_permanent":false},{"passage":{"scene":1,"paragraph":1,"start":2,"end":3},"kind":"cleaned","is_permanent":false}]}]]},"story":[0,1],"filming":[1,0]}
