{"script":{"front":["DREAM: INT. HALL",""],"scenes":[["1 EXT. CHURCH - DAY 1 *","   *","The cake explodes by the rings.","","2 FLASHBACK - INT. BAKERY - NIGHT 2","","Will burns the cake, and thinks of rings.",""],["3 INT. TAXI - DAY 3","","INSERT - THE RINGS","One cracks."]]},"catalog":{"items":[[1,{"label":"Rings","category":"prop","names":["RINGS"],"added_to":[],"left_out_of":[],"changes":[{"passage":{"scene":1,"paragraph":2,"start":1,"end":2},"kind":"broken","is_permanent":true}]}],[2,{"label":"Cake","category":"prop","names":["cake"],"added_to":[],"left_out_of":[],"changes":[{"passage":{"scene":0,"paragraph":1,"start":2,"end":3},"kind":"destroyed","is_permanent":true},{"passage":{"scene":0,"paragraph":3,"start":1,"end":2},"kind":"burnt","is_permanent":true}]}]]},"story":[0,1],"filming":[1,0]}
