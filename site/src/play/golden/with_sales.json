{"game":{"stair":{"landings":[{"larder":14,"put_by":0,"pile":{"statues":0,"thrones":0,"gold":0,"silver":150,"copper":230},"camp":"bare","hoist":{"winch":"unbuilt","basket":{"statues":0,"thrones":0,"gold":0,"silver":0,"copper":0},"height":0,"strength":0}},{"larder":0,"put_by":1,"pile":{"statues":0,"thrones":0,"gold":0,"silver":0,"copper":0},"camp":"bare","hoist":{"winch":"unbuilt","basket":{"statues":0,"thrones":0,"gold":0,"silver":0,"copper":0},"height":0,"strength":0}},{"larder":18,"put_by":1,"pile":{"statues":0,"thrones":0,"gold":0,"silver":0,"copper":0},"camp":"bare","hoist":{"winch":"unbuilt","basket":{"statues":0,"thrones":0,"gold":0,"silver":0,"copper":0},"height":0,"strength":0}},{"larder":0,"put_by":0,"pile":{"statues":0,"thrones":0,"gold":0,"silver":0,"copper":0},"camp":"bare","hoist":{"winch":"unbuilt","basket":{"statues":0,"thrones":0,"gold":0,"silver":0,"copper":0},"height":0,"strength":0}},{"larder":0,"put_by":0,"pile":{"statues":0,"thrones":0,"gold":0,"silver":200,"copper":0},"camp":"bare","hoist":{"winch":"unbuilt","basket":{"statues":0,"thrones":0,"gold":0,"silver":0,"copper":0},"height":0,"strength":0}},{"larder":0,"put_by":0,"pile":{"statues":0,"thrones":0,"gold":50,"silver":150,"copper":0},"camp":"bare","hoist":{"winch":"unbuilt","basket":{"statues":0,"thrones":0,"gold":0,"silver":0,"copper":0},"height":0,"strength":0}},{"larder":0,"put_by":0,"pile":{"statues":0,"thrones":1,"gold":120,"silver":80,"copper":0},"camp":"bare","hoist":{"winch":"unbuilt","basket":{"statues":0,"thrones":0,"gold":0,"silver":0,"copper":0},"height":0,"strength":0}},{"larder":0,"put_by":0,"pile":{"statues":0,"thrones":1,"gold":220,"silver":0,"copper":0},"camp":"bare","hoist":{"winch":"unbuilt","basket":{"statues":0,"thrones":0,"gold":0,"silver":0,"copper":0},"height":0,"strength":0}},{"larder":0,"put_by":0,"pile":{"statues":0,"thrones":2,"gold":260,"silver":0,"copper":0},"camp":"bare","hoist":{"winch":"unbuilt","basket":{"statues":0,"thrones":0,"gold":0,"silver":0,"copper":0},"height":0,"strength":0}},{"larder":0,"put_by":0,"pile":{"statues":1,"thrones":36,"gold":16000,"silver":0,"copper":0},"camp":"bare","hoist":{"winch":"unbuilt","basket":{"statues":0,"thrones":0,"gold":0,"silver":0,"copper":0},"height":0,"strength":0}}],"porters":[{"at":0,"to":0,"base":0,"rations":0,"haul":{"statues":0,"thrones":0,"gold":0,"silver":0,"copper":0},"ticks":5,"ticks_left":0,"job":{"team":"foxes"}},{"at":0,"to":0,"base":0,"rations":0,"haul":{"statues":0,"thrones":0,"gold":0,"silver":0,"copper":0},"ticks":5,"ticks_left":0,"job":{"team":"foxes"}},{"at":0,"to":0,"base":0,"rations":0,"haul":{"statues":0,"thrones":0,"gold":0,"silver":0,"copper":0},"ticks":5,"ticks_left":0,"job":{"team":"foxes"}},{"at":0,"to":0,"base":0,"rations":0,"haul":{"statues":0,"thrones":0,"gold":0,"silver":0,"copper":0},"ticks":5,"ticks_left":0,"job":{"team":"foxes"}},{"at":0,"to":0,"base":0,"rations":0,"haul":{"statues":0,"thrones":0,"gold":0,"silver":0,"copper":0},"ticks":5,"ticks_left":0,"job":{"team":"foxes"}},{"at":2,"to":2,"base":2,"rations":0,"haul":{"statues":0,"thrones":0,"gold":0,"silver":0,"copper":0},"ticks":10,"ticks_left":0,"job":{"team":"herons"}}],"pack":"frames","ledger":{"purse":466,"earned":3020,"spent":1296,"food_bill":1352,"slate":54},"baked":338,"eaten":304},"crews":[{"team":"foxes","top":0,"bottom":2,"load":10,"cargo":"anything"},{"team":"herons","top":2,"bottom":3,"load":10,"cargo":"anything"}],"boots":"bare","kitchen":"oven","ticks":2400,"deepest":3},"as_of":"1970-02-11T16:00:00.000Z","plan":{"items":[{"id":5,"step":{"buy":{"packs":"yokes"}}},{"id":6,"step":{"change_crew":["foxes",{"stretch":{"top":0,"bottom":3},"load":9}]}}],"done":[{"item":{"id":0,"step":{"buy":{"hoist":[1,"windlass"]}}},"tick":2400,"price":300},{"item":{"id":1,"step":{"sell_hoist":[1,"windlass"]}},"tick":2400,"price":-150},{"item":{"id":2,"step":{"sell_hoist":[1,"windlass"]}},"tick":2400},{"item":{"id":3,"step":{"buy":{"packs":"baskets"}}},"tick":2400},{"item":{"id":4,"step":{"buy":{"packs":"frames"}}},"tick":2400,"price":900}],"mode":"running"}}
