{"game":{"stair":{"landings":[{"larder":132,"put_by":0,"pile":{"statues":0,"thrones":40,"gold":2934,"silver":580,"copper":230},"camp":"bare","hoist":{"winch":"unbuilt","basket":{"statues":0,"thrones":0,"gold":0,"silver":0,"copper":0},"height":0,"strength":0}},{"larder":16,"put_by":34,"pile":{"statues":0,"thrones":0,"gold":0,"silver":0,"copper":0},"camp":"bare","hoist":{"winch":"windlass","basket":{"statues":0,"thrones":0,"gold":2,"silver":0,"copper":0},"height":78,"strength":744}},{"larder":52,"put_by":34,"pile":{"statues":0,"thrones":0,"gold":0,"silver":0,"copper":0},"camp":"canteen","hoist":{"winch":"windlass","basket":{"statues":0,"thrones":0,"gold":12,"silver":0,"copper":0},"height":52,"strength":476}},{"larder":21,"put_by":21,"pile":{"statues":0,"thrones":0,"gold":0,"silver":0,"copper":0},"camp":"bare","hoist":{"winch":"windlass","basket":{"statues":0,"thrones":0,"gold":0,"silver":0,"copper":0},"height":0,"strength":200}},{"larder":97,"put_by":21,"pile":{"statues":0,"thrones":0,"gold":20,"silver":0,"copper":0},"camp":"canteen","hoist":{"winch":"windlass","basket":{"statues":0,"thrones":0,"gold":10,"silver":0,"copper":0},"height":96,"strength":140}},{"larder":22,"put_by":11,"pile":{"statues":0,"thrones":0,"gold":0,"silver":0,"copper":0},"camp":"bare","hoist":{"winch":"windlass","basket":{"statues":0,"thrones":0,"gold":12,"silver":0,"copper":0},"height":32,"strength":16}},{"larder":17,"put_by":11,"pile":{"statues":0,"thrones":0,"gold":30,"silver":0,"copper":0},"camp":"tent","hoist":{"winch":"windlass","basket":{"statues":0,"thrones":0,"gold":12,"silver":0,"copper":0},"height":0,"strength":900}},{"larder":17,"put_by":3,"pile":{"statues":0,"thrones":0,"gold":0,"silver":0,"copper":0},"camp":"bare","hoist":{"winch":"windlass","basket":{"statues":0,"thrones":0,"gold":0,"silver":0,"copper":0},"height":87,"strength":200}},{"larder":37,"put_by":3,"pile":{"statues":0,"thrones":0,"gold":2634,"silver":0,"copper":0},"camp":"tent","hoist":{"winch":"windlass","basket":{"statues":0,"thrones":0,"gold":12,"silver":0,"copper":0},"height":80,"strength":840}},{"larder":0,"put_by":0,"pile":{"statues":1,"thrones":0,"gold":10750,"silver":0,"copper":0},"camp":"bare","hoist":{"winch":"treadwheel","basket":{"statues":0,"thrones":0,"gold":50,"silver":0,"copper":0},"height":36,"strength":600}}],"porters":[{"at":0,"to":1,"base":0,"rations":12,"haul":{"statues":0,"thrones":0,"gold":0,"silver":0,"copper":0},"ticks":18,"ticks_left":7,"job":{"team":"foxes","errand":2}},{"at":2,"to":1,"base":0,"rations":2,"haul":{"statues":0,"thrones":0,"gold":10,"silver":0,"copper":0},"ticks":18,"ticks_left":15,"job":{"team":"foxes"}},{"at":1,"to":0,"base":0,"rations":1,"haul":{"statues":0,"thrones":0,"gold":10,"silver":0,"copper":0},"ticks":18,"ticks_left":15,"job":{"team":"foxes"}},{"at":0,"to":1,"base":0,"rations":12,"haul":{"statues":0,"thrones":0,"gold":0,"silver":0,"copper":0},"ticks":18,"ticks_left":12,"job":{"team":"foxes","errand":2}},{"at":1,"to":2,"base":0,"rations":11,"haul":{"statues":0,"thrones":0,"gold":0,"silver":0,"copper":0},"ticks":18,"ticks_left":15,"job":{"team":"foxes","errand":2}},{"at":1,"to":2,"base":0,"rations":11,"haul":{"statues":0,"thrones":0,"gold":0,"silver":0,"copper":0},"ticks":18,"ticks_left":3,"job":{"team":"foxes","errand":2}},{"at":0,"to":0,"base":0,"rations":0,"haul":{"statues":0,"thrones":0,"gold":0,"silver":0,"copper":0},"ticks":5,"ticks_left":1,"job":{"team":"foxes"}},{"at":0,"to":1,"base":0,"rations":12,"haul":{"statues":0,"thrones":0,"gold":0,"silver":0,"copper":0},"ticks":18,"ticks_left":5,"job":{"team":"foxes","errand":2}},{"at":3,"to":4,"base":2,"rations":11,"haul":{"statues":0,"thrones":0,"gold":0,"silver":0,"copper":0},"ticks":18,"ticks_left":13,"job":{"team":"herons","errand":4}},{"at":3,"to":4,"base":2,"rations":11,"haul":{"statues":0,"thrones":0,"gold":0,"silver":0,"copper":0},"ticks":18,"ticks_left":15,"job":{"team":"herons","errand":4}},{"at":4,"to":3,"base":2,"rations":2,"haul":{"statues":0,"thrones":0,"gold":10,"silver":0,"copper":0},"ticks":18,"ticks_left":8,"job":{"team":"herons"}},{"at":0,"to":0,"base":0,"rations":0,"haul":{"statues":0,"thrones":0,"gold":0,"silver":0,"copper":0},"ticks":5,"ticks_left":0,"job":{"team":"foxes"}},{"at":2,"to":3,"base":2,"rations":12,"haul":{"statues":0,"thrones":0,"gold":0,"silver":0,"copper":0},"ticks":18,"ticks_left":11,"job":{"team":"herons","errand":4}},{"at":4,"to":4,"base":4,"rations":0,"haul":{"statues":0,"thrones":0,"gold":0,"silver":0,"copper":0},"ticks":2,"ticks_left":0,"job":{"team":"newts"}},{"at":2,"to":3,"base":2,"rations":12,"haul":{"statues":0,"thrones":0,"gold":0,"silver":0,"copper":0},"ticks":18,"ticks_left":4,"job":{"team":"herons","errand":4}},{"at":6,"to":5,"base":4,"rations":2,"haul":{"statues":0,"thrones":0,"gold":10,"silver":0,"copper":0},"ticks":18,"ticks_left":4,"job":{"team":"newts"}},{"at":5,"to":6,"base":4,"rations":11,"haul":{"statues":0,"thrones":0,"gold":0,"silver":0,"copper":0},"ticks":18,"ticks_left":5,"job":{"team":"newts","errand":6}},{"at":2,"to":1,"base":0,"rations":2,"haul":{"statues":0,"thrones":0,"gold":10,"silver":0,"copper":0},"ticks":18,"ticks_left":16,"job":{"team":"foxes"}},{"at":4,"to":5,"base":4,"rations":12,"haul":{"statues":0,"thrones":0,"gold":0,"silver":0,"copper":0},"ticks":18,"ticks_left":17,"job":{"team":"newts","errand":6}},{"at":2,"to":3,"base":2,"rations":12,"haul":{"statues":0,"thrones":0,"gold":0,"silver":0,"copper":0},"ticks":18,"ticks_left":18,"job":{"team":"herons","errand":4}},{"at":3,"to":4,"base":2,"rations":11,"haul":{"statues":0,"thrones":0,"gold":0,"silver":0,"copper":0},"ticks":18,"ticks_left":17,"job":{"team":"herons","errand":4}},{"at":2,"to":2,"base":0,"rations":2,"haul":{"statues":0,"thrones":0,"gold":10,"silver":0,"copper":0},"ticks":2,"ticks_left":1,"job":{"team":"foxes"}},{"at":3,"to":2,"base":2,"rations":1,"haul":{"statues":0,"thrones":0,"gold":10,"silver":0,"copper":0},"ticks":18,"ticks_left":11,"job":{"team":"herons"}},{"at":7,"to":6,"base":6,"rations":1,"haul":{"statues":0,"thrones":0,"gold":10,"silver":0,"copper":0},"ticks":18,"ticks_left":8,"job":{"team":"moths"}},{"at":5,"to":6,"base":4,"rations":11,"haul":{"statues":0,"thrones":0,"gold":0,"silver":0,"copper":0},"ticks":18,"ticks_left":6,"job":{"team":"newts","errand":6}},{"at":7,"to":8,"base":6,"rations":11,"haul":{"statues":0,"thrones":0,"gold":0,"silver":0,"copper":0},"ticks":18,"ticks_left":4,"job":{"team":"moths","errand":8}},{"at":7,"to":8,"base":6,"rations":3,"haul":{"statues":0,"thrones":0,"gold":0,"silver":0,"copper":0},"ticks":8,"ticks_left":1,"job":{"team":"moths","errand":8}},{"at":6,"to":5,"base":4,"rations":2,"haul":{"statues":0,"thrones":0,"gold":10,"silver":0,"copper":0},"ticks":18,"ticks_left":8,"job":{"team":"newts"}},{"at":1,"to":2,"base":0,"rations":11,"haul":{"statues":0,"thrones":0,"gold":0,"silver":0,"copper":0},"ticks":18,"ticks_left":14,"job":{"team":"foxes","errand":2}},{"at":8,"to":7,"base":6,"rations":2,"haul":{"statues":0,"thrones":0,"gold":10,"silver":0,"copper":0},"ticks":18,"ticks_left":13,"job":{"team":"moths"}},{"at":7,"to":6,"base":6,"rations":1,"haul":{"statues":0,"thrones":0,"gold":10,"silver":0,"copper":0},"ticks":18,"ticks_left":18,"job":{"team":"moths"}},{"at":2,"to":1,"base":0,"rations":2,"haul":{"statues":0,"thrones":0,"gold":10,"silver":0,"copper":0},"ticks":18,"ticks_left":17,"job":{"team":"foxes"}},{"at":0,"to":1,"base":0,"rations":12,"haul":{"statues":0,"thrones":0,"gold":0,"silver":0,"copper":0},"ticks":18,"ticks_left":8,"job":{"team":"foxes","errand":2}},{"at":8,"to":9,"base":8,"rations":2,"haul":{"statues":0,"thrones":0,"gold":0,"silver":0,"copper":0},"ticks":8,"ticks_left":5,"job":{"team":"wrens","errand":9}},{"at":8,"to":9,"base":8,"rations":2,"haul":{"statues":0,"thrones":0,"gold":0,"silver":0,"copper":0},"ticks":8,"ticks_left":8,"job":{"team":"wrens","errand":9}},{"at":8,"to":8,"base":8,"rations":0,"haul":{"statues":0,"thrones":0,"gold":0,"silver":0,"copper":0},"ticks":5,"ticks_left":3,"job":{"team":"wrens"}},{"at":1,"to":2,"base":0,"rations":11,"haul":{"statues":0,"thrones":0,"gold":0,"silver":0,"copper":0},"ticks":18,"ticks_left":16,"job":{"team":"foxes","errand":2}},{"at":2,"to":2,"base":2,"rations":0,"haul":{"statues":0,"thrones":0,"gold":0,"silver":0,"copper":0},"ticks":2,"ticks_left":0,"job":{"team":"herons"}},{"at":4,"to":5,"base":4,"rations":12,"haul":{"statues":0,"thrones":0,"gold":0,"silver":0,"copper":0},"ticks":18,"ticks_left":3,"job":{"team":"newts","errand":6}},{"at":2,"to":3,"base":2,"rations":12,"haul":{"statues":0,"thrones":0,"gold":0,"silver":0,"copper":0},"ticks":18,"ticks_left":6,"job":{"team":"herons","errand":4}},{"at":1,"to":2,"base":0,"rations":11,"haul":{"statues":0,"thrones":0,"gold":0,"silver":0,"copper":0},"ticks":18,"ticks_left":18,"job":{"team":"foxes","errand":2}},{"at":4,"to":3,"base":2,"rations":2,"haul":{"statues":0,"thrones":0,"gold":10,"silver":0,"copper":0},"ticks":18,"ticks_left":2,"job":{"team":"herons"}},{"at":0,"to":1,"base":0,"rations":12,"haul":{"statues":0,"thrones":0,"gold":0,"silver":0,"copper":0},"ticks":18,"ticks_left":1,"job":{"team":"foxes","errand":2}},{"at":1,"to":2,"base":0,"rations":11,"haul":{"statues":0,"thrones":0,"gold":0,"silver":0,"copper":0},"ticks":18,"ticks_left":4,"job":{"team":"foxes","errand":2}},{"at":6,"to":7,"base":6,"rations":4,"haul":{"statues":0,"thrones":0,"gold":0,"silver":0,"copper":0},"ticks":8,"ticks_left":6,"job":{"team":"moths","errand":8}},{"at":4,"to":4,"base":4,"rations":0,"haul":{"statues":0,"thrones":0,"gold":0,"silver":0,"copper":0},"ticks":2,"ticks_left":0,"job":{"team":"newts"}},{"at":6,"to":7,"base":6,"rations":4,"haul":{"statues":0,"thrones":0,"gold":0,"silver":0,"copper":0},"ticks":8,"ticks_left":7,"job":{"team":"moths","errand":8}},{"at":4,"to":3,"base":2,"rations":2,"haul":{"statues":0,"thrones":0,"gold":10,"silver":0,"copper":0},"ticks":18,"ticks_left":16,"job":{"team":"herons"}},{"at":8,"to":7,"base":6,"rations":2,"haul":{"statues":0,"thrones":0,"gold":10,"silver":0,"copper":0},"ticks":18,"ticks_left":8,"job":{"team":"moths"}},{"at":5,"to":5,"base":4,"rations":1,"haul":{"statues":0,"thrones":0,"gold":0,"silver":0,"copper":0},"ticks":10,"ticks_left":10,"job":{"team":"newts"}},{"at":1,"to":0,"base":0,"rations":1,"haul":{"statues":0,"thrones":0,"gold":10,"silver":0,"copper":0},"ticks":18,"ticks_left":17,"job":{"team":"foxes"}},{"at":3,"to":2,"base":2,"rations":1,"haul":{"statues":0,"thrones":0,"gold":2,"silver":0,"copper":0},"ticks":8,"ticks_left":4,"job":{"team":"herons"}},{"at":6,"to":5,"base":4,"rations":2,"haul":{"statues":0,"thrones":0,"gold":10,"silver":0,"copper":0},"ticks":18,"ticks_left":11,"job":{"team":"newts"}},{"at":0,"to":0,"base":0,"rations":0,"haul":{"statues":0,"thrones":0,"gold":0,"silver":0,"copper":0},"ticks":0,"ticks_left":0,"job":{"team":"foxes"}}],"pack":"yokes","ledger":{"purse":439,"earned":156400,"spent":43576,"food_bill":129033,"slate":16608},"baked":12109,"eaten":11250},"crews":[{"team":"foxes","top":0,"bottom":2,"load":12,"cargo":"anything"},{"team":"herons","top":2,"bottom":4,"load":12,"cargo":"anything"},{"team":"newts","top":4,"bottom":6,"load":12,"cargo":"anything"},{"team":"moths","top":6,"bottom":8,"load":12,"cargo":"anything"},{"team":"wrens","top":8,"bottom":9,"load":12,"cargo":"anything"}],"boots":"hobnails","kitchen":"guild","ticks":7200,"deepest":9},"as_of":"2027-03-01T09:00:00.000252Z"}
