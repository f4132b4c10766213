{"act":"matinee","shows":[{"act":"rehearsal","night":1,"coins":16,"phase":"opening","cue":[],"peeks":[],"notes":{"sketches":[{"targets":[null,null,null,null,null,null,null]},{"targets":[null,null,null,null,null,null,null]},{"targets":[null,null,null,null,null,null,null]}]},"prompter":"speaking","puzzle":{"rigging":{"shuffles":[{"targets":[2,6,0,3,4,5,1],"sources":[2,6,0,3,4,5,1]},{"targets":[0,4,6,3,1,5,2],"sources":[0,4,6,3,1,5,2]},{"targets":[0,3,2,1,4,6,5],"sources":[0,3,2,1,4,6,5]}]},"tear":2,"request":{"masks":["love","fright","rage","joy","mischief","grief","slumber"]},"solution":["moon","sun","star"],"routes":[["sun"],["sun","moon"],[],["star","sun","moon"],["moon","sun","moon"],["star","moon"],["moon"]]}},{"act":"matinee","night":77,"coins":16,"phase":"opening","cue":[],"peeks":[],"notes":{"sketches":[{"targets":[0,null,null,null,null,null,null]},{"targets":[null,null,null,null,null,null,null]},{"targets":[null,null,null,null,null,null,null]}]},"prompter":"unasked","puzzle":{"rigging":{"shuffles":[{"targets":[0,2,5,3,4,1,6],"sources":[0,5,1,3,4,2,6]},{"targets":[0,4,6,3,1,5,2],"sources":[0,4,6,3,1,5,2]},{"targets":[2,3,1,0,4,5,6],"sources":[3,2,0,1,4,5,6]}]},"tear":0,"request":{"masks":["fright","grief","love","joy","slumber","mischief","rage"]},"solution":["sun","sun","star","moon"],"routes":[[],["star","star"],["star","star","star"],["star"],["moon","star","star"],["sun","star","star"],["moon","star","star","star"]]}},{"act":"premiere","night":1,"coins":16,"phase":"opening","cue":[],"peeks":[],"notes":{"sketches":[{"targets":[null,null,null,null,null,null,null]},{"targets":[null,null,null,null,null,null,null]},{"targets":[null,null,null,null,null,null,null]}]},"prompter":"unasked","puzzle":{"rigging":{"shuffles":[{"targets":[3,4,2,6,0,5,1],"sources":[4,6,2,0,1,5,3]},{"targets":[6,3,5,1,4,2,0],"sources":[6,3,5,1,4,2,0]},{"targets":[4,6,2,0,3,1,5],"sources":[3,5,2,4,0,6,1]}]},"tear":5,"request":{"masks":["joy","fright","rage","grief","love","slumber","mischief"]},"solution":["sun","moon","star","star","moon"],"routes":[["moon","star"],["star","star"],["moon"],["sun","star"],["sun","moon","star"],[],["star"]]}},{"act":"gala","night":77,"coins":19,"phase":"over","cue":["star","sun","sun","moon","moon","sun"],"peeks":[{"pulls":["sun"],"mask":"grief"}],"notes":{"sketches":[{"targets":[null,null,null,null,null,null,null]},{"targets":[null,null,null,null,null,null,null]},{"targets":[null,null,null,null,null,null,null]}]},"prompter":"unasked","puzzle":{"rigging":{"shuffles":[{"targets":[1,5,2,0,6,4,3],"sources":[3,0,2,6,5,1,4]},{"targets":[1,4,5,6,0,2,3],"sources":[4,0,5,6,1,2,3]},{"targets":[5,4,0,6,3,2,1],"sources":[2,6,5,4,1,0,3]}]},"tear":6,"request":{"masks":["mischief","grief","slumber","rage","joy","love","fright"]},"solution":["star","sun","sun","moon","moon","sun"],"routes":[["sun","moon","sun"],["moon","sun"],["moon","sun","sun"],["moon"],["sun"],["sun","sun"],[]]}}],"best":[[["gala",77],3],[["matinee",77],0]],"ended_as_practice":[false,false,false,false],"records":[[["gala",77],1]],"ended_for_laurel":[false,false,false,true],"to_beat":[null,null,null,16]}