{"id":"ababc4c4-435e-4dd1-81de-7508b7876b0a","place":"/exercises/EXERCISE/edit#design","path":"/exercises/EXERCISE/edit","key":"EXERCISE[]","presets":[],"changes":[[["brief"],"{\"kind\":\"text\",\"isOptional\":false,\"names\":[],\"parts\":[],\"rowKey\":null,\"hasPassword\":false}",[0,"The booster pump's seal is leaking and has to be replaced. The main generator is on load, so its cooler needs water throughout the job.","The booster pump's seal is leaking and has to be replaced. The main generator is on load, so its cooler needs water throughout the job.",null,false,[]],[0,"New brief","New brief",null,false,[]]],[["system","junctions","[\"./share/system.Junction\",\"2\"]","name"],"{\"kind\":\"text\",\"isOptional\":false,\"names\":[],\"parts\":[],\"rowKey\":null,\"hasPassword\":false}",[0,"A","A",null,false,[]],[0,"Inlet","Inlet",null,false,[]],[3,[0,2],2127549400]],[["system","junctions"],"{\"kind\":\"list\",\"isOptional\":false,\"names\":[],\"parts\":[{\"kind\":\"record\",\"isOptional\":false,\"names\":[\"id\",\"name\",\"kind\",\"spot\"],\"parts\":[{\"kind\":\"number\",\"isOptional\":false,\"names\":[],\"parts\":[],\"rowKey\":null,\"hasPassword\":false},{\"kind\":\"text\",\"isOptional\":false,\"names\":[],\"parts\":[],\"rowKey\":null,\"hasPassword\":false},{\"kind\":\"parsed\",\"isOptional\":false,\"names\":[],\"parts\":[],\"rowKey\":null,\"hasPassword\":false},{\"kind\":\"record\",\"isOptional\":false,\"names\":[\"column\",\"row\"],\"parts\":[{\"kind\":\"number\",\"isOptional\":false,\"names\":[],\"parts\":[],\"rowKey\":null,\"hasPassword\":false},{\"kind\":\"number\",\"isOptional\":false,\"names\":[],\"parts\":[],\"rowKey\":null,\"hasPassword\":false}],\"rowKey\":null,\"hasPassword\":false}],\"rowKey\":{\"typeName\":\"./share/system.Junction\",\"positions\":[0]},\"hasPassword\":false}],\"rowKey\":null,\"hasPassword\":false}",[0,"","",null,false,["[\"./share/system.Junction\",\"1\"]","[\"./share/system.Junction\",\"2\"]","[\"./share/system.Junction\",\"3\"]","[\"./share/system.Junction\",\"4\"]","[\"./share/system.Junction\",\"5\"]","[\"./share/system.Junction\",\"6\"]","[\"./share/system.Junction\",\"7\"]"]],[0,"","",null,false,["[\"./share/system.Junction\",\"1\"]","[\"./share/system.Junction\",\"2\"]","[\"./share/system.Junction\",\"3\"]","[\"./share/system.Junction\",\"4\"]","[\"./share/system.Junction\",\"5\"]","[\"./share/system.Junction\",\"6\"]","[\"./share/system.Junction\",\"7\"]",[0,"","",null,false,[[0,"700901943035165","700901943035165",null,false,[]],[0,"Galley","Galley",null,false,[]],[0,"equipment","equipment",null,false,[]],[0,"","",null,false,[[0,"0","0",null,false,[]],[0,"0","0",null,false,[]]]]]]]]],[["system","valves"],"{\"kind\":\"list\",\"isOptional\":false,\"names\":[],\"parts\":[{\"kind\":\"record\",\"isOptional\":false,\"names\":[\"id\",\"tag\",\"from\",\"to\",\"is_stuck_open\"],\"parts\":[{\"kind\":\"number\",\"isOptional\":false,\"names\":[],\"parts\":[],\"rowKey\":null,\"hasPassword\":false},{\"kind\":\"text\",\"isOptional\":false,\"names\":[],\"parts\":[],\"rowKey\":null,\"hasPassword\":false},{\"kind\":\"number\",\"isOptional\":false,\"names\":[],\"parts\":[],\"rowKey\":null,\"hasPassword\":false},{\"kind\":\"number\",\"isOptional\":false,\"names\":[],\"parts\":[],\"rowKey\":null,\"hasPassword\":false},{\"kind\":\"flag\",\"isOptional\":false,\"names\":[],\"parts\":[],\"rowKey\":null,\"hasPassword\":false}],\"rowKey\":{\"typeName\":\"./share/system.Valve\",\"positions\":[0]},\"hasPassword\":false}],\"rowKey\":null,\"hasPassword\":false}",[0,"","",null,false,["[\"./share/system.Valve\",\"1\"]","[\"./share/system.Valve\",\"2\"]","[\"./share/system.Valve\",\"3\"]","[\"./share/system.Valve\",\"4\"]","[\"./share/system.Valve\",\"5\"]","[\"./share/system.Valve\",\"6\"]","[\"./share/system.Valve\",\"7\"]"]],[0,"","",null,false,["[\"./share/system.Valve\",\"1\"]","[\"./share/system.Valve\",\"2\"]","[\"./share/system.Valve\",\"3\"]","[\"./share/system.Valve\",\"4\"]","[\"./share/system.Valve\",\"5\"]","[\"./share/system.Valve\",\"6\"]","[\"./share/system.Valve\",\"7\"]",[0,"","",null,false,[[0,"321347297644844","321347297644844",null,false,[]],[0,"V8","V8",null,false,[]],[0,"700901943035165","700901943035165",null,false,[]],[0,"1","1",null,false,[]],[0,"false","false",null,false,[]]]]]]]],"fields":{"brief":[{"label":"Brief","text":"New brief"}]},"changedAt":1803891600138}
