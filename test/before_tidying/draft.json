{"id":"ababc4c4-435e-4dd1-81de-7508b7876b0a","place":"/exercises/EXERCISE/edit#work","path":"/exercises/EXERCISE/edit","key":"EXERCISE[]","presets":[],"changes":[[[],"{\"kind\":\"text\",\"isOptional\":false,\"names\":[],\"parts\":[],\"rowKey\":null,\"hasPassword\":false}",[0,"","",null,false,[]],[0,"{\"base\":{\"title\":\"Cooling water booster\",\"brief\":\"The booster pump's seal is leaking and has to be replaced. The main generator is on load, so its cooler needs water throughout the job.\",\"system\":{\"junctions\":[{\"id\":1,\"name\":\"Cooling header\",\"kind\":\"source\",\"spot\":{\"column\":0,\"row\":1}},{\"id\":2,\"name\":\"Suction\",\"kind\":\"plain\",\"spot\":{\"column\":1,\"row\":1}},{\"id\":3,\"name\":\"Booster pump\",\"kind\":\"pump\",\"spot\":{\"column\":3,\"row\":1}},{\"id\":4,\"name\":\"B\",\"kind\":\"plain\",\"spot\":{\"column\":5,\"row\":1}},{\"id\":5,\"name\":\"Generator cooler\",\"kind\":\"essential\",\"spot\":{\"column\":6,\"row\":1}},{\"id\":6,\"name\":\"C\",\"kind\":\"plain\",\"spot\":{\"column\":3,\"row\":2}},{\"id\":7,\"name\":\"Deck wash\",\"kind\":\"equipment\",\"spot\":{\"column\":3,\"row\":3}}],\"valves\":[{\"id\":1,\"tag\":\"V1\",\"from\":1,\"to\":2,\"is_stuck_open\":false},{\"id\":2,\"tag\":\"V2\",\"from\":2,\"to\":3,\"is_stuck_open\":false},{\"id\":3,\"tag\":\"V3\",\"from\":3,\"to\":4,\"is_stuck_open\":false},{\"id\":4,\"tag\":\"V4\",\"from\":4,\"to\":5,\"is_stuck_open\":false},{\"id\":5,\"tag\":\"V5\",\"from\":6,\"to\":2,\"is_stuck_open\":false},{\"id\":6,\"tag\":\"V6\",\"from\":6,\"to\":4,\"is_stuck_open\":false},{\"id\":7,\"tag\":\"V7\",\"from\":6,\"to\":7,\"is_stuck_open\":true}]},\"standard\":\"single_block\",\"answer\":{\"closed\":[],\"bleeds\":[]}},\"mine\":{\"title\":\"Cooling water booster\",\"brief\":\"The booster pump's seal is leaking and has to be replaced. The main generator is on load, so its cooler needs water throughout the job.\",\"standard\":\"double_block\",\"system\":{\"junctions\":[{\"id\":1,\"name\":\"Cooling header\",\"kind\":\"source\",\"spot\":{\"column\":0,\"row\":1}},{\"id\":2,\"name\":\"Inlet\",\"kind\":\"plain\",\"spot\":{\"column\":1,\"row\":1}},{\"id\":3,\"name\":\"Booster pump\",\"kind\":\"pump\",\"spot\":{\"column\":3,\"row\":1}},{\"id\":4,\"name\":\"B\",\"kind\":\"plain\",\"spot\":{\"column\":5,\"row\":1}},{\"id\":5,\"name\":\"Generator cooler\",\"kind\":\"essential\",\"spot\":{\"column\":6,\"row\":1}},{\"id\":6,\"name\":\"C\",\"kind\":\"plain\",\"spot\":{\"column\":3,\"row\":2}},{\"id\":7,\"name\":\"Deck wash\",\"kind\":\"equipment\",\"spot\":{\"column\":3,\"row\":3}}],\"valves\":[{\"id\":1,\"tag\":\"V1\",\"from\":1,\"to\":2,\"is_stuck_open\":false},{\"id\":2,\"tag\":\"V2\",\"from\":2,\"to\":3,\"is_stuck_open\":false},{\"id\":3,\"tag\":\"V3\",\"from\":3,\"to\":4,\"is_stuck_open\":false},{\"id\":4,\"tag\":\"V4\",\"from\":4,\"to\":5,\"is_stuck_open\":false},{\"id\":5,\"tag\":\"V5\",\"from\":6,\"to\":2,\"is_stuck_open\":false},{\"id\":6,\"tag\":\"V6\",\"from\":6,\"to\":4,\"is_stuck_open\":false},{\"id\":7,\"tag\":\"V7\",\"from\":6,\"to\":7,\"is_stuck_open\":true}]},\"answer\":{\"closed\":[2],\"bleeds\":[]}},\"questions\":[{\"detail\":{\"junction\":[2,\"name\"]},\"text\":\"Someone has changed the name of junction A (your “Inlet”) to “Suction”, and you had changed that too.\"}],\"dropped\":[\"V7\"],\"has_news\":true}","{\"base\":{\"title\":\"Cooling water booster\",\"brief\":\"The booster pump's seal is leaking and has to be replaced. The main generator is on load, so its cooler needs water throughout the job.\",\"system\":{\"junctions\":[{\"id\":1,\"name\":\"Cooling header\",\"kind\":\"source\",\"spot\":{\"column\":0,\"row\":1}},{\"id\":2,\"name\":\"Suction\",\"kind\":\"plain\",\"spot\":{\"column\":1,\"row\":1}},{\"id\":3,\"name\":\"Booster pump\",\"kind\":\"pump\",\"spot\":{\"column\":3,\"row\":1}},{\"id\":4,\"name\":\"B\",\"kind\":\"plain\",\"spot\":{\"column\":5,\"row\":1}},{\"id\":5,\"name\":\"Generator cooler\",\"kind\":\"essential\",\"spot\":{\"column\":6,\"row\":1}},{\"id\":6,\"name\":\"C\",\"kind\":\"plain\",\"spot\":{\"column\":3,\"row\":2}},{\"id\":7,\"name\":\"Deck wash\",\"kind\":\"equipment\",\"spot\":{\"column\":3,\"row\":3}}],\"valves\":[{\"id\":1,\"tag\":\"V1\",\"from\":1,\"to\":2,\"is_stuck_open\":false},{\"id\":2,\"tag\":\"V2\",\"from\":2,\"to\":3,\"is_stuck_open\":false},{\"id\":3,\"tag\":\"V3\",\"from\":3,\"to\":4,\"is_stuck_open\":false},{\"id\":4,\"tag\":\"V4\",\"from\":4,\"to\":5,\"is_stuck_open\":false},{\"id\":5,\"tag\":\"V5\",\"from\":6,\"to\":2,\"is_stuck_open\":false},{\"id\":6,\"tag\":\"V6\",\"from\":6,\"to\":4,\"is_stuck_open\":false},{\"id\":7,\"tag\":\"V7\",\"from\":6,\"to\":7,\"is_stuck_open\":true}]},\"standard\":\"single_block\",\"answer\":{\"closed\":[],\"bleeds\":[]}},\"mine\":{\"title\":\"Cooling water booster\",\"brief\":\"The booster pump's seal is leaking and has to be replaced. The main generator is on load, so its cooler needs water throughout the job.\",\"standard\":\"double_block\",\"system\":{\"junctions\":[{\"id\":1,\"name\":\"Cooling header\",\"kind\":\"source\",\"spot\":{\"column\":0,\"row\":1}},{\"id\":2,\"name\":\"Inlet\",\"kind\":\"plain\",\"spot\":{\"column\":1,\"row\":1}},{\"id\":3,\"name\":\"Booster pump\",\"kind\":\"pump\",\"spot\":{\"column\":3,\"row\":1}},{\"id\":4,\"name\":\"B\",\"kind\":\"plain\",\"spot\":{\"column\":5,\"row\":1}},{\"id\":5,\"name\":\"Generator cooler\",\"kind\":\"essential\",\"spot\":{\"column\":6,\"row\":1}},{\"id\":6,\"name\":\"C\",\"kind\":\"plain\",\"spot\":{\"column\":3,\"row\":2}},{\"id\":7,\"name\":\"Deck wash\",\"kind\":\"equipment\",\"spot\":{\"column\":3,\"row\":3}}],\"valves\":[{\"id\":1,\"tag\":\"V1\",\"from\":1,\"to\":2,\"is_stuck_open\":false},{\"id\":2,\"tag\":\"V2\",\"from\":2,\"to\":3,\"is_stuck_open\":false},{\"id\":3,\"tag\":\"V3\",\"from\":3,\"to\":4,\"is_stuck_open\":false},{\"id\":4,\"tag\":\"V4\",\"from\":4,\"to\":5,\"is_stuck_open\":false},{\"id\":5,\"tag\":\"V5\",\"from\":6,\"to\":2,\"is_stuck_open\":false},{\"id\":6,\"tag\":\"V6\",\"from\":6,\"to\":4,\"is_stuck_open\":false},{\"id\":7,\"tag\":\"V7\",\"from\":6,\"to\":7,\"is_stuck_open\":true}]},\"answer\":{\"closed\":[2],\"bleeds\":[]}},\"questions\":[{\"detail\":{\"junction\":[2,\"name\"]},\"text\":\"Someone has changed the name of junction A (your “Inlet”) to “Suction”, and you had changed that too.\"}],\"dropped\":[\"V7\"],\"has_news\":true}",null,false,[]]]],"fields":{},"changedAt":1803891602187}
