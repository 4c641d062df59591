{"wheels":{"lines":[{"id":1,"part":{"name":"Hagane Steel","diameter":14,"width":4.5,"offset":45,"bolts":"four_100","bore":56.1,"max_load":400},"count":12,"price":5500,"held":0},{"id":2,"part":{"name":"Sakura Ten","diameter":14,"width":4.5,"offset":43,"bolts":"four_100","bore":67.1,"max_load":420},"count":8,"price":11800,"held":0},{"id":3,"part":{"name":"Kaze Five","diameter":14,"width":5.5,"offset":42,"bolts":"four_100","bore":67.1,"max_load":480},"count":4,"price":12900,"held":0},{"id":4,"part":{"name":"Sakura Ten","diameter":15,"width":4.5,"offset":45,"bolts":"four_100","bore":67.1,"max_load":420},"count":4,"price":14300,"held":0},{"id":5,"part":{"name":"Takumi Mesh","diameter":15,"width":5.0,"offset":42,"bolts":"four_100","bore":54.1,"max_load":400},"count":4,"price":24200,"held":0},{"id":6,"part":{"name":"Hagane Steel","diameter":15,"width":5.5,"offset":45,"bolts":"four_100","bore":56.1,"max_load":500},"count":8,"price":6800,"held":0},{"id":7,"part":{"name":"Kaze Five","diameter":15,"width":6.0,"offset":43,"bolts":"four_100","bore":67.1,"max_load":520},"count":6,"price":15400,"held":0},{"id":8,"part":{"name":"Raijin RS","diameter":15,"width":7.0,"offset":30,"bolts":"four_100","bore":73.1,"max_load":500},"count":4,"price":29700,"held":0},{"id":9,"part":{"name":"Kaze Five","diameter":15,"width":6.0,"offset":45,"bolts":"four_114","bore":67.1,"max_load":520},"count":4,"price":14900,"held":0},{"id":10,"part":{"name":"Takumi Mesh","diameter":16,"width":5.0,"offset":45,"bolts":"four_100","bore":54.1,"max_load":400},"count":3,"price":28600,"held":0},{"id":11,"part":{"name":"Sakura Ten","diameter":16,"width":6.0,"offset":45,"bolts":"four_100","bore":67.1,"max_load":520},"count":4,"price":18700,"held":0},{"id":12,"part":{"name":"Raijin RS","diameter":16,"width":6.5,"offset":47,"bolts":"four_100","bore":73.1,"max_load":520},"count":4,"price":33000,"held":0},{"id":13,"part":{"name":"Kaze Five","diameter":16,"width":6.5,"offset":48,"bolts":"five_100","bore":73.1,"max_load":600},"count":8,"price":17600,"held":0},{"id":14,"part":{"name":"Hagane Steel","diameter":16,"width":6.5,"offset":40,"bolts":"five_114","bore":64.1,"max_load":760},"count":8,"price":8900,"held":0},{"id":15,"part":{"name":"Sakura Ten","diameter":16,"width":6.5,"offset":48,"bolts":"five_114","bore":73.1,"max_load":650},"count":4,"price":19300,"held":0},{"id":16,"part":{"name":"Iwa Trail","diameter":16,"width":7.0,"offset":35,"bolts":"five_114","bore":73.1,"max_load":820},"count":6,"price":23100,"held":0},{"id":17,"part":{"name":"Kaze Five","diameter":16,"width":6.5,"offset":41,"bolts":"five_115","bore":70.3,"max_load":690},"count":4,"price":16500,"held":0},{"id":18,"part":{"name":"Kaze Five","diameter":17,"width":7.0,"offset":48,"bolts":"five_100","bore":73.1,"max_load":620},"count":4,"price":21500,"held":0},{"id":19,"part":{"name":"Takumi Mesh","diameter":17,"width":7.5,"offset":42,"bolts":"five_100","bore":56.1,"max_load":620},"count":4,"price":36300,"held":0},{"id":20,"part":{"name":"Raijin RS","diameter":17,"width":8.0,"offset":35,"bolts":"five_100","bore":73.1,"max_load":640},"count":4,"price":41800,"held":0},{"id":21,"part":{"name":"Kaze Five","diameter":17,"width":7.0,"offset":40,"bolts":"five_114","bore":73.1,"max_load":760},"count":8,"price":21500,"held":0},{"id":22,"part":{"name":"Sakura Ten","diameter":17,"width":7.0,"offset":53,"bolts":"five_114","bore":73.1,"max_load":690},"count":4,"price":22600,"held":0},{"id":23,"part":{"name":"Iwa Trail","diameter":17,"width":7.5,"offset":38,"bolts":"five_114","bore":73.1,"max_load":850},"count":4,"price":27500,"held":0},{"id":24,"part":{"name":"Takumi Mesh","diameter":17,"width":7.0,"offset":45,"bolts":"five_114","bore":60.1,"max_load":650},"count":2,"price":35200,"held":0},{"id":25,"part":{"name":"Takumi Mesh","diameter":17,"width":7.5,"offset":45,"bolts":"five_112","bore":66.6,"max_load":690},"count":4,"price":37400,"held":0},{"id":26,"part":{"name":"Sakura Ten","diameter":18,"width":7.5,"offset":48,"bolts":"five_100","bore":73.1,"max_load":620},"count":4,"price":28600,"held":0},{"id":27,"part":{"name":"Raijin RS","diameter":18,"width":8.0,"offset":45,"bolts":"five_100","bore":73.1,"max_load":650},"count":4,"price":49500,"held":0},{"id":28,"part":{"name":"Raijin RS","diameter":18,"width":9.5,"offset":38,"bolts":"five_100","bore":73.1,"max_load":690},"count":4,"price":53900,"held":0},{"id":29,"part":{"name":"Kaze Five","diameter":18,"width":7.0,"offset":42,"bolts":"five_114","bore":73.1,"max_load":780},"count":4,"price":26400,"held":0},{"id":30,"part":{"name":"Takumi Mesh","diameter":18,"width":7.5,"offset":45,"bolts":"five_114","bore":67.1,"max_load":740},"count":6,"price":42900,"held":0},{"id":31,"part":{"name":"Raijin RS","diameter":18,"width":8.0,"offset":45,"bolts":"five_114","bore":73.1,"max_load":690},"count":4,"price":49500,"held":0},{"id":32,"part":{"name":"Raijin RS","diameter":18,"width":8.5,"offset":35,"bolts":"five_120","bore":72.6,"max_load":720},"count":4,"price":52800,"held":0}],"next_id":1799478496243},"tires":{"lines":[{"id":1,"part":{"name":"Midori Eco","width":155,"aspect":65,"rim_diameter":14,"load_index":75,"narrowest_rim":4.5,"widest_rim":5.5},"count":16,"price":5900,"held":0},{"id":2,"part":{"name":"Shizuka Tour","width":165,"aspect":60,"rim_diameter":14,"load_index":75,"narrowest_rim":4.5,"widest_rim":6.0},"count":4,"price":8200,"held":0},{"id":3,"part":{"name":"Midori Eco","width":175,"aspect":70,"rim_diameter":14,"load_index":84,"narrowest_rim":4.5,"widest_rim":6.0},"count":8,"price":7400,"held":0},{"id":4,"part":{"name":"Shizuka Tour","width":185,"aspect":65,"rim_diameter":14,"load_index":86,"narrowest_rim":5.0,"widest_rim":6.5},"count":2,"price":9600,"held":0},{"id":5,"part":{"name":"Midori Eco","width":165,"aspect":55,"rim_diameter":15,"load_index":75,"narrowest_rim":4.5,"widest_rim":6.0},"count":8,"price":8800,"held":0},{"id":6,"part":{"name":"Kamisori Sport","width":165,"aspect":50,"rim_diameter":15,"load_index":73,"narrowest_rim":4.5,"widest_rim":5.5},"count":4,"price":12100,"held":0},{"id":7,"part":{"name":"Midori Eco","width":185,"aspect":60,"rim_diameter":15,"load_index":84,"narrowest_rim":5.0,"widest_rim":6.5},"count":12,"price":9400,"held":0},{"id":8,"part":{"name":"Shizuka Tour","width":175,"aspect":65,"rim_diameter":15,"load_index":84,"narrowest_rim":5.0,"widest_rim":6.0},"count":4,"price":11000,"held":0},{"id":9,"part":{"name":"Kamisori Sport","width":195,"aspect":55,"rim_diameter":15,"load_index":85,"narrowest_rim":5.5,"widest_rim":7.0},"count":4,"price":15400,"held":0},{"id":10,"part":{"name":"Kamisori Sport","width":165,"aspect":45,"rim_diameter":16,"load_index":74,"narrowest_rim":5.0,"widest_rim":6.0},"count":4,"price":13800,"held":0},{"id":11,"part":{"name":"Shizuka Tour","width":185,"aspect":55,"rim_diameter":16,"load_index":83,"narrowest_rim":5.0,"widest_rim":6.5},"count":6,"price":14300,"held":0},{"id":12,"part":{"name":"Kamisori Sport","width":195,"aspect":50,"rim_diameter":16,"load_index":84,"narrowest_rim":5.5,"widest_rim":7.0},"count":4,"price":17600,"held":0},{"id":13,"part":{"name":"Midori Eco","width":205,"aspect":55,"rim_diameter":16,"load_index":91,"narrowest_rim":5.5,"widest_rim":7.5},"count":12,"price":12700,"held":0},{"id":14,"part":{"name":"Shizuka Tour","width":205,"aspect":60,"rim_diameter":16,"load_index":92,"narrowest_rim":5.5,"widest_rim":7.5},"count":4,"price":15900,"held":0},{"id":15,"part":{"name":"Midori Eco","width":215,"aspect":65,"rim_diameter":16,"load_index":98,"narrowest_rim":6.0,"widest_rim":7.5},"count":8,"price":14900,"held":0},{"id":16,"part":{"name":"Daichi Cross","width":215,"aspect":70,"rim_diameter":16,"load_index":100,"narrowest_rim":5.5,"widest_rim":7.0},"count":4,"price":17100,"held":0},{"id":17,"part":{"name":"Midori Eco","width":215,"aspect":45,"rim_diameter":17,"load_index":87,"narrowest_rim":7.0,"widest_rim":8.0},"count":8,"price":15400,"held":0},{"id":18,"part":{"name":"Kamisori Sport","width":225,"aspect":45,"rim_diameter":17,"load_index":94,"narrowest_rim":7.0,"widest_rim":8.5},"count":4,"price":23700,"held":0},{"id":19,"part":{"name":"Shizuka Tour","width":205,"aspect":50,"rim_diameter":17,"load_index":93,"narrowest_rim":5.5,"widest_rim":7.5},"count":4,"price":19800,"held":0},{"id":20,"part":{"name":"Shizuka Tour","width":215,"aspect":60,"rim_diameter":17,"load_index":96,"narrowest_rim":6.0,"widest_rim":7.5},"count":8,"price":19300,"held":0},{"id":21,"part":{"name":"Midori Eco","width":215,"aspect":60,"rim_diameter":17,"load_index":100,"narrowest_rim":6.0,"widest_rim":7.5},"count":4,"price":17600,"held":0},{"id":22,"part":{"name":"Daichi Cross","width":225,"aspect":60,"rim_diameter":17,"load_index":99,"narrowest_rim":6.0,"widest_rim":8.0},"count":5,"price":21500,"held":0},{"id":23,"part":{"name":"Daichi Cross","width":225,"aspect":65,"rim_diameter":17,"load_index":102,"narrowest_rim":6.0,"widest_rim":8.0},"count":3,"price":22600,"held":0},{"id":24,"part":{"name":"Kamisori Sport","width":215,"aspect":40,"rim_diameter":18,"load_index":89,"narrowest_rim":7.0,"widest_rim":8.5},"count":4,"price":26400,"held":0},{"id":25,"part":{"name":"Shizuka Tour","width":225,"aspect":40,"rim_diameter":18,"load_index":92,"narrowest_rim":7.5,"widest_rim":9.0},"count":8,"price":24200,"held":0},{"id":26,"part":{"name":"Kamisori Sport","width":245,"aspect":35,"rim_diameter":18,"load_index":92,"narrowest_rim":8.0,"widest_rim":9.5},"count":4,"price":34100,"held":0},{"id":27,"part":{"name":"Shizuka Tour","width":225,"aspect":50,"rim_diameter":18,"load_index":99,"narrowest_rim":6.0,"widest_rim":8.0},"count":4,"price":26400,"held":0},{"id":28,"part":{"name":"Daichi Cross","width":225,"aspect":55,"rim_diameter":18,"load_index":98,"narrowest_rim":6.0,"widest_rim":8.0},"count":4,"price":25300,"held":0},{"id":29,"part":{"name":"Daichi Cross","width":235,"aspect":55,"rim_diameter":18,"load_index":100,"narrowest_rim":6.5,"widest_rim":8.5},"count":4,"price":27500,"held":0}],"next_id":1799478496243},"book":{"jobs":[]},"saves":[{"at":"2027-01-09T07:08:16.243Z","mark":507480404943844}]}
