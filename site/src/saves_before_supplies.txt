{"order":"poppies","seed":775100665160,"panel":{"squares":[{"scoop":{"pigment":"poppy","expansion":4},"tints":[{"red":220,"green":60,"blue":48},{"red":220,"green":60,"blue":48},{"red":220,"green":60,"blue":48},{"red":220,"green":60,"blue":48},{"red":220,"green":60,"blue":48},{"red":220,"green":60,"blue":48},{"red":220,"green":60,"blue":48},{"red":220,"green":60,"blue":48}],"firings":0},null,null,null,null,null,null,null,null,null,null,null,null,null,null,null,null,null,null,null,null,null,null,null],"cracks":[false,false,false,false,false,false,false,false,false,false,false,false,false,false,false,false,false,false,false,false,false,false,false,false,false,false,false,false,false,false,false,false,false,false,false,false,false,false]},"trays":[[{"pigment":"pine","expansion":4},{"pigment":"sky","expansion":2},{"pigment":"poppy","expansion":3}],[],[]],"open_tray":0,"firings":0,"offers":[],"last_trials":[],"is_sold":false,"unfiled_sales":{}}
{"sale":{"order":"lake","panel":{"squares":[{"scoop":{"pigment":"rose","expansion":1},"tints":[{"red":244,"green":128,"blue":152},{"red":244,"green":128,"blue":152},{"red":244,"green":128,"blue":152},{"red":244,"green":128,"blue":152},{"red":244,"green":128,"blue":152},{"red":244,"green":128,"blue":152},{"red":244,"green":128,"blue":152},{"red":244,"green":128,"blue":152}],"firings":1},{"scoop":{"pigment":"rose","expansion":1},"tints":[{"red":244,"green":128,"blue":152},{"red":244,"green":128,"blue":152},{"red":244,"green":128,"blue":152},{"red":244,"green":128,"blue":152},{"red":244,"green":128,"blue":152},{"red":244,"green":128,"blue":152},{"red":244,"green":128,"blue":152},{"red":244,"green":128,"blue":152}],"firings":1},{"scoop":{"pigment":"rose","expansion":3},"tints":[{"red":244,"green":128,"blue":152},{"red":244,"green":128,"blue":152},{"red":244,"green":128,"blue":152},{"red":244,"green":128,"blue":152},{"red":244,"green":128,"blue":152},{"red":244,"green":128,"blue":152},{"red":244,"green":128,"blue":152},{"red":244,"green":128,"blue":152}],"firings":1},{"scoop":{"pigment":"rose","expansion":3},"tints":[{"red":244,"green":128,"blue":152},{"red":244,"green":128,"blue":152},{"red":244,"green":128,"blue":152},{"red":244,"green":128,"blue":152},{"red":244,"green":128,"blue":152},{"red":244,"green":128,"blue":152},{"red":244,"green":128,"blue":152},{"red":244,"green":128,"blue":152}],"firings":1},{"scoop":{"pigment":"rose","expansion":3},"tints":[{"red":244,"green":128,"blue":152},{"red":244,"green":128,"blue":152},{"red":244,"green":128,"blue":152},{"red":244,"green":128,"blue":152},{"red":244,"green":128,"blue":152},{"red":244,"green":128,"blue":152},{"red":244,"green":128,"blue":152},{"red":244,"green":128,"blue":152}],"firings":1},{"scoop":{"pigment":"rose","expansion":4},"tints":[{"red":244,"green":128,"blue":152},{"red":244,"green":128,"blue":152},{"red":244,"green":128,"blue":152},{"red":244,"green":128,"blue":152},{"red":244,"green":128,"blue":152},{"red":244,"green":128,"blue":152},{"red":244,"green":128,"blue":152},{"red":244,"green":128,"blue":152}],"firings":1},null,null,null,null,null,null,null,null,null,null,null,null,null,null,null,null,null,null],"cracks":[false,false,false,false,false,false,false,false,false,false,false,false,false,false,false,false,false,false,false,false,false,false,false,false,false,false,false,false,false,false,false,false,false,false,false,false,false,false]},"firings":1,"dollars":55},"sold_at":"2027-03-01T09:00:00.000252Z"}
{"sale":{"order":"lake","panel":{"squares":[{"scoop":{"pigment":"rose","expansion":1},"tints":[{"red":244,"green":128,"blue":152},{"red":244,"green":128,"blue":152},{"red":244,"green":128,"blue":152},{"red":244,"green":128,"blue":152},{"red":244,"green":128,"blue":152},{"red":244,"green":128,"blue":152},{"red":244,"green":128,"blue":152},{"red":244,"green":128,"blue":152}],"firings":2},{"scoop":{"pigment":"rose","expansion":1},"tints":[{"red":244,"green":128,"blue":152},{"red":244,"green":128,"blue":152},{"red":244,"green":128,"blue":152},{"red":244,"green":128,"blue":152},{"red":244,"green":128,"blue":152},{"red":244,"green":128,"blue":152},{"red":244,"green":128,"blue":152},{"red":244,"green":128,"blue":152}],"firings":2},{"scoop":{"pigment":"rose","expansion":3},"tints":[{"red":244,"green":128,"blue":152},{"red":244,"green":128,"blue":152},{"red":244,"green":128,"blue":152},{"red":244,"green":128,"blue":152},{"red":244,"green":128,"blue":152},{"red":244,"green":128,"blue":152},{"red":244,"green":128,"blue":152},{"red":244,"green":128,"blue":152}],"firings":2},{"scoop":{"pigment":"rose","expansion":3},"tints":[{"red":244,"green":128,"blue":152},{"red":244,"green":128,"blue":152},{"red":244,"green":128,"blue":152},{"red":244,"green":128,"blue":152},{"red":244,"green":128,"blue":152},{"red":244,"green":128,"blue":152},{"red":244,"green":128,"blue":152},{"red":244,"green":128,"blue":152}],"firings":2},{"scoop":{"pigment":"rose","expansion":3},"tints":[{"red":244,"green":128,"blue":152},{"red":244,"green":128,"blue":152},{"red":244,"green":128,"blue":152},{"red":244,"green":128,"blue":152},{"red":244,"green":128,"blue":152},{"red":244,"green":128,"blue":152},{"red":244,"green":128,"blue":152},{"red":244,"green":128,"blue":152}],"firings":2},{"scoop":{"pigment":"rose","expansion":4},"tints":[{"red":244,"green":128,"blue":152},{"red":244,"green":128,"blue":152},{"red":244,"green":128,"blue":152},{"red":244,"green":128,"blue":152},{"red":244,"green":128,"blue":152},{"red":244,"green":128,"blue":152},{"red":244,"green":128,"blue":152},{"red":244,"green":128,"blue":152}],"firings":2},null,null,null,null,null,null,null,null,null,null,null,null,null,null,null,null,null,null],"cracks":[false,true,false,false,false,false,false,false,false,false,false,false,false,false,false,false,false,false,false,false,false,false,false,false,false,false,false,false,false,false,false,false,false,false,false,false,false,false]},"firings":2,"dollars":52},"sold_at":"2027-03-01T09:00:06.000252Z"}
