{"order":"lake","seed":77,"panel":{"squares":[{"scoop":{"pigment":"rose","expansion":1},"tints":[{"red":244,"green":128,"blue":152},{"red":244,"green":128,"blue":152},{"red":244,"green":128,"blue":152},{"red":244,"green":128,"blue":152},{"red":244,"green":128,"blue":152},{"red":244,"green":128,"blue":152},{"red":244,"green":128,"blue":152},{"red":244,"green":128,"blue":152}],"firings":1},{"scoop":{"pigment":"rose","expansion":1},"tints":[{"red":244,"green":128,"blue":152},{"red":244,"green":128,"blue":152},{"red":244,"green":128,"blue":152},{"red":244,"green":128,"blue":152},{"red":244,"green":128,"blue":152},{"red":244,"green":128,"blue":152},{"red":244,"green":128,"blue":152},{"red":244,"green":128,"blue":152}],"firings":1},{"scoop":{"pigment":"rose","expansion":1},"tints":[{"red":244,"green":128,"blue":152},{"red":244,"green":128,"blue":152},{"red":244,"green":128,"blue":152},{"red":244,"green":128,"blue":152},{"red":244,"green":128,"blue":152},{"red":244,"green":128,"blue":152},{"red":244,"green":128,"blue":152},{"red":244,"green":128,"blue":152}],"firings":1},{"scoop":{"pigment":"rose","expansion":1},"tints":[{"red":244,"green":128,"blue":152},{"red":244,"green":128,"blue":152},{"red":244,"green":128,"blue":152},{"red":244,"green":128,"blue":152},{"red":244,"green":128,"blue":152},{"red":244,"green":128,"blue":152},{"red":244,"green":128,"blue":152},{"red":244,"green":128,"blue":152}],"firings":1},{"scoop":{"pigment":"rose","expansion":6},"tints":[{"red":244,"green":128,"blue":152},{"red":244,"green":128,"blue":152},{"red":244,"green":128,"blue":152},{"red":244,"green":128,"blue":152},{"red":244,"green":128,"blue":152},{"red":244,"green":128,"blue":152},{"red":244,"green":128,"blue":152},{"red":244,"green":128,"blue":152}],"firings":0},null,null,null,null,null,null,null,null,null,null,null,null,null,null,null,null,null,null,null],"cracks":[false,false,false,false,false,false,false,false,false,false,false,false,false,false,false,false,false,false,false,false,false,false,false,false,false,false,false,false,false,false,false,false,false,false,false,false,false,false]},"trays":[[{"pigment":"rose","expansion":3},{"pigment":"teal","expansion":6},{"pigment":"rose","expansion":6}],[],[]],"open_tray":0,"firings":1,"offers":[37],"last_trials":[],"is_sold":false,"supplies_used":4,"unfiled_sales":{},"scrapped":[{"seed":1,"dollars":30}],"sold":{"6":0},"lost":{"unknown":0},"forgiven":25}
