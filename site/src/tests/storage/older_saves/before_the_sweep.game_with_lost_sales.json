{"order":"lake","seed":775100665160,"panel":{"squares":[{"scoop":{"pigment":"lemon","expansion":3},"tints":[{"red":255,"green":226,"blue":98},{"red":255,"green":226,"blue":98},{"red":255,"green":226,"blue":98},{"red":255,"green":226,"blue":98},{"red":255,"green":226,"blue":98},{"red":255,"green":226,"blue":98},{"red":255,"green":226,"blue":98},{"red":255,"green":226,"blue":98}],"firings":0},{"scoop":{"pigment":"plum","expansion":1},"tints":[{"red":108,"green":48,"blue":134},{"red":108,"green":48,"blue":134},{"red":108,"green":48,"blue":134},{"red":108,"green":48,"blue":134},{"red":108,"green":48,"blue":134},{"red":108,"green":48,"blue":134},{"red":108,"green":48,"blue":134},{"red":108,"green":48,"blue":134}],"firings":0},{"scoop":{"pigment":"plum","expansion":3},"tints":[{"red":108,"green":48,"blue":134},{"red":108,"green":48,"blue":134},{"red":108,"green":48,"blue":134},{"red":108,"green":48,"blue":134},{"red":108,"green":48,"blue":134},{"red":108,"green":48,"blue":134},{"red":108,"green":48,"blue":134},{"red":108,"green":48,"blue":134}],"firings":0},{"scoop":{"pigment":"rose","expansion":4},"tints":[{"red":244,"green":128,"blue":152},{"red":244,"green":128,"blue":152},{"red":244,"green":128,"blue":152},{"red":244,"green":128,"blue":152},{"red":244,"green":128,"blue":152},{"red":244,"green":128,"blue":152},{"red":244,"green":128,"blue":152},{"red":244,"green":128,"blue":152}],"firings":0},null,null,null,null,null,null,null,null,null,null,null,null,null,null,null,null,null,null,null,null],"cracks":[false,false,false,false,false,false,false,false,false,false,false,false,false,false,false,false,false,false,false,false,false,false,false,false,false,false,false,false,false,false,false,false,false,false,false,false,false,false]},"trays":[[{"pigment":"plum","expansion":2},{"pigment":"rose","expansion":1},{"pigment":"lemon","expansion":6},{"pigment":"lemon","expansion":3}],[{"pigment":"teal","expansion":5},{"pigment":"ink","expansion":4},{"pigment":"plum","expansion":3},{"pigment":"ink","expansion":3}],[{"pigment":"rose","expansion":5},{"pigment":"teal","expansion":5},{"pigment":"lemon","expansion":6},{"pigment":"plum","expansion":6}]],"firings":0,"offers":[],"last_trials":[],"is_sold":false,"supplies_used":3,"opening_seed":77,"unfiled_sales":{},"scrapped":[{"seed":77,"dollars":15}],"sold":{},"lost":{"0":0,"1":5},"forgiven":50}
