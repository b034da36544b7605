{"order":"mesa","seed":775100665160,"panel":{"squares":[{"scoop":{"pigment":"poppy","expansion":5},"tints":[{"red":220,"green":60,"blue":48},{"red":220,"green":60,"blue":48},{"red":220,"green":60,"blue":48},{"red":220,"green":60,"blue":48},{"red":220,"green":60,"blue":48},{"red":220,"green":60,"blue":48},{"red":220,"green":60,"blue":48},{"red":220,"green":60,"blue":48}],"firings":0},{"scoop":{"pigment":"amber","expansion":2},"tints":[{"red":250,"green":158,"blue":44},{"red":250,"green":158,"blue":44},{"red":250,"green":158,"blue":44},{"red":250,"green":158,"blue":44},{"red":250,"green":158,"blue":44},{"red":250,"green":158,"blue":44},{"red":250,"green":158,"blue":44},{"red":250,"green":158,"blue":44}],"firings":0},{"scoop":{"pigment":"amber","expansion":6},"tints":[{"red":250,"green":158,"blue":44},{"red":250,"green":158,"blue":44},{"red":250,"green":158,"blue":44},{"red":250,"green":158,"blue":44},{"red":250,"green":158,"blue":44},{"red":250,"green":158,"blue":44},{"red":250,"green":158,"blue":44},{"red":250,"green":158,"blue":44}],"firings":0},{"scoop":{"pigment":"lemon","expansion":1},"tints":[{"red":255,"green":226,"blue":98},{"red":255,"green":226,"blue":98},{"red":255,"green":226,"blue":98},{"red":255,"green":226,"blue":98},{"red":255,"green":226,"blue":98},{"red":255,"green":226,"blue":98},{"red":255,"green":226,"blue":98},{"red":255,"green":226,"blue":98}],"firings":0},{"scoop":{"pigment":"amber","expansion":5},"tints":[{"red":250,"green":158,"blue":44},{"red":250,"green":158,"blue":44},{"red":250,"green":158,"blue":44},{"red":250,"green":158,"blue":44},{"red":250,"green":158,"blue":44},{"red":250,"green":158,"blue":44},{"red":250,"green":158,"blue":44},{"red":250,"green":158,"blue":44}],"firings":0},{"scoop":{"pigment":"pine","expansion":4},"tints":[{"red":18,"green":94,"blue":68},{"red":18,"green":94,"blue":68},{"red":18,"green":94,"blue":68},{"red":18,"green":94,"blue":68},{"red":18,"green":94,"blue":68},{"red":18,"green":94,"blue":68},{"red":18,"green":94,"blue":68},{"red":18,"green":94,"blue":68}],"firings":0},{"scoop":{"pigment":"poppy","expansion":3},"tints":[{"red":220,"green":60,"blue":48},{"red":220,"green":60,"blue":48},{"red":220,"green":60,"blue":48},{"red":220,"green":60,"blue":48},{"red":220,"green":60,"blue":48},{"red":220,"green":60,"blue":48},{"red":220,"green":60,"blue":48},{"red":220,"green":60,"blue":48}],"firings":0},{"scoop":{"pigment":"amber","expansion":3},"tints":[{"red":250,"green":158,"blue":44},{"red":250,"green":158,"blue":44},{"red":250,"green":158,"blue":44},{"red":250,"green":158,"blue":44},{"red":250,"green":158,"blue":44},{"red":250,"green":158,"blue":44},{"red":250,"green":158,"blue":44},{"red":250,"green":158,"blue":44}],"firings":0},null,null,null,null,null,null,null,null,null,null,null,null,null,null,null,null],"cracks":[false,false,false,false,false,false,false,false,false,false,false,false,false,false,false,false,false,false,false,false,false,false,false,false,false,false,false,false,false,false,false,false,false,false,false,false,false,false]},"trays":[[{"pigment":"plum","expansion":6},{"pigment":"poppy","expansion":4},{"pigment":"poppy","expansion":2},{"pigment":"teal","expansion":2}],[{"pigment":"amber","expansion":3},{"pigment":"amber","expansion":6},{"pigment":"pine","expansion":1},{"pigment":"plum","expansion":2}],[{"pigment":"pine","expansion":2},{"pigment":"poppy","expansion":5},{"pigment":"teal","expansion":1},{"pigment":"poppy","expansion":1}]],"firings":0,"offers":[],"last_trials":[],"is_sold":false,"supplies_used":0,"unfiled_sales":{},"scrapped":[]}
