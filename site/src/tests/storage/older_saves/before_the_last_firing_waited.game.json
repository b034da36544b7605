{"order":"lake","seed":427701740268,"panel":{"squares":[{"scoop":{"pigment":"rose","expansion":2},"tints":[{"red":244,"green":128,"blue":152},{"red":244,"green":128,"blue":152},{"red":244,"green":128,"blue":152},{"red":244,"green":128,"blue":152},{"red":244,"green":128,"blue":152},{"red":244,"green":128,"blue":152},{"red":244,"green":128,"blue":152},{"red":244,"green":128,"blue":152}],"firings":7},null,null,null,null,null,null,{"scoop":{"pigment":"teal","expansion":1},"tints":[{"red":49,"green":117,"blue":155},{"red":49,"green":117,"blue":155},{"red":49,"green":117,"blue":155},{"red":45,"green":123,"blue":157},{"red":49,"green":117,"blue":155},{"red":18,"green":154,"blue":164},{"red":45,"green":123,"blue":157},{"red":45,"green":123,"blue":157}],"firings":7},null,null,null,null,null,{"scoop":{"pigment":"teal","expansion":1},"tints":[{"red":64,"green":99,"blue":149},{"red":64,"green":99,"blue":149},{"red":64,"green":99,"blue":149},{"red":57,"green":108,"blue":152},{"red":64,"green":99,"blue":149},{"red":18,"green":154,"blue":164},{"red":57,"green":108,"blue":152},{"red":57,"green":108,"blue":152}],"firings":7},{"scoop":{"pigment":"plum","expansion":3},"tints":[{"red":108,"green":48,"blue":134},{"red":108,"green":48,"blue":134},{"red":108,"green":48,"blue":134},{"red":89,"green":71,"blue":140},{"red":108,"green":48,"blue":134},{"red":62,"green":103,"blue":149},{"red":89,"green":71,"blue":140},{"red":89,"green":71,"blue":140}],"firings":7},null,null,null,null,null,null,null,null,null],"cracks":[false,false,false,false,false,false,false,false,false,false,false,true,false,false,false,false,false,false,false,false,false,false,false,false,false,false,false,false,false,false,false,false,false,false,false,false,false,false]},"trays":[],"firings":7,"offers":[11,20,27,19,23,27,29],"last_trials":[],"is_sold":false}
