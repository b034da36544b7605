{"order":"poppies","seed":775100665160,"panel":{"squares":[{"scoop":{"pigment":"poppy","expansion":4},"tints":[{"red":220,"green":60,"blue":48},{"red":220,"green":60,"blue":48},{"red":220,"green":60,"blue":48},{"red":220,"green":60,"blue":48},{"red":220,"green":60,"blue":48},{"red":220,"green":60,"blue":48},{"red":220,"green":60,"blue":48},{"red":220,"green":60,"blue":48}],"firings":0},null,null,null,null,null,null,null,null,null,null,null,null,null,null,null,null,null,null,null,null,null,null,null],"cracks":[false,false,false,false,false,false,false,false,false,false,false,false,false,false,false,false,false,false,false,false,false,false,false,false,false,false,false,false,false,false,false,false,false,false,false,false,false,false]},"trays":[[{"pigment":"pine","expansion":4},{"pigment":"sky","expansion":2},{"pigment":"poppy","expansion":3}],[],[]],"open_tray":0,"firings":0,"offers":[],"last_trials":[],"is_sold":false,"unfiled_sales":{}}
