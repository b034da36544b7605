{"sale":{"order":"lake","panel":{"squares":[{"scoop":{"pigment":"rose","expansion":1},"tints":[{"red":244,"green":128,"blue":152},{"red":244,"green":128,"blue":152},{"red":244,"green":128,"blue":152},{"red":244,"green":128,"blue":152},{"red":244,"green":128,"blue":152},{"red":244,"green":128,"blue":152},{"red":244,"green":128,"blue":152},{"red":244,"green":128,"blue":152}],"firings":2},{"scoop":{"pigment":"rose","expansion":1},"tints":[{"red":244,"green":128,"blue":152},{"red":244,"green":128,"blue":152},{"red":244,"green":128,"blue":152},{"red":244,"green":128,"blue":152},{"red":244,"green":128,"blue":152},{"red":244,"green":128,"blue":152},{"red":244,"green":128,"blue":152},{"red":244,"green":128,"blue":152}],"firings":2},{"scoop":{"pigment":"rose","expansion":3},"tints":[{"red":244,"green":128,"blue":152},{"red":244,"green":128,"blue":152},{"red":244,"green":128,"blue":152},{"red":244,"green":128,"blue":152},{"red":244,"green":128,"blue":152},{"red":244,"green":128,"blue":152},{"red":244,"green":128,"blue":152},{"red":244,"green":128,"blue":152}],"firings":2},{"scoop":{"pigment":"rose","expansion":3},"tints":[{"red":244,"green":128,"blue":152},{"red":244,"green":128,"blue":152},{"red":244,"green":128,"blue":152},{"red":244,"green":128,"blue":152},{"red":244,"green":128,"blue":152},{"red":244,"green":128,"blue":152},{"red":244,"green":128,"blue":152},{"red":244,"green":128,"blue":152}],"firings":2},{"scoop":{"pigment":"rose","expansion":3},"tints":[{"red":244,"green":128,"blue":152},{"red":244,"green":128,"blue":152},{"red":244,"green":128,"blue":152},{"red":244,"green":128,"blue":152},{"red":244,"green":128,"blue":152},{"red":244,"green":128,"blue":152},{"red":244,"green":128,"blue":152},{"red":244,"green":128,"blue":152}],"firings":2},{"scoop":{"pigment":"rose","expansion":4},"tints":[{"red":244,"green":128,"blue":152},{"red":244,"green":128,"blue":152},{"red":244,"green":128,"blue":152},{"red":244,"green":128,"blue":152},{"red":244,"green":128,"blue":152},{"red":244,"green":128,"blue":152},{"red":244,"green":128,"blue":152},{"red":244,"green":128,"blue":152}],"firings":2},null,null,null,null,null,null,null,null,null,null,null,null,null,null,null,null,null,null],"cracks":[false,true,false,false,false,false,false,false,false,false,false,false,false,false,false,false,false,false,false,false,false,false,false,false,false,false,false,false,false,false,false,false,false,false,false,false,false,false]},"firings":2,"dollars":52},"sold_at":"2027-03-01T09:00:06.000252Z"}
