{"sale":{"order":"lake","panel":{"squares":[{"scoop":{"pigment":"rose","expansion":1},"tints":[{"red":244,"green":128,"blue":152},{"red":244,"green":128,"blue":152},{"red":244,"green":128,"blue":152},{"red":244,"green":128,"blue":152},{"red":244,"green":128,"blue":152},{"red":244,"green":128,"blue":152},{"red":244,"green":128,"blue":152},{"red":244,"green":128,"blue":152}],"firings":1},{"scoop":{"pigment":"rose","expansion":1},"tints":[{"red":244,"green":128,"blue":152},{"red":244,"green":128,"blue":152},{"red":244,"green":128,"blue":152},{"red":244,"green":128,"blue":152},{"red":244,"green":128,"blue":152},{"red":244,"green":128,"blue":152},{"red":244,"green":128,"blue":152},{"red":244,"green":128,"blue":152}],"firings":1},{"scoop":{"pigment":"rose","expansion":3},"tints":[{"red":244,"green":128,"blue":152},{"red":244,"green":128,"blue":152},{"red":244,"green":128,"blue":152},{"red":244,"green":128,"blue":152},{"red":244,"green":128,"blue":152},{"red":244,"green":128,"blue":152},{"red":244,"green":128,"blue":152},{"red":244,"green":128,"blue":152}],"firings":1},{"scoop":{"pigment":"rose","expansion":3},"tints":[{"red":244,"green":128,"blue":152},{"red":244,"green":128,"blue":152},{"red":244,"green":128,"blue":152},{"red":244,"green":128,"blue":152},{"red":244,"green":128,"blue":152},{"red":244,"green":128,"blue":152},{"red":244,"green":128,"blue":152},{"red":244,"green":128,"blue":152}],"firings":1},{"scoop":{"pigment":"rose","expansion":3},"tints":[{"red":244,"green":128,"blue":152},{"red":244,"green":128,"blue":152},{"red":244,"green":128,"blue":152},{"red":244,"green":128,"blue":152},{"red":244,"green":128,"blue":152},{"red":244,"green":128,"blue":152},{"red":244,"green":128,"blue":152},{"red":244,"green":128,"blue":152}],"firings":1},{"scoop":{"pigment":"rose","expansion":4},"tints":[{"red":244,"green":128,"blue":152},{"red":244,"green":128,"blue":152},{"red":244,"green":128,"blue":152},{"red":244,"green":128,"blue":152},{"red":244,"green":128,"blue":152},{"red":244,"green":128,"blue":152},{"red":244,"green":128,"blue":152},{"red":244,"green":128,"blue":152}],"firings":1},null,null,null,null,null,null,null,null,null,null,null,null,null,null,null,null,null,null],"cracks":[false,false,false,false,false,false,false,false,false,false,false,false,false,false,false,false,false,false,false,false,false,false,false,false,false,false,false,false,false,false,false,false,false,false,false,false,false,false]},"firings":1,"dollars":55},"sold_at":"2027-03-01T09:00:00.000252Z"}
