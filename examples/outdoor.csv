Product,Size,Color,Price,Stock,SKU,Category,Brand,Description
Harbor Rain Jacket,S,Blue,89.00,2,1001-BLU-S,Jackets,Fjell,Two-layer shell with taped seams
Harbor Rain Jacket,M,Blue,89.00,0,1001-BLU-M,,,
Harbor Rain Jacket,L,Blue,89.00,3,1001-BLU-L,,,
Harbor Rain Jacket,XL,Blue,99.00,6,1001-BLU-XL,,,
Harbor Rain Jacket,S,Red,69.00,1,1001-RED-S,,,
Harbor Rain Jacket,M,Red,69.00,1,1001-RED-M,,,
Harbor Rain Jacket,L,Red,69.00,8,1001-RED-L,,,
Summit Rain Jacket,S,Blue,189.00,0,1002-BLU-S,Jackets,Northway,Three-layer shell with a helmet hood
Summit Rain Jacket,M,Blue,189.00,2,1002-BLU-M,,,
Summit Rain Jacket,L,Blue,189.00,4,1002-BLU-L,,,
Summit Rain Jacket,S,Black,189.00,0,1002-BLA-S,,,
Summit Rain Jacket,M,Black,189.00,4,1002-BLA-M,,,
Summit Rain Jacket,L,Black,189.00,1,1002-BLA-L,,,
Drizzle Packable Rain Jacket,XS,Blue,59.00,0,1003-BLU-XS,Jackets,Trailhead,Folds into its own pocket
Drizzle Packable Rain Jacket,S,Blue,59.00,0,1003-BLU-S,,,
Drizzle Packable Rain Jacket,XS,Yellow,59.00,3,1003-YEL-XS,,,
Drizzle Packable Rain Jacket,S,Yellow,59.00,0,1003-YEL-S,,,
Drizzle Packable Rain Jacket,M,Yellow,59.00,1,1003-YEL-M,,,
Ridge Down Jacket,S,Black,219.00,0,1004-BLA-S,Jackets,Northway,Warm and light
Ridge Down Jacket,M,Black,219.00,4,1004-BLA-M,,,
Ridge Down Jacket,L,Black,219.00,3,1004-BLA-L,,,
Ridge Down Jacket,S,Red,219.00,0,1004-RED-S,,,
Ridge Down Jacket,M,Red,219.00,8,1004-RED-M,,,
Ridge Down Jacket,L,Red,219.00,4,1004-RED-L,,,
Alder Fleece Jacket,S,Blue,69.00,0,1005-BLU-S,Jackets,Fjell,Recycled fleece with a full zip
Alder Fleece Jacket,M,Blue,69.00,3,1005-BLU-M,,,
Alder Fleece Jacket,L,Blue,69.00,6,1005-BLU-L,,,
Alder Fleece Jacket,S,Green,69.00,6,1005-GRE-S,,,
Alder Fleece Jacket,M,Green,69.00,4,1005-GRE-M,,,
Alder Fleece Jacket,L,Green,69.00,0,1005-GRE-L,,,
Harbor Rain Pants,S,Black,55.00,4,1006-BLA-S,Pants,Fjell,Side zips that fit over boots
Harbor Rain Pants,M,Black,55.00,4,1006-BLA-M,,,
Harbor Rain Pants,L,Black,55.00,3,1006-BLA-L,,,
Harbor Rain Pants,XL,Black,65.00,0,1006-BLA-XL,,,
Switchback Hiking Pants,S,Gray,65.00,1,1007-GRA-S,Pants,Trailhead,Stretchy and quick to dry
Switchback Hiking Pants,M,Gray,65.00,0,1007-GRA-M,,,
Switchback Hiking Pants,L,Gray,65.00,4,1007-GRA-L,,,
Switchback Hiking Pants,S,Green,65.00,8,1007-GRE-S,,,
Switchback Hiking Pants,M,Green,65.00,1,1007-GRE-M,,,
Switchback Hiking Pants,L,Green,65.00,2,1007-GRE-L,,,
Merino T-Shirt,XS,Blue,45.00,3,1008-BLU-XS,Tops,Fjell,Fine wool for any season
Merino T-Shirt,S,Blue,45.00,1,1008-BLU-S,,,
Merino T-Shirt,M,Blue,45.00,4,1008-BLU-M,,,
Merino T-Shirt,L,Blue,45.00,0,1008-BLU-L,,,
Merino T-Shirt,XS,Gray,45.00,4,1008-GRA-XS,,,
Merino T-Shirt,S,Gray,45.00,2,1008-GRA-S,,,
Merino T-Shirt,M,Gray,45.00,4,1008-GRA-M,,,
Merino T-Shirt,L,Gray,45.00,8,1008-GRA-L,,,
Camp Flannel Shirt,M,Green,49.50,6,1009-GRE-M,Tops,Trailhead,Brushed cotton
Camp Flannel Shirt,L,Green,49.50,1,1009-GRE-L,,,
Camp Flannel Shirt,XL,Green,59.50,0,1009-GRE-XL,,,
Camp Flannel Shirt,M,Red,49.50,4,1009-RED-M,,,
Camp Flannel Shirt,L,Red,49.50,4,1009-RED-L,,,
Camp Flannel Shirt,XL,Red,59.50,6,1009-RED-XL,,,
Scree Hiking Boots,8,Brown,149.00,1,1010-BRO-8,Footwear,Northway,Waterproof leather
Scree Hiking Boots,9,Brown,149.00,2,1010-BRO-9,,,
Scree Hiking Boots,9.5,Brown,149.00,0,1010-BRO-9.5,,,
Scree Hiking Boots,10,Brown,149.00,4,1010-BRO-10,,,
Puddle Rain Boots,8,Green,39.95,6,1011-GRE-8,Footwear,Trailhead,Natural rubber
Puddle Rain Boots,9,Green,39.95,0,1011-GRE-9,,,
Puddle Rain Boots,10,Green,39.95,4,1011-GRE-10,,,
Puddle Rain Boots,8,Yellow,39.95,0,1011-YEL-8,,,
Puddle Rain Boots,9,Yellow,39.95,4,1011-YEL-9,,,
Puddle Rain Boots,10,Yellow,39.95,1,1011-YEL-10,,,
Wool Beanie,One size,Blue,19.00,3,1012-BLU-OS,Accessories,Fjell,Rib knit
Wool Beanie,One size,Gray,19.00,6,1012-GRA-OS,,,
Wool Beanie,One size,Red,19.00,4,1012-RED-OS,,,
