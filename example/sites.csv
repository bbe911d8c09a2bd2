site_id,name,latitude,longitude
S1,Pine Ridge,49.5,-119.62
S2,Lake Tower,49.82,-119.62
S3,Coast Mast,49.3,-123.1
S4,Quarry,,
