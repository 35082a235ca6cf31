# Both sensors are read ten times a second. The lens's clock is set 120 ms ahead at 150 ms.
position,0,0,3600.0,-0.02,100,0,1700,10,0,0
position,1,0,3600.1,0.08,110,0,1700,11,0,0
position,2,0,3600.2,0.18,120,0,1700,12,0,0
position,3,0,3600.3,0.28,130,0,1700,13,0,0
position,4,0,3600.4,0.38,140,0,1700,14,0,0
position,5,0,3600.5,0.48,150,0,1700,15,0,0
lens,0,0,7.00,-0.05,50,3000
lens,1,0,7.10,0.05,50,4000
lens,2,1,7.32,0.15,50,6000
lens,3,1,7.42,0.25,50,12000
lens,4,1,7.52,0.35,50,inf
lens,5,1,7.62,0.45,50,inf
