photo,x,y,z,yaw,pitch,roll,focal
plan-1.jpg,-0.8405161774062415,3.268742727674651,57.1188798049512,136.16784703065468,14.49015172925941,0,1000
plan-2.jpg,0.6840361775158463,-1.5674976413493975,56.02605118645245,22.308197068172042,65.62989853736413,0,1000
