photo,x,y,z,yaw,pitch,roll,focal
plan-1.jpg,-0.8161219108296425,3.243333180520689,56.99302777809563,136.16784703065468,16.781982909782702,0,1000
plan-2.jpg,0.6840361775158463,-1.6117178908659684,56.04458332421665,22.308197068172042,65.62989853736413,0,1000
