photo,x,y,z,yaw,pitch,roll,focal
front-1.jpg,4,-9,58.5,0,8,-3,684
front-2.jpg,12,-9,58.5,0,8,0,684
front-3.jpg,20,-9,58.5,0,8,3,684
back-1.jpg,4,9,58.5,180,8,-3,684
back-2.jpg,12,9,58.5,180,8,0,684
back-3.jpg,20,9,58.5,180,8,3,684
top-1.jpg,4,0,69,0,-90,-3,684
top-2.jpg,12,0,69,0,-90,0,684
top-3.jpg,20,0,69,0,-90,3,684
