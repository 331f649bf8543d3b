category,event,standard
M,800m,1:53.00
M,long jump,7.40
W,100m,11.80
