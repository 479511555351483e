id,site,state,fuel,temp
1,A,on,2.1,71
2,B,on,1.8,88
3,A,off,0,24
4,B,fault,0.2,88
5,A,on,2.3,69
