train,event,time,line,cars,from,usual
101M,arrive,9:02,Main,10,,2
102M,depart,9:14,Main,10,101M,2
301D,arrive,9:05,Branch,2,,4
302D,depart,9:15,Branch,2,301D,4
あおば1号,arrive,9:06,Main,12,,1
あおば4号,depart,9:55,Main,12,あおば1号,1
103M,arrive,9:18,Main,10,,3
104M,depart,9:26,Main,6,103M,3
304M,depart,9:30,Branch,4,103M,3
105M,arrive,9:32,Main,8,,2
106M,depart,9:42,Main,8,105M,2
305M,arrive,9:40,Branch,4,,3
107M,arrive,9:46,Main,6,,3
108M,depart,9:51,Main,10,305M+107M,3
9001M,arrive,9:22,Main,12,,
9002M,depart,9:38,Main,12,9001M,
9003M,arrive,9:25,Main,12,,
9004M,depart,9:35,Main,12,9003M,
9301D,arrive,9:20,Branch,4,,
9302D,depart,9:45,Branch,4,9301D,
