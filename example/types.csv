type,channels,target
voice,1,1%
conference,3,2%
video,6,5%
