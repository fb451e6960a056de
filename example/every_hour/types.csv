type,channels,target
voice,1,1%
video,6,5%
