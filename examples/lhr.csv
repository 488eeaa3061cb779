site,rack,asset_tag,position,height,face,depth
LHR,R02,L-300,top,1,front,half
