site,rack,asset_tag,position,height,face,depth
AMS,R01,A-100,10,2,front,full
AMS,R01,A-100,10,2,rear,full
AMS,R01,A-101,11,1,rear,half
AMS,R01,A-102,12,1,front,half
AMS,R01,A-103,12,1,rear,half
