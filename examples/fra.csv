site,rack,asset_tag,position,height,face,depth
FRA,R07,A-102,40,1,front,half
FRA,R07,F-200,20,2,front,full
FRA,R07,F-200,21,2,rear,full
