typed,said,kind
XST,cross street,word
n/o,north of,word
ft,feet,word
Spc,space,unit
Cat,category,label
Old Post Rd,Main St,street
Quarry Rd,Willow Dr,street
